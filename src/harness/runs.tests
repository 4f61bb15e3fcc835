// Runs a script an interval at a time, as in `for seen in Run(script)`, and keeps track of what the
// tests need to know of each.
import /src/collector { Collector, Line }
import /src/lists { indexes }
import /src/protocol { Node }
import /src/script { Script }
import /src/simulation { Simulation }
import /src/telescope { Interval, Pair }
import ./links { Past, bad_links, slotless }
import ./pairs { feeds_for }
import ./traffic { Traffic, observe }

// One interval, once it has ended. The lists are by worker, unless they say otherwise.
pub data Seen {
  script: Script,
  interval: Interval,
  collector: Collector,
  running: List<Int>,  // The workers that are running at its end.

  // Who held what. A crashed worker has no pairs.
  before: List<Set<Pair>>,
  since: List<Map<Pair, Interval>>,  // When it took on each of those that it held before.
  after: List<Set<Pair>>,

  // What crossed the network.
  last: Traffic,  // In the interval before, as far as the workers remember it.
  traffic: Traffic,

  // What the model of links makes of that.
  bad_links: List<List<Node>>,    // At the roll call.
  last_slotless: List<Set<Int>>,  // The feeds that it lacked a slot for in the interval before.
  slotless: List<Set<Int>>,
}

// All those that the worker heard of heard the same, and are still running.
pub fn Seen.is_agreed(self, worker: Int) -> Bool {
  heard = @traffic.heard[worker]
  heard.all(peer => @traffic.heard[peer] == heard and @running.has(peer))
}

// The pairs that any of these workers held before the interval.
pub fn Seen.held_before(self, workers: [Int]) -> Set<Pair> {
  Set.of(workers.flat_map(worker => @before[worker].keys()))
}

// The pairs that the worker held before the interval or after it. It had room all along for
// whatever fits beside those.
pub fn Seen.held_either(self, worker: Int) -> Set<Pair> { @before[worker].union(@after[worker]) }

pub fn Seen.lines(self) -> List<Line> { @collector.lines(@script.antennas) }

pub type Run {
  script: Script,
  simulation: Simulation,
  past: List<Past> = [],
  since: List<Map<Pair, Interval>>,  // By worker, the pairs that it holds, and since when.
}

pub fn Run.new(script: Script) -> Run {
  Run { script, simulation: Simulation(script), since: List.filled(script.workers.size, Map()) }
}

pub Run is Iterator {
  fn next(edit self) -> Seen? {
    interval = Interval(@past.size + 1)
    if interval > @script.intervals { return none }
    workers = indexes(@script.workers.size)
    last = @past.last().map(ended => ended.traffic) else Traffic(workers.size)
    links = workers.map(worker => bad_links(@script, @past, worker))
    last_slotless = slotless(@script, @past)
    before = holdings(@simulation)
    traffic = observe(edit @simulation, @script, interval)
    after = holdings(@simulation)
    @past.push(Past { needed: after.map(pairs => feeds_for(pairs)), traffic })
    held_since = workers.map(worker => {
      Map.of(after[worker].keys(), pair => (pair, @since[worker].get(pair) else interval))
    })

    Seen {
      script: @script,
      interval,
      collector: @simulation.collector,
      running: workers.filter(worker => @simulation.workers[worker] is not none),
      before,
      since: replace(edit @since, held_since),
      after,
      last: last.remembered(@script, interval),
      traffic,
      bad_links: links,
      last_slotless,
      slotless: slotless(@script, @past),
    }
  }
}

fn holdings(simulation: Simulation) -> List<Set<Pair>> {
  simulation.workers.map(slot => Set.of(slot.map(worker => worker.share.pairs.keys()) else []))
}
