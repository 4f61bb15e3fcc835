// Slow and plain answers about pairs and feeds, which share no code with the workers.
import /src/script { Script }
import /src/share { Limits }
import /src/simulation { Simulation }
import /src/sky
import /src/telescope { Interval, Pair }
import ./traffic { Traffic }

pub fn feeds_for(pairs: [Pair]) -> Set<Int> {
  Set.of(pairs.flat_map(pair => [Int(pair.low), Int(pair.high)]))
}

// Lists each worker's pairs. A crashed worker has none.
pub fn holdings(simulation: Simulation) -> List<List<Pair>> {
  simulation.workers.map(slot => slot.map(worker => worker.share.pairs.keys().sorted()) else [])
}

pub fn one_machine(script: Script, pair: Pair, interval: Interval) -> Int {
  low = sky.record(script, pair.low, interval)
  high = sky.record(script, pair.high, interval)
  List.filled_by(script.samples, at => Int(low[at]) * Int(high[at])).sum()
}

pub fn has_both(feeds: Set<Int>, pair: Pair) -> Bool {
  feeds.has(pair.low) and feeds.has(pair.high)
}

pub fn has_either(feeds: Set<Int>, pair: Pair) -> Bool {
  feeds.has(pair.low) or feeds.has(pair.high)
}

pub fn could_take(limits: Limits, held: [Pair], pair: Pair) -> Bool {
  feeds = Set.of((held + [pair]).flat_map(each => [each.low, each.high]))
  held.size < limits.pairs and feeds.size <= limits.feeds
}

// All those that the worker heard of heard the same, and are still running.
pub fn is_agreed(simulation: Simulation, traffic: Traffic, worker: Int) -> Bool {
  heard = traffic.heard[worker]
  heard.all(peer => traffic.heard[peer] == heard and simulation.workers[peer] is not none)
}
