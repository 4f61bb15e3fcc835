// Tries the rules for bad links and lack of slots on scripts that are drawn from a seed. It works
// out which links are bad, and who is fit, from the messages that were sent.
import ./harness/links { Past, bad_links, slotless }
import ./harness/pairs { could_take, feeds_for, has_both, has_either, holdings, is_agreed }
import ./harness/scripts { Scale, draw_each_kind, draw_patient_script, draw_script }
import ./harness/traffic { Traffic, observe }
import ./output
import ./protocol { Node }
import ./script { Loss, Script }
import ./share { Limits }
import ./simulation { Simulation }
import ./telescope { Interval, Pair, all_pairs }

// An interval after the first. The lists are by worker.
data Seen {
  script: Script,
  simulation: Simulation,
  last: Traffic,
  traffic: Traffic,
  bad: List<List<Node>>,
  slotless: List<Set<Int>>,
  since: List<Map<Pair, Interval>>,  // What it held before, and when it took each pair on.
  after: List<List<Pair>>,
}

// Shows `check` each interval after the first, with each worker that's still running at its end.
fn watch_run(script: Script, check: fn(Seen, Int)) {
  var simulation = Simulation(script), past = List<Past>()
  var since = List.filled(script.workers.size, Map<Pair, Interval>())
  for interval in 1..=script.intervals {
    traffic = observe(edit simulation, script, interval)
    after = holdings(simulation)
    if past.last() is some(ended) {
      last = ended.traffic.remembered(script, interval)
      bad = List.filled_by(after.size, worker => bad_links(script, past, worker))
      seen = Seen {
        script,
        simulation,
        last,
        traffic,
        bad,
        slotless: slotless(script, past),
        since,
        after,
      }

      for worker, slot in simulation.workers {
        if slot is not none { check(seen, worker) }
      }
    }

    past.push(Past(simulation, traffic))
    since = List.filled_by(after.size, worker => {
      Map.of(after[worker], pair => (pair, since[worker].get(pair) else interval))
    })
  }
}

// Whether a worker has a bad link to this antenna, which isn't dead as far as these know.
fn Seen.is_cut(self, heard: [Int], worker: Int, antenna: Int) -> Bool {
  link = Node.antenna(antenna)
  @bad[worker].has(link)
    and (heard.count(peer => @bad[peer].has(link)) < 2
      or heard.any(peer => @last.arrived[peer].has(antenna)))
}

fn Seen.is_fit(self, heard: [Int], worker: Int, pair: Pair) -> Bool {
  not @bad[worker].has(:collector)
    and not has_either(@slotless[worker], pair)
    and not @is_cut(heard, worker, pair.low)
    and not @is_cut(heard, worker, pair.high)
}

// The holder that comes first among these workers.
fn Seen.keeper(self, heard: [Int], pair: Pair) -> Int? {
  holders = heard.filter(peer => @since[peer].has(pair))
  holders.min_by(peer => (not @is_fit(heard, peer, pair), @since[peer][pair], peer))
}

fn Seen.expect_only_stuck_pairs_move(self, worker: Int) {
  heard = @traffic.heard[worker].keys()
  held = Set.of(@after[worker])
  for pair in all_pairs(@script.antennas) {
    keeper = @keeper(heard, pair) else continue
    if @is_fit(heard, keeper, pair) {
      expect held.has(pair) == (worker == keeper)
    } else if held.has(pair) {
      expect worker == keeper or @is_fit(heard, worker, pair)
    }
  }
}

test "whatever is lost, a pair moves only from unfit holders to a fit worker" (seed: Int) {
  watch_run(draw_each_kind(seed), (seen, worker) => seen.expect_only_stuck_pairs_move(worker))
}

fn Seen.expect_none_left_stuck(self, worker: Int) {
  if not is_agreed(@simulation, @traffic, worker) { return }
  heard = @traffic.heard[worker].keys()
  for pair, _ in @since[worker] {
    holders = heard.filter(peer => @after[peer].has(pair))
    expect holders.size == 1
    if holders.any(holder => @is_fit(heard, holder, pair)) { continue }
    for peer in heard.filter(peer => @is_fit(heard, peer, pair)) {
      expect not could_take(@script.workers[peer], @after[peer], pair)
    }
  }
}

test "workers that heard the same drop no pair, and leave none stuck that could move" (seed: Int) {
  watch_run(draw_each_kind(seed), (seen, worker) => seen.expect_none_left_stuck(worker))
}

test "those rules hold where pair limits leave room for only a few moves at a time" (seed: Int) {
  antennas = 8 + seed.floor_mod(13)
  workers = 3 + seed.floor_mod(5)
  limits = Limits {
    feeds: antennas - each(0, 2, 4),
    pairs: (antennas * (antennas - 1) / 2 + 1).ceil_div(workers),
  }

  var script = Script {
    antennas,
    workers: List.filled(workers, limits),
    intervals: 4,
    samples: 1,
    seed,
    patience: 1,
  }

  script.losses.push(Loss { step: :samples, chance: 15 })
  watch_run(script, (seen, worker) => {
    seen.expect_only_stuck_pairs_move(worker)
    seen.expect_none_left_stuck(worker)
  })
}

test "an orphan goes first to a worker that got both feeds, and then to a fit one" (seed: Int) {
  watch_run(draw_each_kind(seed), (seen, worker) => {
    if not is_agreed(seen.simulation, seen.traffic, worker) { return }
    heard = seen.traffic.heard[worker].keys()
    for pair in seen.after[worker] {
      if heard.any(peer => seen.since[peer].has(pair)) { continue }
      may_receive = has_both(seen.last.feeds[worker], pair)
        and not seen.is_cut(heard, worker, pair.low)
        and not seen.is_cut(heard, worker, pair.high)
      for peer in heard {
        is_fitter = seen.is_fit(heard, peer, pair) and not seen.is_fit(heard, worker, pair)
        got_both = has_both(seen.last.arrived[peer], pair)
        comes_first = if may_receive { got_both and is_fitter } else { got_both or is_fitter }
        if not comes_first { continue }
        either = Set.of(seen.since[peer].keys() + seen.after[peer]).keys()
        expect not could_take(seen.script.workers[peer], either, pair)
      }
    }
  })
}

test "a worker's pairs get their feeds, and its bad links get the slots that are left" (seed: Int) {
  var script = draw_patient_script(seed, each(Scale.all))
  script.losses.retain(loss => loss.step is some(:roll_call | :samples | :report))
  watch_run(script, (seen, worker) => {
    needed = feeds_for(seen.after[worker])
    watched = seen.bad[worker].filter_map(node => if node is :antenna(id) { Int(id) } else { none })
    wanted = needed.union(Set.of(watched))
    sent = seen.traffic.feeds[worker]
    expect sent.has_all(needed) and wanted.has_all(sent)
    expect sent.size == min(wanted.size, script.workers[worker].feeds)
  })
}

test "until a link turns bad, a run prints what it does with no patience" (seed: Int) {
  plain = draw_script(seed, each(Scale.all))
  script = Script { ..plain, patience: 1 + seed.floor_mod(6) }
  var with_patience = Simulation(script), without = Simulation(plain), past = List<Past>()
  for interval in 1..=script.intervals {
    for worker in 0..script.workers.size {
      if with_patience.workers[worker] is none { continue }
      if not bad_links(script, past, worker).is_empty() { return }
    }

    traffic = observe(edit with_patience, script, interval)
    expect traffic.feeds == observe(edit without, plain, interval).feeds
    expect output.describe_interval(script, interval, with_patience.collector, false)
      == output.describe_interval(plain, interval, without.collector, false)
    past.push(Past(with_patience, traffic))
  }
}
