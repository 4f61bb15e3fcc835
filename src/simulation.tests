import ./harness/links { Past, slotless, start_of }
import ./harness/pairs { could_take, has_both, has_either, holdings, is_agreed, one_machine }
import ./harness/scripts { Scale, draw_each_kind, draw_faults, draw_script }
import ./harness/traffic { observe }
import ./lists { indexes }
import ./protocol { Node, Step }
import ./script { Crash, Loss, Restart, Script }
import ./share { Limits }
import ./telescope { Interval, Pair, WorkerId, all_pairs }

// Seven workers with three feeds each cover seven antennas exactly. Here they have some to spare.
fn seven(crashes: List<Crash> = [], losses: List<Loss> = [], feeds: Size = 5) -> Script {
  workers = List.filled(7, Limits { feeds, pairs: 21 })
  Script { antennas: 7, workers, intervals: 4, samples: 4, crashes, losses }
}

// The state after each interval.
fn history(script: Script) -> List<Simulation> {
  var simulation = Simulation(script), states = List<Simulation>()
  for interval in 1..=script.intervals {
    simulation.run(interval, _ => {})
    states.push(simulation)
  }

  states
}

fn gaps(script: Script) -> List<Int> {
  history(script).map(state => state.collector.lines(7).count(line => line.outcome is :gap(_)))
}

fn cut_off(worker: WorkerId, first: Interval, last: Interval) -> List<Loss> {
  [
    Loss { from: :worker(worker), step: :roll_call, intervals: (first, last) },
    Loss { to: :worker(worker), step: :roll_call, intervals: (first, last) },
  ]
}

expect gaps(seven(feeds: 3)) == [0, 0, 0, 0]

test "a crash costs its worker's pairs for the rest of that interval" {
  worker = each(0..7)
  step = each(Step.all)
  missed = if step is :roll_call { 0 } else { 3 }
  expect gaps(seven([Crash { worker, interval: 2, step }])) == [0, missed, 0, 0]
}

test "orphans that nobody has room for stay gaps" {
  script = seven([Crash { worker: 0, interval: 2, step: :report }], feeds: 3)
  expect gaps(script) == [0, 3, 3, 3]
  expect history(script)[2].collector.lines(7).count(line => line.outcome == :gap(:no_room)) == 3
}

test "a lone survivor inherits everything" {
  crashes = List.filled_by(6, worker => Crash { worker, interval: 2, step: :report })
  expect gaps(seven(crashes, feeds: 7)) == [0, 18, 0, 0]
}

test "two lost messages cost nothing, unless they're samples" {
  step = each(Step.all)
  crash = Crash { worker: 0, interval: 2, step: :roll_call }
  loss = Loss { step, from: each(none, :worker(1), :antenna(1), :collector), at_most: 2 }
  is_harmless = step is not :samples or loss.from is some(:worker(_) | :collector)
  expect (gaps(seven([crash], [loss])) == [0, 0, 0, 0]) == is_harmless
}

test "a worker that's cut off is covered for, and then everything goes back as it was" {
  script = seven(losses: cut_off(each(0..7), 2, 3))
  states = history(script)
  expect gaps(script) == [0, 0, 0, 0]
  expect states[1].collector.duplicates > 0
  expect states[3].collector.duplicates == 0
  expect holdings(states[3]) == holdings(states[0])
  expect states[3].collector.reports.all((_, report) => report.feeds.size == 3)
}

test "a feed that a worker failed to stop counts as one that it receives" {
  script = Script {
    antennas: 3,
    workers: List.filled(3, Limits { feeds: 3, pairs: 3 }),
    intervals: 4,
    crashes: [Crash { worker: 1, interval: 3, step: :report }],
    losses: [
      Loss { step: :roll_call, to: :worker(2), intervals: (2, 2) },
      Loss { step: :unsubscribe, intervals: (3, 3) },
    ],
  }

  states = history(script)
  expect states[2].collector.reports[2].feeds == [0, 1, 2]
  expect holdings(states[3]).map(pairs => pairs.map(pair => pair.name()).join(" "))
    == ["0-1", "", "0-2 1-2"]
  expect states[3].collector.outcome(Pair { low: 0, high: 2 }) is :sum(_, 2)
}

test "an orphan passes over a subscriber whose samples don't arrive, for one whose samples do" {
  script = Script {
    antennas: 5,
    workers: List.filled(5, Limits { feeds: 4, pairs: 10 }),
    intervals: 4,
    crashes: [Crash { worker: 0, interval: 3, step: :report }],
    losses: [Loss { step: :samples, from: :antenna(2), to: :worker(2), intervals: (2, 4) }],
  }

  states = history(script)
  orphan = Pair { low: 1, high: 2 }
  expect holdings(states[1])[0].has(orphan)
  expect states[0].collector.reports[2].feeds == [1, 2, 3]
  expect states[2].collector.reports[2].feeds == [1, 3]
  expect states[2].collector.reports[3].feeds == [1, 2, 4]
  expect states[3].collector.outcome(orphan) is :sum(_, 3)
}

// Workers 0 to 2 have a pair each, until 2 crashes and leaves 1-2. Workers 3 and 4 are spares.
fn with_spares(losses: List<Loss>) -> Script {
  workers = List.filled(5, Limits { feeds: 2, pairs: 1 })
  crashes = [Crash { worker: 2, interval: 4, step: :report }]
  Script { antennas: 3, workers, intervals: 5, crashes, losses }
}

test "an orphan goes to an idle worker, and not to one that's filled up while hearing nobody" {
  script = with_spares([Loss { step: :roll_call, to: :worker(3), intervals: (2, 5) }])
  expect history(script)[4].collector.outcome(Pair { low: 1, high: 2 }) is :sum(_, 4)
}

test "an orphan goes to an idle worker, and not to one whose slot is stuck on a dead antenna" {
  script = with_spares([
    Loss { step: :roll_call, to: :worker(3), intervals: (2, 2) },
    Loss { from: :antenna(0), intervals: (3, 5) },
  ])

  expect history(script)[4].collector.outcome(Pair { low: 1, high: 2 }) is :sum(_, 4)
}

test "a worker that no longer needs a bad link's feed still learns when it's back" {
  script = Script {
    antennas: 2,
    workers: List.filled(2, Limits { feeds: 2, pairs: 1 }),
    intervals: 5,
    patience: 1,
    losses: [
      Loss { step: :roll_call, intervals: (1, 1) },
      each(
        Loss { step: :subscribe, from: :worker(1), to: :antenna(1), intervals: (1, 3) },
        Loss { from: :antenna(1), to: :worker(1), intervals: (1, 3) },
      ),
    ],
  }

  reports = history(script).map(state => state.collector.reports[1])
  expect reports.map(report => report.readings.size) == [1, 0, 0, 0, 0]
  expect reports.map(report => report.bad_links.antennas.has(1)) == [false, true, true, true, false]
  expect reports[3].feeds == [1] and reports[4].feeds.is_empty()
}

// Worker 1 has 0-2 until it crashes, and worker 3 takes that over. Worker 1 is back in interval 3,
// just as worker 0 leaves 0-1. Any more workers are spares.
fn with_restart(losses: List<Loss>, workers: Size = 4) -> Script {
  Script {
    antennas: 3,
    workers: List.filled(workers, Limits { feeds: 2, pairs: 1 }),
    intervals: 5,
    crashes: [
      Crash { worker: 1, interval: 1, step: :report },
      Crash { worker: 0, interval: 3, step: :roll_call },
    ],
    restarts: [Restart { worker: 1, interval: 3 }],
    losses,
  }
}

test "a restarted worker swaps its old feeds for new ones at once, and comes before a later spare" {
  state = history(with_restart([], workers: each(4, 5)))[2]
  expect state.collector.reports[1].feeds == [0, 1]
  expect state.collector.outcome(Pair { low: 0, high: 1 }) is :sum(_, 1)
}

test "a restarted worker that can't stop its old feeds waits, and keeps to its limit" {
  to: Node? = each(none, :antenna(2))
  states = history(with_restart([Loss { step: :unsubscribe, to, intervals: (3, 4) }]))
  for state in states[2..4] {
    expect state.collector.reports[1].feeds == [0, 2]
    expect state.collector.outcome(Pair { low: 0, high: 1 }) == :gap(:no_slot(1, 1))
  }

  expect states[4].collector.reports[1].feeds == [0, 1]
}

test "a restarted worker sums from old feeds that it can't stop" {
  script = Script {
    ..seven([Crash { worker: 2, interval: 1, step: :report }], [Loss { step: :unsubscribe }], 3),
    restarts: [Restart { worker: 2, interval: 3 }],
  }

  expect gaps(script) == [3, 3, 0, 0]
}

test "an orphan goes to an idle worker, and not to one that has failed to stop its old feeds" {
  var script = with_restart([Loss { step: :unsubscribe }], workers: 5)
  script.crashes[1].interval = 4
  expect history(script)[3].collector.outcome(Pair { low: 0, high: 1 }) is :sum(_, 4)
}

test "a restarted worker that can't stop its old feeds hands its pair on" {
  var script = with_restart([Loss { step: :unsubscribe }], workers: 5)
  script.patience = each(none, 1, 3)
  expect history(script)[3].collector.outcome(Pair { low: 0, high: 1 }) is :sum(_, 4)
}

test "an orphan that's left to a restarted worker that hears nobody is a gap for one interval" {
  var script = with_restart([Loss { step: :roll_call, to: :worker(1), intervals: (3, 5) }], 5)
  script.crashes[1].worker = 2
  orphan = Pair { low: 1, high: 2 }
  states = history(script)
  expect states[2].collector.outcome(orphan) == :gap(:incomplete_roll_call)
  expect states[3].collector.outcome(orphan) is :sum(_, 4)
}

// The rest of this file tries the rules in NOTES.md on scripts that are drawn from a seed. It
// judges by what crosses the network, and works out each sum as one machine would.

test "whatever is lost, sums are exact, gaps are reported and limits are kept" (seed: Int) {
  script = draw_each_kind(seed)
  var simulation = Simulation(script)
  for interval in 1..=script.intervals {
    traffic = observe(edit simulation, script, interval)
    held = holdings(simulation)
    for worker, limits in script.workers {
      expect traffic.feeds[worker].size <= limits.feeds and held[worker].size <= limits.pairs
    }

    lines = simulation.collector.lines(script.antennas)
    expect lines.size == script.antennas * (script.antennas - 1) / 2
    expect Set.of(lines.map(line => line.pair)).size == lines.size
    for line in lines {
      expect (line.outcome is :sum(_, _)) == traffic.summed.has(line.pair)
      if line.outcome is :sum(sum, _) { expect sum == one_machine(script, line.pair, interval) }
    }
  }
}

test "one calm interval repairs everything that there's room for" (seed: Int) {
  script = draw_each_kind(seed)
  var simulation = Simulation(script)
  for interval in 1..=script.intervals {
    if not observe(edit simulation, script, interval).is_calm { continue }
    held = holdings(simulation)
    expect simulation.collector.duplicates == 0
    for line in simulation.collector.lines(script.antennas) {
      holders = held.count(pairs => pairs.has(line.pair))
      expect holders == if line.outcome is :sum(_, _) { 1 } else { 0 }
      for worker, slot in simulation.workers {
        if holders > 0 or slot is none { continue }
        expect not could_take(script.workers[worker], held[worker], line.pair)
      }
    }
  }
}

test "a worker says that there's no room only if that's so, as far as it has heard" (seed: Int) {
  script = draw_each_kind(seed)
  var simulation = Simulation(script)
  for interval in 1..=script.intervals {
    before = holdings(simulation)
    traffic = observe(edit simulation, script, interval)
    after = holdings(simulation)
    for report in traffic.reports {
      heard = traffic.heard[report.worker]
      held = Set.of(heard.keys().flat_map(worker => before[worker]))
      for pair in report.unplaced {
        expect not held.has(pair) and not after[report.worker].has(pair)
        expect not could_take(script.workers[report.worker], after[report.worker], pair)
      }

      if is_agreed(simulation, traffic, report.worker) {
        taken = Set.of(heard.keys().flat_map(worker => after[worker]))
        expect report.unplaced == all_pairs(script.antennas).filter(pair => not taken.has(pair))
      }
    }
  }
}

test "lack of room is never blamed for a pair that a worker on the roll was holding" (seed: Int) {
  script = draw_each_kind(seed)
  var simulation = Simulation(script)
  for interval in 1..=script.intervals {
    before = holdings(simulation)
    roll = observe(edit simulation, script, interval).roll()
    for pair in roll.keys().flat_map(worker => before[worker]) {
      expect simulation.collector.outcome(pair) != :gap(:no_room)
    }
  }
}

test "the roll call is blamed only if a worker that reported missed some of the roll" (seed: Int) {
  script = draw_each_kind(seed)
  var simulation = Simulation(script)
  for interval in 1..=script.intervals {
    traffic = observe(edit simulation, script, interval)
    lines = simulation.collector.lines(script.antennas)
    if lines.any(line => line.outcome == :gap(:incomplete_roll_call)) {
      expect traffic.informed_reports().size < traffic.reports.size
    }
  }
}

test "a link to an antenna is blamed only if a message over it was lost" (seed: Int) {
  script = draw_each_kind(seed)
  var simulation = Simulation(script), ever_lossy = List.filled(script.workers.size, Set<Int>())
  for interval in 1..=script.intervals {
    traffic = observe(edit simulation, script, interval)
    for line in simulation.collector.lines(script.antennas) {
      if line.outcome is :gap(:no_samples(antenna, worker)) {
        expect traffic.lossy[worker].has(antenna)
      }
    }

    for worker, report in simulation.collector.reports {
      expect report.bad_links.antennas.all(antenna => ever_lossy[worker].has(antenna))
    }

    for worker, edit antennas in ever_lossy { antennas.add_all(traffic.lossy[worker]) }
  }
}

test "survivors keep their pairs, and orphans go first to those with both feeds" (seed: Int) {
  script = Script { ..draw_script(seed, each(Scale.all)), losses: [] }
  var simulation = Simulation(script), last = observe(edit simulation, script, 1)
  for interval in 2..=script.intervals {
    feeds = last.remembered(script, interval).feeds
    before = holdings(simulation)
    traffic = observe(edit simulation, script, interval)
    after = holdings(simulation)
    for worker, slot in simulation.workers {
      if slot is none or not traffic.is_calm { continue }
      expect before[worker].all(pair => after[worker].has(pair))

      // This leaves out the pairs that needed a new feed, which mustn't have taken the room first.
      free = after[worker].filter(pair => has_both(feeds[worker], pair))
      if free.size == script.workers[worker].pairs { continue }
      for line in simulation.collector.lines(script.antennas) {
        if not has_both(feeds[worker], line.pair) { continue }
        expect line.outcome is :sum(_, heir) and has_both(feeds[heir], line.pair)
      }
    }

    last = traffic
  }
}

test "whatever is lost, a pair stays with the longest holder of those that hear each other" (
  seed: Int,
) {
  script = draw_script(seed, each(Scale.all))
  var simulation = Simulation(script), since = List.filled(script.workers.size, Map<Pair, Int>())
  var past = List<Past>()
  for interval in 1..=script.intervals {
    lacked = slotless(script, past)
    traffic = observe(edit simulation, script, interval)
    past.push(Past(simulation, traffic))
    after = holdings(simulation)
    for worker, slot in simulation.workers {
      if slot is none { continue }
      heard = traffic.heard[worker].keys()
      for pair in all_pairs(script.antennas) {
        // A holder that lacked a slot is unfit. patience.tests has the rules for those.
        holders = heard.filter(peer => since[peer].has(pair) and not has_either(lacked[peer], pair))
        if holders.min_by(peer => (since[peer][pair], peer)) is some(senior) {
          expect after[worker].has(pair) == (worker == senior)
        }
      }
    }

    since = List.filled_by(after.size, worker => {
      Map.of(after[worker], pair => (pair, since[worker].get(pair) else interval))
    })
  }
}

test "whatever is lost, orphans go first to those that got both feeds" (seed: Int) {
  script = draw_script(seed, each(Scale.all))
  var simulation = Simulation(script), last = observe(edit simulation, script, 1)
  for interval in 2..=script.intervals {
    last = last.remembered(script, interval)
    before = holdings(simulation)
    traffic = observe(edit simulation, script, interval)
    after = holdings(simulation)
    for worker, limits in script.workers {
      if not is_agreed(simulation, traffic, worker) { continue }
      heard = traffic.heard[worker].keys()
      held = Set.of(heard.flat_map(peer => before[peer]))

      // This leaves out the orphans that needed a new feed, which mustn't have taken the room
      // first.
      early = after[worker].filter(pair => held.has(pair) or has_both(last.feeds[worker], pair))
      for pair in all_pairs(script.antennas) {
        if held.has(pair) or not has_both(last.arrived[worker], pair) { continue }
        expect heard.any(heir => after[heir].has(pair) and has_both(last.feeds[heir], pair))
          or not could_take(limits, early, pair)
        expect heard.any(heir => after[heir].has(pair) and has_both(last.arrived[heir], pair))
          or not could_take(limits, after[worker], pair)
      }
    }

    last = traffic
  }
}

test "others' lasting faults don't keep an orphan from a sound worker with room" (seed: Int) {
  var script = draw_script(seed, each(Scale.all))
  first = 1 + seed.floor_mod(2)
  faults = draw_faults(edit script, first)
  var simulation = Simulation(script), last = observe(edit simulation, script, 1)
  for interval in 2..=script.intervals {
    before = holdings(simulation)
    traffic = observe(edit simulation, script, interval)
    after = holdings(simulation)
    arrived = replace(edit last, traffic).remembered(script, interval).arrived
    crashes = script.crashes.filter(crash => crash.interval == interval)
    if crashes.any(crash => crash.step is not :roll_call) { continue }

    // A fault doesn't show at the first roll call that it affects, or at the first after a restart.
    if interval == first or faults.any((id, _) => start_of(script, id, interval) == interval) {
      continue
    }

    running = indexes(after.size).filter(id => simulation.workers[id] is not none)
    held = Set.of(running.flat_map(worker => before[worker]))
    for pair in all_pairs(script.antennas) {
      if held.has(pair) or traffic.summed.has(pair) { continue }

      // The spec gives an orphan first to a worker that receives both feeds, even a deaf one.
      if running.any(id => faults.get(id) == :deaf and has_both(arrived[id], pair)) { continue }
      for worker in running.filter(id => not faults.has(id)) {
        either = Set.of(before[worker] + after[worker]).keys()
        expect not could_take(script.workers[worker], either, pair)
      }
    }
  }
}
