import ./harness/runs { Run, Seen }
import ./protocol { Node, Step }
import ./script { Crash, Loss, Restart, Script }
import ./share { Limits }
import ./telescope { Interval, Pair, WorkerId }

// Seven workers with three feeds each cover seven antennas exactly. Here they have some to spare.
fn seven(crashes: List<Crash> = [], losses: List<Loss> = [], feeds: Size = 5) -> Script {
  workers = List.filled(7, Limits { feeds, pairs: 21 })
  Script { antennas: 7, workers, intervals: 4, samples: 4, crashes, losses }
}

fn history(script: Script) -> List<Seen> { Run(script).list() }

fn gaps(script: Script) -> List<Int> {
  Run(script).map(seen => seen.lines().count(line => line.outcome is :gap(_)))
}

fn cut_off(worker: WorkerId, first: Interval, last: Interval) -> List<Loss> {
  [
    Loss { from: :worker(worker), step: :roll_call, intervals: (first, last) },
    Loss { to: :worker(worker), step: :roll_call, intervals: (first, last) },
  ]
}

expect gaps(seven(feeds: 3)) == [0, 0, 0, 0]

test "a crash costs its worker's pairs for the rest of that interval" {
  worker = each(0..7)
  step = each(Step.all)
  missed = if step is :roll_call { 0 } else { 3 }
  expect gaps(seven([Crash { worker, interval: 2, step }])) == [0, missed, 0, 0]
}

test "orphans that nobody has room for stay gaps" {
  script = seven([Crash { worker: 0, interval: 2, step: :report }], feeds: 3)
  expect gaps(script) == [0, 3, 3, 3]
  expect history(script)[2].lines().count(line => line.outcome == :gap(:no_room)) == 3
}

test "a lone survivor inherits everything" {
  crashes = List.filled_by(6, worker => Crash { worker, interval: 2, step: :report })
  expect gaps(seven(crashes, feeds: 7)) == [0, 18, 0, 0]
}

test "two lost messages cost nothing, unless they're samples" {
  step = each(Step.all)
  crash = Crash { worker: 0, interval: 2, step: :roll_call }
  loss = Loss { step, from: each(none, :worker(1), :antenna(1), :collector), at_most: 2 }
  is_harmless = step is not :samples or loss.from is some(:worker(_) | :collector)
  expect (gaps(seven([crash], [loss])) == [0, 0, 0, 0]) == is_harmless
}

test "a worker that's cut off is covered for, and then everything goes back as it was" {
  script = seven(losses: cut_off(each(0..7), 2, 3))
  states = history(script)
  expect gaps(script) == [0, 0, 0, 0]
  expect states[1].collector.duplicates > 0
  expect states[3].collector.duplicates == 0
  expect states[3].after == states[0].after
  expect states[3].collector.reports.all((_, report) => report.feeds.size == 3)
}

test "a feed that a worker failed to stop counts as one that it receives" {
  script = Script {
    antennas: 3,
    workers: List.filled(3, Limits { feeds: 3, pairs: 3 }),
    intervals: 4,
    crashes: [Crash { worker: 1, interval: 3, step: :report }],
    losses: [
      Loss { step: :roll_call, to: :worker(2), intervals: (2, 2) },
      Loss { step: :unsubscribe, intervals: (3, 3) },
    ],
  }

  states = history(script)
  expect states[2].collector.reports[2].feeds == [0, 1, 2]
  expect states[3].after.map(pairs => pairs.keys().sorted().map(pair => pair.name()).join(" "))
    == ["0-1", "", "0-2 1-2"]
  expect states[3].collector.outcome(Pair { low: 0, high: 2 }) is :sum(_, 2)
}

test "an orphan passes over a subscriber whose samples don't arrive, for one whose samples do" {
  script = Script {
    antennas: 5,
    workers: List.filled(5, Limits { feeds: 4, pairs: 10 }),
    intervals: 4,
    crashes: [Crash { worker: 0, interval: 3, step: :report }],
    losses: [Loss { step: :samples, from: :antenna(2), to: :worker(2), intervals: (2, 4) }],
  }

  states = history(script)
  orphan = Pair { low: 1, high: 2 }
  expect states[1].after[0].has(orphan)
  expect states[0].collector.reports[2].feeds == [1, 2, 3]
  expect states[2].collector.reports[2].feeds == [1, 3]
  expect states[2].collector.reports[3].feeds == [1, 2, 4]
  expect states[3].collector.outcome(orphan) is :sum(_, 3)
}

// Workers 0 to 2 have a pair each, until 2 crashes and leaves 1-2. Workers 3 and 4 are spares.
fn with_spares(losses: List<Loss>) -> Script {
  workers = List.filled(5, Limits { feeds: 2, pairs: 1 })
  crashes = [Crash { worker: 2, interval: 4, step: :report }]
  Script { antennas: 3, workers, intervals: 5, crashes, losses }
}

test "an orphan goes to an idle worker, and not to one that's filled up while hearing nobody" {
  script = with_spares([Loss { step: :roll_call, to: :worker(3), intervals: (2, 5) }])
  expect history(script)[4].collector.outcome(Pair { low: 1, high: 2 }) is :sum(_, 4)
}

test "an orphan goes to an idle worker, and not to one whose slot is taken by a dead antenna" {
  script = with_spares([
    Loss { step: :roll_call, to: :worker(3), intervals: (2, 2) },
    Loss { from: :antenna(0), intervals: (3, 5) },
  ])

  expect history(script)[4].collector.outcome(Pair { low: 1, high: 2 }) is :sum(_, 4)
}

test "a worker that no longer needs a bad link's feed still learns when it's back" {
  script = Script {
    antennas: 2,
    workers: List.filled(2, Limits { feeds: 2, pairs: 1 }),
    intervals: 5,
    patience: 1,
    losses: [
      Loss { step: :roll_call, intervals: (1, 1) },
      each(
        Loss { step: :subscribe, from: :worker(1), to: :antenna(1), intervals: (1, 3) },
        Loss { from: :antenna(1), to: :worker(1), intervals: (1, 3) },
      ),
    ],
  }

  reports = history(script).map(state => state.collector.reports[1])
  expect reports.map(report => report.readings.size) == [1, 0, 0, 0, 0]
  expect reports.map(report => report.bad_links.antennas.has(1)) == [false, true, true, true, false]
  expect reports[3].feeds == [1] and reports[4].feeds.is_empty()
}

// The worker crashes just before this interval's roll call.
fn gone(worker: WorkerId, interval: Interval) -> Crash {
  Crash { worker, interval, step: :roll_call }
}

// Worker 1 has 0-2 until it crashes, and worker 3 takes that over. Worker 1 is back in interval 3.
// The other crash leaves an orphan, which is 0-1 if it's worker 0's, and 1-2 if it's worker 2's.
// Any more workers are spares.
fn with_restart(other_crash: Crash, losses: List<Loss>, workers: Size = 4) -> Script {
  Script {
    antennas: 3,
    workers: List.filled(workers, Limits { feeds: 2, pairs: 1 }),
    intervals: 5,
    crashes: [Crash { worker: 1, interval: 1, step: :report }, other_crash],
    restarts: [Restart { worker: 1, interval: 3 }],
    losses,
  }
}

test "a restarted worker swaps its old feeds for new ones at once, and comes before a later spare" {
  state = history(with_restart(gone(0, interval: 3), [], workers: each(4, 5)))[2]
  expect state.collector.reports[1].feeds == [0, 1]
  expect state.collector.outcome(Pair { low: 0, high: 1 }) is :sum(_, 1)
}

test "a restarted worker that can't stop its old feeds waits, and keeps to its limit" {
  to: Node? = each(none, :antenna(2))
  loss = Loss { step: :unsubscribe, to, intervals: (3, 4) }
  states = history(with_restart(gone(0, interval: 3), [loss]))
  for state in states[2..4] {
    expect state.collector.reports[1].feeds == [0, 2]
    expect state.collector.outcome(Pair { low: 0, high: 1 }) == :gap(:no_slot(1, 1))
  }

  expect states[4].collector.reports[1].feeds == [0, 1]
}

test "a restarted worker sums from old feeds that it can't stop" {
  script = Script {
    ..seven([Crash { worker: 2, interval: 1, step: :report }], [Loss { step: :unsubscribe }], 3),
    restarts: [Restart { worker: 2, interval: 3 }],
  }

  expect gaps(script) == [3, 3, 0, 0]
}

test "an orphan goes to an idle worker, and not to one that has failed to stop its old feeds" {
  script = with_restart(gone(0, interval: 4), [Loss { step: :unsubscribe }], workers: 5)
  expect history(script)[3].collector.outcome(Pair { low: 0, high: 1 }) is :sum(_, 4)
}

test "a restarted worker that can't stop its old feeds hands its pair on" {
  var script = with_restart(gone(0, interval: 3), [Loss { step: :unsubscribe }], workers: 5)
  script.patience = each(none, 1, 3)
  expect history(script)[3].collector.outcome(Pair { low: 0, high: 1 }) is :sum(_, 4)
}

test "an orphan that's left to a restarted worker that hears nobody is a gap for one interval" {
  deafness = Loss { step: :roll_call, to: :worker(1), intervals: (3, 5) }
  script = with_restart(gone(2, interval: 3), [deafness], workers: 5)
  orphan = Pair { low: 1, high: 2 }
  states = history(script)
  expect states[2].collector.outcome(orphan) == :gap(:incomplete_roll_call)
  expect states[3].collector.outcome(orphan) is :sum(_, 4)
}
