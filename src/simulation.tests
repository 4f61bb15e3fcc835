import ./script { Crash, Loss }
import ./share { Limits }
import ./telescope { Pair, WorkerId }

// Seven workers with three feeds each cover seven antennas exactly. Here they have some to spare.
fn seven(crashes: List<Crash> = [], losses: List<Loss> = [], feeds: Size = 5) -> Script {
  workers = List.filled(7, Limits { feeds, pairs: 21 })
  Script { antennas: 7, workers, intervals: 4, samples: 4, crashes, losses }
}

// The state after each interval.
fn history(script: Script) -> List<Simulation> {
  var simulation = Simulation(script), states = List<Simulation>()
  for interval in 1..=script.intervals {
    simulation.run(interval, _ => {})
    states.push(simulation)
  }

  states
}

fn gaps(script: Script) -> List<Int> {
  history(script).map(state => state.collector.lines(7).count(line => line.outcome is :gap(_)))
}

fn Simulation.holdings(self) -> List<List<Pair>> {
  @workers.map(slot => slot.map(worker => worker.share.pairs.keys().sorted()) else [])
}

fn cut_off(worker: WorkerId, first: Interval, last: Interval) -> List<Loss> {
  [
    Loss { from: :worker(worker), step: :roll_call, intervals: (first, last) },
    Loss { to: :worker(worker), step: :roll_call, intervals: (first, last) },
  ]
}

expect gaps(seven(feeds: 3)) == [0, 0, 0, 0]

test "a crash costs its worker's pairs for the rest of that interval" {
  worker = each(0..7)
  step = each(Step.all)
  missed = if step is :roll_call { 0 } else { 3 }
  expect gaps(seven([Crash { worker, interval: 2, step }])) == [0, missed, 0, 0]
}

test "orphans that nobody has room for stay gaps" {
  script = seven([Crash { worker: 0, interval: 2, step: :report }], feeds: 3)
  expect gaps(script) == [0, 3, 3, 3]
  expect history(script)[2].collector.lines(7).count(line => line.outcome == :gap(:no_room)) == 3
}

test "a lone survivor inherits everything" {
  crashes = List.filled_by(6, worker => Crash { worker, interval: 2, step: :report })
  expect gaps(seven(crashes, feeds: 7)) == [0, 18, 0, 0]
}

test "two lost messages cost nothing, unless they're samples" {
  step = each(Step.all)
  crash = Crash { worker: 0, interval: 2, step: :roll_call }
  loss = Loss { step, from: each(none, :worker(1), :antenna(1), :collector), at_most: 2 }
  is_harmless = step is not :samples or loss.from is some(:worker(_) | :collector)
  expect (gaps(seven([crash], [loss])) == [0, 0, 0, 0]) == is_harmless
}

test "a worker that's cut off is covered for, and then everything goes back as it was" {
  script = seven(losses: cut_off(each(0..7), 2, 3))
  states = history(script)
  expect gaps(script) == [0, 0, 0, 0]
  expect states[1].collector.duplicates > 0
  expect states[3].collector.duplicates == 0
  expect states[3].holdings() == states[0].holdings()
  expect states[3].collector.reports.all((_, report) => report.feeds.size == 3)
}
