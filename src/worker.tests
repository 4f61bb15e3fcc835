// Three workers on three antennas, at the start of the first roll call.
fn trio() -> List<Worker> {
  var workers = List.filled_by(3, id => Worker(id, Limits { feeds: 2, pairs: 1 }, 3, 3))
  for edit worker in workers { worker.begin(:roll_call, 1) }
  workers
}

fn pass_roll(edit workers: List<Worker>, from: WorkerId, to: WorkerId) {
  for message in workers[from].outgoing(:roll_call) {
    if message.to == :worker(to) { workers[to].receive(message) }
  }
}

test "workers that hear of each other only through a third still agree" {
  var workers = trio()
  for (from, to) in [(0, 1), (2, 1), (1, 0), (1, 2)] { pass_roll(edit workers, from, to) }
  for edit worker in workers { worker.begin(:unsubscribe, 1) }
  expect workers.flat_map(worker => worker.share.pairs.keys()).sorted().map(pair => pair.name())
    == ["0-1", "0-2", "1-2"]
}

test "a worker repeats a request and a report until it's confirmed" {
  var worker = copy trio()[0]
  for step in [Step.unsubscribe, Step.subscribe] { worker.begin(step, 1) }
  expect worker.outgoing(:subscribe).map(message => message.to) == [:antenna(0), :antenna(1)]
  worker.receive(Message { from: :antenna(0), to: :worker(0), body: :subscribed })
  expect worker.outgoing(:subscribe).map(message => message.to) == [:antenna(1)]

  worker.begin(:report, 1)
  expect worker.outgoing(:report).size == 1
  worker.receive(Message { from: :collector, to: :worker(0), body: :receipt })
  expect worker.outgoing(:report).size == 0
}

test "only a worker that starts after the first interval asks every antenna to stop" {
  (start, asked) = each((1, 0), (2, 3))
  var worker = Worker(0, Limits { feeds: 2, pairs: 1 }, 1, 3, start: start)
  for step in [Step.roll_call, Step.unsubscribe] { worker.begin(step, start) }
  expect worker.outgoing(:unsubscribe).size == asked
}

test "a late starter names no feeds at first, and then those that it has failed to stop" {
  var worker = Worker(0, Limits { feeds: 2, pairs: 1 }, 1, 4, start: 2)
  for step in [Step.roll_call, Step.unsubscribe] { worker.begin(step, 2) }
  expect worker.heard[0].value == Member {
    id: 0,
    share: Share(worker.share.limits),
    receiving: Set(),
    arrived: Set(),
    has_just_restarted: true,
  }

  worker.receive(Message { from: :antenna(2), to: :worker(0), body: :unsubscribed })
  worker.begin(:subscribe, 2)
  worker.begin(:roll_call, 3)
  expect worker.heard[0].unneeded == Set.of([0, 1, 3]) and not worker.heard[0].has_just_restarted
}
