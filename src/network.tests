const request = Message { from: :worker(1), to: :antenna(2), body: :subscribe }

// How many of 1,000 requests in interval 3 are lost.
fn lost(loss: Loss) -> Int {
  var network = Network([loss], 0), count = 0
  for _ in 0..1000 {
    if network.loses(request, 3, :subscribe) { count += 1 }
  }

  count
}

test "a rule loses the messages that match all of its fields" {
  expect lost(Loss {}) == 1000
  expect lost(Loss { step: :subscribe, from: :worker(1), to: :antenna(2), intervals: (3, 3) })
    == 1000
  expect lost(Loss { step: :report }) == 0
  expect lost(Loss { from: :antenna(1) }) == 0
  expect lost(Loss { to: :worker(1) }) == 0
  expect lost(Loss { intervals: each((1, 2), (4, 9)) }) == 0
}

test "a rule can lose a number of messages, or a share of them" {
  expect lost(Loss { at_most: 2 }) == 2
  expect lost(Loss { chance: 0 }) == 0
  expect 200 < lost(Loss { chance: 25 }) < 300
  expect lost(Loss { chance: 25, at_most: 7 }) == 7
}
