const plain = Script { antennas: 2, workers: [] }

test "a signal carries on where the last interval left it" {
  script = Script { ..plain, samples: 2, signals: Map.of_pairs([(1, [7, 8, 9])]) }
  expect record(script, 1, 1) == [7, 8]
  expect record(script, 1, 2) == [9, 7]
}

test "noise repeats, but differs by antenna, interval and seed" (seed: Int) {
  script = Script { ..plain, seed }
  expect record(script, 0, 1) == record(script, 0, 1)
  expect record(script, 0, 1) != record(script, 1, 1)
  expect record(script, 0, 1) != record(script, 0, 2)
  expect record(script, 0, 1) != record(Script { ..plain, seed: seed ^ 1 }, 0, 1)
}

test "no two seeds share noise, even in different intervals" (seed: Int) {
  // These differ from it in one bit each, and so include its neighbors.
  others = List.filled_by(63, bit => seed ^ (1 << bit)) + [seed ^ Int.min_value()]
  var seen = Set<Samples>()
  for each_seed in others + [seed] {
    for interval in 1..=3 {
      expect seen.add(record(Script { ..plain, seed: each_seed }, 0, interval))
    }
  }
}

test "seeds 0 and 2 choose different noise" {
  expect record(Script { ..plain, seed: 0 }, 0, 1) != record(Script { ..plain, seed: 2 }, 0, 1)
}
