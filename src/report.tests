import ./share { Limits }
import ./telescope { all_pairs }

test "a missing feed leaves gaps in its own pairs alone" {
  var share = Share(Limits { feeds: 3, pairs: 3 })
  for pair in all_pairs(3) { share.add(pair, 1) }
  var arrived = Map<Antenna, Frozen<Samples>>()
  arrived[0] = Frozen.of([1, 2])
  arrived[2] = Frozen.of([10, -3])
  expect read_pairs(share, arrived, Set()).values() == [:no_samples(1), :sum(4), :no_samples(1)]
  expect read_pairs(share, arrived, Set.of([1])).values() == [:no_slot(1), :sum(4), :no_slot(1)]
}

test "with both feeds missing, the lower-numbered is named, whichever had no slot" {
  var share = Share(Limits { feeds: 2, pairs: 1 })
  share.add(Pair { low: 0, high: 1 }, 1)
  expect read_pairs(share, Map(), Set.of([0])).values() == [:no_slot(0)]
  expect read_pairs(share, Map(), Set.of([1])).values() == [:no_samples(0)]
}
