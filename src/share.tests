fn pair(low: Antenna, high: Antenna) -> Pair { Pair { low, high } }

test "a pair needs room for the feeds that are new, and for itself" {
  var share = Share(Limits { feeds: 3, pairs: 2 })
  share.add(pair(0, 1), 1)
  expect share.has_room(pair(1, 2))
  expect not share.has_room(pair(2, 3))

  share.add(pair(1, 2), 1)
  expect not share.has_room(pair(0, 2))
}

test "releasing a pair frees only the feeds that nothing else needs" {
  var share = Share(Limits { feeds: 3, pairs: 3 })
  share.add(pair(0, 1), 1)
  share.add(pair(1, 2), 4)
  if each(false, true) {
    share.release(Set.of([pair(0, 1)]))
  } else {
    share.release_one(pair(0, 1))
  }

  expect share.feeds.keys().sorted() == [1, 2]
  expect share.pairs == Map.of_pairs([(pair(1, 2), 4)])
}
