fn receiving_one_and_two() -> Subscriptions {
  var feeds = Subscriptions(2)
  feeds.join(Set.of([1, 2]))
  for antenna in [1, 2] { feeds.confirm_started(antenna) }
  feeds
}

test "a slot is free only once its antenna has confirmed the stop" {
  var feeds = receiving_one_and_two()
  needed = Set.of<Antenna>([2, 3])
  feeds.keep_only(needed)
  feeds.join(needed)
  expect feeds.that_are(:leaving) == [1] and feeds.that_are(:joining) == []

  feeds.confirm_stopped(1)
  feeds.join(needed)
  expect feeds.that_are(:receiving) == [2] and feeds.that_are(:joining) == [3]
}

test "a feed that was being left is asked for again" {
  var feeds = receiving_one_and_two()
  feeds.keep_only(Set.of([2]))
  feeds.keep_only(Set.of([1, 2]))
  expect feeds.that_are(:joining) == [1]
}

// Takes the two steps of an interval, in which only these antennas confirm a stop.
fn Subscriptions.follow(edit self, needed: [Antenna], watched: [Antenna], stopped: [Antenna]) {
  @keep_only(Set.of(needed), Set.of(watched))
  for antenna in stopped { @confirm_stopped(antenna) }
  @give_leftovers_slots(Set.of(needed))
  @join(Set.of(needed))
  @watch(Set.of(needed), Set.of(watched))
}

test "a watched feed is kept, or else asked for, lowest first" {
  var feeds = receiving_one_and_two()
  feeds.follow([], [4, 3, 2], stopped: [1, 2])
  expect feeds.that_are(:receiving) == [2] and feeds.that_are(:joining) == [3]
}

test "a needed feed gets whichever slot is freed, and a watched one has the rest" {
  var feeds = receiving_one_and_two()
  (stopped, still_watched) = each((1, 2), (2, 1))
  feeds.follow([3], [1, 2], [stopped])
  expect feeds.that_are(:joining).sorted() == [still_watched, 3]
}

test "a watched feed gives way when an unneeded one can't be stopped" {
  var feeds = receiving_one_and_two()
  feeds.follow([3], [2], stopped: [2])
  expect feeds.that_are(:joining) == [3] and feeds.that_are(:leaving) == [1]
}

test "a watched feed isn't asked for while a needed one waits for its slot" {
  var feeds = receiving_one_and_two()
  feeds.follow([1, 3], [2], stopped: [])
  expect feeds.that_are(:leaving) == [2] and feeds.that_are(:joining) == []
}

test "no feed is asked for while there are more leftovers than slots" {
  var feeds = Subscriptions(2, Set.of([0, 1, 2, 3]))
  feeds.follow(each(List<Antenna>(), [0, 1]), [2], stopped: [0])
  expect feeds.that_are(:joining) == [] and feeds.to_stop().sorted() == [1, 2, 3]
}

test "a leftover takes up a slot until its antenna has confirmed the stop" {
  var feeds = Subscriptions(2, Set.of([0, 1, 2, 3]))
  feeds.follow([0, 1], [], stopped: [0, 1, 2])
  expect feeds.that_are(:joining) == [0] and feeds.to_stop() == [3]

  feeds.follow([0, 1], [], stopped: [3])
  expect feeds.that_are(:joining) == [0, 1] and feeds.to_stop() == []
}

test "a leftover that's needed is asked for, in the slot that it has" {
  var feeds = Subscriptions(2, Set.of([0, 1, 2, 3]))
  feeds.follow([0, 1], [], stopped: [2, 3])
  expect feeds.that_are(:joining).sorted() == [0, 1] and feeds.to_stop() == []
}
