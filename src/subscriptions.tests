fn receiving_one_and_two() -> Subscriptions {
  var feeds = Subscriptions(2)
  feeds.join(Set.of([1, 2]))
  for antenna in [1, 2] { feeds.confirm_started(antenna) }
  feeds
}

test "a slot is free only once its antenna has confirmed the stop" {
  var feeds = receiving_one_and_two()
  needed = Set.of<Antenna>([2, 3])
  feeds.keep_only(needed)
  feeds.join(needed)
  expect feeds.that_are(:leaving) == [1] and feeds.that_are(:joining) == []

  feeds.confirm_stopped(1)
  feeds.join(needed)
  expect feeds.that_are(:receiving) == [2] and feeds.that_are(:joining) == [3]
}

test "a feed that was being left is asked for again" {
  var feeds = receiving_one_and_two()
  feeds.keep_only(Set.of([2]))
  feeds.keep_only(Set.of([1, 2]))
  expect feeds.that_are(:joining) == [1]
}
