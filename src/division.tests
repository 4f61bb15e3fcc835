import ./links { BadLinks }
import ./share { Limits }
import ./telescope { Antenna }

type Ends = (Antenna, Antenna)

// A worker that has held these pairs since an interval, and receives their feeds.
fn holder(feeds: Size, pairs: Size, held: [Ends], since: Interval = 1) -> Member {
  var share = Share(Limits { feeds, pairs })
  for (low, high) in held { share.add(Pair { low, high }, since) }
  Member { id: 0, receiving: share.feeds, arrived: share.feeds, share }
}

fn seated(members: [Member]) -> List<Frozen<Member>> {
  List.filled_by(members.size, id => Frozen.of(Member { ..members[id], id }))
}

// Divides the pairs in interval 9, and lists each worker's.
fn outcome(antennas: AntennaCount, members: [Member]) -> List<Text> {
  division = divide(seated(members), antennas, 9)
  division.shares.map(share => share.pairs.keys().sorted().map(pair => pair.name()).join(" "))
}

test "an orphan goes to the worker that receives both feeds, though another is idle" {
  expect outcome(3, [holder(3, 3, []), holder(3, 3, [(0, 1), (1, 2)])]) == ["", "0-1 0-2 1-2"]
}

test "an orphan passes over a receiver that's full" {
  expect outcome(3, [holder(3, 2, [(0, 1), (1, 2)]), holder(2, 1, [])]) == ["0-1 1-2", "0-2"]
}

test "a worker whose subscription was lost doesn't count as receiving the feed" {
  receiving = Set.of<Antenna>([0, 1, 2])
  waiting = Member { ..holder(4, 6, [(0, 1), (2, 3)]), receiving, arrived: receiving }
  expect outcome(4, [waiting, holder(4, 6, [(0, 2), (1, 2), (1, 3)])])
    == ["0-1 2-3", "0-2 0-3 1-2 1-3"]
}

test "a receiver's last place is kept for the orphan that has no other receiver" {
  wide = holder(4, 3, [(0, 3), (1, 3)])
  receiving = Set.of<Antenna>([0, 1, 2, 3])
  both = Member { ..wide, receiving, arrived: receiving }
  expect outcome(4, [both, holder(3, 3, [(0, 2), (1, 2)])]) == ["0-3 1-3 2-3", "0-1 0-2 1-2"]
}

test "a receiver's last place goes to the orphan that needs no new feed" {
  expect outcome(4, [holder(4, 3, [(1, 2), (2, 3)])]) == ["1-2 1-3 2-3"]
}

test "a pair that nobody has room for stays an orphan" {
  division = divide(seated([holder(2, 9, [(0, 1)])]), 3, 9)
  expect division.orphans().map(pair => pair.name()) == ["0-2", "1-2"]
  expect divide([], 2, 9).orphans().size == 1
}

test "of two holders, the earlier keeps a pair, and then the lower-numbered" {
  expect outcome(2, [holder(2, 1, [(0, 1)], 5), holder(2, 1, [(0, 1)], 4)]) == ["", "0-1"]
  expect outcome(2, [holder(2, 1, [(0, 1)], 4), holder(2, 1, [(0, 1)], 4)]) == ["0-1", ""]
}

fn cut_from(member: Member, antennas: [Antenna]) -> Member {
  Member { ..member, bad_links: BadLinks { antennas: Set.of(antennas) } }
}

fn cut_from_collector(member: Member) -> Member {
  Member { ..member, bad_links: BadLinks { collector: true } }
}

fn without_slot_for(member: Member, antenna: Antenna) -> Member {
  Member { ..member, slotless: Set.of([antenna]) }
}

test "a worker that lacked a slot is unfit for just the pairs that need that feed" {
  unfit = without_slot_for(holder(3, 3, [(0, 1), (0, 2), (1, 2)]), 0)
  expect outcome(3, [unfit, holder(3, 3, [])]) == ["1-2", "0-1 0-2"]
  expect outcome(3, [unfit, without_slot_for(holder(3, 3, []), 2)]) == ["0-2 1-2", "0-1"]
  expect outcome(3, [without_slot_for(holder(3, 3, []), 0), holder(3, 2, [])]) == ["1-2", "0-1 0-2"]
}

test "of two holders, a fit one keeps a pair, and if neither is fit, the earlier" {
  (earlier, later) = (holder(2, 1, [(0, 1)], 4), holder(2, 1, [(0, 1)], 5))
  unfit = each(cut_from(earlier, [0]), cut_from(earlier, [1]), cut_from_collector(earlier))
  expect outcome(2, [unfit, later]) == ["", "0-1"]
  expect outcome(2, [cut_from(later, [0]), unfit]) == ["", "0-1"]
  expect outcome(2, [cut_from(earlier, [2]), later]) == ["0-1", ""]
}

test "an orphan goes to a receiver that can't reach the collector, ahead of a fit idle worker" {
  receiver = Member { ..holder(2, 1, []), receiving: Set.of([0, 1]) }
  expect outcome(2, [holder(2, 1, []), cut_from_collector(receiver)]) == ["", "0-1"]
}

test "a feed over a bad link doesn't count as received" {
  receiver = Member { ..holder(2, 1, []), receiving: Set.of([0, 1]) }
  expect outcome(2, [cut_from(receiver, [each(0, 1)]), holder(2, 1, [])]) == ["", "0-1"]
}

test "a fit receiver comes before an unfit one, even if only that one's samples arrived" {
  silent = Member { ..holder(2, 1, []), receiving: Set.of([0, 1]) }
  unfit = cut_from_collector(Member { ..silent, arrived: silent.receiving })
  expect outcome(2, [unfit, silent]) == ["", "0-1"]
}

test "an orphan goes to a fit worker that has yet to free its room, and last to an unfit one" {
  unfit = each(cut_from(holder(2, 1, []), [1]), cut_from_collector(holder(2, 1, [])))
  expect outcome(2, [unfit, Member { ..holder(2, 1, []), unneeded: Set.of([5]) }]) == ["", "0-1"]
  expect outcome(2, [unfit, holder(2, 0, [])]) == ["0-1", ""]
}

test "a worker with a bad link is still fit for the pairs that don't need it" {
  expect outcome(3, [cut_from(holder(3, 3, []), [0]), holder(3, 2, [])]) == ["1-2", "0-1 0-2"]
}

test "a stuck pair moves to a fit worker, and its holder's other pairs stay" {
  unfit = cut_from(holder(3, 3, [(0, 1), (0, 2), (1, 2)]), [0])
  expect outcome(3, [unfit, holder(3, 3, [])]) == ["1-2", "0-1 0-2"]
  expect outcome(3, [unfit, holder(3, 1, [])]) == ["0-2 1-2", "0-1"]
  expect outcome(3, [unfit, cut_from_collector(holder(3, 3, []))]) == ["0-1 0-2 1-2", ""]
}

test "a stuck pair goes first to a fit worker that receives both feeds" {
  unfit = cut_from_collector(holder(2, 1, [(0, 1)]))
  expect outcome(3, [unfit, holder(3, 3, []), holder(3, 3, [(0, 2), (1, 2)])])
    == ["", "", "0-1 0-2 1-2"]
}

test "an orphan gets the last place ahead of a stuck pair" {
  unfit = cut_from_collector(holder(3, 2, [(0, 1), (0, 2)]))
  expect outcome(3, [unfit, holder(3, 1, [])]) == ["0-1 0-2", "1-2"]
}

test "the room that a stuck pair leaves goes to an orphan that was left out" {
  unfit = cut_from(holder(2, 1, [(0, 1)]), [0])
  expect outcome(4, [unfit, holder(3, 3, [(0, 3), (1, 3)]), holder(3, 2, [(0, 2), (2, 3)])])
    == ["1-2", "0-1 0-3 1-3", "0-2 2-3"]
}

test "the room that a stuck pair leaves goes to another stuck pair" {
  first = cut_from(holder(2, 1, [(0, 1)]), [0])
  second = cut_from(holder(2, 1, [(1, 2)]), [2])
  expect outcome(3, [second, first, cut_from(holder(2, 1, []), [2]), holder(2, 1, [(0, 2)])])
    == ["", "1-2", "0-1", "0-2"]
}

// The first worker has room only for 1-2, and the second then only for 3-4, which frees the third.
test "room that opens far down a chain of moves still goes first to an orphan" {
  chain = [
    holder(3, 3, [(0, 1), (0, 2)]),
    cut_from(holder(4, 3, [(1, 2), (1, 3), (2, 4)]), [2]),
    cut_from(holder(2, 1, [(3, 4)]), [4]),
    cut_from_collector(holder(2, 1, [(2, 3)])),
  ]
  expect outcome(5, chain + [holder(3, 2, [(0, 4), (1, 4)])])
    == ["0-1 0-2 1-2", "1-3 2-4 3-4", "0-3", "2-3", "0-4 1-4"]
  expect outcome(5, chain + [holder(4, 3, [(0, 3), (0, 4), (1, 4)])])
    == ["0-1 0-2 1-2", "1-3 2-4 3-4", "2-3", "", "0-3 0-4 1-4"]
}

test "a stuck pair that can't move keeps its room, though another would fit there" {
  first = cut_from(holder(2, 1, [(0, 1)]), [0])
  second = cut_from_collector(holder(2, 1, [(1, 2)]))
  expect outcome(3, [first, second, holder(2, 1, [(0, 2)])]) == ["0-1", "1-2", "0-2"]
}

type Few = Int where 0 <= it <= 5

// Any state that lost messages could leave a worker in, on six antennas.
data Drawn {
  feeds: Few,
  pairs: Few,
  held: List<(Few, Few, Few)>,
  receiving: List<Few>,
  lost: List<Few>,
  unneeded: List<Few>,
}

fn Drawn.member(self) -> Member {
  var share = Share(Limits { feeds: @feeds + 1, pairs: @pairs * 2 })
  for (a, b, since) in @held {
    if a == b { continue }
    pair = Pair { low: min(a, b), high: max(a, b) }
    if share.has_room(pair) { share.add(pair, since + 1) }
  }

  receiving = @receiving.map(antenna => Antenna(antenna))
  arrived = receiving.filter(antenna => not @lost.any(lost => lost == antenna))
  unneeded = Set.of(@unneeded.map(antenna => Antenna(antenna)))
  Member { id: 0, share, receiving: Set.of(receiving), arrived: Set.of(arrived), unneeded }
}

test "any roll call is divided by the rules" (drawn: List<Drawn>) {
  members = seated(drawn.map(each => each.member()))
  shares = divide(members, 6, 9).shares
  for pair in all_pairs(6) {
    owner = shares.find_where(share => share.pairs.has(pair))
    expect shares.count(share => share.pairs.has(pair)) <= 1

    holders = members.filter(member => member.share.pairs.has(pair))
    if holders.min_by(member => member.share.pairs[pair]) is some(senior) {
      expect owner == senior.id
      expect shares[senior.id].pairs[pair] == senior.share.pairs[pair]
      continue
    }

    if owner is some(seat) and members[seat].receives_both(pair) { continue }
    for seat, share in shares {
      if owner is none or members[seat].receives_both(pair) { expect not share.has_room(pair) }
    }
  }
}

// Whether the worker can hold these pairs without giving back a pair or stopping a feed.
fn has_room_already(member: Member, pairs: [Pair]) -> Bool {
  held = Set.of(member.share.pairs.keys() + pairs)
  feeds = Set.of(held.keys().flat_map(pair => [pair.low, pair.high])).union(member.unneeded)
  held.size <= member.share.limits.pairs and feeds.size <= member.share.limits.feeds
}

test "an orphan waits for room to be freed only if nobody has room already" (drawn: List<Drawn>) {
  members = seated(drawn.map(each => each.member()))
  shares = divide(members, 6, 9).shares
  for seat, heir in members {
    for pair, _ in shares[seat].pairs {
      if heir.share.pairs.has(pair) or heir.receives_both(pair) { continue }
      if has_room_already(heir, [pair]) { continue }
      for other, member in members {
        expect not has_room_already(member, shares[other].pairs.keys() + [pair])
      }
    }
  }
}

// A drawn worker, with bad links or a feed that it lacked a slot for.
data Faulty { drawn: Drawn, bad_antennas: List<Few>, collector: Few, slotless: Few? }

fn Faulty.member(self) -> Member {
  antennas = Set.of(@bad_antennas.first_items(2).map(antenna => Antenna(antenna)))
  member = Member {
    ..@drawn.member(),
    bad_links: BadLinks { antennas, collector: @collector == 5 },
  }

  if @slotless is some(antenna) { without_slot_for(member, antenna) } else { member }
}

fn is_sound(member: Member, pair: Pair) -> Bool {
  ends = Set.of([pair.low, pair.high])
  not (member.bad_links.collector or member.bad_links.antennas.union(member.slotless).has_any(ends))
}

test "any roll call with bad links is divided by the rules" (drawn: List<Faulty>) {
  members = seated(drawn.map(each => each.member()))
  shares = divide(members, 6, 9).shares
  for pair in all_pairs(6) {
    expect shares.count(share => share.pairs.has(pair)) <= 1
    holders = members.filter(member => member.share.pairs.has(pair))
    owner = shares.find_where(share => share.pairs.has(pair)) else {
      expect holders.is_empty() and not shares.any(share => share.has_room(pair))
      continue
    }

    keeper =
      holders.min_by(each => (not is_sound(each, pair), each.share.pairs[pair])) else continue
    if owner != keeper.id {
      expect not is_sound(keeper, pair) and is_sound(members[owner], pair)
      expect shares[owner].pairs[pair] == 9
      continue
    }

    expect shares[owner].pairs[pair] == keeper.share.pairs[pair]
    for seat, share in shares {
      expect is_sound(keeper, pair) or not (is_sound(members[seat], pair) and share.has_room(pair))
    }
  }
}
