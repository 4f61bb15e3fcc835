import random
import ./lists { indexes }
import ./share { Limits, Share }
import ./telescope { Antenna, AntennaCount, all_pairs }

// Makes the proposed moves, all of which have to fit, and returns how many pairs are left out.
fn follow(edit shares: List<Share>, pairs: [Pair]) -> Int {
  var left = Set.of(pairs)
  for move in propose(shares.map(share => share.room()), pairs) {
    expect left.swap_remove(move.pair)
    if not shares[move.seat].has_room(move.pair) { panic("{move} doesn't fit") }
    shares[move.seat].add(move.pair, 1)
  }

  expect left.all(pair => not shares.any(share => share.has_room(pair)))
  left.size
}

// The most feeds that any worker needs, when none has a limit that matters.
fn most_feeds(antennas: AntennaCount, workers: Size) -> Int? {
  var shares = List.filled(workers, Share(Limits { feeds: antennas, pairs: 1 << 40 }))
  expect follow(edit shares, all_pairs(antennas)) == 0
  shares.map(share => share.feeds.size).max()
}

test "small arrays get the fewest feeds possible, however generous the limits" {
  expect most_feeds(5, 1) == 5
  expect most_feeds(4, 6) == 2
  expect most_feeds(6, 3) == 4
  expect most_feeds(7, 7) == 3
}

test "a first division does as well as the finite planes" {
  expect most_feeds(10, 4) == 6
  expect most_feeds(18, 5) == 10
  expect most_feeds(9, 12) == 3
  expect most_feeds(13, 13) == 4
  expect most_feeds(64, 20) == 16
  expect most_feeds(62, 31) == 12
}

test "a first division fits limits that have nothing to spare" {
  var shares = List.filled(7, Share(Limits { feeds: 6, pairs: 13 }))
  expect follow(edit shares, all_pairs(14)) == 0
}

test "a spare worker doesn't cost a first division any pairs" {
  spare = each(Limits { feeds: 5, pairs: 10 }, Limits { feeds: 2, pairs: 1 })
  var shares = List.filled(30, Share(Limits { feeds: 5, pairs: 10 })) + [Share(spare)]
  expect follow(edit shares, all_pairs(25)) == 0
}

test "an orphan goes where it costs one feed, and not two" {
  var shares = List.filled(2, Share(Limits { feeds: 4, pairs: 9 }))
  shares[0].add(Pair { low: 3, high: 4 }, 1)
  shares[1].add(Pair { low: 1, high: 2 }, 1)
  orphan = Pair { low: 0, high: 1 }
  expect propose(shares.map(share => share.room()), [orphan]) == [Move { pair: orphan, seat: 1 }]
}

test "a plan that was capped goes on to use the real limits" {
  var shares = [3, 4, 3, 3].map(feeds => Share(Limits { feeds, pairs: 4 }))
  expect follow(edit shares, all_pairs(9)) == 23
}

test "a ranking starts with the pairs that cost no feed, and then the feed that brings the most" {
  room = Room { feeds: Set.of([2, 3]), feed_limit: 2, more_pairs: 1 }
  pairs = [(0, 2), (1, 2), (1, 3), (2, 3), (4, 5)].map(((low, high)) => Pair { low, high })
  expect rank(room, pairs).map(pair => pair.name()) == ["2-3", "1-2", "1-3", "0-2", "4-5"]
}

type Few = Int where 0 <= it <= 12

test "moves fit the limits, and leave no room unused, before and after a loss" (
  antennas: Few,
  limits: List<(Few, Few)>,
) {
  var shares = limits.map(((feeds, pairs)) => Share(Limits { feeds, pairs: pairs * pairs }))
  _ = follow(edit shares, all_pairs(antennas + 2))
  if shares.pop() is some(lost) { _ = follow(edit shares, lost.pairs.keys()) }
}

test "no move needs a barred feed, and no other room is left unused" (
  antennas: Few,
  workers: List<(Few, Few, List<Few>)>,
  is_repair: Bool,
) {
  var shares = workers.map(((feeds, pairs, _)) => Share(Limits { feeds, pairs: pairs * pairs }))
  var left = Set.of(all_pairs(antennas + 2))
  if is_repair {
    _ = follow(edit shares, left.keys())
    left = Set.of(shares.pop().map(lost => lost.pairs.keys()) else [])
  }

  rooms = List.filled_by(shares.size, seat => {
    Room { ..shares[seat].room(), barred: Set.of(workers[seat].2.map(id => Antenna(id))) }
  })

  for move in propose(rooms, left.keys()) {
    expect left.swap_remove(move.pair)
    expect can_use(shares[move.seat], rooms[move.seat], move.pair)
    if not shares[move.seat].has_room(move.pair) { panic("{move} doesn't fit") }
    shares[move.seat].add(move.pair, 1)
  }

  for seat, share in shares {
    expect not left.any(pair => can_use(share, rooms[seat], pair))
  }
}

fn can_use(share: Share, room: Room, pair: Pair) -> Bool {
  share.has_room(pair) and not room.barred.has(pair.low) and not room.barred.has(pair.high)
}

// A plane of order q has q * q points and q * q + q lines of q points, if it's affine. A projective
// one has q + 1 more points, one more line and one more point on each line. With a worker for each
// line, and a group of antennas for each point, every pair has a worker.
table Order | q: Int {
  two       | 2
  three     | 3
  four      | 4
  five      | 5
  seven     | 7
}

test "workers that can fill a plane do as well as it, whatever other workers there are" (
  order: Order,
  is_projective: Bool,
  is_doubled: Bool,
  slack: Few,
  spares: List<(Few, Few, u8)>,
) {
  extra = if is_projective { 1 } else { 0 }
  group = if is_doubled { 2 } else { 1 }
  antennas = group * (order.q * order.q + extra * (order.q + 1))
  needed = group * (order.q + extra)
  enough = Limits { feeds: needed + slack / 4, pairs: needed * (needed - 1) / 2 }
  var shares = List.filled(order.q * order.q + order.q + extra, Share(enough))
  for (feeds, pairs, place) in spares {
    spare = Share(Limits { feeds: 2 * feeds, pairs: pairs * pairs })
    shares.insert(Int(place) % (shares.size + 1), spare)
  }

  expect follow(edit shares, all_pairs(antennas)) == 0
  expect shares.all(share => share.feeds.size <= needed)
}

// The least that a worker needs for each line, in README.md's words. A pair is on a line if both
// of its antennas are, and one within a point counts for a part on each line through that point.
fn least_limits(plane: Pattern, antennas: AntennaCount) -> List<Limits> {
  parts = plane.lines.count(line => line.has(0))
  plane.lines.map(line => {
    on_line = indexes(antennas).filter(id => line.has(id % plane.point_count))
    var in_parts = 0
    for at, one in on_line {
      for other in on_line[..at] {
        in_parts += if one % plane.point_count == other % plane.point_count { 1 } else { parts }
      }
    }

    Limits { feeds: on_line.size, pairs: in_parts.ceil_div(parts) }
  })
}

// Draws workers that fill the plane, many with nothing to spare, and mixes spares in with them.
fn draw_filling(edit rng: random.Rng, plane: Pattern, antennas: AntennaCount) -> List<Share> {
  least = least_limits(plane, antennas)
  (extra_feeds, extra_pairs) = (1 + rng.below(2), if rng.below(2) == 0 { 1 } else { antennas })
  var workers = least.map(limits => Limits {
    feeds: limits.feeds + rng.below(extra_feeds),
    pairs: limits.pairs + rng.below(extra_pairs),
  })

  for _ in 0..rng.below(5) {
    like = least[rng.below(least.size)]
    workers.push(Limits { feeds: like.feeds + rng.below(3), pairs: rng.below(like.pairs + 2) })
  }

  rng.shuffle(edit workers)
  workers.map(limits => Share(limits))
}

test "workers that fill a plane cover every pair, whatever their limits and the spares" (
  order: Order,
  is_projective: Bool,
  seed: Int,
) {
  lines = order.q * order.q + order.q + if is_projective { 1 } else { 0 }
  plane = planes.up_to(lines).last() else panic("there's a plane")
  expect plane.lines.size == lines
  var rng = random.new(seed)
  antennas = 2 + rng.below(2 * plane.point_count + 30)
  var shares = draw_filling(edit rng, plane, antennas)
  expect follow(edit shares, all_pairs(antennas)) == 0
}

test "so do workers that fill a large plane" {
  lines = each(72, 91, 133, 182, 183, 272, 273, 306)
  plane = planes.up_to(lines).last() else panic("there's a plane")
  expect plane.lines.size == lines
  var rng = random.new(lines)
  antennas = plane.point_count - 10 + rng.below(50)
  var shares = draw_filling(edit rng, plane, antennas)
  expect follow(edit shares, all_pairs(antennas)) == 0
}
