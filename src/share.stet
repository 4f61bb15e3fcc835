// One worker's part of the work. A Share can't be made to exceed its limits.
import ./telescope { Antenna, Interval, Pair }

// The most feeds that a worker can receive, and the most pairs that it can multiply.
pub data Limits { feeds: Size, pairs: Size }

// What a worker can still take on: this many more pairs, with feeds that it has or can add.
pub data Room {
  feeds: Set<Antenna>,
  feed_limit: Size,
  more_pairs: Size,
  barred: Set<Antenna> = Set(),  // No new pair may need these feeds, even one that it has.
}

pub type Share {
  pub readonly limits: Limits,
  pub readonly pairs: Map<Pair, Interval>,  // Each pair, and when this worker took it on.
  pub readonly feeds: Set<Antenna>,         // The feeds that those pairs need.
}
  claim @feeds.size <= @limits.feeds
  claim @pairs.size <= @limits.pairs
  claim every pair, _ in @pairs { @feeds.has(pair.low) and @feeds.has(pair.high) }

  // No room is taken up by a feed that no pair needs.
  claim every antenna in @feeds {
    any pair, _ in @pairs { pair.low == antenna or pair.high == antenna }
  }

pub fn Share.new(limits: Limits) -> Share { Share { limits, pairs: Map(), feeds: Set() } }

pub fn Share.room(self) -> Room {
  Room { feeds: @feeds, feed_limit: @limits.feeds, more_pairs: @limits.pairs - @pairs.size }
}

pub fn Share.has_room(self, pair: Pair) -> Bool {
  claim result == @fits(pair)

  if @pairs.size >= @limits.pairs { return false }
  extra = [pair.low, pair.high].count(antenna => not @feeds.has(antenna))
  @feeds.size + extra <= @limits.feeds
}

pub spec fn Share.fits(self, pair: Pair) -> Bool {
  extra = (if @feeds.has(pair.low) { 0 } else { 1 }) + (if @feeds.has(pair.high) { 0 } else { 1 })
  @pairs.size < @limits.pairs and @feeds.size + extra <= @limits.feeds
}

pub fn Share.add(edit self, pair: Pair, since: Interval) {
  proved require @fits(pair)
  claim @limits == old @limits
  claim every other: Pair {
    @pairs.get(other) == if other == pair { since } else { (old @pairs).get(other) }
  }

  // Taking a pair never makes room for another.
  claim every other: Pair {
    if @fits(other) { (old self).fits(other) }
  }

  @pairs[pair] = since
  @feeds.add(pair.low)
  @feeds.add(pair.high)
}

// Gives up these pairs, and the feeds that only they needed.
pub fn Share.release(edit self, released: Set<Pair>) {
  claim @limits == old @limits
  claim every pair: Pair {
    @pairs.get(pair) == if released.has(pair) { none } else { (old @pairs).get(pair) }
  }

  claim if released.is_empty() { identical(self, old self) }

  if released.is_empty() { return }
  @pairs.retain((pair, _) => not released.has(pair))
  needed = feeds_of(@pairs)
  @feeds.retain(antenna => needed.has(antenna))
}

// Gives up one pair in the same way, without going through all the others.
pub fn Share.release_one(edit self, released: Pair) {
  claim @limits == old @limits
  claim every pair: Pair {
    @pairs.get(pair) == if pair == released { none } else { (old @pairs).get(pair) }
  }

  needs_low = @has_other_pair(released.low, released)
  needs_high = @has_other_pair(released.high, released)
  @pairs.swap_remove(released)
  if not needs_low { @feeds.swap_remove(released.low) }
  if not needs_high { @feeds.swap_remove(released.high) }
}

fn Share.has_other_pair(self, antenna: Antenna, besides: Pair) -> Bool {
  claim result == any pair, _ in @pairs {
    pair != besides and (pair.low == antenna or pair.high == antenna)
  }

  for other in @feeds {
    if other == antenna { continue }
    pair = Pair { low: min(antenna, other), high: max(antenna, other) }
    if pair != besides and @pairs.has(pair) { return true }
  }

  false
}

fn feeds_of(pairs: Map<Pair, Interval>) -> Set<Antenna> {
  claim every pair, _ in pairs { result.has(pair.low) and result.has(pair.high) }
  claim every antenna in result {
    any pair, _ in pairs { pair.low == antenna or pair.high == antenna }
  }

  var feeds = Set<Antenna>()
  for pair, _ in pairs {
    feeds.add(pair.low)
    feeds.add(pair.high)
  }

  feeds
}
