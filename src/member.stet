// A worker's entry in a roll call, which is all that the others know of it.
import ./links { BadLinks }
import ./share { Room, Share }
import ./telescope { Antenna, Pair, WorkerId }

// What a worker says of itself at a roll call. Unless a message to or from an antenna was lost, it
// receives just its share's feeds, and all of their samples arrived.
pub data Member {
  id: WorkerId,
  share: Share,
  receiving: Set<Antenna>,
  arrived: Set<Antenna>,  // Those of them whose samples reached it in the last interval.

  // The feeds that take up a slot though none of its pairs needs them. It has asked to stop them,
  // with no answer yet, or it keeps them to learn when a bad link is back. After a restart, they
  // include any that may be left over.
  unneeded: Set<Antenna> = Set(),
  slotless: Set<Antenna> = Set(),  // The feeds that it lacked a slot for in the last interval.
  bad_links: BadLinks = BadLinks {},
  has_just_restarted: Bool = false,
}

pub fn Member.is_fit(self, pair: Pair) -> Bool {
  not @bad_links.collector
    and @can_reach_both(pair)
    and not @slotless.has(pair.low)
    and not @slotless.has(pair.high)
}

pub fn Member.is_fit_for_all(self) -> Bool { @bad_links.is_empty() and @slotless.is_empty() }

fn Member.can_reach_both(self, pair: Pair) -> Bool {
  not @bad_links.antennas.has(pair.low) and not @bad_links.antennas.has(pair.high)
}

pub fn Member.receives_both(self, pair: Pair) -> Bool {
  @receiving.has(pair.low) and @receiving.has(pair.high) and @can_reach_both(pair)
}

pub fn Member.got_both(self, pair: Pair) -> Bool {
  @arrived.has(pair.low) and @arrived.has(pair.high)
}

// The room that's left beside its new share even if it lets go of nothing. It can't if it doesn't
// hear this roll call, or if an antenna doesn't confirm that a feed has stopped.
pub fn Member.sure_room(self, share: Share) -> Room {
  room = share.room()
  feeds = room.feeds.union(@share.feeds).union(@unneeded)
  released = @share.pairs.count((pair, _) => not share.pairs.has(pair))
  more_pairs = if feeds.size > room.feed_limit { 0 } else { max(room.more_pairs - released, 0) }
  Room { ..room, feeds, more_pairs }
}

pub fn Member.keeps_ahead_of(self, other: Member, pair: Pair) -> Bool {
  if @is_fit(pair) != other.is_fit(pair) { return @is_fit(pair) }
  @share.pairs[pair] < other.share.pairs[pair]
}
