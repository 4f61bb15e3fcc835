// A worker's entry in a roll call, which is all that the others know of it.
import ./links { BadLinks }
import ./share { Room, Share }
import ./telescope { Antenna, Pair, WorkerId }

// What a worker says of itself at a roll call. Unless a message to or from an antenna was lost, it
// receives just its share's feeds, and all of their samples arrived.
pub data Member {
  id: WorkerId,
  share: Share,
  receiving: Set<Antenna>,
  arrived: Set<Antenna>,  // Those of them whose samples reached it in the last interval.

  // The feeds that take up a slot though none of its pairs needs them. It has asked to stop them,
  // with no answer yet, or it keeps them to learn when a bad link is back. After a restart, they
  // include any that may be left over.
  unneeded: Set<Antenna> = Set(),
  slotless: Set<Antenna> = Set(),  // The feeds that it lacked a slot for in the last interval.
  bad_links: BadLinks = BadLinks {},
  has_just_restarted: Bool = false,  // This is its first roll call since a restart.
}

pub fn Member.receives_both(self, pair: Pair) -> Bool {
  @receives(pair.low) and @receives(pair.high)
}

fn Member.receives(self, antenna: Antenna) -> Bool {
  @receiving.has(antenna) and not @bad_links.antennas.has(antenna)
}

pub fn Member.got_both(self, pair: Pair) -> Bool {
  @arrived.has(pair.low) and @arrived.has(pair.high)
}

// The room that's left beside its new share even if it lets go of nothing. It can't if it doesn't
// hear this roll call, or if an antenna doesn't confirm that a feed has stopped.
pub fn Member.sure_room(self, share: Share) -> Room {
  room = share.room()
  feeds = room.feeds.union(@share.feeds).union(@unneeded)
  released = @share.pairs.count((pair, _) => not share.pairs.has(pair))
  more_pairs = if feeds.size > room.feed_limit { 0 } else { max(room.more_pairs - released, 0) }
  Room { ..room, feeds, more_pairs }
}

// Which pairs a worker is fit for: none at all, or those that need none of these feeds.
pub type Fitness = for_nothing | barred_from(Set<Antenna>)

// This is the one place that says what makes a worker unfit.
pub fn Member.fitness(self) -> Fitness {
  if @bad_links.collector { return :for_nothing }
  :barred_from(@bad_links.antennas.union(@slotless))
}

pub fn Fitness.allows(self, pair: Pair) -> Bool {
  self is :barred_from(feeds) and not feeds.has(pair.low) and not feeds.has(pair.high)
}

pub fn Fitness.allows_all(self) -> Bool { self is :barred_from(feeds) and feeds.is_empty() }

// Narrows a worker's room to the pairs that it's fit for. One that's fit for nothing shows no feeds
// either, so that the planner spreads pairs as it would without that worker.
pub fn Fitness.narrow(self, take room: Room) -> Room {
  match self {
    :for_nothing => Room { feeds: Set(), feed_limit: 0, more_pairs: 0 }
    :barred_from(barred) => Room { ..room, barred }
  }
}
