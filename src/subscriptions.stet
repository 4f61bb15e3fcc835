// The feeds that may be flowing to a worker. A feed takes up a slot from before the worker asks for
// it until its antenna confirms that it has stopped, so no lost message can overload the worker.
import ./telescope { Antenna }

pub type Slot = joining | receiving | leaving

pub type Subscriptions {
  pub readonly limit: Size,
  pub readonly slots: Map<Antenna, Slot>,

  // The antennas that may still be sending from before a restart. No feed is asked for until there
  // are few enough of them to have a slot each.
  pub readonly leftovers: Set<Antenna>,
}
  claim @slots.size <= @limit
  claim @leftovers.is_empty() or @slots.is_empty()
  claim every method { @limit == old @limit }
  claim every method {
    if (old @leftovers).is_empty() { @leftovers.is_empty() }
  }

// The worker allows for this feed to be flowing.
pub spec fn Subscriptions.expects(self, antenna: Antenna) -> Bool {
  @slots.has(antenna) or @leftovers.has(antenna)
}

pub fn Subscriptions.new(limit: Size, take leftovers: Set<Antenna> = Set()) -> Subscriptions {
  Subscriptions { limit, slots: Map(), leftovers }
}

pub fn Subscriptions.that_are(self, wanted: Slot) -> List<Antenna> {
  claim every antenna: Antenna { result.has(antenna) == (@slots.get(antenna) == wanted) }

  @slots.keys().filter(antenna => @slots[antenna] == wanted)
}

// Lists the antennas that have yet to confirm a stop.
pub fn Subscriptions.to_stop(self) -> List<Antenna> { @that_are(:leaving) + @leftovers.keys() }

// Starts to leave the feeds that aren't needed. One that's needed again has to be asked for again,
// since its antenna may have stopped it. Watched feeds are kept too, unless the needed ones are
// short of slots. Then they're all left, since any stop may go unconfirmed, and `watch` asks for
// them again.
pub fn Subscriptions.keep_only(edit self, needed: Set<Antenna>, watched: Set<Antenna> = Set()) {
  claim every antenna: Antenna { @slots.has(antenna) == (old @slots).has(antenna) }
  claim identical(@leftovers, old @leftovers)

  is_short = needed.count(antenna => not @slots.has(antenna)) > @limit - @slots.size
  for antenna in @slots.keys() {
    edit slot = @slots[antenna]
    is_kept = needed.has(antenna) or watched.has(antenna) and not is_short
    if not is_kept { slot = :leaving } else if slot is :leaving { slot = :joining }
  }
}

// Gives each leftover a slot, once they all fit. From then on it's like any other feed, which is
// asked for if it's needed, and left if it isn't.
pub fn Subscriptions.give_leftovers_slots(edit self, needed: Set<Antenna>) {
  claim every antenna, _ in old @slots { @slots.has(antenna) }
  claim every antenna in old @leftovers { @expects(antenna) }
  claim @leftovers.is_empty() or @leftovers.size > @limit

  if @leftovers.size > @limit { return }
  for antenna in @leftovers {
    @slots[antenna] = if needed.has(antenna) { :joining } else { :leaving }
  }

  @leftovers.clear()
}

// Starts to join the needed feeds, as far as there are free slots. None is free while there are
// leftovers, so `give_leftovers_slots` comes first.
pub fn Subscriptions.join(edit self, needed: Set<Antenna>) {
  proved require @leftovers.is_empty() or @leftovers.size > @limit
  claim every antenna, _ in old @slots { @slots.has(antenna) }
  claim every antenna in old @leftovers { @expects(antenna) }

  // Only the limit keeps a needed feed from getting a slot.
  claim every antenna in needed {
    @slots.has(antenna) or @slots.size == @limit or @leftovers.size > @limit
  }

  if not @leftovers.is_empty() { return }
  for antenna in needed {
    if @slots.size < @limit and not @slots.has(antenna) { @slots[antenna] = :joining }
  }
}

// Starts to join the watched feeds, lowest first, with the slots that the needed ones have left.
pub fn Subscriptions.watch(edit self, needed: Set<Antenna>, watched: Set<Antenna>) {
  claim every antenna, _ in old @slots { @slots.has(antenna) }
  claim identical(@leftovers, old @leftovers)

  if not @leftovers.is_empty() or needed.any(antenna => not @slots.has(antenna)) { return }
  for antenna in watched.keys().sorted() {
    can_ask = if @slots.get(antenna) is some(slot) {
      slot is :leaving
    } else {
      @slots.size < @limit
    }

    if can_ask { @slots[antenna] = :joining }
  }
}

pub fn Subscriptions.confirm_started(edit self, antenna: Antenna) {
  if @slots.get(antenna) == :joining { @slots[antenna] = :receiving }
}

pub fn Subscriptions.confirm_stopped(edit self, antenna: Antenna) {
  if @slots.get(antenna) == :leaving { @slots.swap_remove(antenna) }
  @leftovers.swap_remove(antenna)
}
