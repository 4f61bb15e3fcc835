// The last stage of a division, which moves stuck pairs to fit workers. They move in planned
// rounds. But when the workers are at their pair limits, each move makes room for just one more,
// and a round for each would take minutes. Then a relay moves them one at a time.
part of division

// Moves stuck pairs for as long as fit workers have room. Each round frees room, which is offered
// first to the orphans that were left out.
fn Division.hand_on(edit self) {
  proved require @is_at_rest() and @has_placed_orphans()
  claim @came_from(old self) and @is_in_order(old self)
  claim @has_placed_orphans()
  claim every pair, _ in @stuck {
    if pair.high < @roll.antennas { @lacks_taker(:fit, pair) }
  }

  loop {
    // Any number of rounds keeps the rules that one does.
    invariant @came_from(old self) and @is_in_order(old self)

    // Each round starts with no pair half moved, and no room that an orphan could use.
    invariant @is_at_rest() and @has_placed_orphans()

    spec before = self
    has_moved = @move_stuck()
    proof rounds_add_up(old self, before, self)
    if not has_moved { return }
    spec freed = self
    @place_orphans()
    proof rounds_add_up(old self, freed, self)
    if not @needs_relay() { continue }
    spec filled = self
    @relay()
    proof rounds_add_up(old self, filled, self)

    // The relay shouldn't leave room for an orphan, but with this the rules don't depend on it.
    spec relayed = self
    @place_orphans()
    proof rounds_add_up(old self, relayed, self)
  }
}

// Moves the stuck pairs that fit workers have room for now, and returns whether there were any.
fn Division.move_stuck(edit self) -> Bool {
  proved require @is_at_rest() and @has_placed_orphans()
  claim @came_from(old self) and @is_in_order(old self)
  claim result or @has_placed_orphans()
  claim result or every pair, _ in @stuck {
    if pair.high < @roll.antennas { @lacks_taker(:fit, pair) }
  }

  if @stuck.is_empty() { return false }
  @give_to_receivers(:stuck_to_fit)
  @give_to_rest(:stuck_to_fit)
  @release_moved()
}

// Takes the stuck pairs that now have owners from their holders, and returns whether there were
// any.
fn Division.release_moved(edit self) -> Bool {
  claim identical(@owners, old @owners)
  claim every pair: Pair {
    @stuck.get(pair) == if @owners.has(pair) { none } else { (old @stuck).get(pair) }
  }

  claim every seat in 0..@shares.size {
    every pair, since in @shares[seat].pairs { (old @shares)[seat].pairs.get(pair) == since }
  }

  claim every seat in 0..@shares.size {
    (result and (old self).has_stuck_with(seat)) or identical(@shares[seat], (old @shares)[seat])
  }

  moved = @stuck.keys().filter(pair => @owners.has(pair))
  for seat in 0..@shares.size {
    invariant @shares.size == (old @shares).size
    invariant every done in 0..seat {
      @shares[done].limits == (old @shares)[done].limits and every pair: Pair {
        @shares[done].pairs.get(pair)
          == if @owners.has(pair) and @stuck.get(pair) == done {
            none
          } else {
            (old @shares)[done].pairs.get(pair)
          }
      }
    }

    invariant every other in 0..@shares.size {
      (other < seat and any pair in moved { @stuck.get(pair) == other })
        or identical(@shares[other], (old @shares)[other])
    }

    @shares[seat].release(Set.of(moved.filter(pair => @stuck[pair] == seat)))
  }

  @stuck.retain((pair, _) => not @owners.has(pair))
  not moved.is_empty()
}

// Whether some worker's pair limit may hold up the stuck pairs. Where only feeds do, rounds are
// few, and the planner makes better use of the room.
fn Division.needs_relay(self) -> Bool {
  @shares.any(share => share.limits.pairs - share.pairs.size < @stuck.size)
}

// Has the workers take turns at the stuck pairs, until none of them can take another.
fn Division.relay(edit self) {
  proved require @is_at_rest()
  claim @came_from(old self) and @is_in_order(old self)

  var stuck = Queues(self, :stuck_to_fit)
  var orphans = Queues(self, :orphans_to_anyone)
  var seat = 0, idle_turns = 0
  while idle_turns < @shares.size {
    // Each move keeps the rules that a round does, and leaves no pair half moved.
    invariant @came_from(old self) and @is_in_order(old self)
    invariant @is_at_rest()

    seat = (seat + 1) % @shares.size
    idle_turns += 1
    pair = stuck.next(self, seat) else continue
    idle_turns = 0
    holder = @stuck[pair]
    feeds = @shares[holder].feeds.size
    spec before = self
    @move_one(:stuck_to_fit, pair, seat)
    proof rounds_add_up(old self, before, self)
    if @shares[holder].feeds.size < feeds {
      stuck.mark_stale(holder)
      orphans.mark_stale(holder)
    }

    // The room that it leaves is offered first to the orphans.
    while orphans.next(self, holder) is some(orphan) {
      spec freed = self
      @move_one(:orphans_to_anyone, orphan, holder)
      proof rounds_add_up(old self, freed, self)
    }
  }
}

// Gives a waiting pair to this seat, or to one that comes before it, and has any holder let go.
fn Division.move_one(edit self, pass: Pass, pair: Pair, seat: Seat) {
  proved require @is_at_rest() and pass is not :orphans_to_fit
  proved require @is_waiting(pass, pair) and @is_open_to(pass.takers, seat, pair)
  claim @came_from(old self) and @is_in_order(old self)

  // Receivers come first, and then fit workers.
  heir = @best_receiver(pass.takers, pair)
    else if @roll.is_fit(seat, pair) { seat } else { @first_taker(:fit, pair) else seat }

  @offer(pair, heir)
  if @stuck.swap_remove(pair) is some(holder) { @shares[holder].release_one(pair) }
}

// The pairs that one worker would take next, best last. Those that don't fit its feeds are dropped,
// so the queue goes stale when the worker lets go of a feed.
data Queue { pairs: List<Pair> = [], is_stale: Bool = true }

// Each worker's queue of the pairs that a pass had to place when the relay began.
type Queues { pass: Pass, waiting: List<Pair>, by_seat: List<Queue> }
  claim every method { @pass == old @pass }

fn Queues.new(division: Division, pass: Pass) -> Queues {
  waiting = division.waiting(pass)
  Queues { pass, waiting, by_seat: List.filled(division.shares.size, Queue {}) }
}

fn Queues.mark_stale(edit self, seat: Seat) { @by_seat[seat].is_stale = true }

// Finds the best pair that this seat can take now.
fn Queues.next(edit self, division: Division, seat: Seat) -> Pair? {
  claim if result is some(pair) {
    division.is_waiting(@pass, pair) and division.is_open_to(@pass.takers, seat, pair)
  }

  member = division.roll.members[seat]
  share = division.shares[seat]
  if share.pairs.size == share.limits.pairs { return none }
  edit queue = @by_seat[seat]
  loop {
    while queue.pairs.pop() is some(pair) {
      if division.can_move(@pass, seat, pair) { return pair }
    }

    if not queue.is_stale { return none }
    open = @waiting.filter(pair => division.can_move(@pass, seat, pair))
    pairs = planner.rank(share.room(), open)
      .sorted_by(pair => (not member.receives_both(pair), not division.roll.is_fit(seat, pair)))
    queue = Queue { pairs: pairs.reversed(), is_stale: false }
  }
}

fn Division.can_move(self, pass: Pass, seat: Seat, pair: Pair) -> Bool {
  @can_take(pass.takers, seat, pair) and @is_waiting(pass, pair)
}
