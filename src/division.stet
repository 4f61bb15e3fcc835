// How the pairs are divided among the workers that answered a roll call. There is no leader: each
// worker calls `divide` on what it heard, and those that heard the same get the same answer.
part division/terms, division/settling, relay, proofs/division

import ./draft { Move }
import ./member { Member }
import ./planner
import ./restarts
import ./share { Room, Share }
import ./telescope { AntennaCount, Interval, Pair, all_pairs }

// Which pairs are being placed, and who may take them.
type Pass = orphans_to_fit | orphans_to_anyone | stuck_to_fit

fn Pass.allows(self, member: Member, pair: Pair) -> Bool {
  self is :orphans_to_anyone or member.is_fit(pair)
}

// The part of a member's room that this pass may use. A worker that's fit for nothing shows no
// feeds either, so that the planner spreads pairs as it would without that worker.
fn Pass.usable(self, member: Member, take room: Room) -> Room {
  if self is :orphans_to_anyone { return room }
  if member.bad_links.collector { return Room { feeds: Set(), feed_limit: 0, more_pairs: 0 } }
  room.barred = member.bad_links.antennas.union(member.slotless)
  room
}

// A seat is a position in the list of members.
type Seat = Size

pub type Division {
  pub readonly shares: List<Share>,
  owners: Map<Pair, Seat>,

  // The pairs that are with an unfit holder. Such a pair has no owner until a fit worker takes it,
  // and only then does its holder let go, so there's always room for it to stay.
  stuck: Map<Pair, Seat>,
}
  // A pair is in the share of its owner, and of the holder that it's stuck with, and in no other.
  claim every _, seat in @owners { seat < @shares.size }
  claim every pair, seat in @stuck { seat < @shares.size and @owners.get(pair) != seat }
  claim every seat in 0..@shares.size {
    every pair: Pair {
      @shares[seat].pairs.has(pair) == (@owners.get(pair) == seat or @stuck.get(pair) == seat)
    }
  }

// Lists the pairs that nobody holds.
pub fn Division.orphans(self, antennas: AntennaCount) -> List<Pair> {
  claim every pair: Pair {
    result.has(pair) == (pair.high < antennas and not @has(pair))
  }

  claim every pair: Pair {
    @has(pair) == any seat in 0..@shares.size { @shares[seat].pairs.has(pair) }
  }

  prove every pair, seat in @owners { @shares[seat].pairs.has(pair) }
  prove every pair, seat in @stuck { @shares[seat].pairs.has(pair) }
  all_pairs(antennas).filter(pair => not @has(pair))
}

fn Division.has(self, pair: Pair) -> Bool { @owners.has(pair) or @stuck.has(pair) }

// Lists the pairs that this pass has still to place.
fn Division.waiting(self, pass: Pass, antennas: AntennaCount) -> List<Pair> {
  claim every pair: Pair { result.has(pair) == @is_waiting(pass, antennas, pair) }

  if pass is not :stuck_to_fit { return @orphans(antennas) }
  @stuck.keys().filter(pair => @is_waiting(pass, antennas, pair)).sorted()
}

fn Division.is_waiting(self, pass: Pass, antennas: AntennaCount, pair: Pair) -> Bool {
  pair.high < antennas and not @owners.has(pair) and @stuck.has(pair) == (pass is :stuck_to_fit)
}

// The members keep the pairs that they're fit for, take on the orphans that they have room for, and
// hand on their other pairs to fit workers with room.
pub fn divide(members: [Frozen<Member>], antennas: AntennaCount, now: Interval) -> Division {
  claim result.is_for(members)

  // No pair has two workers.
  claim every one in 0..members.size {
    every other in 0..one {
      every pair, _ in result.shares[one].pairs { not result.shares[other].pairs.has(pair) }
    }
  }

  // A pair that's held is never dropped. It leaves its holders only if none of them is fit, and
  // only for a fit worker.
  claim every pair: Pair {
    if is_held(members, pair) {
      result.seat_of(pair) is some(seat)
        and result.shares[seat].pairs.has(pair)
        and (members[seat].share.pairs.has(pair)
          or is_fit_for(members[seat], pair) and not has_fit_holder(members, pair))
    }
  }

  // The holder that it stays with is a fit one if there is one, and then the one who has held it
  // longest. That one goes on counting from when it took the pair. Any other pair in a share is in
  // the array, and has been held since now.
  claim every seat in 0..members.size {
    every pair, since in result.shares[seat].pairs {
      if members[seat].share.pairs.get(pair) is some(before) {
        is_keeper(members, seat, pair) and since == before
      } else {
        pair.high < antennas and since == now
      }
    }
  }

  // It stays stuck only if no fit worker has room for it.
  claim every seat in 0..members.size {
    every pair, _ in result.shares[seat].pairs {
      if pair.high < antennas and is_stuck(members, seat, pair) {
        result.lacks_taker(members, :stuck_to_fit, pair)
      }
    }
  }

  // A pair is left out only if nobody has room for it.
  claim every pair: Pair {
    if pair.high < antennas and result.seat_of(pair) is none { result.has_no_room(pair) }
  }

  // A pair that's placed passes over no worker with room that comes before the one that it goes to,
  // and that may take it. A worker that had stuck pairs is left out, since it can gain room later.
  claim every heir in 0..members.size {
    every pair, _ in result.shares[heir].pairs {
      members[heir].share.pairs.has(pair) or every seat in 0..members.size {
        if comes_before(members[seat], members[heir], pair)
            and (is_fit_for(members[seat], pair) or not is_held(members, pair)) {
          not result.shares[seat].fits(pair) or any held: Pair { is_stuck(members, seat, held) }
        }
      }
    }
  }

  // Any worker that receives both of an orphan's feeds is passed over only if it had no room before
  // it handed on a pair, or took one that needed a new feed.
  claim every pair: Pair {
    if pair.high < antennas and not is_held(members, pair) {
      result.is_with_receiver(members, pair) or every seat in 0..members.size {
        if receives(members[seat], pair) {
          any part: Share {
            is_free_part(part, result.shares[seat], members, seat) and not part.fits(pair)
          }
        }
      }
    }
  }

  var division = settle(members)
  spec settled = division
  division.place_orphans(members, antennas, now)
  spec placed = division
  division.hand_on(members, antennas, now)
  proof rounds_add_up(settled, placed, division, members, antennas, now)
  prove every pair: Pair {
    if settled.stuck.has(pair) { not has_fit_holder(members, pair) }
  }

  prove every seat in 0..members.size {
    if settled.has_stuck_with(seat) {
      any held: Pair { is_stuck(members, seat, held) }
    }
  }

  prove every seat in 0..members.size {
    every part: Share {
      if is_early_part(part, settled.shares[seat], placed.shares[seat], members[seat]) {
        is_free_part(part, division.shares[seat], members, seat)
      }
    }
  }

  division
}

// Gives the pair to this seat, if it still has no owner and there's room.
fn Division.offer(edit self, pair: Pair, seat: Seat, now: Interval) {
  require seat < @shares.size
  proved require @stuck.get(pair) != seat
  claim @grew_from(old self, now)
  claim every other: Pair {
    other == pair or @owners.get(other) == (old @owners).get(other)
  }

  claim (old @owners).has(pair)
    or @owners.get(pair) == if (old @shares)[seat].fits(pair) { seat } else { none }

  if @owners.has(pair) or not @shares[seat].has_room(pair) { return }
  @shares[seat].add(pair, now)
  @owners[pair] = seat
}

// Lists the seats that may take the pair, have room for it, and already receive both of its feeds.
fn Division.receivers(self, members: [Frozen<Member>], pass: Pass, pair: Pair) -> List<Seat> {
  require members.size == @shares.size
  claim every seat in result { seat < members.size }
  claim every seat in 0..members.size {
    result.has(seat) == (receives(members[seat], pair) and @is_open_to(members, pass, seat, pair))
  }

  var seats = List<Seat>()
  for seat, member in members {
    if member.receives_both(pair) and @can_take(members, pass, seat, pair) { seats.push(seat) }
  }

  seats
}

fn Division.can_take(self, members: [Frozen<Member>], pass: Pass, seat: Seat, pair: Pair) -> Bool {
  claim result == @is_open_to(members, pass, seat, pair)

  @shares[seat].has_room(pair) and pass.allows(members[seat], pair)
}

// Chooses a fit receiver if there is one. Of those, it takes one whose samples arrived, since
// another's link may be down, and then the one that has the fewest pairs.
fn Division.best_receiver(self, members: [Frozen<Member>], pass: Pass, pair: Pair) -> Seat? {
  require members.size == @shares.size
  claim if result is some(heir) {
    @is_open_to(members, pass, heir, pair) and receives(members[heir], pair)
  }

  claim every seat in 0..members.size {
    if receives(members[seat], pair) and @is_open_to(members, pass, seat, pair) {
      result is some(heir) and not comes_before(members[seat], members[heir], pair)
    }
  }

  seats = @receivers(members, pass, pair)
  fit = prefer(seats, seat => members[seat].is_fit(pair))
  live = prefer(fit, seat => members[seat].got_both(pair))
  live.min_by(seat => @shares[seat].pairs.size)
}

// Keeps the better seats, unless there are none.
fn prefer(take seats: List<Seat>, is_better: fn(Seat) -> Bool) -> List<Seat> {
  claim result.is_empty() == (old seats).is_empty()
  claim every seat: Seat {
    result.has(seat)
      == ((old seats).has(seat)
        and (is_better(seat) or every other in old seats { not is_better(other) }))
  }

  if seats.any(is_better) { seats.retain(is_better) }
  seats
}

// Places the pairs that cost no new feed. Those with the fewest receivers go first, so that their
// room isn't used up by pairs that had a choice.
fn Division.give_to_receivers(
  edit self,
  members: [Frozen<Member>],
  pass: Pass,
  antennas: AntennaCount,
  now: Interval,
) {
  proved require @is_stuck_with_unfit(members)
  claim @grew_from(old self, now) and @kept_to(old self, members, pass, antennas)
  claim every pair: Pair {
    if @is_waiting(pass, antennas, pair) { @lacks_receiver(members, pass, pair) }
  }

  claim every pair, owner in @owners {
    (old @owners).has(pair)
      or receives(members[owner], pair) and @is_with_first(members, pass, pair)
  }

  waiting = @waiting(pass, antennas)
  order = waiting
    .filter(pair => not @receivers(members, pass, pair).is_empty())
    .sorted_by(pair => @receivers(members, pass, pair).size)
  prove every pair in waiting { order.has(pair) or @lacks_receiver(members, pass, pair) }
  for at, pair in order {
    invariant @grew_from(old self, now) and @kept_to(old self, members, pass, antennas)
    invariant every done in order[..at] {
      @owners.has(done) or @lacks_receiver(members, pass, done)
    }

    invariant every held, owner in @owners {
      (old @owners).has(held)
        or receives(members[owner], held) and @is_with_first(members, pass, held)
    }

    spec before = self
    if @best_receiver(members, pass, pair) is some(seat) { @offer(pair, seat, now) }

    // Room only shrinks, so the earlier choices stay right.
    prove @grew_from(before, now)
    prove every done: Pair {
      if before.is_with_first(members, pass, done) { @is_with_first(members, pass, done) }
    }

    prove before.owners.has(pair) or not @owners.has(pair) or @is_with_first(members, pass, pair)
  }
}

fn Division.place_orphans(
  edit self,
  members: [Frozen<Member>],
  antennas: AntennaCount,
  now: Interval,
) {
  proved require @is_at_rest(members)
  claim @came_from(old self, members, antennas, now) and @is_in_order(old self, members)
  claim @is_at_rest(members) and @has_placed_orphans(antennas)
  claim every pair: Pair {
    if pair.high < antennas and not (old self).has(pair) {
      @is_with_receiver(members, pair) or every seat in 0..members.size {
        if receives(members[seat], pair) {
          any part: Share {
            is_early_part(part, (old @shares)[seat], @shares[seat], members[seat])
              and not part.fits(pair)
          }
        }
      }
    }
  }

  @give_to_receivers(members, :orphans_to_anyone, antennas, now)
  spec early = self
  @give_other_orphans(members, antennas, now)
  prove @grew_from(old self, now)
  prove every pair, _ in @owners {
    (old @owners).has(pair) or @is_with_first(members, :orphans_to_anyone, pair)
  }

  prove every seat in 0..members.size {
    is_early_part(early.shares[seat], (old @shares)[seat], @shares[seat], members[seat])
  }
}

// Places the orphans that need new feeds, with fit workers first.
fn Division.give_other_orphans(
  edit self,
  members: [Frozen<Member>],
  antennas: AntennaCount,
  now: Interval,
) {
  proved require @is_stuck_with_unfit(members)
  proved require every pair: Pair {
    if @is_waiting(:orphans_to_anyone, antennas, pair) {
      @lacks_receiver(members, :orphans_to_anyone, pair)
    }
  }

  claim @grew_from(old self, now) and @kept_to(old self, members, :orphans_to_anyone, antennas)
  claim every pair, _ in @owners {
    (old @owners).has(pair) or @is_with_first(members, :orphans_to_anyone, pair)
  }

  claim @has_placed_orphans(antennas)

  if members.any(member => not member.is_fit_for_all()) {
    @give_to_rest(members, :orphans_to_fit, antennas, now)
  }

  @give_to_rest(members, :orphans_to_anyone, antennas, now)
}

// Moves stuck pairs for as long as fit workers have room. Each round frees room, which is offered
// first to the orphans that were left out.
fn Division.hand_on(edit self, members: [Frozen<Member>], antennas: AntennaCount, now: Interval) {
  proved require @is_at_rest(members) and @has_placed_orphans(antennas)
  claim @came_from(old self, members, antennas, now) and @is_in_order(old self, members)
  claim @has_placed_orphans(antennas)
  claim every pair, _ in @stuck {
    if pair.high < antennas { @lacks_taker(members, :stuck_to_fit, pair) }
  }

  loop {
    // Any number of rounds keeps the rules that one does.
    invariant @came_from(old self, members, antennas, now) and @is_in_order(old self, members)

    // Each round starts with no pair half moved, and no room that an orphan could use.
    invariant @is_at_rest(members) and @has_placed_orphans(antennas)

    spec before = self
    has_moved = @move_stuck(members, antennas, now)
    proof rounds_add_up(old self, before, self, members, antennas, now)
    if not has_moved { return }
    spec freed = self
    @place_orphans(members, antennas, now)
    proof rounds_add_up(old self, freed, self, members, antennas, now)
    if not @needs_relay() { continue }
    spec filled = self
    @relay(members, antennas, now)
    proof rounds_add_up(old self, filled, self, members, antennas, now)

    // The relay shouldn't leave room for an orphan, but with this the rules don't depend on it.
    spec relayed = self
    @place_orphans(members, antennas, now)
    proof rounds_add_up(old self, relayed, self, members, antennas, now)
  }
}

// Moves the stuck pairs that fit workers have room for now, and returns whether there were any.
fn Division.move_stuck(
  edit self,
  members: [Frozen<Member>],
  antennas: AntennaCount,
  now: Interval,
) -> Bool {
  proved require @is_at_rest(members) and @has_placed_orphans(antennas)
  claim @came_from(old self, members, antennas, now) and @is_in_order(old self, members)
  claim result or @has_placed_orphans(antennas)
  claim result or every pair, _ in @stuck {
    if pair.high < antennas { @lacks_taker(members, :stuck_to_fit, pair) }
  }

  if @stuck.is_empty() { return false }
  @give_to_receivers(members, :stuck_to_fit, antennas, now)
  @give_to_rest(members, :stuck_to_fit, antennas, now)
  @release_moved()
}

// Takes the stuck pairs that now have owners from their holders, and returns whether there were
// any.
fn Division.release_moved(edit self) -> Bool {
  claim identical(@owners, old @owners) and @shares.size == (old @shares).size
  claim every pair: Pair {
    @stuck.get(pair) == if @owners.has(pair) { none } else { (old @stuck).get(pair) }
  }

  claim every seat in 0..@shares.size {
    @shares[seat].limits == (old @shares)[seat].limits
      and every pair, since in @shares[seat].pairs { (old @shares)[seat].pairs.get(pair) == since }
  }

  claim every seat in 0..@shares.size {
    (result and (old self).has_stuck_with(seat)) or identical(@shares[seat], (old @shares)[seat])
  }

  moved = @stuck.keys().filter(pair => @owners.has(pair))
  for seat in 0..@shares.size {
    invariant @shares.size == (old @shares).size
    invariant every done in 0..seat {
      @shares[done].limits == (old @shares)[done].limits and every pair: Pair {
        @shares[done].pairs.get(pair)
          == if @owners.has(pair) and @stuck.get(pair) == done {
            none
          } else {
            (old @shares)[done].pairs.get(pair)
          }
      }
    }

    invariant every other in 0..@shares.size {
      (other < seat and any pair in moved { @stuck.get(pair) == other })
        or identical(@shares[other], (old @shares)[other])
    }

    @shares[seat].release(Set.of(moved.filter(pair => @stuck[pair] == seat)))
  }

  @stuck.retain((pair, _) => not @owners.has(pair))
  not moved.is_empty()
}

// Places the pairs that need new feeds. Room that a worker has yet to free is used last, since a
// lost message can keep it taken.
fn Division.give_to_rest(
  edit self,
  members: [Frozen<Member>],
  pass: Pass,
  antennas: AntennaCount,
  now: Interval,
) {
  proved require @is_stuck_with_unfit(members)
  claim @grew_from(old self, now) and @kept_to(old self, members, pass, antennas)
  claim every pair: Pair {
    if @is_waiting(pass, antennas, pair) { @lacks_taker(members, pass, pair) }
  }

  sure = List.filled_by(members.size, seat => {
    pass.usable(members[seat], members[seat].sure_room(@shares[seat]))
  })

  if sure != @rooms(members, pass) { @follow_plan(members, pass, sure, antennas, now) }
  @follow_plan(members, pass, @rooms(members, pass), antennas, now)
  @give_to_anyone(members, pass, antennas, now)
}

fn Division.rooms(self, members: [Frozen<Member>], pass: Pass) -> List<Room> {
  List.filled_by(members.size, seat => pass.usable(members[seat], @shares[seat].room()))
}

fn Division.plan(
  self,
  members: [Frozen<Member>],
  pass: Pass,
  rooms: [Room],
  antennas: AntennaCount,
) -> List<Move> {
  waiting = @waiting(pass, antennas)
  moves = planner.propose(rooms, waiting)
  if moves.size == waiting.size or pass is :stuck_to_fit { return moves }
  restarts.as_at_first(members, rooms, waiting, antennas) else moves
}

// Places pairs in these rooms, where the planner says.
fn Division.follow_plan(
  edit self,
  members: [Frozen<Member>],
  pass: Pass,
  rooms: [Room],
  antennas: AntennaCount,
  now: Interval,
) {
  proved require @is_stuck_with_unfit(members)
  claim @grew_from(old self, now) and @kept_to(old self, members, pass, antennas)

  for move in @plan(members, pass, rooms, antennas) {
    invariant @grew_from(old self, now) and @kept_to(old self, members, pass, antennas)

    if not @is_waiting(pass, antennas, move.pair) {
      panic("the planner only places the pairs that it's given, and each once")
    }

    if @can_take(members, pass, move.seat, move.pair) { @offer(move.pair, move.seat, now) }
  }
}

// Places each pair with the first worker that can take it. The planner shouldn't leave any such,
// but with this last pass the rules don't depend on it.
fn Division.give_to_anyone(
  edit self,
  members: [Frozen<Member>],
  pass: Pass,
  antennas: AntennaCount,
  now: Interval,
) {
  proved require @is_stuck_with_unfit(members)
  claim @grew_from(old self, now) and @kept_to(old self, members, pass, antennas)
  claim every pair: Pair {
    if @is_waiting(pass, antennas, pair) { @lacks_taker(members, pass, pair) }
  }

  waiting = @waiting(pass, antennas)
  for at, pair in waiting {
    invariant @grew_from(old self, now) and @kept_to(old self, members, pass, antennas)
    invariant every done in waiting[..at] { @owners.has(done) or @lacks_taker(members, pass, done) }

    if @first_taker(members, pass, pair) is some(seat) { @offer(pair, seat, now) }
  }
}

fn Division.first_taker(self, members: [Frozen<Member>], pass: Pass, pair: Pair) -> Seat? {
  require members.size == @shares.size
  claim if result is some(seat) {
    @is_open_to(members, pass, seat, pair)
  } else {
    @lacks_taker(members, pass, pair)
  }

  for seat, share in @shares {
    if share.has_room(pair) and pass.allows(members[seat], pair) { return seat }
  }

  none
}
