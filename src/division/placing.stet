// The second stage of a division, which places the orphans. Handing on places stuck pairs by the
// same passes.
part of division

fn Division.place_orphans(
  edit self,
  members: [Frozen<Member>],
  antennas: AntennaCount,
  now: Interval,
) {
  proved require @is_at_rest(members)
  claim @came_from(old self, members, antennas, now) and @is_in_order(old self, members)
  claim @is_at_rest(members) and @has_placed_orphans(antennas)
  claim every pair: Pair {
    if pair.high < antennas and not (old self).has(pair) {
      @is_with_receiver(members, pair) or every seat in 0..members.size {
        if receives(members[seat], pair) {
          any part: Share {
            is_early_part(part, (old @shares)[seat], @shares[seat], members[seat])
              and not part.fits(pair)
          }
        }
      }
    }
  }

  @give_to_receivers(members, :orphans_to_anyone, antennas, now)
  spec early = self
  @give_other_orphans(members, antennas, now)
  prove @grew_from(old self, now)
  prove every pair, _ in @owners {
    (old @owners).has(pair) or @is_with_first(members, :orphans_to_anyone, pair)
  }

  prove every seat in 0..members.size {
    is_early_part(early.shares[seat], (old @shares)[seat], @shares[seat], members[seat])
  }
}

// Places the orphans that need new feeds, with fit workers first.
fn Division.give_other_orphans(
  edit self,
  members: [Frozen<Member>],
  antennas: AntennaCount,
  now: Interval,
) {
  proved require @is_stuck_with_unfit(members)
  proved require every pair: Pair {
    if @is_waiting(:orphans_to_anyone, antennas, pair) {
      @lacks_receiver(members, :orphans_to_anyone, pair)
    }
  }

  claim @grew_from(old self, now) and @kept_to(old self, members, :orphans_to_anyone, antennas)
  claim every pair, _ in @owners {
    (old @owners).has(pair) or @is_with_first(members, :orphans_to_anyone, pair)
  }

  claim @has_placed_orphans(antennas)

  if members.any(member => not member.is_fit_for_all()) {
    @give_to_rest(members, :orphans_to_fit, antennas, now)
  }

  @give_to_rest(members, :orphans_to_anyone, antennas, now)
}

// Places the pairs that cost no new feed. Those with the fewest receivers go first, so that their
// room isn't used up by pairs that had a choice.
fn Division.give_to_receivers(
  edit self,
  members: [Frozen<Member>],
  pass: Pass,
  antennas: AntennaCount,
  now: Interval,
) {
  proved require @is_stuck_with_unfit(members)
  claim @grew_from(old self, now) and @kept_to(old self, members, pass, antennas)
  claim every pair: Pair {
    if @is_waiting(pass, antennas, pair) { @lacks_receiver(members, pass, pair) }
  }

  claim every pair, owner in @owners {
    (old @owners).has(pair)
      or receives(members[owner], pair) and @is_with_first(members, pass, pair)
  }

  waiting = @waiting(pass, antennas)
  order = waiting
    .filter(pair => not @receivers(members, pass, pair).is_empty())
    .sorted_by(pair => @receivers(members, pass, pair).size)
  prove every pair in waiting { order.has(pair) or @lacks_receiver(members, pass, pair) }
  for at, pair in order {
    invariant @grew_from(old self, now) and @kept_to(old self, members, pass, antennas)
    invariant every done in order[..at] {
      @owners.has(done) or @lacks_receiver(members, pass, done)
    }

    invariant every held, owner in @owners {
      (old @owners).has(held)
        or receives(members[owner], held) and @is_with_first(members, pass, held)
    }

    spec before = self
    if @best_receiver(members, pass, pair) is some(seat) { @offer(pair, seat, now) }

    // Room only shrinks, so the earlier choices stay right.
    prove @grew_from(before, now)
    prove every done: Pair {
      if before.is_with_first(members, pass, done) { @is_with_first(members, pass, done) }
    }

    prove before.owners.has(pair) or not @owners.has(pair) or @is_with_first(members, pass, pair)
  }
}

// Places the pairs that need new feeds. Room that a worker has yet to free is used last, since a
// lost message can keep it taken.
fn Division.give_to_rest(
  edit self,
  members: [Frozen<Member>],
  pass: Pass,
  antennas: AntennaCount,
  now: Interval,
) {
  proved require @is_stuck_with_unfit(members)
  claim @grew_from(old self, now) and @kept_to(old self, members, pass, antennas)
  claim every pair: Pair {
    if @is_waiting(pass, antennas, pair) { @lacks_taker(members, pass, pair) }
  }

  sure = List.filled_by(members.size, seat => {
    pass.usable(members[seat], members[seat].sure_room(@shares[seat]))
  })

  if sure != @rooms(members, pass) { @follow_plan(members, pass, sure, antennas, now) }
  @follow_plan(members, pass, @rooms(members, pass), antennas, now)
  @give_to_anyone(members, pass, antennas, now)
}

fn Division.rooms(self, members: [Frozen<Member>], pass: Pass) -> List<Room> {
  List.filled_by(members.size, seat => pass.usable(members[seat], @shares[seat].room()))
}

fn Division.plan(
  self,
  members: [Frozen<Member>],
  pass: Pass,
  rooms: [Room],
  antennas: AntennaCount,
) -> List<Move> {
  waiting = @waiting(pass, antennas)
  moves = planner.propose(rooms, waiting)
  if moves.size == waiting.size or pass is :stuck_to_fit { return moves }
  restarts.as_at_first(members, rooms, waiting, antennas) else moves
}

// Places pairs in these rooms, where the planner says.
fn Division.follow_plan(
  edit self,
  members: [Frozen<Member>],
  pass: Pass,
  rooms: [Room],
  antennas: AntennaCount,
  now: Interval,
) {
  proved require @is_stuck_with_unfit(members)
  claim @grew_from(old self, now) and @kept_to(old self, members, pass, antennas)

  for move in @plan(members, pass, rooms, antennas) {
    invariant @grew_from(old self, now) and @kept_to(old self, members, pass, antennas)

    if not @is_waiting(pass, antennas, move.pair) {
      panic("the planner only places the pairs that it's given, and each once")
    }

    if @can_take(members, pass, move.seat, move.pair) { @offer(move.pair, move.seat, now) }
  }
}

// Places each pair with the first worker that can take it. The planner shouldn't leave any such,
// but with this last pass the rules don't depend on it.
fn Division.give_to_anyone(
  edit self,
  members: [Frozen<Member>],
  pass: Pass,
  antennas: AntennaCount,
  now: Interval,
) {
  proved require @is_stuck_with_unfit(members)
  claim @grew_from(old self, now) and @kept_to(old self, members, pass, antennas)
  claim every pair: Pair {
    if @is_waiting(pass, antennas, pair) { @lacks_taker(members, pass, pair) }
  }

  waiting = @waiting(pass, antennas)
  for at, pair in waiting {
    invariant @grew_from(old self, now) and @kept_to(old self, members, pass, antennas)
    invariant every done in waiting[..at] { @owners.has(done) or @lacks_taker(members, pass, done) }

    if @first_taker(members, pass, pair) is some(seat) { @offer(pair, seat, now) }
  }
}
