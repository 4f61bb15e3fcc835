// The second stage of a division, which places the orphans. Handing on places stuck pairs by the
// same passes.
part of division

// Gives each orphan to a receiver if one has room, and otherwise to a worker that has to add feeds.
fn Division.place_orphans(edit self) {
  proved require @is_at_rest()
  claim @came_from(old self) and @is_in_order(old self)
  claim @is_at_rest() and @has_placed_orphans()
  claim every pair: Pair {
    if pair.high < @roll.antennas and not (old self).has(pair) {
      @is_with_receiver(@roll.members, pair) or every seat in 0..@shares.size {
        if receives(@roll.members[seat], pair) {
          any part: Share {
            is_early_part(part, (old @shares)[seat], @shares[seat], @roll.members[seat])
              and not part.fits(pair)
          }
        }
      }
    }
  }

  @give_to_receivers(:orphans_to_anyone)
  spec early = self
  @give_other_orphans()
  prove @grew_from(old self)
  prove every pair, _ in @owners { (old @owners).has(pair) or @is_with_first(:anyone, pair) }

  prove every seat in 0..@shares.size {
    is_early_part(early.shares[seat], (old @shares)[seat], @shares[seat], @roll.members[seat])
  }
}

// Places the orphans that need new feeds, with fit workers first.
fn Division.give_other_orphans(edit self) {
  proved require every pair: Pair {
    if @is_waiting(:orphans_to_anyone, pair) { @lacks_receiver(:anyone, pair) }
  }

  claim @grew_from(old self) and @kept_to(old self, :orphans_to_anyone)
  claim every pair, _ in @owners { (old @owners).has(pair) or @is_with_first(:anyone, pair) }

  claim @has_placed_orphans()

  if not @roll.fitness.all(fitness => fitness.allows_all()) { @give_to_rest(:orphans_to_fit) }

  @give_to_rest(:orphans_to_anyone)
}

// Places the pairs that cost no new feed. Those with the fewest receivers go first, so that their
// room isn't used up by pairs that had a choice.
fn Division.give_to_receivers(edit self, pass: Pass) {
  claim @grew_from(old self) and @kept_to(old self, pass)
  claim every pair: Pair {
    if @is_waiting(pass, pair) { @lacks_receiver(pass.takers, pair) }
  }

  claim every pair, owner in @owners {
    (old @owners).has(pair)
      or receives(@roll.members[owner], pair) and @is_with_first(pass.takers, pair)
  }

  waiting = @waiting(pass)
  order = waiting
    .filter(pair => not @receivers(pass.takers, pair).is_empty())
    .sorted_by(pair => @receivers(pass.takers, pair).size)
  prove every pair in waiting { order.has(pair) or @lacks_receiver(pass.takers, pair) }
  for at, pair in order {
    invariant @grew_from(old self) and @kept_to(old self, pass)
    invariant every done in order[..at] { @owners.has(done) or @lacks_receiver(pass.takers, done) }

    invariant every held, owner in @owners {
      (old @owners).has(held)
        or receives(@roll.members[owner], held) and @is_with_first(pass.takers, held)
    }

    spec before = self
    if @best_receiver(pass.takers, pair) is some(seat) { @offer(pair, seat) }

    // Room only shrinks, so the earlier choices stay right.
    prove @grew_from(before)
    prove every done: Pair {
      if before.is_with_first(pass.takers, done) { @is_with_first(pass.takers, done) }
    }

    prove before.owners.has(pair) or not @owners.has(pair) or @is_with_first(pass.takers, pair)
  }
}

// Places the pairs that need new feeds. Room that a worker has yet to free is used last, since a
// lost message can keep it taken.
fn Division.give_to_rest(edit self, pass: Pass) {
  claim @grew_from(old self) and @kept_to(old self, pass)
  claim every pair: Pair {
    if @is_waiting(pass, pair) { @lacks_taker(pass.takers, pair) }
  }

  sure = List.filled_by(@shares.size, seat => {
    @usable(pass.takers, seat, @roll.members[seat].sure_room(@shares[seat]))
  })

  var rooms = @rooms(pass.takers)
  if sure != rooms {
    @follow_plan(pass, sure)
    rooms = @rooms(pass.takers)
  }

  @follow_plan(pass, rooms)
  @give_to_first_takers(pass)
}

fn Division.rooms(self, takers: Takers) -> List<Room> {
  List.filled_by(@shares.size, seat => @usable(takers, seat, @shares[seat].room()))
}

// The part of a seat's room that counts for these takers.
fn Division.usable(self, takers: Takers, seat: Seat, take room: Room) -> Room {
  if takers is :anyone { room } else { @roll.fitness[seat].narrow(room) }
}

// Proposes places for this pass's pairs. The planner is a heuristic, and can leave out orphans that
// restarted workers once had room for. Then the first division's places are used, if they take
// every orphan. Stuck pairs have no such fallback, since they can stay where they are.
fn Division.plan(self, pass: Pass, rooms: [Room]) -> List<Move> {
  waiting = @waiting(pass)
  moves = planner.propose(rooms, waiting)
  if moves.size == waiting.size or pass is :stuck_to_fit { return moves }
  restarts.as_at_first(@roll.members, rooms, waiting, @roll.antennas) else moves
}

// Places pairs in these rooms, where the planner says.
fn Division.follow_plan(edit self, pass: Pass, rooms: [Room]) {
  claim @grew_from(old self) and @kept_to(old self, pass)

  for move in @plan(pass, rooms) {
    invariant @grew_from(old self) and @kept_to(old self, pass)

    if not @is_waiting(pass, move.pair) {
      panic("the planner only places the pairs that it's given, and each once")
    }

    if @can_take(pass.takers, move.seat, move.pair) { @offer(move.pair, move.seat) }
  }
}

// Places each pair with the first worker that can take it. The planner shouldn't leave any such,
// but with this last pass the rules don't depend on it.
fn Division.give_to_first_takers(edit self, pass: Pass) {
  claim @grew_from(old self) and @kept_to(old self, pass)
  claim every pair: Pair {
    if @is_waiting(pass, pair) { @lacks_taker(pass.takers, pair) }
  }

  waiting = @waiting(pass)
  for at, pair in waiting {
    invariant @grew_from(old self) and @kept_to(old self, pass)
    invariant every done in waiting[..at] { @owners.has(done) or @lacks_taker(pass.takers, done) }

    if @first_taker(pass.takers, pair) is some(seat) { @offer(pair, seat) }
  }
}
