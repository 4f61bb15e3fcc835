// What holds between the passes of a division, from which its claims follow.
part of division

// Pairs were only added, as of now: none has moved, and no room has opened up.
spec fn Division.grew_from(self, before: Division) -> Bool {
  identical(@roll, before.roll)
    and identical(@stuck, before.stuck)
    and (every pair: Pair {
      if before.owners.has(pair) { @owners.get(pair) == before.owners.get(pair) }
    })
    and every seat in 0..@shares.size {
      (every pair: Pair {
        if @shares[seat].fits(pair) { before.shares[seat].fits(pair) }
      })
        and every pair, since in @shares[seat].pairs {
          since == (before.shares[seat].pairs.get(pair) else @roll.now)
        }
    }
}

// Each pair that has gained an owner was one of this pass's, and the pass allows that owner.
spec fn Division.kept_to(self, before: Division, pass: Pass) -> Bool {
  every pair, owner in @owners {
    before.owners.has(pair)
      or before.is_waiting(pass, pair)
        and (pass.takers is :anyone or is_fit_for(@roll.members[owner], pair))
  }
}

// This seat is one of the takers for the pair, and has room.
spec fn Division.is_open_to(self, takers: Takers, seat: Int, pair: Pair) -> Bool {
  0 <= seat < @shares.size
    and @shares[seat].fits(pair)
    and (takers is :anyone or is_fit_for(@roll.members[seat], pair))
}

spec fn Division.lacks_taker(self, takers: Takers, pair: Pair) -> Bool {
  every seat in 0..@shares.size { not @is_open_to(takers, seat, pair) }
}

spec fn Division.lacks_receiver(self, takers: Takers, pair: Pair) -> Bool {
  every seat in 0..@shares.size {
    not (receives(@roll.members[seat], pair) and @is_open_to(takers, seat, pair))
  }
}

// None of the takers that come before the pair's owner has room for it.
spec fn Division.is_with_first(self, takers: Takers, pair: Pair) -> Bool {
  @owners.get(pair) is some(owner) and every seat in 0..@shares.size {
    not (comes_before(@roll.members[seat], @roll.members[owner], pair)
      and @is_open_to(takers, seat, pair))
  }
}

// No pair is on its way from one worker to another.
spec fn Division.is_at_rest(self) -> Bool {
  every pair, _ in @stuck { not @owners.has(pair) }
}

spec fn Division.has_placed_orphans(self) -> Bool {
  every pair: Pair {
    if pair.high < @roll.antennas and not @has(pair) { @has_no_room(pair) }
  }
}

// What has become of the settled division after any number of rounds.
spec fn Division.came_from(self, settled: Division) -> Bool {
  identical(@roll, settled.roll)
    and (every pair, owner in settled.owners { @owners.get(pair) == owner })
    and (every pair: Pair {
      @stuck.get(pair) == if @owners.has(pair) { none } else { settled.stuck.get(pair) }
    })
    and (every pair, owner in @owners {
      settled.owners.has(pair)
        or pair.high < @roll.antennas
          and (is_fit_for(@roll.members[owner], pair) or not settled.stuck.has(pair))
    })
    and every seat in 0..@shares.size {
      every pair, since in @shares[seat].pairs {
        since == (settled.shares[seat].pairs.get(pair) else @roll.now)
      }
    }
    and every seat in 0..@shares.size {
      settled.has_stuck_with(seat) or every pair: Pair {
        if @shares[seat].fits(pair) { settled.shares[seat].fits(pair) }
      }
    }
}

// No pair that has been placed has passed over a worker with room, unless it had stuck pairs.
spec fn Division.is_in_order(self, settled: Division) -> Bool {
  every pair, owner in @owners {
    settled.owners.has(pair) or every seat in 0..@shares.size {
      if comes_before(@roll.members[seat], @roll.members[owner], pair)
          and (is_fit_for(@roll.members[seat], pair) or not settled.stuck.has(pair)) {
        not @shares[seat].fits(pair) or settled.has_stuck_with(seat)
      }
    }
  }
}

spec fn Division.has_stuck_with(self, seat: Int) -> Bool {
  any _, holder in @stuck { holder == seat }
}

// `part` is between two of a member's shares, and has gained only pairs that cost no new feed.
spec fn is_early_part(part: Share, before: Share, after: Share, member: Member) -> Bool {
  part.limits == after.limits and every pair, _ in part.pairs {
    after.pairs.has(pair) and (before.pairs.has(pair) or receives(member, pair))
  }
}

proof fn rounds_add_up(first: Division, second: Division, third: Division) {
  require first.is_at_rest()
  require second.came_from(first) and second.is_in_order(first)
  require third.came_from(second) and third.is_in_order(second)
  claim third.came_from(first)
  claim third.is_in_order(first)
  claim second.is_at_rest() and third.is_at_rest()

  prove every seat in 0..first.shares.size {
    if second.has_stuck_with(seat) { first.has_stuck_with(seat) }
  }
}
