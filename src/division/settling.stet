// The first stage of a division, which decides who keeps the pairs that are already held.
part of division

// Leaves each pair that's held with one holder. Two can hold it after one was wrongly taken for
// dead. A fit one keeps it, and otherwise the one who has held it longer, so a false alarm is
// undone. Both reach that verdict, so they never both let go.
fn settle(members: [Frozen<Member>], antennas: AntennaCount, now: Interval) -> Division {
  claim identical(result.roll, RollCall(members, antennas, now))
  claim every pair: Pair { result.has(pair) == is_held(members, pair) }
  claim every pair, seat in result.stuck { is_stuck(members, seat, pair) }
  claim every pair, owner in result.owners {
    is_keeper(members, owner, pair) and is_fit_for(members[owner], pair)
  }

  claim every seat in 0..members.size {
    every pair, since in result.shares[seat].pairs { members[seat].share.pairs.get(pair) == since }
  }

  roll = RollCall(members, antennas, now)
  var owners = roll.keepers(), stuck = Map<Pair, Seat>()
  var shares = List<Share>()
  for seat, member in members {
    var share = member.share
    share.release(Set.of(share.pairs.keys().filter(pair => owners[pair] != seat)))
    shares.push(share)
  }

  prove every seat in 0..members.size {
    every pair: Pair { shares[seat].pairs.has(pair) == (owners.get(pair) == seat) }
  }

  for pair, seat in owners {
    invariant every done: Pair {
      stuck.get(done)
        == if not _rest.has(done)
            and owners.get(done) is some(holder)
            and not is_fit_for(members[holder], done) {
              holder
            } else {
              none
            }
    }

    if not roll.is_fit(seat, pair) { stuck[pair] = seat }
  }

  owners.retain((pair, _) => not stuck.has(pair))
  Division { roll, shares, owners, stuck }
}

// Finds the holder that each held pair stays with.
fn RollCall.keepers(self) -> Map<Pair, Seat> {
  claim every pair, owner in result { is_keeper(@members, owner, pair) }
  claim every seat in 0..@members.size {
    every pair, _ in @members[seat].share.pairs { result.has(pair) }
  }

  var owners = Map<Pair, Seat>()
  for seat, member in @members {
    invariant every pair, owner in owners { is_keeper(@members[..seat], owner, pair) }
    invariant every done in 0..seat {
      every pair, _ in @members[done].share.pairs { owners.has(pair) }
    }

    for pair, _ in member.share.pairs {
      invariant every done in 0..seat {
        every held, _ in @members[done].share.pairs { owners.has(held) }
      }

      invariant every held, _ in member.share.pairs { _rest.has(held) or owners.has(held) }
      invariant every held, owner in owners {
        is_keeper(@members[..if _rest.has(held) { seat } else { seat + 1 }], owner, held)
      }

      edit owner = owners.get_or_insert(pair, seat)
      if owner != seat and @keeps_ahead_of(seat, owner, pair) { owner = seat }
    }
  }

  owners
}

fn RollCall.keeps_ahead_of(self, seat: Seat, other: Seat, pair: Pair) -> Bool {
  if @is_fit(seat, pair) != @is_fit(other, pair) { return @is_fit(seat, pair) }
  @members[seat].share.pairs[pair] < @members[other].share.pairs[pair]
}
