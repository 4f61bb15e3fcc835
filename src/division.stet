// How the pairs are divided among the workers that answered a roll call. There is no leader: each
// worker calls `divide` on what it heard, and those that heard the same get the same answer.
//
// This file has the result and its claims. The three stages are settling, placing and handing on,
// and the last two share the choice of takers.
part division/settling, division/takers, division/placing, division/handing_on
part division/terms, proofs/division

import ./draft { Move }
import ./member { Fitness, Member }
import ./planner
import ./restarts
import ./share { Room, Share }
import ./telescope { AntennaCount, Interval, Pair, all_pairs }

// A seat is a position in the list of members.
type Seat = Size

// All that a division is made from. The lists are by seat.
type RollCall {
  members: List<Frozen<Member>>,
  fitness: List<Fitness>,
  antennas: AntennaCount,
  now: Interval,
}
  claim @fitness.size == @members.size
  claim every seat, fitness in @fitness {
    every pair: Pair { fitness.allows(pair) == is_fit_for(@members[seat], pair) }
  }

fn RollCall.new(members: [Frozen<Member>], antennas: AntennaCount, now: Interval) -> RollCall {
  RollCall { members, fitness: members.map(member => member.fitness()), antennas, now }
}

fn RollCall.is_fit(self, seat: Seat, pair: Pair) -> Bool { @fitness[seat].allows(pair) }

pub type Division {
  roll: RollCall,
  pub readonly shares: List<Share>,
  owners: Map<Pair, Seat>,

  // The pairs that are with an unfit holder. Such a pair has no owner until a fit worker takes it,
  // and only then does its holder let go, so there's always room for it to stay.
  stuck: Map<Pair, Seat>,
}
  claim @is_for(@roll.members)
  claim every method { identical(@roll, old @roll) }

  // Only an unfit worker has stuck pairs, so a fit one is never offered a pair that it has already.
  claim every pair, seat in @stuck {
    seat < @shares.size and not is_fit_for(@roll.members[seat], pair)
  }

  // A pair is in the share of its owner, and of the holder that it's stuck with, and in no other.
  claim every _, seat in @owners { seat < @shares.size }
  claim every pair, seat in @stuck { seat < @shares.size and @owners.get(pair) != seat }
  claim every seat in 0..@shares.size {
    every pair: Pair {
      @shares[seat].pairs.has(pair) == (@owners.get(pair) == seat or @stuck.get(pair) == seat)
    }
  }

// Lists the pairs that nobody holds.
pub fn Division.orphans(self) -> List<Pair> {
  claim every pair: Pair {
    result.has(pair) == (pair.high < @roll.antennas and not @has(pair))
  }

  claim every pair: Pair {
    @has(pair) == any seat in 0..@shares.size { @shares[seat].pairs.has(pair) }
  }

  prove every pair, seat in @owners { @shares[seat].pairs.has(pair) }
  all_pairs(@roll.antennas).filter(pair => not @has(pair))
}

fn Division.has(self, pair: Pair) -> Bool { @owners.has(pair) or @stuck.has(pair) }

// The members keep the pairs that they're fit for, take on the orphans that they have room for, and
// hand on their other pairs to fit workers with room.
pub fn divide(members: [Frozen<Member>], antennas: AntennaCount, now: Interval) -> Division {
  claim result.is_for(members) and result.roll.antennas == antennas

  // No pair has two workers.
  claim every one in 0..members.size {
    every other in 0..one {
      every pair, _ in result.shares[one].pairs { not result.shares[other].pairs.has(pair) }
    }
  }

  // A pair that's held is never dropped. It leaves its holders only if none of them is fit, and
  // only for a fit worker.
  claim every pair: Pair {
    if is_held(members, pair) {
      result.seat_of(pair) is some(seat)
        and result.shares[seat].pairs.has(pair)
        and (members[seat].share.pairs.has(pair)
          or is_fit_for(members[seat], pair) and not has_fit_holder(members, pair))
    }
  }

  // The holder that it stays with is a fit one if there is one, and then the one who has held it
  // longest. That one goes on counting from when it took the pair. Any other pair in a share is in
  // the array, and has been held since now.
  claim every seat in 0..members.size {
    every pair, since in result.shares[seat].pairs {
      if members[seat].share.pairs.get(pair) is some(before) {
        is_keeper(members, seat, pair) and since == before
      } else {
        pair.high < antennas and since == now
      }
    }
  }

  // It stays stuck only if no fit worker has room for it.
  claim every seat in 0..members.size {
    every pair, _ in result.shares[seat].pairs {
      if pair.high < antennas and is_stuck(members, seat, pair) {
        every other in 0..members.size {
          not (is_fit_for(members[other], pair) and result.shares[other].fits(pair))
        }
      }
    }
  }

  // A pair is left out only if nobody has room for it.
  claim every pair: Pair {
    if pair.high < antennas and result.seat_of(pair) is none { result.has_no_room(pair) }
  }

  // A pair that's placed passes over no worker with room that comes before the one that it goes to,
  // and that may take it. A worker that had stuck pairs is left out, since it can gain room later.
  claim every heir in 0..members.size {
    every pair, _ in result.shares[heir].pairs {
      members[heir].share.pairs.has(pair) or every seat in 0..members.size {
        if comes_before(members[seat], members[heir], pair)
            and (is_fit_for(members[seat], pair) or not is_held(members, pair)) {
          not result.shares[seat].fits(pair) or any held: Pair { is_stuck(members, seat, held) }
        }
      }
    }
  }

  // Any worker that receives both of an orphan's feeds is passed over only if it had no room before
  // it handed on a pair, or took one that needed a new feed.
  claim every pair: Pair {
    if pair.high < antennas and not is_held(members, pair) {
      result.is_with_receiver(members, pair) or every seat in 0..members.size {
        if receives(members[seat], pair) {
          any part: Share {
            is_free_part(part, result.shares[seat], members, seat) and not part.fits(pair)
          }
        }
      }
    }
  }

  var division = settle(members, antennas, now)
  spec settled = division
  division.place_orphans()
  spec placed = division
  division.hand_on()
  proof rounds_add_up(settled, placed, division)
  prove every pair: Pair {
    if settled.stuck.has(pair) { not has_fit_holder(members, pair) }
  }

  prove every seat in 0..members.size {
    if settled.has_stuck_with(seat) {
      any held: Pair { is_stuck(members, seat, held) }
    }
  }

  prove every seat in 0..members.size {
    every part: Share {
      if is_early_part(part, settled.shares[seat], placed.shares[seat], members[seat]) {
        is_free_part(part, division.shares[seat], members, seat)
      }
    }
  }

  division
}
