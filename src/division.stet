// How the pairs are divided among the workers that answered a roll call. There is no leader: each
// worker calls `divide` on what it heard, and those that heard the same get the same answer.
import ./planner
import ./share { Share }
import ./telescope { Antenna, AntennaCount, Interval, Pair, WorkerId, all_pairs }

// What a worker says of itself at a roll call. `receiving` differs from the share's feeds only if a
// message to or from an antenna was lost.
pub data Member { id: WorkerId, share: Share, receiving: Set<Antenna> }

pub fn Member.receives_both(self, pair: Pair) -> Bool {
  @receiving.has(pair.low) and @receiving.has(pair.high)
}

// A seat is a position in the list of members.
type Seat = Size

pub type Division { pub readonly shares: List<Share>, owners: Map<Pair, Seat> }
  // A pair is in its owner's share, and in no other.
  claim every _, seat in @owners { seat < @shares.size }
  claim every seat in 0..@shares.size {
    every pair: Pair { @shares[seat].pairs.has(pair) == (@owners.get(pair) == seat) }
  }

// Lists the pairs that nobody holds.
pub fn Division.orphans(self, antennas: AntennaCount) -> List<Pair> {
  claim every pair: Pair {
    result.has(pair) == (pair.high < antennas and not @owners.has(pair))
  }

  all_pairs(antennas).filter(pair => not @owners.has(pair))
}

// The members keep their pairs, and take on the orphans that they have room for.
pub fn divide(members: [Frozen<Member>], antennas: AntennaCount, now: Interval) -> Division {
  var division = settle(members)
  division.give_to_receivers(members, division.orphans(antennas), now)
  division.follow_plan(division.orphans(antennas), now)
  division.give_to_anyone(division.orphans(antennas), now)
  division
}

// Leaves each pair that's held with one holder. Two can hold it after one was wrongly taken for
// dead. The one who has held it longer keeps it, so a false alarm is undone, and both reach that
// verdict, so they never both let go.
fn settle(members: [Frozen<Member>]) -> Division {
  var owners = Map<Pair, Seat>()
  for seat, member in members {
    for pair, since in member.share.pairs {
      edit owner = owners.get_or_insert(pair, seat)
      if owner != seat and since < members[owner].share.pairs[pair] { owner = seat }
    }
  }

  var shares = List<Share>()
  for seat, member in members {
    var share = member.share
    share.release(Set.of(share.pairs.keys().filter(pair => owners[pair] != seat)))
    shares.push(share)
  }

  Division { shares, owners }
}

// Gives the pair to this seat, if it's still an orphan and there's room.
fn Division.offer(edit self, pair: Pair, seat: Seat, now: Interval) {
  require seat < @shares.size

  if @owners.has(pair) or not @shares[seat].has_room(pair) { return }
  @shares[seat].add(pair, now)
  @owners[pair] = seat
}

// Lists the seats that have room for the pair, and already receive both of its feeds.
fn Division.receivers(self, members: [Frozen<Member>], pair: Pair) -> List<Seat> {
  require members.size == @shares.size

  var seats = List<Seat>()
  for seat, member in members {
    if member.receives_both(pair) and @shares[seat].has_room(pair) { seats.push(seat) }
  }

  seats
}

// Places the orphans that cost no new feed, each with the receiver that has the fewest pairs. Those
// with the fewest receivers go first, so that their room isn't used up by pairs that had a choice.
fn Division.give_to_receivers(
  edit self,
  members: [Frozen<Member>],
  orphans: [Pair],
  now: Interval,
) {
  require members.size == @shares.size

  choices = orphans.map(pair => (@receivers(members, pair).size, pair))
  for (_, pair) in choices.filter(choice => choice.0 > 0).sorted() {
    seats = @receivers(members, pair)
    if seats.min_by(seat => @shares[seat].pairs.size) is some(seat) { @offer(pair, seat, now) }
  }
}

// Places the orphans that need new feeds, where the planner says.
fn Division.follow_plan(edit self, orphans: [Pair], now: Interval) {
  for move in planner.propose(@shares, orphans) { @offer(move.pair, move.seat, now) }
}

// Places each orphan with the first worker that has room for it. The planner shouldn't leave any
// such, but with this last pass the rules don't depend on it.
fn Division.give_to_anyone(edit self, orphans: [Pair], now: Interval) {
  for pair in orphans {
    if @shares.find_where(share => share.has_room(pair)) is some(seat) { @offer(pair, seat, now) }
  }
}
