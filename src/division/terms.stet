// The words that the claims of `divide` use. They restate the rules apart from the code on purpose,
// so that one slip can't change both.
part of division

// The seat whose share has the pair.
pub spec fn Division.seat_of(self, pair: Pair) -> Seat? { @owners.get(pair) else @stuck.get(pair) }

pub spec fn has_fit_holder(members: [Frozen<Member>], pair: Pair) -> Bool {
  any seat in 0..members.size {
    members[seat].share.pairs.has(pair) and is_fit_for(members[seat], pair)
  }
}

pub spec fn is_stuck(members: [Frozen<Member>], seat: Int, pair: Pair) -> Bool {
  is_keeper(members, seat, pair) and not is_fit_for(members[seat], pair)
}

pub spec fn is_held(members: [Frozen<Member>], pair: Pair) -> Bool {
  any seat in 0..members.size { members[seat].share.pairs.has(pair) }
}

pub spec fn is_fit_for(member: Member, pair: Pair) -> Bool {
  not member.bad_links.collector
    and not member.bad_links.antennas.has(pair.low)
    and not member.bad_links.antennas.has(pair.high)
    and not member.slotless.has(pair.low)
    and not member.slotless.has(pair.high)
}

// This member holds the pair, and is fit if any holder is. Any other that's just as fit took it
// later, or at the same time from a later seat.
pub spec fn is_keeper(members: [Frozen<Member>], seat: Int, pair: Pair) -> Bool {
  0 <= seat < members.size
    and members[seat].share.pairs.get(pair) is some(since)
    and every other in 0..members.size {
      if members[other].share.pairs.get(pair) is some(theirs) {
        if is_fit_for(members[seat], pair) == is_fit_for(members[other], pair) {
          since < theirs or since == theirs and seat <= other
        } else {
          is_fit_for(members[seat], pair)
        }
      }
    }
}

// Each member has a share, with that member's own limits.
pub spec fn Division.is_for(self, members: [Frozen<Member>]) -> Bool {
  @shares.size == members.size
    and every seat in 0..members.size { @shares[seat].limits == members[seat].share.limits }
}

pub spec fn Division.has_no_room(self, pair: Pair) -> Bool {
  every seat in 0..@shares.size { not @shares[seat].fits(pair) }
}

// Those that already receive both feeds come first. Among them, and then among the rest, fit ones
// do. Last, a receiver whose samples of both feeds arrived comes before one whose didn't.
pub spec fn comes_before(one: Member, other: Member, pair: Pair) -> Bool {
  if receives(one, pair) != receives(other, pair) { return receives(one, pair) }
  if is_fit_for(one, pair) != is_fit_for(other, pair) { return is_fit_for(one, pair) }
  got_samples(one, pair) and not got_samples(other, pair)
}

pub spec fn Division.is_with_receiver(self, members: [Frozen<Member>], pair: Pair) -> Bool {
  @owners.get(pair) is some(owner) and owner < members.size and receives(members[owner], pair)
}

// `part` has the limits of the member's new share, and some of its pairs or of those that were
// stuck with it. Each cost no new feed, since the member held it already or receives both of its
// feeds.
pub spec fn is_free_part(part: Share, share: Share, members: [Frozen<Member>], seat: Int) -> Bool {
  0 <= seat < members.size and part.limits == share.limits and every pair, _ in part.pairs {
    is_stuck(members, seat, pair)
      or share.pairs.has(pair)
        and (members[seat].share.pairs.has(pair) or receives(members[seat], pair))
  }
}

pub spec fn receives(member: Member, pair: Pair) -> Bool {
  member.receiving.has(pair.low)
    and member.receiving.has(pair.high)
    and not member.bad_links.antennas.has(pair.low)
    and not member.bad_links.antennas.has(pair.high)
}

pub spec fn got_samples(member: Member, pair: Pair) -> Bool {
  receives(member, pair) and member.arrived.has(pair.low) and member.arrived.has(pair.high)
}
