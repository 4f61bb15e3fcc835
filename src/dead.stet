// Tells a fault at an antenna from faults in its links, since moving pairs only helps with those.
import ./links { BadLinks }
import ./member { Member }
import ./telescope { Antenna }

// Returns the roll call as the division takes it, without the bad links to dead antennas.
pub fn ignore_dead_antennas(members: [Frozen<Member>]) -> List<Frozen<Member>> {
  claim result.size == members.size
  claim every seat, member in result {
    identical(member.value, Member { ..members[seat].value, bad_links: member.bad_links })
      and member.bad_links.collector == members[seat].bad_links.collector
  }

  claim every seat, member in result {
    every antenna: Antenna {
      member.bad_links.antennas.has(antenna)
        == (members[seat].bad_links.antennas.has(antenna) and not is_dead(members, antenna))
    }
  }

  dead = dead_antennas(members)
  members.map(member => without_links_to(member, dead))
}

// At least two workers have a bad link to it, and none got its samples in the last interval.
pub spec fn is_dead(members: [Frozen<Member>], antenna: Antenna) -> Bool {
  members.count(member => member.bad_links.antennas.has(antenna)) >= 2
    and every member in members { not member.arrived.has(antenna) }
}

fn dead_antennas(members: [Frozen<Member>]) -> Set<Antenna> {
  claim every antenna: Antenna { result.has(antenna) == is_dead(members, antenna) }

  var named = Set<Antenna>(), dead = Set<Antenna>()
  for seat, member in members {
    invariant every antenna: Antenna {
      namers = members[..seat].count(each => each.bad_links.antennas.has(antenna))
      named.has(antenna) == (namers >= 1) and dead.has(antenna) == (namers >= 2)
    }

    dead.add_all(member.bad_links.antennas.intersection(named))
    named.add_all(member.bad_links.antennas)
  }

  dead.filter(antenna => not members.any(member => member.arrived.has(antenna)))
}

fn without_links_to(member: Frozen<Member>, dead: Set<Antenna>) -> Frozen<Member> {
  if not member.bad_links.antennas.has_any(dead) { return member }
  antennas = member.bad_links.antennas.difference(dead)
  Frozen.of(Member { ..member.value, bad_links: BadLinks { ..member.bad_links, antennas } })
}
