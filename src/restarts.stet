// A way to place orphans when workers restart, for when the planner leaves some out.
//
// If nothing is lost, survivors still hold what the first division gave them, so every orphan was a
// crashed worker's in it. Once all of those are back, each has room for its own again. Nobody has
// to remember that division, since it follows from the workers' limits alone.
import ./draft { Move }
import ./member { Member }
import ./planner
import ./share { Room, Share }
import ./telescope { AntennaCount, Pair, all_pairs }

// Places each orphan where a first division among these members would, if every one of them then
// goes to a worker that has just restarted and has all of its room.
pub fn as_at_first(
  members: [Frozen<Member>],
  rooms: [Room],
  orphans: [Pair],
  antennas: AntennaCount,
) -> List<Move>? {
  idle = members.map(member => Share(member.share.limits).room())
  is_back = List.filled_by(members.size, seat => can_resume(members[seat], rooms[seat], idle[seat]))

  // A first division is costly to work out, and of no use unless someone is back.
  if not is_back.has(true) { return none }
  wanted = Set.of(orphans)
  moves = planner.propose(idle, all_pairs(antennas))
    .filter(move => is_back[move.seat] and wanted.has(move.pair))
  if moves.size == orphans.size { moves } else { none }
}

// Whether this worker is back, and can take up its pairs of the first division. Those were planned
// for its `idle` room, so they needn't fit if an earlier pass has given it a pair. One whose limits
// allow no pair had none to take up.
fn can_resume(member: Member, room: Room, idle: Room) -> Bool {
  member.has_just_restarted and room == idle and idle.feed_limit >= 2 and idle.more_pairs >= 1
}
