// Looks for places for orphans or stuck pairs that need few feeds. Finding the best is NP-hard, so
// this is a heuristic. It only proposes, and the division checks each move against the limits.
import ./draft { Draft, Move }
import ./filling
import ./patterns
import ./planes { Pattern }
import ./share { Room }
import ./telescope { Pair, max_antennas, pair_count }

// A repair grows from the feeds that the workers have. Where they have none, as in a first
// division, patterns are tried as well, and filling a plane is the last resort.
pub fn propose(rooms: [Room], pairs: [Pair]) -> List<Move> {
  widest = rooms.map(room => room.feed_limit).max() else return []
  if pairs.is_empty() { return [] }
  start = Draft(rooms, pairs)
  var best = grow_evenly(start, widest)
  if rooms.any(room => not room.feeds.is_empty()) { return best.moves }
  try_patterns(edit best, start, rooms.size, widest)

  // Those trials guess which workers suit a pattern, so they can miss a plane that's just filled.
  is_every_pair = pairs.size == pair_count(start.antennas.size)
  if best.score().left_out == 0 or not is_every_pair { return best.moves }
  filling.fill_a_plane(rooms, start.antennas) else best.moves
}

// Puts pairs in the order in which one worker should take them, to need few feeds however many it
// gets to.
pub fn rank(room: Room, pairs: [Pair]) -> List<Pair> {
  boundless = Room { ..room, feed_limit: max_antennas, more_pairs: pairs.size }
  grown(Draft([boundless], pairs), max_antennas).moves.map(move => move.pair)
}

// Tries the patterns that are nearest to the number of workers. A smaller one, which leaves some
// spare, can suit the antennas or limits better, so it's tried if it might beat the best so far.
fn try_patterns(edit best: Draft, start: Draft, workers: Size, widest: Int) {
  for pattern in patterns.near(workers) { try_pattern(edit best, start, pattern, widest) }
  for pattern in reverse patterns.smaller(workers) {
    feeds = start.feeds_to_fill(pattern) else continue
    if best.score().left_out > 0 or feeds < best.score().most_feeds {
      try_pattern(edit best, start, pattern, widest)
    }
  }
}

fn try_pattern(edit best: Draft, take start: Draft, pattern: Pattern, widest: Int) {
  start.lay_out(pattern)
  trial = grow_evenly(start, widest)
  if trial.score() < best.score() { best = trial }
}

// Left alone, growth piles feeds on one worker, since each makes its next more useful. So this
// bisects for the lowest cap on feeds that places as many pairs.
fn grow_evenly(start: Draft, widest: Int) -> Draft {
  var best = grown(start, widest)
  var low = max(start.score().most_feeds, 2), high = best.score().most_feeds
  while low < high {
    cap = (low + high) / 2
    capped = grown(start, cap)
    if capped.score().left_out <= best.score().left_out { high = cap } else { low = cap + 1 }

    // What the cap left out may still fit within the real limits.
    trial = grown(capped, widest)
    if trial.score() < best.score() { best = trial }
  }

  best
}

fn grown(take draft: Draft, cap: Int) -> Draft {
  draft.grow(cap)
  draft
}
