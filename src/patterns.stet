// Known good ways to make a first division. The antennas are dealt to a pattern's points, and each
// worker receives those on one line. Any two points share a line, so every pair has a worker.
import ./lists { indexes }
import ./singer

// The points are numbered from 0, and each line lists those that are on it.
pub data Pattern { point_count: Int, lines: List<List<Int>> }

// Perfect difference sets. The shifts of one with k items, modulo k * (k - 1) + 1, are the lines of
// a projective plane, in which any two points share exactly one line.
const difference_sets: List<List<Int>> = [
  [0, 1],
  [0, 1, 3],
  [0, 1, 3, 9],
  [0, 1, 4, 14, 16],
  [0, 1, 3, 8, 12, 18],
  [0, 1, 3, 13, 32, 36, 43, 52],
  [0, 1, 3, 7, 15, 31, 36, 54, 63],
  [0, 1, 3, 9, 27, 49, 56, 61, 77, 81],
  [0, 1, 3, 12, 20, 34, 38, 81, 88, 94, 104, 109],
]

// The planner's trials start from those planes. Larger ones are worked out when they're needed.
const largest_known_order = difference_sets[difference_sets.size - 1].size - 1

// Four and five workers fall between the planes. In these, some points always go together.
const small_patterns: List<Pattern> = [
  Pattern { point_count: 5, lines: [[0, 1, 2], [0, 1, 3], [0, 1, 4], [2, 3, 4]] },
  Pattern {
    point_count: 9,
    lines: [[0, 1, 2, 3, 4], [0, 1, 2, 5, 6], [0, 1, 2, 7, 8], [3, 4, 5, 6, 7], [3, 4, 5, 6, 8]],
  },
]

const known_planes: List<Pattern> = list_planes()

// From the fewest lines to the most.
pub const known: List<Pattern> = (small_patterns + known_planes).sorted_by(each => each.lines.size)

// Lists the planes that have a worker for each line, from the fewest lines to the most.
pub fn planes(workers: Int) -> List<Pattern> {
  var all = known_planes, order = largest_known_order + 1
  while order * order + order <= workers {
    if singer.difference_set(order) is some(offsets) {
      projective = projective_plane(offsets)
      all.append([affine_plane(projective), projective])
    }

    order += 1
  }

  all.filter(plane => plane.lines.size <= workers)
}

// Returns the largest pattern that this many workers can fill, and the next larger, whose last
// lines they would have to share out.
pub fn near(workers: Int) -> List<Pattern> {
  fitting = known.count(pattern => pattern.lines.size <= workers)
  copy known[max(fitting - 1, 0)..min(fitting + 1, known.size)]
}

fn list_planes() -> List<Pattern> {
  projective = difference_sets.map(offsets => projective_plane(offsets))
  all = projective + projective[1..].map(plane => affine_plane(plane))
  all.sorted_by(pattern => pattern.lines.size)
}

fn projective_plane(offsets: [Int]) -> Pattern {
  point_count = offsets.size * (offsets.size - 1) + 1
  lines =
    List.filled_by(point_count, shift => offsets.map(offset => (offset + shift) % point_count))
  Pattern { point_count, lines }
}

// Removes a projective plane's first line and the points on it, and renumbers the rest.
fn affine_plane(plane: Pattern) -> Pattern {
  kept = indexes(plane.point_count).filter(point => not plane.lines[0].has(point))
  numbers = Map.of_pairs(List.filled_by(kept.size, number => (kept[number], number)))
  lines = plane.lines[1..].map(line => line.filter_map(point => numbers.get(point)))
  Pattern { point_count: kept.size, lines }
}
