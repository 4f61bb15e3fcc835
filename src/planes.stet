// Finite planes, in which any two points share exactly one line. There are two of each order that's
// a power of a prime: a projective one, and an affine one that's cut from it.
import ./lists { indexes }
import ./singer

// A plane, or other points and lines. The points are numbered from 0, and each line lists those
// that are on it.
pub data Pattern { point_count: Int, lines: List<List<Int>> }

// Perfect difference sets. The shifts of one with k items, modulo k * (k - 1) + 1, are the lines of
// a projective plane of order k - 1.
const difference_sets: List<List<Int>> = [
  [0, 1],
  [0, 1, 3],
  [0, 1, 3, 9],
  [0, 1, 4, 14, 16],
  [0, 1, 3, 8, 12, 18],
  [0, 1, 3, 13, 32, 36, 43, 52],
  [0, 1, 3, 7, 15, 31, 36, 54, 63],
  [0, 1, 3, 9, 27, 49, 56, 61, 77, 81],
  [0, 1, 3, 12, 20, 34, 38, 81, 88, 94, 104, 109],
]

const largest_ready_order = difference_sets[difference_sets.size - 1].size - 1

// The planes of those difference sets, from the fewest lines to the most.
pub const ready: List<Pattern> = list_ready()

// Lists the planes with at most this many lines, from the fewest to the most. Those that aren't
// ready are worked out.
pub fn up_to(lines: Int) -> List<Pattern> {
  var all = ready, order = largest_ready_order + 1
  while order * order + order <= lines {
    if singer.difference_set(order) is some(offsets) {
      projective = projective_plane(offsets)
      all.append([affine_plane(projective), projective])
    }

    order += 1
  }

  all.filter(plane => plane.lines.size <= lines)
}

fn list_ready() -> List<Pattern> {
  projective = difference_sets.map(offsets => projective_plane(offsets))

  // The first is a triangle, of order 1. Its affine plane would be a single point, which divides
  // nothing.
  affine = projective[1..].map(plane => affine_plane(plane))
  (projective + affine).sorted_by(plane => plane.lines.size)
}

fn projective_plane(offsets: [Int]) -> Pattern {
  point_count = offsets.size * (offsets.size - 1) + 1
  lines =
    List.filled_by(point_count, shift => offsets.map(offset => (offset + shift) % point_count))
  Pattern { point_count, lines }
}

// Removes a projective plane's first line and the points on it, and renumbers the rest.
fn affine_plane(plane: Pattern) -> Pattern {
  kept = indexes(plane.point_count).filter(point => not plane.lines[0].has(point))
  numbers = Map.of_pairs(List.filled_by(kept.size, number => (kept[number], number)))
  lines = plane.lines[1..].map(line => line.filter_map(point => numbers.get(point)))
  Pattern { point_count: kept.size, lines }
}
