// Known good ways to make a first division. The antennas are dealt to a pattern's points, and each
// worker receives those on one line. Any two points share a line, so every pair has a worker.
import ./planes { Pattern }

// Four and five workers fall between the planes. In these, some points always go together.
const small_patterns: List<Pattern> = [
  Pattern { point_count: 5, lines: [[0, 1, 2], [0, 1, 3], [0, 1, 4], [2, 3, 4]] },
  Pattern {
    point_count: 9,
    lines: [[0, 1, 2, 3, 4], [0, 1, 2, 5, 6], [0, 1, 2, 7, 8], [3, 4, 5, 6, 7], [3, 4, 5, 6, 8]],
  },
]

// All that the planner's trials start from, from the fewest lines to the most. `near` and `smaller`
// are two separate parts of this list.
const known: List<Pattern> = (small_patterns + planes.ready).sorted_by(each => each.lines.size)

// Returns the largest pattern that has a worker for each line, and the next larger, whose last
// lines the workers would have to share out.
pub fn near(workers: Int) -> [Pattern] {
  start = smaller(workers).size
  known[start..min(count_fitting(workers) + 1, known.size)]
}

// Returns the patterns that are smaller than those.
pub fn smaller(workers: Int) -> [Pattern] { known[..max(count_fitting(workers) - 1, 0)] }

fn count_fitting(workers: Int) -> Int { known.count(pattern => pattern.lines.size <= workers) }
