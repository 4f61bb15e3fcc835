// Fills a finite plane exactly, with a worker for each line. README.md says what that takes.
import graph { Network }
import ./draft { Move }
import ./lists { indexes }
import ./planes { Pattern }
import ./share { Limits, Room }
import ./telescope { Antenna, Pair, pair_count }

// Places every pair of these antennas, by the largest plane that some of these idle workers fill.
pub fn fill_a_plane(rooms: [Room], antennas: [Antenna]) -> List<Move>? {
  for plane in reverse planes.up_to(rooms.size) {
    if fill(plane, rooms, antennas) is some(moves) { return moves }
  }

  none
}

fn fill(plane: Pattern, rooms: [Room], antennas: [Antenna]) -> List<Move>? {
  var by_point = List.filled(plane.point_count, List<Antenna>())
  for at, antenna in antennas { by_point[at % by_point.size].push(antenna) }
  lines_per_point = plane.lines.count(line => line.has(0))
  needs = plane.lines.map(line => need_of(line.map(point => by_point[point].size), lines_per_point))
  seats = try choose_seats(needs, rooms)

  var moves = List<Move>(), places_left = List<Int>()
  for at, line in plane.lines {
    pairs = pairs_between(line.map(point => by_point[point]))
    moves.append(pairs.map(pair => Move { pair, seat: seats[at] }))
    places_left.push(needs[at].pairs - pairs.size)
  }

  moves + place_within_points(plane, by_point, seats, places_left)
}

// What a line asks of its worker, if its points have these numbers of antennas. A pair within a
// point could go to any line through it, so each of them counts an equal part of it.
fn need_of(sizes: [Int], lines_per_point: Int) -> Limits {
  feeds = sizes.sum()
  within = sizes.sum(size => pair_count(size))
  Limits { feeds, pairs: pair_count(feeds) - within + within.ceil_div(lines_per_point) }
}

// Finds each line its own seat, if there's any way to. The widest line chooses first, so a worker
// that has the feeds for one line has them for all the later ones. Then only pairs matter, and it
// does no harm to take the worker with the least room that's enough.
fn choose_seats(needs: [Limits], rooms: [Room]) -> List<Size>? {
  var seats = List.filled(needs.size, Size(0))
  var free = indexes(rooms.size)
    .filter(seat => rooms[seat].barred.is_empty())
    .sorted_by(seat => rooms[seat].more_pairs)
  for line in indexes(needs.size).sorted_by(line => -needs[line].feeds) {
    at = try free.find_where(seat => {
      rooms[seat].feed_limit >= needs[line].feeds and rooms[seat].more_pairs >= needs[line].pairs
    })

    seats[line] = free.remove(at)
  }

  seats
}

// Shares out the pairs within each point among the lines through it. Equal parts would fit, and
// where a flow of fractions fits, so does one of whole numbers.
fn place_within_points(
  plane: Pattern,
  by_point: [List<Antenna>],
  seats: [Size],
  places: [Int],
) -> List<Move> {
  var waiting = by_point.map(antennas => pairs_within(antennas))

  // The nodes are the points, the lines, the source and the sink.
  source = by_point.size + seats.size
  sink = source + 1
  var edges = List<(Int, Int)>(), capacities = List<u32>()
  for at, line in plane.lines {
    for point in line {
      edges.push((point, by_point.size + at))
      capacities.push(u32(waiting[point].size))
    }
  }

  incidences = edges.size
  for point, pairs in waiting {
    edges.push((source, point))
    capacities.push(u32(pairs.size))
  }

  for line, count in places {
    edges.push((by_point.size + line, sink))
    capacities.push(u32(count))
  }

  network = Network.from_edges(sink + 1, edges) else panic("each edge joins two of the nodes")
  flow = network.max_flow(source, sink, capacities)
  var moves = List<Move>()
  for edge, (point, node) in edges[..incidences] {
    taken = waiting[point].split_off(waiting[point].size - Int(flow.edge_flows[edge]))
    moves.append(taken.map(pair => Move { pair, seat: seats[node - by_point.size] }))
  }

  moves
}

// Lists the pairs whose antennas are at two different points.
fn pairs_between(by_point: [List<Antenna>]) -> List<Pair> {
  var pairs = List<Pair>()
  for point, antennas in by_point {
    for one in antennas {
      for earlier in by_point[..point] {
        for other in earlier {
          pairs.push(Pair { low: min(one, other), high: max(one, other) })
        }
      }
    }
  }

  pairs
}

fn pairs_within(antennas: [Antenna]) -> List<Pair> {
  pairs_between(antennas.map(antenna => List.filled(1, antenna)))
}
