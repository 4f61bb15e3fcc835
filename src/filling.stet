// Fills a finite plane exactly, with a worker for each line. README.md says what that takes.
import graph { Network }
import ./draft { Move }
import ./lists { indexes }
import ./patterns { Pattern }
import ./share { Limits, Room }
import ./telescope { Antenna, Pair, pair_count }

// The antennas that were dealt to one point.
type Group = List<Antenna>

// Places every pair of these antennas, if any of these idle workers can fill the plane.
pub fn fill(plane: Pattern, rooms: [Room], antennas: [Antenna]) -> List<Move>? {
  var groups = List.filled(plane.groups, List<Antenna>())
  for at, antenna in antennas { groups[at % plane.groups].push(antenna) }
  lines_per_point = plane.blocks.count(line => line.has(0))
  needs = plane.blocks.map(line => need_of(line.map(point => groups[point].size), lines_per_point))
  seats = try choose_seats(needs, rooms)

  var moves = List<Move>(), places_left = List<Int>()
  for line, points in plane.blocks {
    pairs = pairs_between(points.map(point => groups[point]))
    moves.append(pairs.map(pair => Move { pair, seat: seats[line] }))
    places_left.push(needs[line].pairs - pairs.size)
  }

  moves + place_within_points(plane, groups, seats, places_left)
}

// What a line with groups of these sizes asks of its worker. A pair within a group could go to any
// line through that point, so each of them counts an equal part of it.
fn need_of(sizes: [Int], lines_per_point: Int) -> Limits {
  feeds = sizes.sum()
  within = sizes.sum(size => pair_count(size))
  Limits { feeds, pairs: pair_count(feeds) - within + within.ceil_div(lines_per_point) }
}

// Finds each line its own seat, if there's any way to. The widest line chooses first, so a worker
// that has the feeds for one line has them for all the later ones. Then only pairs matter, and it
// does no harm to take the worker with the least room that's enough.
fn choose_seats(needs: [Limits], rooms: [Room]) -> List<Size>? {
  var seats = List.filled(needs.size, Size(0))
  var free = indexes(rooms.size)
    .filter(seat => rooms[seat].barred.is_empty())
    .sorted_by(seat => rooms[seat].more_pairs)
  for line in indexes(needs.size).sorted_by(line => -needs[line].feeds) {
    at = try free.find_where(seat => {
      rooms[seat].feed_limit >= needs[line].feeds and rooms[seat].more_pairs >= needs[line].pairs
    })

    seats[line] = free.remove(at)
  }

  seats
}

// Shares out the pairs within each group among the lines through its point. Equal parts would fit,
// and where a flow of fractions fits, so does one of whole numbers.
fn place_within_points(
  plane: Pattern,
  groups: [Group],
  seats: [Size],
  places: [Int],
) -> List<Move> {
  var waiting = groups.map(group => pairs_within(group))

  // The nodes are the points, the lines, the source and the sink.
  source = groups.size + seats.size
  sink = source + 1
  var edges = List<(Int, Int)>(), capacities = List<u32>()
  for line, points in plane.blocks {
    for point in points {
      edges.push((point, groups.size + line))
      capacities.push(u32(waiting[point].size))
    }
  }

  incidences = edges.size
  for point, pairs in waiting {
    edges.push((source, point))
    capacities.push(u32(pairs.size))
  }

  for line, count in places {
    edges.push((groups.size + line, sink))
    capacities.push(u32(count))
  }

  network = Network.from_edges(sink + 1, edges) else panic("each edge joins two of the nodes")
  flow = network.max_flow(source, sink, capacities)
  var moves = List<Move>()
  for edge, (point, node) in edges[..incidences] {
    taken = waiting[point].split_off(waiting[point].size - Int(flow.edge_flows[edge]))
    moves.append(taken.map(pair => Move { pair, seat: seats[node - groups.size] }))
  }

  moves
}

// Lists the pairs whose antennas are in two different groups.
fn pairs_between(groups: [Group]) -> List<Pair> {
  var pairs = List<Pair>()
  for at, group in groups {
    for one in group {
      for earlier in groups[..at] {
        for other in earlier {
          pairs.push(Pair { low: min(one, other), high: max(one, other) })
        }
      }
    }
  }

  pairs
}

fn pairs_within(group: Group) -> List<Pair> {
  pairs_between(group.map(antenna => List.filled(1, antenna)))
}
