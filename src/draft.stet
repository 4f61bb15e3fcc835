// A trial placement of pairs, which the planner builds several of and compares.
import ./lists { indexes }
import ./planes { Pattern }
import ./share { Room }
import ./telescope { Antenna, Pair }

pub data Move { pair: Pair, seat: Size }

// Lower is better, and an earlier field outweighs the later ones.
pub data Score { left_out: Int, most_feeds: Int, total_feeds: Int }

Score is Ordered

// An antenna's position in a Draft's `antennas`. A repair involves few of them, so this keeps its
// tables small.
type End = Int

// A worker's Room as the draft fills it, with its feeds in tables by End.
data Load {
  feeds: Int,
  feed_limit: Int,
  more_pairs: Int,
  has: List<Bool>,    // By End, whether the worker has that feed.
  gains: List<Int>,   // By End, the open pairs between that antenna and the worker's feeds.
  gain_bound: Int,    // No gain is higher, so most searches can pass over this worker.
  barred: List<End>,  // The feeds that it can't use, which it never `has`.
}

fn Load.new(room: Room, antennas: [Antenna]) -> Load {
  barred = indexes(antennas.size).filter(end => room.barred.has(antennas[end]))
  Load {
    feeds: room.feeds.size,
    feed_limit: room.feed_limit,
    more_pairs: room.more_pairs,
    has: antennas.map(antenna => room.feeds.has(antenna) and not room.barred.has(antenna)),
    gains: starting_gains(antennas.size, barred),
    gain_bound: room.feeds.size,
    barred,
  }
}

// A barred feed's gain starts so low that it's never above 0.
fn starting_gains(ends: Size, barred: [End]) -> List<Int> {
  var gains = List.filled(ends, 0)
  for end in barred { gains[end] = -ends }
  gains
}

pub type Draft {
  pub readonly antennas: List<Antenna>,  // Those that the pairs need, in order.
  pub readonly moves: List<Move> = [],
  pair_total: Int,            // How many pairs there were to place.
  is_open: List<List<Bool>>,  // By both Ends, whether that pair is still to be placed.
  open_counts: List<Int>,     // By End.
  loads: List<Load>,          // By seat.
}

pub fn Draft.new(rooms: [Room], pairs: [Pair]) -> Draft {
  var involved = Set<Antenna>()
  for pair in pairs { involved.extend([pair.low, pair.high]) }
  antennas = involved.keys().sorted()
  var draft = Draft {
    antennas,
    pair_total: pairs.size,
    is_open: List.filled(antennas.size, List.filled(antennas.size, false)),
    open_counts: List.filled(antennas.size, 0),
    loads: rooms.map(room => Load(room, antennas)),
  }

  for pair in pairs {
    draft.set_open(draft.end_of(pair.low), draft.end_of(pair.high), true)
  }

  draft.place_covered()
  draft
}

fn Draft.end_of(self, antenna: Antenna) -> End { @antennas.partition_point(each => each < antenna) }

pub fn Draft.score(self) -> Score {
  Score {
    left_out: @pair_total - @moves.size,
    most_feeds: @loads.map(load => load.feeds).max() else 0,
    total_feeds: @loads.sum(load => load.feeds),
  }
}

// Deals out the antennas on each line, widest line first, for as long as there are seats. They go
// to the highest feed limits, and among those that can receive any line, to the most room for
// pairs.
fn Draft.deal(self, pattern: Pattern) -> List<(Int, List<End>)> {
  ends = indexes(@antennas.size)
  lines = pattern.lines
    .map(line => ends.filter(end => line.has(end % pattern.point_count)))
    .sorted_by(line => -line.size)
  seats = indexes(@loads.size)
    .filter(seat => @loads[seat].more_pairs > 0)
    .sorted_by(seat => (-min(@loads[seat].feed_limit, lines[0].size), -@loads[seat].more_pairs))
  List.filled_by(min(seats.size, lines.size), rank => (seats[rank], lines[rank]))
}

// The most feeds that this pattern asks of an idle worker, if there's one to receive each line,
// and they have room for all the pairs between them.
pub fn Draft.feeds_to_fill(self, pattern: Pattern) -> Int? {
  hands = @deal(pattern)
  if hands.size < pattern.lines.size
      or hands.any(((seat, line)) => @loads[seat].feed_limit < line.size)
      or hands.sum(((seat, _)) => min(@loads[seat].more_pairs, @pair_total)) < @pair_total {
    return none
  }

  hands.map(((_, line)) => line.size).max()
}

// Starts idle workers off with a line each, or as much of it as they can receive.
pub fn Draft.lay_out(edit self, pattern: Pattern) {
  for (seat, line) in @deal(pattern) {
    usable = line.filter(end => not @loads[seat].barred.has(end))
    for end in usable.first_items(@loads[seat].feed_limit) { @add_feed(seat, end) }
  }

  @place_covered()
  @drop_unused_feeds()
}

// A line can bring a worker feeds that it then gets no pair for, and those mustn't fill its limit.
fn Draft.drop_unused_feeds(edit self) {
  for edit load in @loads {
    load.feeds = 0
    load.gain_bound = 0
    load.has = List.filled(@antennas.size, false)
    load.gains = starting_gains(@antennas.size, load.barred)
  }

  for move in copy @moves {
    for antenna in [move.pair.low, move.pair.high] {
      end = @end_of(antenna)
      if not @loads[move.seat].has[end] { @add_feed(move.seat, end) }
    }
  }
}

// Adds feeds one at a time, always the one that places the most pairs, and takes no worker above
// `cap` feeds.
pub fn Draft.grow(edit self, cap: Int) {
  while @moves.size < @pair_total {
    (seat, end) = @best_feed(cap) else @fresh_start(cap) else return
    @add_feed(seat, end)
    for other in 0..@antennas.size {
      if @loads[seat].more_pairs > 0 and @loads[seat].has[other] and @is_open[end][other] {
        @place(seat, end, other)
      }
    }
  }
}

fn Load.can_add(self, extra_feeds: Int, cap: Int) -> Bool {
  @more_pairs > 0 and @feeds + extra_feeds <= min(@feed_limit, cap)
}

// Finds the one feed that would place the most pairs. A tie goes to the worker with fewer feeds.
fn Draft.best_feed(edit self, cap: Int) -> (Int, End)? {
  var best: (Int, End)? = none, best_rank = (0, 0)
  for seat, edit load in @loads {
    if not load.can_add(1, cap) or load.rank() <= best_rank { continue }
    load.gain_bound = load.gains.max() else panic("a pair has antennas")
    if load.rank() <= best_rank { continue }
    best_rank = load.rank()
    best = load.gains.find_where(gain => gain >= best_rank.0).map(end => (seat, end))
  }

  best
}

// The most pairs that one more feed could place here. Higher is better.
fn Load.rank(self) -> (Int, Int) { (min(@gain_bound, @more_pairs), -@feeds) }

// When no single feed places a pair, a worker with space for two starts on the busiest antenna.
fn Draft.fresh_start(self, cap: Int) -> (Int, End)? {
  seat = try @loads.find_max_by(load => {
    (@can_start(load, cap), min(load.feed_limit, cap) - load.feeds, load.more_pairs)
  })

  if not @can_start(@loads[seat], cap) { return none }
  (seat, try @usable_counts(@loads[seat]).find_max_by(count => count))
}

fn Draft.can_start(self, load: Load, cap: Int) -> Bool {
  load.can_add(2, cap) and (load.barred.is_empty() or @usable_counts(load).any(count => count > 0))
}

// By End, the open pairs that need none of this worker's barred feeds.
fn Draft.usable_counts(self, load: Load) -> List<Int> {
  var counts = copy @open_counts
  for barred in load.barred {
    for end, is_open in @is_open[barred] {
      if is_open { counts[end] -= 1 }
    }
  }

  for barred in load.barred { counts[barred] = 0 }
  counts
}

// Places the open pairs whose feeds some worker has already. First come those that only one worker
// could take, and then each of the others goes to whichever has the most room.
fn Draft.place_covered(edit self) {
  for most_takers in [1, @loads.size] {
    for low in 0..@antennas.size {
      seats = indexes(@loads.size).filter(seat => @loads[seat].has[low])
      for high in low + 1..@antennas.size {
        if not @is_open[low][high] { continue }
        takers = seats.filter(seat => @loads[seat].has[high] and @loads[seat].more_pairs > 0)
        if takers.size > most_takers { continue }
        if takers.max_by(seat => @loads[seat].more_pairs) is some(seat) { @place(seat, low, high) }
      }
    }
  }
}

fn Draft.add_feed(edit self, seat: Int, end: End) {
  edit load = @loads[seat]
  load.has[end] = true
  load.feeds += 1
  load.gain_bound += 1
  for other, is_open in @is_open[end] {
    if is_open { load.gains[other] += 1 }
  }
}

fn Draft.place(edit self, seat: Int, one: End, other: End) {
  @set_open(one, other, false)
  @loads[seat].more_pairs -= 1
  pair = Pair { low: @antennas[min(one, other)], high: @antennas[max(one, other)] }
  @moves.push(Move { pair, seat })
}

// Opens or closes a pair, and keeps the counts in step.
fn Draft.set_open(edit self, one: End, other: End, is_open: Bool) {
  change = if is_open { 1 } else { -1 }
  @is_open[one][other] = is_open
  @is_open[other][one] = is_open
  @open_counts[one] += change
  @open_counts[other] += change
  for edit load in @loads {
    if load.has[one] { load.gains[other] += change }
    if load.has[other] { load.gains[one] += change }
  }
}
