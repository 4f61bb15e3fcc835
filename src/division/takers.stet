// Which pairs are waiting for a worker, and which worker may take each.
part of division

// Who may take a pair, if they have room: any worker, or only one that's fit for it.
type Takers = anyone | fit

// Which pairs are being placed, and who may take them.
table Pass          | takers: Takers {
  orphans_to_fit    | :fit
  orphans_to_anyone | :anyone
  stuck_to_fit      | :fit
}

// Lists the pairs that this pass has still to place.
fn Division.waiting(self, pass: Pass) -> List<Pair> {
  claim every pair: Pair { result.has(pair) == @is_waiting(pass, pair) }

  if pass is not :stuck_to_fit { return @orphans() }
  @stuck.keys().filter(pair => @is_waiting(pass, pair)).sorted()
}

fn Division.is_waiting(self, pass: Pass, pair: Pair) -> Bool {
  pair.high < @roll.antennas
    and not @owners.has(pair)
    and @stuck.has(pair) == (pass is :stuck_to_fit)
}

fn Division.can_take(self, takers: Takers, seat: Seat, pair: Pair) -> Bool {
  claim result == @is_open_to(takers, seat, pair)

  @shares[seat].has_room(pair) and (takers is :anyone or @roll.is_fit(seat, pair))
}

fn Division.first_taker(self, takers: Takers, pair: Pair) -> Seat? {
  claim if result is some(seat) {
    @is_open_to(takers, seat, pair)
  } else {
    @lacks_taker(takers, pair)
  }

  for seat in 0..@shares.size {
    if @can_take(takers, seat, pair) { return seat }
  }

  none
}

// Lists the seats that may take the pair, have room for it, and already receive both of its feeds.
fn Division.receivers(self, takers: Takers, pair: Pair) -> List<Seat> {
  claim every seat in result { seat < @shares.size }
  claim every seat in 0..@shares.size {
    result.has(seat) == (receives(@roll.members[seat], pair) and @is_open_to(takers, seat, pair))
  }

  var seats = List<Seat>()
  for seat, member in @roll.members {
    if member.receives_both(pair) and @can_take(takers, seat, pair) { seats.push(seat) }
  }

  seats
}

// Chooses a fit receiver if there is one. Of those, it takes one whose samples arrived, since
// another's link may be down, and then the one that has the fewest pairs.
fn Division.best_receiver(self, takers: Takers, pair: Pair) -> Seat? {
  claim if result is some(heir) {
    @is_open_to(takers, heir, pair) and receives(@roll.members[heir], pair)
  }

  claim every seat in 0..@shares.size {
    if receives(@roll.members[seat], pair) and @is_open_to(takers, seat, pair) {
      result is some(heir) and not comes_before(@roll.members[seat], @roll.members[heir], pair)
    }
  }

  seats = @receivers(takers, pair)
  fit = prefer(seats, seat => @roll.is_fit(seat, pair))
  live = prefer(fit, seat => @roll.members[seat].got_both(pair))
  live.min_by(seat => @shares[seat].pairs.size)
}

// Keeps the better seats, unless there are none.
fn prefer(take seats: List<Seat>, is_better: fn(Seat) -> Bool) -> List<Seat> {
  claim result.is_empty() == (old seats).is_empty()
  claim every seat: Seat {
    result.has(seat)
      == ((old seats).has(seat)
        and (is_better(seat) or every other in old seats { not is_better(other) }))
  }

  if seats.any(is_better) { seats.retain(is_better) }
  seats
}

// Gives the pair to this seat, if it still has no owner and there's room.
fn Division.offer(edit self, pair: Pair, seat: Seat) {
  require seat < @shares.size
  proved require @stuck.get(pair) != seat
  claim @grew_from(old self)
  claim every other: Pair {
    other == pair or @owners.get(other) == (old @owners).get(other)
  }

  claim (old @owners).has(pair)
    or @owners.get(pair) == if (old @shares)[seat].fits(pair) { seat } else { none }

  if @owners.has(pair) or not @shares[seat].has_room(pair) { return }
  @shares[seat].add(pair, @roll.now)
  @owners[pair] = seat
}
