// What a worker tells the collector at the end of an interval.
import ./links { BadLinks }
import ./share { Share }
import ./telescope { Antenna, Pair, Samples, WorkerId, correlate, exact_sum }

pub type Reading = sum(Int) | no_samples(Antenna) | no_slot(Antenna)

pub data Report {
  worker: WorkerId,
  heard: Set<WorkerId>,          // Those that it heard of at the roll call, and itself.
  feeds: List<Antenna>,          // Those whose samples arrived, in order.
  readings: Map<Pair, Reading>,  // One for each pair that the worker holds.
  inherited: Size,               // How many of those it took on in this interval.
  unplaced: List<Pair>,          // The pairs that it found no worker with room for.
  bad_links: BadLinks,           // Those that it named at the roll call.
}

// Sums each of the share's pairs. A pair that lacks either feed is a gap, and never a partial sum.
// The `slotless` feeds are those that the worker's limit kept it from asking for.
pub fn read_pairs(
  share: Share,
  arrived: Map<Antenna, Frozen<Samples>>,
  slotless: Set<Antenna>,
) -> Map<Pair, Reading> {
  claim every pair: Pair { result.has(pair) == share.pairs.has(pair) }
  claim every pair, reading in result { is_right(reading, pair, arrived, slotless) }

  var readings = Map<Pair, Reading>()
  for pair, _ in share.pairs { readings[pair] = read_pair(pair, arrived, slotless) }
  readings
}

fn read_pair(
  pair: Pair,
  arrived: Map<Antenna, Frozen<Samples>>,
  slotless: Set<Antenna>,
) -> Reading {
  claim is_right(result, pair, arrived, slotless)

  low = arrived.get(pair.low) else return missing(pair.low, slotless)
  high = arrived.get(pair.high) else return missing(pair.high, slotless)
  :sum(correlate(low.value, high.value))
}

fn missing(antenna: Antenna, slotless: Set<Antenna>) -> Reading {
  if slotless.has(antenna) { :no_slot(antenna) } else { :no_samples(antenna) }
}

pub spec fn is_right(
  reading: Reading,
  pair: Pair,
  arrived: Map<Antenna, Frozen<Samples>>,
  slotless: Set<Antenna>,
) -> Bool {
  match reading {
    :sum(sum) => arrived.get(pair.low) is some(low)
      and arrived.get(pair.high) is some(high)
      and sum == exact_sum(low.value, high.value)
    :no_samples(antenna) | :no_slot(antenna) => (antenna == pair.low or antenna == pair.high)
      and not arrived.has(antenna)
      and (reading is :no_slot(_)) == slotless.has(antenna)
  }
}
