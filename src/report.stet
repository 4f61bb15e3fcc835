// What a worker tells the collector at the end of an interval.
import ./links { BadLinks }
import ./share { Share }
import ./telescope { Antenna, Pair, Samples, WorkerId, correlate, exact_sum }

pub type Reading = sum(Int) | no_samples(Antenna)

pub data Report {
  worker: WorkerId,
  heard: Set<WorkerId>,          // Those that it heard of at the roll call, and itself.
  feeds: List<Antenna>,          // Those whose samples arrived, in order.
  readings: Map<Pair, Reading>,  // One for each pair that the worker holds.
  inherited: Size,               // How many of those it took on in this interval.
  unplaced: List<Pair>,          // The pairs that it found no worker with room for.
  bad_links: BadLinks,           // Those that it named at the roll call.
}

// Sums each of the share's pairs. A pair that lacks either feed is a gap, and never a partial sum.
pub fn read_pairs(share: Share, arrived: Map<Antenna, Frozen<Samples>>) -> Map<Pair, Reading> {
  claim every pair: Pair { result.has(pair) == share.pairs.has(pair) }
  claim every pair, reading in result { is_right(reading, pair, arrived) }

  var readings = Map<Pair, Reading>()
  for pair, _ in share.pairs { readings[pair] = read_pair(pair, arrived) }
  readings
}

fn read_pair(pair: Pair, arrived: Map<Antenna, Frozen<Samples>>) -> Reading {
  claim is_right(result, pair, arrived)

  low = arrived.get(pair.low) else return :no_samples(pair.low)
  high = arrived.get(pair.high) else return :no_samples(pair.high)
  :sum(correlate(low.value, high.value))
}

pub spec fn is_right(reading: Reading, pair: Pair, arrived: Map<Antenna, Frozen<Samples>>) -> Bool {
  match reading {
    :sum(sum) => arrived.get(pair.low) is some(low)
      and arrived.get(pair.high) is some(high)
      and sum == exact_sum(low.value, high.value)
    :no_samples(antenna) =>
      (antenna == pair.low or antenna == pair.high) and not arrived.has(antenna)
  }
}
