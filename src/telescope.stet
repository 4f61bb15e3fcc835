// Antennas, their pairs, and the arithmetic that combines a pair.

// Antennas and workers are numbered from 0. These ranges keep counts of pairs and sums exact.
pub const max_antennas = 1 << 16
pub const max_samples = 1 << 32

pub type Antenna = Int where 0 <= it < max_antennas
pub type AntennaCount = Int where 2 <= it <= max_antennas
pub type WorkerId = Size

// Summing intervals are numbered from 1.
pub type Interval = Int where it >= 1

// The samples that one antenna records in one interval.
pub type Samples = List<i16> where it.size <= max_samples

pub data Pair { low: Antenna, high: Antenna } where low < high

Pair is Ordered

pub fn Pair.name(self) -> Text { "{@low}-{@high}" }

pub fn pair_count(antennas: Int) -> Int { antennas * (antennas - 1) / 2 }

// Lists every pair once, in order.
pub fn all_pairs(antennas: AntennaCount) -> List<Pair> {
  claim every pair: Pair { result.has(pair) == (pair.high < antennas) }
  claim result.all_distinct(pair => pair)

  var pairs = List<Pair>()
  for low in 0..antennas {
    for high in low + 1..antennas {
      invariant every pair: Pair {
        pairs.has(pair)
          == (pair.low < low and pair.high < antennas or pair.low == low and pair.high < high)
      }

      pairs.push(Pair { low, high })
    }
  }

  pairs
}

// What one machine with unbounded integers would get.
pub spec fn exact_sum(left: [i16], right: [i16]) -> Int {
  count = min(left.size, right.size)
  if count == 0 { return 0 }
  exact_sum(left[..count - 1], right[..count - 1]) + Int(left[count - 1]) * Int(right[count - 1])
}

// Multiplies two antennas' samples, and adds up the products.
pub fn correlate(left: Samples, right: Samples) -> Int {
  require left.size == right.size
  claim result == exact_sum(left, right)
  claim never panics

  var sum = 0
  for at in 0..left.size {
    // No product is above 2^30, so even `max_samples` of them can't overflow.
    invariant sum.abs() <= at * (1 << 30)

    sum += Int(left[at]) * Int(right[at])
  }

  sum
}
