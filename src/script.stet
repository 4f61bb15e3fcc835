// What the operator asks for: the telescope, its workers, and what goes wrong.
import ./links { Patience }
import ./protocol { Node, Step }
import ./share { Limits }
import ./telescope { Antenna, AntennaCount, Interval, WorkerId, max_samples }

pub type SampleCount = Int where 1 <= it <= max_samples
pub type Percent = Int where 0 <= it <= 100
pub type Signal = List<i16> where it.size > 0

// The worker stops just before this step.
pub data Crash { worker: WorkerId, interval: Interval, step: Step }

// The worker starts again at the very beginning of this interval, and remembers nothing.
pub data Restart { worker: WorkerId, interval: Interval } where interval > 1

// Describes messages to lose. A field that's none matches anything.
pub data Loss {
  step: Step? = none,
  from: Node? = none,
  to: Node? = none,
  intervals: (Interval, Interval)? = none,  // The first and the last.
  chance: Percent = 100,
  at_most: Size? = none,  // How many messages this loses in the whole run.
}

pub data Script {
  antennas: AntennaCount,
  workers: List<Limits>,
  intervals: Interval = 1,
  samples: SampleCount = 64,  // For each antenna and interval.
  seed: Int = 0,
  patience: Patience? = none,
  signals: Map<Antenna, Signal> = Map(),
  crashes: List<Crash> = [],
  restarts: List<Restart> = [],
  losses: List<Loss> = [],
}
