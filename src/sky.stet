// What the antennas record. It depends on the script's seed and signals, and not on any failure.
import random
import ./script { Script }
import ./telescope { Antenna, Interval, Samples, max_antennas }

// A scripted signal repeats without a break from one interval to the next. Any other antenna sees a
// source that's common to all of them, under noise of its own.
pub fn record(script: Script, antenna: Antenna, interval: Interval) -> Samples {
  claim result.size == script.samples

  if script.signals.get(antenna) is some(signal) {
    start = Int(i128(interval - 1) * script.samples % signal.size)
    return List.filled_by(script.samples, at => signal[(start + at) % signal.size])
  }

  // A generator's seed has only 64 bits, which the script's fills, so each interval draws its own.
  var seeds = random.stream(script.seed, interval)
  seed = seeds.next()
  var source = random.stream(seed, max_antennas), noise = random.stream(seed, antenna)
  List.filled_by(script.samples, _ => i16(source.below(65) - 32 + noise.below(129) - 64))
}
