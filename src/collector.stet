// The node that gathers one interval's reports. It has no say in who does what.
import ./report { Reading, Report }
import ./telescope { Antenna, AntennaCount, Pair, WorkerId, all_pairs }

pub type Outcome = sum(value: Int, worker: WorkerId) | gap(Gap)

pub type Gap =
  | no_samples(antenna: Antenna, worker: WorkerId)
  | no_room
  | unreported  // Its worker crashed or wasn't heard, or nobody knew that it was an orphan.

pub data Line { pair: Pair, outcome: Outcome }

pub type Collector {
  pub readonly reports: Map<WorkerId, Frozen<Report>> = Map(),
  pub readonly duplicates: Int = 0,  // The sums that were dropped because their pair had one.
  outcomes: Map<Pair, Outcome> = Map(),
}

pub fn Collector.new() -> Collector { Collector {} }

pub fn Collector.outcome(self, pair: Pair) -> Outcome { @outcomes.get(pair) else :gap(:unreported) }

// A report comes again if its receipt was lost, and then changes nothing.
pub fn Collector.accept(edit self, report: Frozen<Report>) {
  // A pair's first sum stands. Nothing is added to it, and nothing replaces it.
  claim every pair: Pair {
    if (old self).outcome(pair) is :sum(_, _) { @outcome(pair) == (old self).outcome(pair) }
  }

  // A pair with no sum yet gets the one in a new report, and gets one in no other way.
  claim every pair: Pair {
    if (old self).outcome(pair) is :gap(_) {
      if not (old @reports).has(report.worker) and report.readings.get(pair) is some(:sum(value)) {
        @outcome(pair) == :sum(value, report.worker)
      } else {
        @outcome(pair) is :gap(_)
      }
    }
  }

  if @reports.has(report.worker) { return }
  @reports[report.worker] = report
  for pair, reading in report.readings { @record(pair, reading, report.worker) }
  for pair in report.unplaced {
    if not @outcomes.has(pair) { @outcomes[pair] = :gap(:no_room) }
  }
}

fn Collector.record(edit self, pair: Pair, reading: Reading, worker: WorkerId) {
  if @outcome(pair) is :sum(_, _) {
    if reading is :sum(_) { @duplicates += 1 }
    return
  }

  @outcomes[pair] = match reading {
    :sum(value) => :sum(value, worker)
    :no_samples(antenna) => :gap(:no_samples(antenna, worker))
  }
}

// Lists every pair, with its sum or its gap.
pub fn Collector.lines(self, antennas: AntennaCount) -> List<Line> {
  claim result.map(line => line.pair) == all_pairs(antennas)
  claim every line in result { line.outcome == @outcome(line.pair) }

  all_pairs(antennas).map(pair => Line { pair, outcome: @outcome(pair) })
}
