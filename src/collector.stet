// The node that gathers one interval's reports. It has no say in who does what.
import ./report { Reading, Report }
import ./telescope { Antenna, AntennaCount, Pair, WorkerId, all_pairs }

pub type Outcome = sum(value: Int, worker: WorkerId) | gap(Gap)

pub type Gap =
  | no_samples(antenna: Antenna, worker: WorkerId)
  | no_room
  | unreported  // Its worker crashed or wasn't heard, or nobody knew that it was an orphan.

pub data Line { pair: Pair, outcome: Outcome }

pub type Collector {
  pub readonly reports: Map<WorkerId, Frozen<Report>> = Map(),
  pub readonly duplicates: Int = 0,  // The sums that were dropped because their pair had one.
  outcomes: Map<Pair, Outcome> = Map(),
}
  claim every _, outcome in @outcomes { outcome != :gap(:unreported) }

pub fn Collector.new() -> Collector { Collector {} }

pub fn Collector.outcome(self, pair: Pair) -> Outcome { @outcomes.get(pair) else :gap(:unreported) }

// A report comes again if its receipt was lost, and then changes nothing.
pub fn Collector.accept(edit self, report: Frozen<Report>) {
  // A pair's first sum stands. Nothing is added to it, and nothing replaces it.
  claim every pair: Pair {
    if (old self).outcome(pair) is :sum(_, _) { @outcome(pair) == (old self).outcome(pair) }
  }

  // A pair with no sum yet gets the one in a new report, and gets one in no other way.
  claim every pair: Pair {
    if (old self).outcome(pair) is :gap(_) {
      if not (old @reports).has(report.worker) and report.readings.get(pair) is some(:sum(value)) {
        @outcome(pair) == :sum(value, report.worker)
      } else {
        @outcome(pair) is :gap(_)
      }
    }
  }

  // A gap's reason comes from a report. A holder's word outweighs another's that there was no room.
  claim every pair: Pair {
    if (old self).outcome(pair) is :gap(before) and @outcome(pair) is :gap(after) {
      after
        == if (old @reports).has(report.worker) {
          before
        } else {
          reason_after(before, report, pair)
        }
    }
  }

  // It keeps each worker's first report.
  claim every worker: WorkerId {
    if worker == report.worker and not (old @reports).has(worker) {
      identical(@reports.get(worker), some(report))
    } else {
      identical(@reports.get(worker), (old @reports).get(worker))
    }
  }

  if @reports.has(report.worker) { return }
  @reports[report.worker] = report
  for pair, reading in report.readings { @record(pair, reading, report.worker) }
  for pair in report.unplaced {
    if not @outcomes.has(pair) { @outcomes[pair] = :gap(:no_room) }
  }
}

pub spec fn reason_after(before: Gap, report: Report, pair: Pair) -> Gap {
  if report.readings.get(pair) is some(:no_samples(antenna)) {
    return :no_samples(antenna, report.worker)
  }

  if before is :unreported and report.unplaced.has(pair) { :no_room } else { before }
}

fn Collector.record(edit self, pair: Pair, reading: Reading, worker: WorkerId) {
  if @outcome(pair) is :sum(_, _) {
    if reading is :sum(_) { @duplicates += 1 }
    return
  }

  @outcomes[pair] = match reading {
    :sum(value) => :sum(value, worker)
    :no_samples(antenna) => :gap(:no_samples(antenna, worker))
  }
}

// Lists every pair, with its sum or its gap.
pub fn Collector.lines(self, antennas: AntennaCount) -> List<Line> {
  claim result.map(line => line.pair) == all_pairs(antennas)
  claim every line in result { line.outcome == @outcome(line.pair) }

  all_pairs(antennas).map(pair => Line { pair, outcome: @outcome(pair) })
}
