// The node that gathers one interval's reports. It has no say in who does what.
import ./report { Reading, Report }
import ./telescope { Antenna, AntennaCount, Pair, WorkerId, all_pairs }

pub type Outcome = sum(value: Int, worker: WorkerId) | gap(Gap)

pub type Gap =
  | no_samples(antenna: Antenna, worker: WorkerId)
  | no_slot(antenna: Antenna, worker: WorkerId)
  | no_room
  | unreported            // A report is missing, which may have had the pair.
  | incomplete_roll_call  // Everyone reported, but they had divided the pairs differently.

pub spec fn Gap.names_feed(self) -> Bool { self is :no_samples(_, _) | :no_slot(_, _) }

pub data Line { pair: Pair, outcome: Outcome }

pub type Reports = Map<WorkerId, Frozen<Report>>

pub type Collector {
  pub readonly reports: Reports = Map(),
  pub readonly duplicates: Int = 0,      // The sums that were dropped because their pair had one.
  outcomes: Map<Pair, Outcome> = Map(),  // What the pairs' holders reported.

  // The rest follows from the reports. It's kept so that no gap has to search them.
  roll: Set<WorkerId> = Set(),    // The workers that any report's sender had heard of.
  silent: Set<WorkerId> = Set(),  // Those of them that haven't reported.
  unplaced: Set<Pair> = Set(),    // Left out by a worker that heard of the whole roll.
}
  claim every _, outcome in @outcomes {
    if outcome is :gap(gap) { gap.names_feed() }
  }
  claim every id: WorkerId { @roll.has(id) == is_on_roll(@reports, id) }
  claim every id: WorkerId { @silent.has(id) == (@roll.has(id) and not @reports.has(id)) }
  claim every pair: Pair { @unplaced.has(pair) == had_no_room(@reports, pair) }

pub spec fn is_on_roll(reports: Reports, id: WorkerId) -> Bool {
  any _, report in reports { report.heard.has(id) }
}

// A worker that heard of the whole roll says that the pair had no room.
pub spec fn had_no_room(reports: Reports, pair: Pair) -> Bool {
  any _, report in reports {
    report.unplaced.has(pair) and heard_whole_roll(report, reports)
  }
}

pub spec fn heard_whole_roll(report: Report, reports: Reports) -> Bool {
  every _, other in reports { report.heard.has_all(other.heard) }
}

pub spec fn lacks_report(reports: Reports) -> Bool {
  reports.is_empty() or any id: WorkerId { is_on_roll(reports, id) and not reports.has(id) }
}

pub fn Collector.new() -> Collector {
  claim result.reports.is_empty() and every pair: Pair { result.outcome(pair) == :gap(:unreported) }

  Collector {}
}

pub fn Collector.outcome(self, pair: Pair) -> Outcome {
  // Where no holder gave a reason, it depends on which reports came, and not on their order.
  claim match result {
    :sum(_, _) | :gap(:no_samples(_, _) | :no_slot(_, _)) => true
    :gap(:no_room) => had_no_room(@reports, pair)
    :gap(:unreported) => not had_no_room(@reports, pair) and lacks_report(@reports)
    :gap(:incomplete_roll_call) => not had_no_room(@reports, pair) and not lacks_report(@reports)
  }

  if @outcomes.get(pair) is some(outcome) { return outcome }
  if @unplaced.has(pair) { return :gap(:no_room) }
  if @reports.is_empty() or not @silent.is_empty() { return :gap(:unreported) }
  :gap(:incomplete_roll_call)
}

// A report comes again if its receipt was lost, and then changes nothing.
pub fn Collector.accept(edit self, report: Frozen<Report>) {
  // A pair's first sum stands. Nothing is added to it, and nothing replaces it.
  claim every pair: Pair {
    if (old self).outcome(pair) is :sum(_, _) { @outcome(pair) == (old self).outcome(pair) }
  }

  // A pair with no sum yet gets the one in a new report, and gets one in no other way.
  claim every pair: Pair {
    if (old self).outcome(pair) is :gap(_) {
      if not (old @reports).has(report.worker) and report.readings.get(pair) is some(:sum(value)) {
        @outcome(pair) == :sum(value, report.worker)
      } else {
        @outcome(pair) is :gap(_)
      }
    }
  }

  // A gap names a missing feed just if a holder reported one, and it's the last such holder's.
  claim every pair: Pair {
    if (old self).outcome(pair) is :gap(before) and @outcome(pair) is :gap(after) {
      if (old @reports).has(report.worker) {
        after == before
      } else if report.readings.get(pair) is some(:no_samples(antenna)) {
        after == :no_samples(antenna, report.worker)
      } else if report.readings.get(pair) is some(:no_slot(antenna)) {
        after == :no_slot(antenna, report.worker)
      } else {
        after == before or not before.names_feed() and not after.names_feed()
      }
    }
  }

  // It keeps each worker's first report.
  claim every worker: WorkerId {
    if worker == report.worker and not (old @reports).has(worker) {
      identical(@reports.get(worker), some(report))
    } else {
      identical(@reports.get(worker), (old @reports).get(worker))
    }
  }

  if @reports.has(report.worker) { return }
  for pair, reading in report.readings { @record(pair, reading, report.worker) }
  @keep(report)
}

// Stores a worker's first report, and brings the roll up to date.
fn Collector.keep(edit self, report: Frozen<Report>) {
  proved require not @reports.has(report.worker)
  claim identical(@outcomes, old @outcomes)

  spec before = self
  @reports[report.worker] = report
  prove heard_whole_roll(report, @reports) == report.heard.has_all(@roll)
  prove every _, earlier in before.reports {
    heard_whole_roll(earlier, @reports)
      == (heard_whole_roll(earlier, before.reports) and @roll.has_all(report.heard))
  }

  // If the roll grows, none of the earlier reports' senders had heard of all of it.
  if not @roll.has_all(report.heard) { @unplaced.clear() }
  if report.heard.has_all(@roll) { @unplaced.extend(report.unplaced) }
  @roll.add_all(report.heard)
  @silent = @roll.filter(id => not @reports.has(id))
}

fn Collector.record(edit self, pair: Pair, reading: Reading, worker: WorkerId) {
  if @outcome(pair) is :sum(_, _) {
    if reading is :sum(_) { @duplicates += 1 }
    return
  }

  @outcomes[pair] = match reading {
    :sum(value) => :sum(value, worker)
    :no_samples(antenna) => :gap(:no_samples(antenna, worker))
    :no_slot(antenna) => :gap(:no_slot(antenna, worker))
  }
}

// Lists every pair, with its sum or its gap.
pub fn Collector.lines(self, antennas: AntennaCount) -> List<Line> {
  claim result.map(line => line.pair) == all_pairs(antennas)
  claim every line in result { line.outcome == @outcome(line.pair) }

  all_pairs(antennas).map(pair => Line { pair, outcome: @outcome(pair) })
}
