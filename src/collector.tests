import ./links { BadLinks }

const first = Pair { low: 0, high: 1 }

fn report_of(
  worker: WorkerId,
  reading: Reading?,
  unplaced: List<Pair> = [],
  others: List<WorkerId> = [],
) -> Frozen<Report> {
  var readings = Map<Pair, Reading>()
  if reading is some(found) { readings[first] = found }
  heard = Set.of(others + [worker])
  bad_links = BadLinks {}
  Frozen.of(Report { worker, heard, feeds: [], readings, inherited: 0, unplaced, bad_links })
}

test "two workers' sums for a pair count once, and a repeated report isn't a duplicate" {
  var collector = Collector()
  for worker in [4, 4, 2, 2] { collector.accept(report_of(worker, :sum(7))) }
  expect collector.outcome(first) == :sum(7, 4)
  expect collector.duplicates == 1
}

test "a sum wins over another worker's gap, in either order" {
  gap = each(report_of(0, :no_samples(1)), report_of(0, none, [first]))
  sum = report_of(1, :sum(7))
  var collector = Collector()
  for report in each([gap, sum], [sum, gap]) { collector.accept(report) }
  expect collector.outcome(first) == :sum(7, 1)
}

test "every pair without a sum is a gap, with its reason" {
  var collector = Collector()
  collector.accept(report_of(3, :no_samples(1), [Pair { low: 1, high: 2 }], others: [4]))
  expect collector.lines(3).map(line => line.outcome)
    == [:gap(:no_samples(1, 3)), :gap(:unreported), :gap(:no_room)]
}

expect Collector().outcome(first) == :gap(:unreported)

// The first pair's outcome after these reports, which are tried in every order.
fn in_any_order(take reports: List<Frozen<Report>>) -> Outcome {
  var collector = Collector()
  while not reports.is_empty() { collector.accept(reports.remove(each(0..reports.size))) }
  collector.outcome(first)
}

test "no room needs the word of a worker that heard of the whole roll, whenever it comes" {
  deaf = report_of(0, none, [first])
  third = report_of(2, none, others: [0])
  expect in_any_order([deaf, report_of(1, none, [first], [0, 2, 3]), third]) == :gap(:no_room)
  expect in_any_order([deaf, report_of(1, none, [first], [0, 3]), third]) == :gap(:unreported)
  expect in_any_order([deaf, report_of(1, none, [first], [0]), third])
    == :gap(:incomplete_roll_call)
}

test "a holder's missing feed outweighs another's word that there was no room" {
  expect in_any_order([report_of(0, :no_samples(1)), report_of(1, none, [first], [0])])
    == :gap(:no_samples(1, 0))
}
