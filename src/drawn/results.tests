// Tries the rules on sums, gaps and limits, on scripts that are drawn from a seed. It judges by
// what crosses the network, and works out each sum as one machine would.
import /src/harness/pairs { could_take, one_machine }
import /src/harness/runs { Run }
import /src/harness/scripts { draw_each_kind }
import /src/telescope { all_pairs }

test "whatever is lost, sums are exact, gaps are reported and limits are kept" (seed: Int) {
  script = draw_each_kind(seed)
  for seen in Run(script) {
    for worker, limits in script.workers {
      expect seen.traffic.feeds[worker].size <= limits.feeds
      expect seen.after[worker].size <= limits.pairs
    }

    lines = seen.lines()
    expect lines.size == script.antennas * (script.antennas - 1) / 2
    expect Set.of(lines.map(line => line.pair)).size == lines.size
    for line in lines {
      expect (line.outcome is :sum(_, _)) == seen.traffic.summed.has(line.pair)
      if line.outcome is :sum(sum, _) {
        expect sum == one_machine(script, line.pair, seen.interval)
      }
    }
  }
}

test "a worker says that there's no room only if that's so, as far as it has heard" (seed: Int) {
  script = draw_each_kind(seed)
  for seen in Run(script) {
    for report in seen.traffic.reports {
      heard = seen.traffic.heard[report.worker].keys()
      held = seen.held_before(heard)
      own = seen.after[report.worker]
      for pair in report.unplaced {
        expect not held.has(pair) and not own.has(pair)
        expect not could_take(script.workers[report.worker], own, pair)
      }

      if seen.is_agreed(report.worker) {
        taken = Set.of(heard.flat_map(worker => seen.after[worker].keys()))
        expect report.unplaced == all_pairs(script.antennas).filter(pair => not taken.has(pair))
      }
    }
  }
}

test "lack of room is never blamed for a pair that a worker on the roll was holding" (seed: Int) {
  for seen in Run(draw_each_kind(seed)) {
    for pair in seen.held_before(seen.traffic.roll().keys()) {
      expect seen.collector.outcome(pair) != :gap(:no_room)
    }
  }
}

test "the roll call is blamed only if a worker that reported missed some of the roll" (seed: Int) {
  for seen in Run(draw_each_kind(seed)) {
    if seen.lines().any(line => line.outcome == :gap(:incomplete_roll_call)) {
      expect seen.traffic.informed_reports().size < seen.traffic.reports.size
    }
  }
}

test "a link to an antenna is blamed only if a message over it was lost" (seed: Int) {
  script = draw_each_kind(seed)
  var ever_lossy = List.filled(script.workers.size, Set<Int>())
  for seen in Run(script) {
    for line in seen.lines() {
      if line.outcome is :gap(:no_samples(antenna, worker)) {
        expect seen.traffic.lossy[worker].has(antenna)
      }
    }

    for worker, report in seen.collector.reports {
      expect report.bad_links.antennas.all(antenna => ever_lossy[worker].has(antenna))
    }

    for worker, edit antennas in ever_lossy { antennas.add_all(seen.traffic.lossy[worker]) }
  }
}
