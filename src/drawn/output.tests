// A model of what's printed. It goes by who holds each pair and by which messages arrived, and uses
// neither the collector nor the sums and reasons in the reports.
import server/scenarios
import /src/harness/pairs { has_both, one_machine }
import /src/harness/runs { Run, Seen }
import /src/harness/scripts { draw_each_kind, write_script }
import /src/main { run_script }
import /src/protocol { Step }
import /src/script { Script }
import /src/telescope { Pair }

fn worker_line(seen: Seen, worker: Int, is_brief: Bool) -> Text {
  if not seen.traffic.reports.any(report => report.worker == worker) { return "no report" }
  gained = seen.after[worker].difference(seen.before[worker]).size
  feeds = seen.traffic.arrived[worker].keys().sorted().map(antenna => "{antenna}")
  new = if gained > 0 { " ({gained} new)" } else { "" }
  listed = if is_brief or feeds.is_empty() { "" } else { " ({feeds.join(" ")})" }
  links = seen.bad_links[worker].map(node => node.label())
  bad = if links.is_empty() { "" } else { ", bad links: {links.join(", ")}" }
  "{plural(seen.after[worker].size, "pair")}{new}, {plural(feeds.size, "feed")}{listed}{bad}"
}

// Lists the pair's holders whose reports arrived, in that order.
fn reporters_of(seen: Seen, pair: Pair) -> List<Int> {
  seen.traffic.reports
    .map(report => Int(report.worker))
    .filter(worker => seen.after[worker].has(pair))
}

fn summers_of(seen: Seen, pair: Pair) -> List<Int> {
  reporters_of(seen, pair).filter(worker => has_both(seen.traffic.arrived[worker], pair))
}

fn pair_line(seen: Seen, pair: Pair, unplaced: Set<Pair>) -> Text {
  if summers_of(seen, pair).first() is some(worker) {
    return "= {one_machine(seen.script, pair, seen.interval)} from worker {worker}"
  }

  if reporters_of(seen, pair).last() is some(worker) {
    antenna = if seen.traffic.arrived[worker].has(pair.low) { pair.high } else { pair.low }
    if seen.slotless[worker].has(antenna) {
      return "gap: worker {worker} had no slot for antenna {antenna}"
    }

    return "gap: worker {worker} got no samples from antenna {antenna}"
  }

  if unplaced.has(pair) { return "gap: no worker had room" }
  reporters = Set.of(seen.traffic.reports.map(report => Int(report.worker)))
  if reporters.is_empty() or not reporters.has_all(seen.traffic.roll()) {
    return "gap: not reported"
  }

  "gap: the roll call was incomplete"
}

fn interval_lines(seen: Seen, is_brief: Bool) -> List<Text> {
  unplaced = Set.of(seen.traffic.informed_reports().flat_map(report => report.unplaced))
  var pair_lines = List<Text>(), sums = 0, gaps = 0, duplicates = 0
  for low in 0..seen.script.antennas {
    for high in low + 1..seen.script.antennas {
      pair = Pair { low, high }
      pair_lines.push("  {low}-{high} {pair_line(seen, pair, unplaced)}")
      summers = summers_of(seen, pair).size
      if summers > 0 { sums += 1 } else { gaps += 1 }
      if summers > 1 { duplicates += summers - 1 }
    }
  }

  var totals = "interval {seen.interval}: {plural(sums, "sum")}, {plural(gaps, "gap")}"
  if duplicates > 0 { totals.add(", {plural(duplicates, "duplicate")} dropped") }
  var lines: List<Text> = [totals]
  for worker in 0..seen.script.workers.size {
    lines.push("  worker {worker}: {worker_line(seen, worker, is_brief)}")
  }

  if is_brief { lines } else { lines + pair_lines }
}

fn plural(count: Int, noun: Str) -> Text {
  if count == 1 { "1 {noun}" } else { "{count} {noun}s" }
}

test "a drawn script prints each total, sum and reason that the model does" (
  seed: Int,
  is_brief: Bool,
) with scenarios {
  script = draw_each_kind(seed)
  expected = Run(script).list().flat_map(seen => interval_lines(seen, is_brief))

  // The command refuses a loss that can't happen. The model keeps them, so they must lose nothing.
  losses = script.losses.filter(loss => Step.all.any(step => {
    (loss.step is none or loss.step == step) and step.has_route(loss.from, loss.to)
  }))

  input = write_script(Script { ..script, losses })
  result = run_script(input, if is_brief { "--brief" } else { "" })
  expect result.exit_code == 0 and result.stderr == ""
  printed = result.stdout.lines()
  expect printed.size == expected.size
  for at, line in printed { expect line == expected[at] }
}
