// These tests run the real main on a simulated machine, to try its input and options. The cases on
// each other subject are in cases/, and share the helpers here.
import server/scenarios { CommandResult, run_command }
import ./harness/links { Past, bad_links, slotless }
import ./harness/pairs { has_both, holdings, one_machine }
import ./harness/scripts { draw_each_kind, write_script }
import ./harness/traffic { Traffic, observe }
import ./protocol { Node, Step }
import ./telescope { Interval, Pair }

fn with_tool(scene: fn()) {
  scenarios.run(main, autostart: false, files: [("three", three_antennas)], scene)
}

// Runs the command on this script, and returns what it did.
pub fn run_script(input: Str, options: Str = "") -> CommandResult {
  var result = CommandResult {}
  with_tool(() => { result = run_command(options, input: input) })
  result
}

pub fn expect_output(input: Str, expected: Str, options: Str = "") {
  expect run_script(input, options) == CommandResult { stdout: expected }
}

// Runs these lines on three antennas whose sums are 6, 10 and 15.
pub fn expect_run(script: Str, expected: Str, options: Str = "") {
  input = "antennas 3\nsamples 1\nsignal 0 2\nsignal 1 3\nsignal 2 5\n{script}"
  expect_output(input, expected, options)
}

// Runs a script, and lists each interval's first line.
pub fn totals(input: Str) -> List<Text> {
  printed = run_script(input, "--brief").stdout
  printed.lines().filter(line => line.starts_with("interval")).map(line => copy line)
}

// The sums are 1*3 + 2*4 = 11, 1*5 - 2*6 = -7 and 3*5 - 4*6 = -9.
const three_antennas = """
  antennas 3
  workers 3 feeds 3
  intervals 3
  samples 2
  signal 0 1 2
  signal 1 3 4
  signal 2 5 -6
  crash worker 1 in 2
  """

test "a survivor inherits a pair in the next interval, and subscribes to its feed" with scenarios {
  expected = """
    interval 1: 3 sums, 0 gaps
      worker 0: 1 pair (1 new), 2 feeds (0 1)
      worker 1: 1 pair (1 new), 2 feeds (0 2)
      worker 2: 1 pair (1 new), 2 feeds (1 2)
      0-1 = 11 from worker 0
      0-2 = -7 from worker 1
      1-2 = -9 from worker 2
    interval 2: 2 sums, 1 gap
      worker 0: 1 pair, 2 feeds (0 1)
      worker 1: no report
      worker 2: 1 pair, 2 feeds (1 2)
      0-1 = 11 from worker 0
      0-2 gap: not reported
      1-2 = -9 from worker 2
    interval 3: 3 sums, 0 gaps
      worker 0: 2 pairs (1 new), 3 feeds (0 1 2)
      worker 1: no report
      worker 2: 1 pair, 2 feeds (1 2)
      0-1 = 11 from worker 0
      0-2 = -7 from worker 0
      1-2 = -9 from worker 2

    """
  with_tool(() => {
    expect run_command("three") == CommandResult { stdout: expected }
    expect run_command(each("", "-"), input: three_antennas) == CommandResult { stdout: expected }
  })
}

test "`at-most` counts over the whole run, and a lost report isn't sent later" with scenarios {
  input = """
    antennas 2
    samples 1
    signal 0 5
    signal 1 6
    workers 1 feeds 2
    intervals 2
    lose report from worker 0 at-most 5
    """
  expected = """
    interval 1: 0 sums, 1 gap
      worker 0: no report
      0-1 gap: not reported
    interval 2: 1 sum, 0 gaps
      worker 0: 1 pair, 2 feeds (0 1)
      0-1 = 30 from worker 0

    """
  expect_output(input, expected, "-")
}

test "a trace shows each message, and workers that can't hear each other count once"
    with scenarios {
  script = """
    antennas 2
    workers 2 feeds 2
    samples 1
    signal 0 5
    signal 1 6
    lose roll-call
    lose report from collector at-most 1
    """
  lines = run_script(script, "--brief --trace").stdout.lines().map(line => copy line)
  expect lines[0] == "[1 roll-call] worker 0 -> worker 1: present 0 (lost)"
  expect lines.has("[1 samples] antenna 1 -> worker 0: samples 6 (delivered)")
  expect lines.last_items(5).join("\n") == """
    [1 report] worker 0 -> collector: report on 1 pair (delivered)
    [1 report] collector -> worker 0: receipt (delivered)
    interval 1: 1 sum, 0 gaps, 1 duplicate dropped
      worker 0: 1 pair (1 new), 2 feeds
      worker 1: 1 pair (1 new), 2 feeds
    """
}

test "a signal carries on from one interval to the next" with scenarios {
  script = """
    # A signal carries on from one interval to the next.
    signal 0 -32768 32767 1
    signal 1 -32768  # the lowest sample

    samples 2
    intervals 3
    workers 1 feeds 2
    antennas 2
    """
  expected = """
    interval 1: 1 sum, 0 gaps
      worker 0: 1 pair (1 new), 2 feeds (0 1)
      0-1 = 32768 from worker 0
    interval 2: 1 sum, 0 gaps
      worker 0: 1 pair, 2 feeds (0 1)
      0-1 = 1073709056 from worker 0
    interval 3: 1 sum, 0 gaps
      worker 0: 1 pair, 2 feeds (0 1)
      0-1 = -1073741824 from worker 0

    """
  with_tool(() => {
    scenarios.write_file("loud.txt", script)
    expect run_command("loud.txt") == CommandResult { stdout: expected }
  })
}

test "a trace shows each retry, and each message to a crashed worker" with scenarios {
  input = """
    antennas 2
    samples 1
    signal 0 5
    signal 1 6
    workers 2 feeds 2
    crash worker 1 in 1 before roll-call
    lose subscribe to antenna 1 at-most 1
    lose report from collector at-most 1
    """
  expected = """
    [1 roll-call] worker 0 -> worker 1: present 0 (sent to a crashed worker)
    [1 roll-call] worker 0 -> worker 1: present 0 (sent to a crashed worker)
    [1 roll-call] worker 0 -> worker 1: present 0 (sent to a crashed worker)
    [1 subscribe] worker 0 -> antenna 0: subscribe (delivered)
    [1 subscribe] antenna 0 -> worker 0: subscribed (delivered)
    [1 subscribe] worker 0 -> antenna 1: subscribe (lost)
    [1 subscribe] worker 0 -> antenna 1: subscribe (delivered)
    [1 subscribe] antenna 1 -> worker 0: subscribed (delivered)
    [1 samples] antenna 0 -> worker 0: samples 5 (delivered)
    [1 samples] antenna 1 -> worker 0: samples 6 (delivered)
    [1 report] worker 0 -> collector: report on 1 pair (delivered)
    [1 report] collector -> worker 0: receipt (lost)
    [1 report] worker 0 -> collector: report on 1 pair (delivered)
    [1 report] collector -> worker 0: receipt (delivered)
    interval 1: 1 sum, 0 gaps
      worker 0: 1 pair (1 new), 2 feeds (0 1)
      worker 1: no report
      0-1 = 30 from worker 0

    """
  expect_output(input, expected, "--trace")
}

// The rest of this file is a model of what's printed. It goes by who holds each pair and by which
// messages arrived, and uses neither the collector nor the sums and reasons in the reports.

data Seen {
  interval: Interval,
  before: List<Set<Pair>>,  // By worker, the pairs that it held before the interval.
  after: List<Set<Pair>>,
  traffic: Traffic,
  bad_links: List<List<Node>>,
  slotless: List<Set<Int>>,
}

fn Seen.worker_line(self, worker: Int, is_brief: Bool) -> Text {
  if not @traffic.reports.any(report => report.worker == worker) { return "no report" }
  gained = @after[worker].difference(@before[worker]).size
  feeds = @traffic.arrived[worker].keys().sorted().map(antenna => "{antenna}")
  new = if gained > 0 { " ({gained} new)" } else { "" }
  listed = if is_brief or feeds.is_empty() { "" } else { " ({feeds.join(" ")})" }
  links = @bad_links[worker].map(node => node.label())
  bad = if links.is_empty() { "" } else { ", bad links: {links.join(", ")}" }
  "{plural(@after[worker].size, "pair")}{new}, {plural(feeds.size, "feed")}{listed}{bad}"
}

// Lists the pair's holders whose reports arrived, in that order.
fn Seen.reporters(self, pair: Pair) -> List<Int> {
  @traffic.reports.map(report => Int(report.worker)).filter(worker => @after[worker].has(pair))
}

fn Seen.summers(self, pair: Pair) -> List<Int> {
  @reporters(pair).filter(worker => has_both(@traffic.arrived[worker], pair))
}

fn Seen.pair_line(self, script: Script, pair: Pair, unplaced: Set<Pair>) -> Text {
  if @summers(pair).first() is some(worker) {
    return "= {one_machine(script, pair, @interval)} from worker {worker}"
  }

  if @reporters(pair).last() is some(worker) {
    antenna = if @traffic.arrived[worker].has(pair.low) { pair.high } else { pair.low }
    if @slotless[worker].has(antenna) {
      return "gap: worker {worker} had no slot for antenna {antenna}"
    }

    return "gap: worker {worker} got no samples from antenna {antenna}"
  }

  if unplaced.has(pair) { return "gap: no worker had room" }
  reporters = Set.of(@traffic.reports.map(report => Int(report.worker)))
  if reporters.is_empty() or not reporters.has_all(@traffic.roll()) { return "gap: not reported" }
  "gap: the roll call was incomplete"
}

fn Seen.lines(self, script: Script, is_brief: Bool) -> List<Text> {
  unplaced = Set.of(@traffic.informed_reports().flat_map(report => report.unplaced))
  var pair_lines = List<Text>(), sums = 0, gaps = 0, duplicates = 0
  for low in 0..script.antennas {
    for high in low + 1..script.antennas {
      pair = Pair { low, high }
      pair_lines.push("  {low}-{high} {@pair_line(script, pair, unplaced)}")
      summers = @summers(pair).size
      if summers > 0 { sums += 1 } else { gaps += 1 }
      if summers > 1 { duplicates += summers - 1 }
    }
  }

  var totals = "interval {@interval}: {plural(sums, "sum")}, {plural(gaps, "gap")}"
  if duplicates > 0 { totals.add(", {plural(duplicates, "duplicate")} dropped") }
  var lines: List<Text> = [totals]
  for worker in 0..script.workers.size {
    lines.push("  worker {worker}: {@worker_line(worker, is_brief)}")
  }

  if is_brief { lines } else { lines + pair_lines }
}

fn plural(count: Int, noun: Str) -> Text {
  if count == 1 { "1 {noun}" } else { "{count} {noun}s" }
}

fn expected_lines(script: Script, is_brief: Bool) -> List<Text> {
  var simulation = Simulation(script), lines = List<Text>(), past = List<Past>()
  for interval in 1..=script.intervals {
    before = holdings(simulation).map(pairs => Set.of(pairs))
    traffic = observe(edit simulation, script, interval)
    after = holdings(simulation).map(pairs => Set.of(pairs))
    links = List.filled_by(after.size, worker => bad_links(script, past, worker))
    past.push(Past(simulation, traffic))
    seen = Seen {
      interval,
      before,
      after,
      traffic,
      bad_links: links,
      slotless: slotless(script, past),
    }

    lines.append(seen.lines(script, is_brief))
  }

  lines
}

test "a drawn script prints each total, sum and reason that the model does" (
  seed: Int,
  is_brief: Bool,
) with scenarios {
  script = draw_each_kind(seed)
  expected = expected_lines(script, is_brief)

  // The command refuses a loss that can't happen. The model keeps them, so they must lose nothing.
  losses = script.losses.filter(loss => Step.all.any(step => {
    (loss.step is none or loss.step == step) and step.has_route(loss.from, loss.to)
  }))

  input = write_script(Script { ..script, losses })
  result = run_script(input, if is_brief { "--brief" } else { "" })
  expect result.exit_code == 0 and result.stderr == ""
  printed = result.stdout.lines()
  expect printed.size == expected.size
  for at, line in printed { expect line == expected[at] }
}
