// These tests run the real main on a simulated machine, to try its input and options. The cases on
// each other subject are in cases/, and share the helpers here.
import server/scenarios { CommandResult, run_command }

fn with_tool(scene: fn()) {
  scenarios.run(main, autostart: false, files: [("three", three_antennas)], scene)
}

// Runs the command on this script, and returns what it did.
pub fn run_script(input: Str, options: Str = "") -> CommandResult {
  var result = CommandResult {}
  with_tool(() => { result = run_command(options, input: input) })
  result
}

pub fn expect_output(input: Str, expected: Str, options: Str = "") {
  expect run_script(input, options) == CommandResult { stdout: expected }
}

// Runs these lines on three antennas whose sums are 6, 10 and 15.
pub fn expect_run(script: Str, expected: Str, options: Str = "") {
  input = "antennas 3\nsamples 1\nsignal 0 2\nsignal 1 3\nsignal 2 5\n{script}"
  expect_output(input, expected, options)
}

// Runs a script, and lists each interval's first line.
pub fn totals(input: Str) -> List<Text> {
  printed = run_script(input, "--brief").stdout
  printed.lines().filter(line => line.starts_with("interval")).map(line => copy line)
}

// The sums are 1*3 + 2*4 = 11, 1*5 - 2*6 = -7 and 3*5 - 4*6 = -9.
const three_antennas = """
  antennas 3
  workers 3 feeds 3
  intervals 3
  samples 2
  signal 0 1 2
  signal 1 3 4
  signal 2 5 -6
  crash worker 1 in 2
  """

test "a survivor inherits a pair in the next interval, and subscribes to its feed" with scenarios {
  expected = """
    interval 1: 3 sums, 0 gaps
      worker 0: 1 pair (1 new), 2 feeds (0 1)
      worker 1: 1 pair (1 new), 2 feeds (0 2)
      worker 2: 1 pair (1 new), 2 feeds (1 2)
      0-1 = 11 from worker 0
      0-2 = -7 from worker 1
      1-2 = -9 from worker 2
    interval 2: 2 sums, 1 gap
      worker 0: 1 pair, 2 feeds (0 1)
      worker 1: no report
      worker 2: 1 pair, 2 feeds (1 2)
      0-1 = 11 from worker 0
      0-2 gap: not reported
      1-2 = -9 from worker 2
    interval 3: 3 sums, 0 gaps
      worker 0: 2 pairs (1 new), 3 feeds (0 1 2)
      worker 1: no report
      worker 2: 1 pair, 2 feeds (1 2)
      0-1 = 11 from worker 0
      0-2 = -7 from worker 0
      1-2 = -9 from worker 2

    """
  with_tool(() => {
    expect run_command("three") == CommandResult { stdout: expected }
    expect run_command(each("", "-"), input: three_antennas) == CommandResult { stdout: expected }
  })
}

test "`at-most` counts over the whole run, and a lost report isn't sent later" with scenarios {
  input = """
    antennas 2
    samples 1
    signal 0 5
    signal 1 6
    workers 1 feeds 2
    intervals 2
    lose report from worker 0 at-most 5
    """
  expected = """
    interval 1: 0 sums, 1 gap
      worker 0: no report
      0-1 gap: not reported
    interval 2: 1 sum, 0 gaps
      worker 0: 1 pair, 2 feeds (0 1)
      0-1 = 30 from worker 0

    """
  expect_output(input, expected, "-")
}

test "a trace shows each message, and workers that can't hear each other count once"
    with scenarios {
  script = """
    antennas 2
    workers 2 feeds 2
    samples 1
    signal 0 5
    signal 1 6
    lose roll-call
    lose report from collector at-most 1
    """
  lines = run_script(script, "--brief --trace").stdout.lines().map(line => copy line)
  expect lines[0] == "[1 roll-call] worker 0 -> worker 1: present 0 (lost)"
  expect lines.has("[1 samples] antenna 1 -> worker 0: samples 6 (delivered)")
  expect lines.last_items(5).join("\n") == """
    [1 report] worker 0 -> collector: report on 1 pair (delivered)
    [1 report] collector -> worker 0: receipt (delivered)
    interval 1: 1 sum, 0 gaps, 1 duplicate dropped
      worker 0: 1 pair (1 new), 2 feeds
      worker 1: 1 pair (1 new), 2 feeds
    """
}

test "a signal carries on from one interval to the next" with scenarios {
  script = """
    # A signal carries on from one interval to the next.
    signal 0 -32768 32767 1
    signal 1 -32768  # the lowest sample

    samples 2
    intervals 3
    workers 1 feeds 2
    antennas 2
    """
  expected = """
    interval 1: 1 sum, 0 gaps
      worker 0: 1 pair (1 new), 2 feeds (0 1)
      0-1 = 32768 from worker 0
    interval 2: 1 sum, 0 gaps
      worker 0: 1 pair, 2 feeds (0 1)
      0-1 = 1073709056 from worker 0
    interval 3: 1 sum, 0 gaps
      worker 0: 1 pair, 2 feeds (0 1)
      0-1 = -1073741824 from worker 0

    """
  with_tool(() => {
    scenarios.write_file("loud.txt", script)
    expect run_command("loud.txt") == CommandResult { stdout: expected }
  })
}

test "a trace shows each retry, and each message to a crashed worker" with scenarios {
  input = """
    antennas 2
    samples 1
    signal 0 5
    signal 1 6
    workers 2 feeds 2
    crash worker 1 in 1 before roll-call
    lose subscribe to antenna 1 at-most 1
    lose report from collector at-most 1
    """
  expected = """
    [1 roll-call] worker 0 -> worker 1: present 0 (sent to a crashed worker)
    [1 roll-call] worker 0 -> worker 1: present 0 (sent to a crashed worker)
    [1 roll-call] worker 0 -> worker 1: present 0 (sent to a crashed worker)
    [1 subscribe] worker 0 -> antenna 0: subscribe (delivered)
    [1 subscribe] antenna 0 -> worker 0: subscribed (delivered)
    [1 subscribe] worker 0 -> antenna 1: subscribe (lost)
    [1 subscribe] worker 0 -> antenna 1: subscribe (delivered)
    [1 subscribe] antenna 1 -> worker 0: subscribed (delivered)
    [1 samples] antenna 0 -> worker 0: samples 5 (delivered)
    [1 samples] antenna 1 -> worker 0: samples 6 (delivered)
    [1 report] worker 0 -> collector: report on 1 pair (delivered)
    [1 report] collector -> worker 0: receipt (lost)
    [1 report] worker 0 -> collector: report on 1 pair (delivered)
    [1 report] collector -> worker 0: receipt (delivered)
    interval 1: 1 sum, 0 gaps
      worker 0: 1 pair (1 new), 2 feeds (0 1)
      worker 1: no report
      0-1 = 30 from worker 0

    """
  expect_output(input, expected, "--trace")
}
