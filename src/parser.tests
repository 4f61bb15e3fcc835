import ./harness/scripts { write_script }
import ./simulation { Simulation }

const everything = """
  lose subscribe from worker 2 to antenna 3 in 2..4 chance 50 at-most 6
  antennas 4  # Lines can come in any order.

  workers 2 feeds 3
  workers 1 feeds 4 pairs 5
  intervals 9
  samples 2
  seed -7
  patience 3
  signal 1 -32768 32767
  restart worker 0 in 4
  crash worker 0 in 3
  crash worker 2 in 9 before roll-call
  lose to collector in 5
  lose
  """

test "each kind of line is read" {
  open = Limits { feeds: 3, pairs: max_count }
  expect parse(everything) == Script {
    antennas: 4,
    workers: [open, open, Limits { feeds: 4, pairs: 5 }],
    intervals: 9,
    samples: 2,
    seed: -7,
    patience: 3,
    signals: Map.of_pairs([(1, [-32_768, 32_767])]),
    crashes: [
      Crash { worker: 0, interval: 3, step: :report },
      Crash { worker: 2, interval: 9, step: :roll_call },
    ],
    restarts: [Restart { worker: 0, interval: 4 }],
    losses: [
      Loss {
        step: :subscribe,
        from: :worker(2),
        to: :antenna(3),
        intervals: (2, 4),
        chance: 50,
        at_most: 6,
      },
      Loss { to: :collector, intervals: (5, 5) },
      Loss {},
    ],
  }
}

// What's wrong with these lines, after three that are right.
fn complaint(lines: Str) -> Text {
  _ = parse("antennas 3\nworkers 2 feeds 2\nintervals 4\n{lines}") catch e {
    return "{e.line else 0}: {e.message}"
  }

  "nothing"
}

test "a mistake is named, with its line" {
  expect complaint("antennas 5") == `4: "antennas" is given twice`
  expect complaint("\nseed 1 2") == `5: expected the end of the line, but found "2"`
  expect complaint("workers 2") == `4: expected "feeds", but found the end of the line`
  expect complaint("samples 0") == `4: expected a count from 1 to 4294967296, but found "0"`
  expect complaint("patience {each(0, -1)}").starts_with("4: expected a count from 1 to ")
  expect complaint("patience 2\npatience 2") == `5: "patience" is given twice`
  expect complaint("signal 0 32768")
    == `4: expected a sample from -32768 to 32767, but found "32768"`
  expect complaint("signal 0 1\nsignal 0 2") == "5: antenna 0 already has a signal"
  expect complaint("crash worker 2 in 1") == `4: expected a worker from 0 to 1, but found "2"`
  expect complaint("crash worker 1 in 5") == `4: expected an interval from 1 to 4, but found "5"`
  expect complaint("crash worker 1 in 1\ncrash worker 1 in 2") == "5: worker 1 already has a crash"
  expect complaint("lose to antenna 3") == `4: expected an antenna from 0 to 2, but found "3"`
  expect complaint("lose in 3..2").starts_with("4: expected an interval from 1 to 4, or a rising")
  expect complaint("lose in 1 to collector").ends_with(`in that order, but found "to"`)
  expect complaint("lose samples from worker 0")
    == `4: no such message is ever sent: "samples" goes from an antenna to a worker`
  expect complaint("reboot").starts_with("4: expected antennas, workers")
}

test "a mistake in a restart is named at its line, wherever the crash is" {
  crash = "crash worker 1 in 2"
  for (line, message) in [
    ("restart", `expected "worker", but found the end of the line`),
    ("restart worker 2 in 3", `expected a worker from 0 to 1, but found "2"`),
    ("restart worker 1 in 5", `expected an interval from 1 to 4, but found "5"`),
    ("restart worker 1 in 3 before report", `expected the end of the line, but found "before"`),
    ("restart worker 0 in 3", "worker 0 has no crash before interval 3"),
    ("restart worker 1 in 1", "worker 1 has no crash before interval 1"),
    ("restart worker 1 in 2", "worker 1 has no crash before interval 2"),
  ] {
    expect complaint("{line}\n{crash}") == "4: {message}"
    expect complaint("{crash}\n{line}") == "5: {message}"
  }
}

test "a worker restarts at most once, and doesn't crash again" {
  lines = "restart worker 1 in 3\ncrash worker 1 in 1"
  expect complaint("{lines}\nrestart worker 1 in {each(2..5)}")
    == "6: worker 1 already has a restart"
  expect complaint("{lines}\ncrash worker 1 in 4") == "6: worker 1 already has a crash"
}

expect parse("workers 1 feeds 2") fails missing("antennas")
expect parse("antennas 2") fails missing("workers")

// Workers 1 and 2 miss the first roll call, so they start both feeds and then stop them. They and
// the antennas and the collector send every kind of message that there is.
fn busy_script() -> Script {
  parse("antennas 2\nworkers 3 feeds 2\nintervals 2\nsamples 1\nlose roll-call in 1")
}

fn lost_messages(script: Script) -> Int {
  var simulation = Simulation(script), count = 0
  for interval in 1..=script.intervals {
    simulation.run(interval, sent => {
      if sent.fate is :lost { count += 1 }
    })
  }

  count
}

fn each_node() -> Node? {
  each(none, :worker(1), :worker(2), :antenna(0), :antenna(1), :collector)
}

test "a loss is accepted just if it can lose a message that the nodes really send" {
  step: Step? = if each(true, false) { each(Step.all) } else { none }
  var script = busy_script()
  before = lost_messages(script)
  script.losses.push(Loss { step, from: each_node(), to: each_node(), at_most: 1 })
  if lost_messages(script) > before {
    expect parse(write_script(script)) == script
  } else {
    expect parse(write_script(script)) fails ScriptError { line: some(9), .. }
  }
}

test "a damaged script is read or refused, and never panics" (position: u16, new_byte: u8?) {
  var input = copy everything.bytes
  index = Int(position) % input.size
  if new_byte is some(byte) { input[index] = byte } else { input.truncate(index) }
  _ = parse(input.utf8_lossy()) catch e {
    expect not e.message.is_empty()
    return
  }
}
