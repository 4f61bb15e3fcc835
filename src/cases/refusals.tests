// The scripts that the command refuses. parser.tests has the wording of each mistake.
import server/scenarios { CommandResult }
import /src/main { expect_run, run_script }

fn expect_refused(input: Str, line: Int) {
  result = run_script(input)
  expect result.exit_code == 1 and result.stdout == ""
  expect result.stderr.starts_with("pairs: line {line}: ")
}

test "a script that can't be read exits with 2" with scenarios {
  file = each("x", "missing.txt")
  expect run_script("", options: file)
    == CommandResult { exit_code: 2, stderr: "pairs: \"{file}\": no such file or folder\n" }
}

test "an empty script exits with 1" with scenarios {
  expect run_script("")
    == CommandResult { exit_code: 1, stderr: "pairs: the script has no \"antennas\" line\n" }
}

test "a wrong script exits with 1" with scenarios {
  expect run_script("\nantennas 1") == CommandResult {
    exit_code: 1,
    stderr: "pairs: line 2: expected a count from 2 to 65536, but found \"1\"\n",
  }
}

test "a loss that can't happen is a mistake in the script" with scenarios {
  (lines, line) = each(
    ("lose samples from worker 0", 3),
    ("lose to antenna 1\nlose from worker 1 to worker 1 chance 0", 4),
    ("lose from antenna 0 to collector", 3),
  )
  expect_refused("antennas 3\nworkers 3 feeds 2\n{lines}\n", line)
}

test "a refused loss that names no step is told every step's route" with scenarios {
  stderr = [
    `pairs: line 3: no such message is ever sent: "roll-call" goes from a worker to another worker`,
    `"unsubscribe" goes between a worker and an antenna`,
    `"subscribe" goes between a worker and an antenna`,
    `"samples" goes from an antenna to a worker`,
    `"report" goes between a worker and the collector`,
  ].join("; ")
  expect run_script("antennas 2\nworkers 1 feeds 2\nlose from collector to antenna 1")
    == CommandResult { exit_code: 1, stderr: "{stderr}\n" }
}

test "a loss that merely loses nothing in this run is accepted" with scenarios {
  script = """
    workers 1 feeds 3
    lose roll-call
    lose unsubscribe from antenna 0 to worker 0
    lose report to worker 0
    lose samples chance 0
    """
  expected = """
    interval 1: 3 sums, 0 gaps
      worker 0: 3 pairs (3 new), 3 feeds (0 1 2)
      0-1 = 6 from worker 0
      0-2 = 10 from worker 0
      1-2 = 15 from worker 0

    """
  expect_run(script, expected)
}

test "a patience below 1 is a mistake in the script" with scenarios {
  expect_refused("antennas 3\nworkers 4 feeds 2\npatience 0\n", line: 3)
}

test "a wrong restart is a mistake in the script" with scenarios {
  (lines, line) = each(
    ("restart worker 1 in 2\ncrash worker 0 in 1", 4),
    ("restart worker 1 in 2\ncrash worker 1 in 2 before roll-call", 4),
    ("crash worker 1 in 1\nrestart worker 1 in 2\nrestart worker 1 in 3", 6),
    ("crash worker 1 in 1\nrestart worker 1 in 4", 5),
  )
  expect_refused("antennas 3\nworkers 3 feeds 2\nintervals 3\n{lines}\n", line)
}

test "a mistake in another line is reported ahead of a wrong restart" with scenarios {
  input = "antennas 3\nworkers 3 feeds 2\nintervals 3\nrestart worker 1 in 2\nlose to antenna 3\n"
  expect_refused(input, line: 5)
}
