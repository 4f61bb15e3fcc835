// What a restarted worker remembers, and which pairs it gets.
import server/scenarios
import /src/main { expect_output, expect_run, totals }

test "a restarted worker takes the pair that nobody had room for" with scenarios {
  script = """
    workers 3 feeds 2
    intervals 4
    crash worker 1 in 1
    restart worker 1 in 3
    """
  expected = """
    interval 1: 2 sums, 1 gap
      worker 0: 1 pair (1 new), 2 feeds (0 1)
      worker 1: no report
      worker 2: 1 pair (1 new), 2 feeds (1 2)
      0-1 = 6 from worker 0
      0-2 gap: not reported
      1-2 = 15 from worker 2
    interval 2: 2 sums, 1 gap
      worker 0: 1 pair, 2 feeds (0 1)
      worker 1: no report
      worker 2: 1 pair, 2 feeds (1 2)
      0-1 = 6 from worker 0
      0-2 gap: no worker had room
      1-2 = 15 from worker 2
    interval 3: 3 sums, 0 gaps
      worker 0: 1 pair, 2 feeds (0 1)
      worker 1: 1 pair (1 new), 2 feeds (0 2)
      worker 2: 1 pair, 2 feeds (1 2)
      0-1 = 6 from worker 0
      0-2 = 10 from worker 1
      1-2 = 15 from worker 2
    interval 4: 3 sums, 0 gaps
      worker 0: 1 pair, 2 feeds (0 1)
      worker 1: 1 pair, 2 feeds (0 2)
      worker 2: 1 pair, 2 feeds (1 2)
      0-1 = 6 from worker 0
      0-2 = 10 from worker 1
      1-2 = 15 from worker 2

    """
  expect_run(script, expected)
}

test "a restarted worker has no right to its old pair, and is idle until there's an orphan"
    with scenarios {
  script = """
    workers 4 feeds 2
    intervals 4
    restart worker 1 in 3
    crash worker 1 in 1 before subscribe
    crash worker 0 in 3
    """
  expected = """
    interval 1: 2 sums, 1 gap
      worker 0: 1 pair (1 new), 2 feeds (0 1)
      worker 1: no report
      worker 2: 1 pair (1 new), 2 feeds (1 2)
      worker 3: 0 pairs, 0 feeds
      0-1 = 6 from worker 0
      0-2 gap: not reported
      1-2 = 15 from worker 2
    interval 2: 3 sums, 0 gaps
      worker 0: 1 pair, 2 feeds (0 1)
      worker 1: no report
      worker 2: 1 pair, 2 feeds (1 2)
      worker 3: 1 pair (1 new), 2 feeds (0 2)
      0-1 = 6 from worker 0
      0-2 = 10 from worker 3
      1-2 = 15 from worker 2
    interval 3: 2 sums, 1 gap
      worker 0: no report
      worker 1: 0 pairs, 0 feeds
      worker 2: 1 pair, 2 feeds (1 2)
      worker 3: 1 pair, 2 feeds (0 2)
      0-1 gap: not reported
      0-2 = 10 from worker 3
      1-2 = 15 from worker 2
    interval 4: 3 sums, 0 gaps
      worker 0: no report
      worker 1: 1 pair (1 new), 2 feeds (0 1)
      worker 2: 1 pair, 2 feeds (1 2)
      worker 3: 1 pair, 2 feeds (0 2)
      0-1 = 6 from worker 1
      0-2 = 10 from worker 3
      1-2 = 15 from worker 2

    """
  expect_run(script, expected)
}

test "a restarted worker is handed a stuck pair" with scenarios {
  script = """
    workers 4 feeds 2
    intervals 4
    patience 1
    crash worker 3 in 1 before roll-call
    restart worker 3 in 3
    lose from worker 1 to collector in 1..3
    """
  expected = """
    interval 1: 2 sums, 1 gap
      worker 0: 1 pair (1 new), 2 feeds (0 1)
      worker 1: no report
      worker 2: 1 pair (1 new), 2 feeds (1 2)
      worker 3: no report
      0-1 = 6 from worker 0
      0-2 gap: not reported
      1-2 = 15 from worker 2
    interval 2: 2 sums, 1 gap
      worker 0: 1 pair, 2 feeds (0 1)
      worker 1: no report
      worker 2: 1 pair, 2 feeds (1 2)
      worker 3: no report
      0-1 = 6 from worker 0
      0-2 gap: not reported
      1-2 = 15 from worker 2
    interval 3: 3 sums, 0 gaps
      worker 0: 1 pair, 2 feeds (0 1)
      worker 1: no report
      worker 2: 1 pair, 2 feeds (1 2)
      worker 3: 1 pair (1 new), 2 feeds (0 2)
      0-1 = 6 from worker 0
      0-2 = 10 from worker 3
      1-2 = 15 from worker 2
    interval 4: 3 sums, 0 gaps
      worker 0: 1 pair, 2 feeds (0 1)
      worker 1: 0 pairs, 0 feeds, bad links: collector
      worker 2: 1 pair, 2 feeds (1 2)
      worker 3: 1 pair, 2 feeds (0 2)
      0-1 = 6 from worker 0
      0-2 = 10 from worker 3
      1-2 = 15 from worker 2

    """
  expect_run(script, expected)
}

test "a restarted worker has no bad links" with scenarios {
  script = """
    workers 3 feeds 2
    intervals 4
    patience 1
    crash worker 1 in 3
    restart worker 1 in 4
    lose from collector to worker 1 in 1..3
    """
  expected = """
    interval 1: 3 sums, 0 gaps
      worker 0: 1 pair (1 new), 2 feeds (0 1)
      worker 1: 1 pair (1 new), 2 feeds (0 2)
      worker 2: 1 pair (1 new), 2 feeds (1 2)
      0-1 = 6 from worker 0
      0-2 = 10 from worker 1
      1-2 = 15 from worker 2
    interval 2: 3 sums, 0 gaps
      worker 0: 1 pair, 2 feeds (0 1)
      worker 1: 1 pair, 2 feeds (0 2), bad links: collector
      worker 2: 1 pair, 2 feeds (1 2)
      0-1 = 6 from worker 0
      0-2 = 10 from worker 1
      1-2 = 15 from worker 2
    interval 3: 2 sums, 1 gap
      worker 0: 1 pair, 2 feeds (0 1)
      worker 1: no report
      worker 2: 1 pair, 2 feeds (1 2)
      0-1 = 6 from worker 0
      0-2 gap: not reported
      1-2 = 15 from worker 2
    interval 4: 3 sums, 0 gaps
      worker 0: 1 pair, 2 feeds (0 1)
      worker 1: 1 pair (1 new), 2 feeds (0 2)
      worker 2: 1 pair, 2 feeds (1 2)
      0-1 = 6 from worker 0
      0-2 = 10 from worker 1
      1-2 = 15 from worker 2

    """
  expect_run(script, expected)
}

test "an idle restarted worker stops its old feeds, which come until it does" with scenarios {
  script = """
    workers 4 feeds 2
    intervals 4
    crash worker 1 in 1
    restart worker 1 in 3
    lose unsubscribe to antenna 2 in 3
    """
  expected = """
    interval 1: 2 sums, 1 gap
      worker 0: 1 pair (1 new), 2 feeds
      worker 1: no report
      worker 2: 1 pair (1 new), 2 feeds
      worker 3: 0 pairs, 0 feeds
    interval 2: 3 sums, 0 gaps
      worker 0: 1 pair, 2 feeds
      worker 1: no report
      worker 2: 1 pair, 2 feeds
      worker 3: 1 pair (1 new), 2 feeds
    interval 3: 3 sums, 0 gaps
      worker 0: 1 pair, 2 feeds
      worker 1: 0 pairs, 1 feed
      worker 2: 1 pair, 2 feeds
      worker 3: 1 pair, 2 feeds
    interval 4: 3 sums, 0 gaps
      worker 0: 1 pair, 2 feeds
      worker 1: 0 pairs, 0 feeds
      worker 2: 1 pair, 2 feeds
      worker 3: 1 pair, 2 feeds

    """
  expect_run(script, expected, "--brief")
}

test "two restarts close the gaps that two crashes left" with scenarios {
  input = """
    antennas 64
    workers 13 feeds 22
    intervals 4
    crash worker 1 in 1
    crash worker 5 in 1
    restart worker 1 in 3
    restart worker 5 in 4
    """
  expect totals(input) == [
    "interval 1: 1705 sums, 311 gaps",
    "interval 2: 1899 sums, 117 gaps",
    "interval 3: 1975 sums, 41 gaps",
    "interval 4: 2016 sums, 0 gaps",
  ]
}

test "restarting every crashed worker at once closes the gaps" with scenarios {
  (array, crashed, sums) = each(
    ("antennas 16\nworkers 4 feeds 10", List.filled_by(2, at => at + 2), 120),
    ("antennas 64\nworkers 13 feeds 20", List.filled_by(3, at => 3 * at + 1), 2016),
  )
  reboots = crashed.map(id => "crash worker {id} in 1\nrestart worker {id} in 2\n").join("")
  lines = totals("{array}\nintervals 4\n{reboots}")
  for interval in 2..=4 { expect lines.has("interval {interval}: {sums} sums, 0 gaps") }
}

test "three restarted workers fill a plane again, and no survivor's pair moves" with scenarios {
  input = """
    antennas 13
    workers 13 feeds 4
    intervals 2
    crash worker 0 in 1
    restart worker 0 in 2
    crash worker 1 in 1
    restart worker 1 in 2
    crash worker 12 in 1
    restart worker 12 in 2
    """
  expected = """
    interval 1: 60 sums, 18 gaps
      worker 0: no report
      worker 1: no report
      worker 2: 6 pairs (6 new), 4 feeds
      worker 3: 6 pairs (6 new), 4 feeds
      worker 4: 6 pairs (6 new), 4 feeds
      worker 5: 6 pairs (6 new), 4 feeds
      worker 6: 6 pairs (6 new), 4 feeds
      worker 7: 6 pairs (6 new), 4 feeds
      worker 8: 6 pairs (6 new), 4 feeds
      worker 9: 6 pairs (6 new), 4 feeds
      worker 10: 6 pairs (6 new), 4 feeds
      worker 11: 6 pairs (6 new), 4 feeds
      worker 12: no report
    interval 2: 78 sums, 0 gaps
      worker 0: 6 pairs (6 new), 4 feeds
      worker 1: 6 pairs (6 new), 4 feeds
      worker 2: 6 pairs, 4 feeds
      worker 3: 6 pairs, 4 feeds
      worker 4: 6 pairs, 4 feeds
      worker 5: 6 pairs, 4 feeds
      worker 6: 6 pairs, 4 feeds
      worker 7: 6 pairs, 4 feeds
      worker 8: 6 pairs, 4 feeds
      worker 9: 6 pairs, 4 feeds
      worker 10: 6 pairs, 4 feeds
      worker 11: 6 pairs, 4 feeds
      worker 12: 6 pairs (6 new), 4 feeds

    """
  expect_output(input, expected, "--brief")
}
