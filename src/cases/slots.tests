// Feeds that a worker can't stop take up its slots, so that it lacks one for a feed that it needs.
import server/scenarios
import /src/main { expect_run, run_script }

test "an old feed costs a restarted worker a slot until the stop is confirmed" with scenarios {
  script = """
    workers 4 feeds 2
    intervals 4
    crash worker 1 in 1
    crash worker 0 in 3 before roll-call
    restart worker 1 in 3
    lose unsubscribe to antenna 2 in 3
    """
  expected = """
    interval 1: 2 sums, 1 gap
      worker 0: 1 pair (1 new), 2 feeds (0 1)
      worker 1: no report
      worker 2: 1 pair (1 new), 2 feeds (1 2)
      worker 3: 0 pairs, 0 feeds
      0-1 = 6 from worker 0
      0-2 gap: not reported
      1-2 = 15 from worker 2
    interval 2: 3 sums, 0 gaps
      worker 0: 1 pair, 2 feeds (0 1)
      worker 1: no report
      worker 2: 1 pair, 2 feeds (1 2)
      worker 3: 1 pair (1 new), 2 feeds (0 2)
      0-1 = 6 from worker 0
      0-2 = 10 from worker 3
      1-2 = 15 from worker 2
    interval 3: 2 sums, 1 gap
      worker 0: no report
      worker 1: 1 pair (1 new), 2 feeds (0 2)
      worker 2: 1 pair, 2 feeds (1 2)
      worker 3: 1 pair, 2 feeds (0 2)
      0-1 gap: worker 1 had no slot for antenna 1
      0-2 = 10 from worker 3
      1-2 = 15 from worker 2
    interval 4: 3 sums, 0 gaps
      worker 0: no report
      worker 1: 1 pair, 2 feeds (0 1)
      worker 2: 1 pair, 2 feeds (1 2)
      worker 3: 1 pair, 2 feeds (0 2)
      0-1 = 6 from worker 1
      0-2 = 10 from worker 3
      1-2 = 15 from worker 2

    """
  expect_run(script, expected)
}

test "a feed that a worker has no slot for isn't blamed on its link" with scenarios {
  script = """
    workers 3 feeds 2
    intervals 3
    patience 1
    lose from antenna 2
    crash worker 0 in 1
    restart worker 0 in 2
    """
  expected = """
    interval 1: 0 sums, 3 gaps
      worker 0: no report
      worker 1: 1 pair (1 new), 1 feed (0)
      worker 2: 1 pair (1 new), 1 feed (1)
      0-1 gap: not reported
      0-2 gap: worker 1 got no samples from antenna 2
      1-2 gap: worker 2 got no samples from antenna 2
    interval 2: 0 sums, 3 gaps
      worker 0: 1 pair (1 new), 1 feed (0)
      worker 1: 1 pair, 1 feed (0), bad links: antenna 2
      worker 2: 1 pair, 1 feed (1), bad links: antenna 2
      0-1 gap: worker 0 had no slot for antenna 1
      0-2 gap: worker 1 got no samples from antenna 2
      1-2 gap: worker 2 got no samples from antenna 2
    interval 3: 0 sums, 3 gaps
      worker 0: 1 pair, 1 feed (0)
      worker 1: 1 pair, 1 feed (0), bad links: antenna 2
      worker 2: 1 pair, 1 feed (1), bad links: antenna 2
      0-1 gap: worker 0 had no slot for antenna 1
      0-2 gap: worker 1 got no samples from antenna 2
      1-2 gap: worker 2 got no samples from antenna 2

    """
  expect_run(script, expected)
}

test "a lack of slots that outlasts the patience makes no link bad" with scenarios {
  script = """
    workers 3 feeds 2
    intervals 4
    patience 1
    crash worker 0 in 1 before subscribe
    restart worker 0 in 2
    lose unsubscribe from worker 0 in 2..3
    """
  expected = """
    interval 1: 2 sums, 1 gap
      worker 0: no report
      worker 1: 1 pair (1 new), 2 feeds (0 2)
      worker 2: 1 pair (1 new), 2 feeds (1 2)
      0-1 gap: not reported
      0-2 = 10 from worker 1
      1-2 = 15 from worker 2
    interval 2: 2 sums, 1 gap
      worker 0: 1 pair (1 new), 0 feeds
      worker 1: 1 pair, 2 feeds (0 2)
      worker 2: 1 pair, 2 feeds (1 2)
      0-1 gap: worker 0 had no slot for antenna 0
      0-2 = 10 from worker 1
      1-2 = 15 from worker 2
    interval 3: 2 sums, 1 gap
      worker 0: 1 pair, 0 feeds
      worker 1: 1 pair, 2 feeds (0 2)
      worker 2: 1 pair, 2 feeds (1 2)
      0-1 gap: worker 0 had no slot for antenna 0
      0-2 = 10 from worker 1
      1-2 = 15 from worker 2
    interval 4: 3 sums, 0 gaps
      worker 0: 1 pair, 2 feeds (0 1)
      worker 1: 1 pair, 2 feeds (0 2)
      worker 2: 1 pair, 2 feeds (1 2)
      0-1 = 6 from worker 0
      0-2 = 10 from worker 1
      1-2 = 15 from worker 2

    """
  expect_run(script, expected)
}

test "a pair that lacks a slot moves once a fit worker has room" with scenarios {
  script = """
    workers 3 feeds 2
    workers 1 feeds 3
    intervals 4
    lose from antenna 2
    crash worker 0 in 1
    restart worker 0 in 2
    crash worker 3 in 1 before roll-call
    restart worker 3 in 3
    """
  expected = """
    interval 1: 0 sums, 3 gaps
      worker 0: no report
      worker 1: 1 pair (1 new), 1 feed (0)
      worker 2: 1 pair (1 new), 1 feed (1)
      worker 3: no report
      0-1 gap: not reported
      0-2 gap: worker 1 got no samples from antenna 2
      1-2 gap: worker 2 got no samples from antenna 2
    interval 2: 0 sums, 3 gaps
      worker 0: 1 pair (1 new), 1 feed (0)
      worker 1: 1 pair, 1 feed (0)
      worker 2: 1 pair, 1 feed (1)
      worker 3: no report
      0-1 gap: worker 0 had no slot for antenna 1
      0-2 gap: worker 1 got no samples from antenna 2
      1-2 gap: worker 2 got no samples from antenna 2
    interval 3: 1 sum, 2 gaps
      worker 0: 0 pairs, 0 feeds
      worker 1: 1 pair, 1 feed (0)
      worker 2: 1 pair, 1 feed (1)
      worker 3: 1 pair (1 new), 2 feeds (0 1)
      0-1 = 6 from worker 3
      0-2 gap: worker 1 got no samples from antenna 2
      1-2 gap: worker 2 got no samples from antenna 2
    interval 4: 1 sum, 2 gaps
      worker 0: 0 pairs, 0 feeds
      worker 1: 1 pair, 1 feed (0)
      worker 2: 1 pair, 1 feed (1)
      worker 3: 1 pair, 2 feeds (0 1)
      0-1 = 6 from worker 3
      0-2 gap: worker 1 got no samples from antenna 2
      1-2 gap: worker 2 got no samples from antenna 2

    """
  expect_run(script, expected)
}

// In interval 3, worker 1 still can't stop feed 1. So it hands 0-2 on, and has no room for 1-2.
test "an orphan goes to an idle worker, though another has more feeds than slots" with scenarios {
  script = """
    workers 5 feeds 2
    intervals 3
    lose roll-call in 1
    lose unsubscribe from worker 1
    lose roll-call to worker 2 in 2..3
    """
  expected = """
    interval 1: 1 sum, 2 gaps, 4 duplicates dropped
      worker 0: 1 pair (1 new), 2 feeds (0 1)
      worker 1: 1 pair (1 new), 2 feeds (0 1)
      worker 2: 1 pair (1 new), 2 feeds (0 1)
      worker 3: 1 pair (1 new), 2 feeds (0 1)
      worker 4: 1 pair (1 new), 2 feeds (0 1)
      0-1 = 6 from worker 0
      0-2 gap: the roll call was incomplete
      1-2 gap: the roll call was incomplete
    interval 2: 1 sum, 2 gaps, 1 duplicate dropped
      worker 0: 1 pair, 2 feeds (0 1)
      worker 1: 1 pair (1 new), 2 feeds (0 1)
      worker 2: 1 pair, 2 feeds (0 1)
      worker 3: 0 pairs, 0 feeds
      worker 4: 0 pairs, 0 feeds
      0-1 = 6 from worker 0
      0-2 gap: worker 1 had no slot for antenna 2
      1-2 gap: the roll call was incomplete
    interval 3: 3 sums, 0 gaps, 1 duplicate dropped
      worker 0: 1 pair, 2 feeds (0 1)
      worker 1: 0 pairs, 2 feeds (0 1)
      worker 2: 1 pair, 2 feeds (0 1)
      worker 3: 1 pair (1 new), 2 feeds (1 2)
      worker 4: 1 pair (1 new), 2 feeds (0 2)
      0-1 = 6 from worker 0
      0-2 = 10 from worker 4
      1-2 = 15 from worker 3

    """
  expect_run(script, expected)
}

test "a worker whose old feeds still come keeps its pair, though it can't ask for them"
    with scenarios {
  script = """
    workers 4 feeds 2
    intervals 3
    crash worker 0 in 1
    restart worker 0 in 2
    crash worker 3 in 1 before roll-call
    restart worker 3 in 3
    lose unsubscribe from worker 0
    """
  expected = """
    interval 1: 2 sums, 1 gap
      worker 0: no report
      worker 1: 1 pair (1 new), 2 feeds (0 2)
      worker 2: 1 pair (1 new), 2 feeds (1 2)
      worker 3: no report
      0-1 gap: not reported
      0-2 = 10 from worker 1
      1-2 = 15 from worker 2
    interval 2: 3 sums, 0 gaps
      worker 0: 1 pair (1 new), 2 feeds (0 1)
      worker 1: 1 pair, 2 feeds (0 2)
      worker 2: 1 pair, 2 feeds (1 2)
      worker 3: no report
      0-1 = 6 from worker 0
      0-2 = 10 from worker 1
      1-2 = 15 from worker 2
    interval 3: 3 sums, 0 gaps
      worker 0: 1 pair, 2 feeds (0 1)
      worker 1: 1 pair, 2 feeds (0 2)
      worker 2: 1 pair, 2 feeds (1 2)
      worker 3: 0 pairs, 0 feeds
      0-1 = 6 from worker 0
      0-2 = 10 from worker 1
      1-2 = 15 from worker 2

    """
  expect_run(script, expected)
}

test "after two restarts, a broken antenna costs only its own pairs" with scenarios {
  input = """
    antennas 64
    workers 13 feeds 22
    intervals 9
    crash worker 1 in 2
    crash worker 5 in 2
    restart worker 1 in 4
    restart worker 5 in 5
    lose from antenna 63
    {each("", "patience 1")}
    """
  printed = run_script(input).stdout
  lines = printed.lines()
  for interval in 5..=9 { expect lines.has("interval {interval}: 1953 sums, 63 gaps") }
  for line in lines {
    if line.contains("got no samples") or line.contains("bad links") {
      expect line.ends_with("from antenna 63") or line.ends_with("bad links: antenna 63")
    }
  }
}
