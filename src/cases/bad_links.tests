// With `patience`, links turn bad and their pairs are handed on.
import server/scenarios
import /src/main { expect_run, totals }

test "a worker's line ends with the bad links that it named at the roll call" with scenarios {
  script = """
    workers 1 feeds 3
    intervals 4
    patience 2
    lose samples from antenna 2 in 1..2
    lose samples from antenna 0 in 1..2
    lose from collector in 1..2
    """
  expected = """
    interval 1: 0 sums, 3 gaps
      worker 0: 3 pairs (3 new), 1 feed
    interval 2: 0 sums, 3 gaps
      worker 0: 3 pairs, 1 feed
    interval 3: 3 sums, 0 gaps
      worker 0: 3 pairs, 3 feeds, bad links: antenna 0, antenna 2, collector
    interval 4: 3 sums, 0 gaps
      worker 0: 3 pairs, 3 feeds

    """
  expect_run(script, expected, "--brief")
}

test "a link turns bad after enough misses in a row, and its pair doesn't move back"
    with scenarios {
  script = """
    workers 4 feeds 2
    intervals 7
    patience 2
    lose samples from antenna 0 to worker 0 in 1
    lose samples from antenna 0 to worker 0 in 3..5
    """
  expected = """
    interval 1: 2 sums, 1 gap
      worker 0: 1 pair (1 new), 1 feed
      worker 1: 1 pair (1 new), 2 feeds
      worker 2: 1 pair (1 new), 2 feeds
      worker 3: 0 pairs, 0 feeds
    interval 2: 3 sums, 0 gaps
      worker 0: 1 pair, 2 feeds
      worker 1: 1 pair, 2 feeds
      worker 2: 1 pair, 2 feeds
      worker 3: 0 pairs, 0 feeds
    interval 3: 2 sums, 1 gap
      worker 0: 1 pair, 1 feed
      worker 1: 1 pair, 2 feeds
      worker 2: 1 pair, 2 feeds
      worker 3: 0 pairs, 0 feeds
    interval 4: 2 sums, 1 gap
      worker 0: 1 pair, 1 feed
      worker 1: 1 pair, 2 feeds
      worker 2: 1 pair, 2 feeds
      worker 3: 0 pairs, 0 feeds
    interval 5: 3 sums, 0 gaps
      worker 0: 0 pairs, 0 feeds, bad links: antenna 0
      worker 1: 1 pair, 2 feeds
      worker 2: 1 pair, 2 feeds
      worker 3: 1 pair (1 new), 2 feeds
    interval 6: 3 sums, 0 gaps
      worker 0: 0 pairs, 1 feed, bad links: antenna 0
      worker 1: 1 pair, 2 feeds
      worker 2: 1 pair, 2 feeds
      worker 3: 1 pair, 2 feeds
    interval 7: 3 sums, 0 gaps
      worker 0: 0 pairs, 0 feeds
      worker 1: 1 pair, 2 feeds
      worker 2: 1 pair, 2 feeds
      worker 3: 1 pair, 2 feeds

    """
  expect_run(script, expected, "--brief")
}

test "a worker that can't report hands its pair on" with scenarios {
  script = """
    workers 4 feeds 2
    intervals 5
    patience 1
    lose report from worker 1 in 2..3
    """
  expected = """
    interval 1: 3 sums, 0 gaps
      worker 0: 1 pair (1 new), 2 feeds (0 1)
      worker 1: 1 pair (1 new), 2 feeds (0 2)
      worker 2: 1 pair (1 new), 2 feeds (1 2)
      worker 3: 0 pairs, 0 feeds
      0-1 = 6 from worker 0
      0-2 = 10 from worker 1
      1-2 = 15 from worker 2
    interval 2: 2 sums, 1 gap
      worker 0: 1 pair, 2 feeds (0 1)
      worker 1: no report
      worker 2: 1 pair, 2 feeds (1 2)
      worker 3: 0 pairs, 0 feeds
      0-1 = 6 from worker 0
      0-2 gap: not reported
      1-2 = 15 from worker 2
    interval 3: 3 sums, 0 gaps
      worker 0: 1 pair, 2 feeds (0 1)
      worker 1: no report
      worker 2: 1 pair, 2 feeds (1 2)
      worker 3: 1 pair (1 new), 2 feeds (0 2)
      0-1 = 6 from worker 0
      0-2 = 10 from worker 3
      1-2 = 15 from worker 2
    interval 4: 3 sums, 0 gaps
      worker 0: 1 pair, 2 feeds (0 1)
      worker 1: 0 pairs, 0 feeds, bad links: collector
      worker 2: 1 pair, 2 feeds (1 2)
      worker 3: 1 pair, 2 feeds (0 2)
      0-1 = 6 from worker 0
      0-2 = 10 from worker 3
      1-2 = 15 from worker 2
    interval 5: 3 sums, 0 gaps
      worker 0: 1 pair, 2 feeds (0 1)
      worker 1: 0 pairs, 0 feeds
      worker 2: 1 pair, 2 feeds (1 2)
      worker 3: 1 pair, 2 feeds (0 2)
      0-1 = 6 from worker 0
      0-2 = 10 from worker 3
      1-2 = 15 from worker 2

    """
  expect_run(script, expected)
}

test "only the pairs that need a bad link are handed on" with scenarios {
  script = """
    workers 2 feeds 3
    intervals 3
    patience 1
    lose from antenna 0 to worker 0 in 2..3
    """
  expected = """
    interval 1: 3 sums, 0 gaps
      worker 0: 3 pairs (3 new), 3 feeds (0 1 2)
      worker 1: 0 pairs, 0 feeds
      0-1 = 6 from worker 0
      0-2 = 10 from worker 0
      1-2 = 15 from worker 0
    interval 2: 1 sum, 2 gaps
      worker 0: 3 pairs, 2 feeds (1 2)
      worker 1: 0 pairs, 0 feeds
      0-1 gap: worker 0 got no samples from antenna 0
      0-2 gap: worker 0 got no samples from antenna 0
      1-2 = 15 from worker 0
    interval 3: 3 sums, 0 gaps
      worker 0: 1 pair, 2 feeds (1 2), bad links: antenna 0
      worker 1: 2 pairs (2 new), 3 feeds (0 1 2)
      0-1 = 6 from worker 1
      0-2 = 10 from worker 1
      1-2 = 15 from worker 0

    """
  expect_run(script, expected)
}

test "a worker that gets no receipts keeps its pair if no fit worker has room" with scenarios {
  script = """
    workers 4 feeds 2
    intervals 2
    patience 1
    lose report to worker 0
    crash worker 2 in 1
    """
  expected = """
    interval 1: 2 sums, 1 gap
      worker 0: 1 pair (1 new), 2 feeds (0 1)
      worker 1: 1 pair (1 new), 2 feeds (0 2)
      worker 2: no report
      worker 3: 0 pairs, 0 feeds
      0-1 = 6 from worker 0
      0-2 = 10 from worker 1
      1-2 gap: not reported
    interval 2: 3 sums, 0 gaps
      worker 0: 1 pair, 2 feeds (0 1), bad links: collector
      worker 1: 1 pair, 2 feeds (0 2)
      worker 2: no report
      worker 3: 1 pair (1 new), 2 feeds (1 2)
      0-1 = 6 from worker 0
      0-2 = 10 from worker 1
      1-2 = 15 from worker 3

    """
  expect_run(script, expected)
}

test "the room that a stuck pair leaves is used in the same interval" with scenarios {
  script = """
    workers 4 feeds 2 pairs 1
    intervals 2
    patience 1
    lose samples from antenna 1 to worker 0
    lose samples from antenna 2 to worker 1
    """
  expected = """
    interval 1: 1 sum, 2 gaps
      worker 0: 1 pair (1 new), 1 feed (0)
      worker 1: 1 pair (1 new), 1 feed (0)
      worker 2: 1 pair (1 new), 2 feeds (1 2)
      worker 3: 0 pairs, 0 feeds
      0-1 gap: worker 0 got no samples from antenna 1
      0-2 gap: worker 1 got no samples from antenna 2
      1-2 = 15 from worker 2
    interval 2: 3 sums, 0 gaps
      worker 0: 1 pair (1 new), 2 feeds (0 2), bad links: antenna 1
      worker 1: 0 pairs, 0 feeds, bad links: antenna 2
      worker 2: 1 pair, 2 feeds (1 2)
      worker 3: 1 pair (1 new), 2 feeds (0 1)
      0-1 = 6 from worker 3
      0-2 = 10 from worker 0
      1-2 = 15 from worker 2

    """
  expect_run(script, expected)
}

test "a worker that hears nothing is covered for, and then lets go" with scenarios {
  script = """
    workers 4 feeds 2
    intervals 6
    patience 1
    lose to worker 0 in 2..4
    """
  expected = """
    interval 1: 3 sums, 0 gaps
      worker 0: 1 pair (1 new), 2 feeds (0 1)
      worker 1: 1 pair (1 new), 2 feeds (0 2)
      worker 2: 1 pair (1 new), 2 feeds (1 2)
      worker 3: 0 pairs, 0 feeds
      0-1 = 6 from worker 0
      0-2 = 10 from worker 1
      1-2 = 15 from worker 2
    interval 2: 2 sums, 1 gap
      worker 0: 1 pair, 0 feeds
      worker 1: 1 pair, 2 feeds (0 2)
      worker 2: 1 pair, 2 feeds (1 2)
      worker 3: 0 pairs, 0 feeds
      0-1 gap: worker 0 got no samples from antenna 0
      0-2 = 10 from worker 1
      1-2 = 15 from worker 2
    interval 3: 3 sums, 0 gaps
      worker 0: 1 pair, 0 feeds, bad links: antenna 0, antenna 1, collector
      worker 1: 1 pair, 2 feeds (0 2)
      worker 2: 1 pair, 2 feeds (1 2)
      worker 3: 1 pair (1 new), 2 feeds (0 1)
      0-1 = 6 from worker 3
      0-2 = 10 from worker 1
      1-2 = 15 from worker 2
    interval 4: 3 sums, 0 gaps
      worker 0: 1 pair, 0 feeds, bad links: antenna 0, antenna 1, collector
      worker 1: 1 pair, 2 feeds (0 2)
      worker 2: 1 pair, 2 feeds (1 2)
      worker 3: 1 pair, 2 feeds (0 1)
      0-1 = 6 from worker 3
      0-2 = 10 from worker 1
      1-2 = 15 from worker 2
    interval 5: 3 sums, 0 gaps
      worker 0: 0 pairs, 2 feeds (0 1), bad links: antenna 0, antenna 1, collector
      worker 1: 1 pair, 2 feeds (0 2)
      worker 2: 1 pair, 2 feeds (1 2)
      worker 3: 1 pair, 2 feeds (0 1)
      0-1 = 6 from worker 3
      0-2 = 10 from worker 1
      1-2 = 15 from worker 2
    interval 6: 3 sums, 0 gaps
      worker 0: 0 pairs, 0 feeds
      worker 1: 1 pair, 2 feeds (0 2)
      worker 2: 1 pair, 2 feeds (1 2)
      worker 3: 1 pair, 2 feeds (0 1)
      0-1 = 6 from worker 3
      0-2 = 10 from worker 1
      1-2 = 15 from worker 2

    """
  expect_run(script, expected)
}

test "an orphan passes over an idle worker that can't reach the collector" with scenarios {
  script = """
    workers 5 feeds 2
    intervals 2
    patience 1
    lose report from worker 3
    crash worker 2 in 1
    """
  expected = """
    interval 1: 2 sums, 1 gap
      worker 0: 1 pair (1 new), 2 feeds (0 1)
      worker 1: 1 pair (1 new), 2 feeds (0 2)
      worker 2: no report
      worker 3: no report
      worker 4: 0 pairs, 0 feeds
      0-1 = 6 from worker 0
      0-2 = 10 from worker 1
      1-2 gap: not reported
    interval 2: 3 sums, 0 gaps
      worker 0: 1 pair, 2 feeds (0 1)
      worker 1: 1 pair, 2 feeds (0 2)
      worker 2: no report
      worker 3: no report
      worker 4: 1 pair (1 new), 2 feeds (1 2)
      0-1 = 6 from worker 0
      0-2 = 10 from worker 1
      1-2 = 15 from worker 4

    """
  expect_run(script, expected)
}

test "a dead antenna's pairs stay where they are" with scenarios {
  script = """
    workers 4 feeds 2
    intervals 4
    patience 1
    lose samples from antenna 0 in 2..3
    """
  expected = """
    interval 1: 3 sums, 0 gaps
      worker 0: 1 pair (1 new), 2 feeds (0 1)
      worker 1: 1 pair (1 new), 2 feeds (0 2)
      worker 2: 1 pair (1 new), 2 feeds (1 2)
      worker 3: 0 pairs, 0 feeds
      0-1 = 6 from worker 0
      0-2 = 10 from worker 1
      1-2 = 15 from worker 2
    interval 2: 1 sum, 2 gaps
      worker 0: 1 pair, 1 feed (1)
      worker 1: 1 pair, 1 feed (2)
      worker 2: 1 pair, 2 feeds (1 2)
      worker 3: 0 pairs, 0 feeds
      0-1 gap: worker 0 got no samples from antenna 0
      0-2 gap: worker 1 got no samples from antenna 0
      1-2 = 15 from worker 2
    interval 3: 1 sum, 2 gaps
      worker 0: 1 pair, 1 feed (1), bad links: antenna 0
      worker 1: 1 pair, 1 feed (2), bad links: antenna 0
      worker 2: 1 pair, 2 feeds (1 2)
      worker 3: 0 pairs, 0 feeds
      0-1 gap: worker 0 got no samples from antenna 0
      0-2 gap: worker 1 got no samples from antenna 0
      1-2 = 15 from worker 2
    interval 4: 3 sums, 0 gaps
      worker 0: 1 pair, 2 feeds (0 1), bad links: antenna 0
      worker 1: 1 pair, 2 feeds (0 2), bad links: antenna 0
      worker 2: 1 pair, 2 feeds (1 2)
      worker 3: 0 pairs, 0 feeds
      0-1 = 6 from worker 0
      0-2 = 10 from worker 1
      1-2 = 15 from worker 2

    """
  expect_run(script, expected)
}

test "a worker that's cut off from the collector costs only as many intervals as the patience"
    with scenarios {
  input =
    "antennas 64\nworkers 16 feeds 32\nintervals 4\npatience 2\nlose from worker 2 to collector"
  expect totals(input) == [
    "interval 1: 1860 sums, 156 gaps",
    "interval 2: 1860 sums, 156 gaps",
    "interval 3: 2016 sums, 0 gaps",
    "interval 4: 2016 sums, 0 gaps",
  ]
}
