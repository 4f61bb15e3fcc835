// The reason that the command gives for each gap.
import server/scenarios
import /src/main { expect_output, expect_run }

test "a gap says why" with scenarios {
  expected = """
    interval 1: 0 sums, 3 gaps
      worker 0: 1 pair (1 new), 1 feed (0)
      0-1 gap: worker 0 got no samples from antenna 1
      0-2 gap: no worker had room
      1-2 gap: no worker had room

    """
  expect_output("antennas 3\nworkers 1 feeds 2\nlose samples from antenna 1", expected)
}

test "a crashed worker's pair is not reported, whatever a worker that heard nobody says"
    with scenarios {
  script = """
    workers 3 feeds 2
    intervals 3
    crash worker 2 in 2
    lose roll-call to worker 0 in 2..3
    """
  expected = """
    interval 1: 3 sums, 0 gaps
      worker 0: 1 pair (1 new), 2 feeds (0 1)
      worker 1: 1 pair (1 new), 2 feeds (0 2)
      worker 2: 1 pair (1 new), 2 feeds (1 2)
      0-1 = 6 from worker 0
      0-2 = 10 from worker 1
      1-2 = 15 from worker 2
    interval 2: 2 sums, 1 gap
      worker 0: 1 pair, 2 feeds (0 1)
      worker 1: 1 pair, 2 feeds (0 2)
      worker 2: no report
      0-1 = 6 from worker 0
      0-2 = 10 from worker 1
      1-2 gap: not reported
    interval 3: 2 sums, 1 gap
      worker 0: 1 pair, 2 feeds (0 1)
      worker 1: 1 pair, 2 feeds (0 2)
      worker 2: no report
      0-1 = 6 from worker 0
      0-2 = 10 from worker 1
      1-2 gap: no worker had room

    """
  expect_run(script, expected)
}

test "a lost roll call isn't put down to lack of room" with scenarios {
  script = """
    workers 3 feeds 2
    intervals 2
    lose roll-call in 1
    """
  expected = """
    interval 1: 1 sum, 2 gaps, 2 duplicates dropped
      worker 0: 1 pair (1 new), 2 feeds (0 1)
      worker 1: 1 pair (1 new), 2 feeds (0 1)
      worker 2: 1 pair (1 new), 2 feeds (0 1)
      0-1 = 6 from worker 0
      0-2 gap: the roll call was incomplete
      1-2 gap: the roll call was incomplete
    interval 2: 3 sums, 0 gaps
      worker 0: 1 pair, 2 feeds (0 1)
      worker 1: 1 pair (1 new), 2 feeds (0 2)
      worker 2: 1 pair (1 new), 2 feeds (1 2)
      0-1 = 6 from worker 0
      0-2 = 10 from worker 1
      1-2 = 15 from worker 2

    """
  expect_run(script, expected)
}

test "only the worker that heard the whole roll can say that there's no room" with scenarios {
  script = """
    workers 2 feeds 2
    lose roll-call to worker 1
    """
  expected = """
    interval 1: 1 sum, 2 gaps, 1 duplicate dropped
      worker 0: 1 pair (1 new), 2 feeds (0 1)
      worker 1: 1 pair (1 new), 2 feeds (0 1)
      0-1 = 6 from worker 0
      0-2 gap: the roll call was incomplete
      1-2 gap: no worker had room

    """
  expect_run(script, expected)
}

test "a worker that nobody heard of isn't on the roll" with scenarios {
  script = """
    workers 3 feeds 2
    lose roll-call
    crash worker 2 in 1
    """
  expected = """
    interval 1: 1 sum, 2 gaps, 1 duplicate dropped
      worker 0: 1 pair (1 new), 2 feeds (0 1)
      worker 1: 1 pair (1 new), 2 feeds (0 1)
      worker 2: no report
      0-1 = 6 from worker 0
      0-2 gap: the roll call was incomplete
      1-2 gap: the roll call was incomplete

    """
  expect_run(script, expected)
}
