// Workers that fill a plane cover every pair. test/planes.sh has the large planes.
import server/scenarios
import /src/main { expect_output, totals }

test "workers with no feed or pair to spare fill a plane" with scenarios {
  input = """
    antennas 14
    workers 7 feeds 6 pairs 13
    """
  expected = """
    interval 1: 91 sums, 0 gaps
      worker 0: 13 pairs (13 new), 6 feeds
      worker 1: 13 pairs (13 new), 6 feeds
      worker 2: 13 pairs (13 new), 6 feeds
      worker 3: 13 pairs (13 new), 6 feeds
      worker 4: 13 pairs (13 new), 6 feeds
      worker 5: 13 pairs (13 new), 6 feeds
      worker 6: 13 pairs (13 new), 6 feeds

    """
  expect_output(input, expected, "--brief")
}

test "a spare worker opens no gap in a plane whose workers differ" with scenarios {
  (plane, spares, sums) = each(
    (
      "antennas 9\nworkers 1 feeds 5\nworkers 4 feeds 4\nworkers 2 feeds 3",
      "workers 1 feeds 5 pairs 1",
      36,
    ),
    (
      "antennas 59\nworkers 7 feeds 15\nworkers 8 feeds 14\nworkers 6 feeds 13",
      "workers 2 feeds 15 pairs 3",
      1711,
    ),
  )
  expect totals("{plane}\n{each("", spares)}\n") == ["interval 1: {sums} sums, 0 gaps"]
}
