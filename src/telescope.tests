expect all_pairs(2).map(pair => pair.name()) == ["0-1"]
expect all_pairs(4).map(pair => pair.name()) == ["0-1", "0-2", "0-3", "1-2", "1-3", "2-3"]
expect pair_count(0) == 0 and pair_count(1) == 0 and pair_count(4) == 6

expect correlate([1, 2, 3], [4, -5, 6]) == 12

test "the loudest samples don't overflow" {
  lowest = List.filled(1000, i16(-32_768))
  expect correlate(lowest, lowest) == 1_073_741_824_000
  expect correlate(lowest, List.filled(1000, i16(32_767))) == -1_073_709_056_000
}
