test "in each pattern, any two points share a line" {
  for pattern in known {
    for one in 0..pattern.point_count {
      lines = pattern.lines.filter(line => line.has(one))
      for other in 0..one { expect lines.any(line => line.has(other)) }
    }
  }
}

expect near(1).map(pattern => pattern.lines.size) == [3]
expect near(7).map(pattern => pattern.lines.size) == [7, 12]
expect near(500).map(pattern => pattern.lines.size) == [133]

expect smaller(1).is_empty() and smaller(3).is_empty()
expect smaller(7).map(pattern => pattern.lines.size) == [3, 4, 5, 6]
