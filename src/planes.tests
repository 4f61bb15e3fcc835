test "there are two planes of each order that's a power of a prime" {
  q = each(2, 3, 4, 5, 7, 8, 9, 11, 13, 16, 17, 19, 23, 25, 27, 29, 31, 32)
  extra = each(0, 1)
  lines = q * q + q + extra
  plane = up_to(lines).last() else panic("there's a plane")
  expect plane.lines.size == lines and plane.point_count == q * q + extra * (q + 1)

  // Any two points are on exactly one line.
  var meetings = List.filled(plane.point_count, List.filled(plane.point_count, 0))
  for line in plane.lines {
    expect line.size == q + extra
    for one in line {
      for other in line { meetings[one][other] += 1 }
    }
  }

  for one, counts in meetings { expect counts[..one].all(count => count == 1) }
}
