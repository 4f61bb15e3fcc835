test "in each pattern, any two groups meet" {
  for pattern in known {
    for one in 0..pattern.groups {
      blocks = pattern.blocks.filter(block => block.has(one))
      for other in 0..one { expect blocks.any(block => block.has(other)) }
    }
  }
}

expect near(1).map(pattern => pattern.blocks.size) == [3]
expect near(7).map(pattern => pattern.blocks.size) == [7, 12]
expect near(500).map(pattern => pattern.blocks.size) == [133]
