test "each difference comes exactly once, in just the orders that are powers of a prime" {
  var orders = List<Int>()
  for order in 2..=256 {
    offsets = difference_set(order) else continue
    orders.push(order)
    points = order * order + order + 1
    differences = offsets.flat_map(one => offsets.map(other => (one - other).floor_mod(points)))
    expect offsets.size == order + 1 and Set.of(differences).size == points
  }

  // There are 54 primes up to 256, and 16 higher powers.
  expect orders.size == 70
  expect orders[..12] == [2, 3, 4, 5, 7, 8, 9, 11, 13, 16, 17, 19]
}
