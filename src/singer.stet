// Singer's construction of a perfect difference set, for any order that's a power of a prime.

// Returns order + 1 offsets, or none if the order isn't a power of a prime.
pub fn difference_set(order: Int) -> List<Int>? {
  field = try Field.of_order(order)
  for last in 0..order {
    for middle in 1..order {
      for first in 1..order {
        if zeros_of_cycle(field, [first, middle, last]) is some(offsets) { return offsets }
      }
    }
  }

  panic("every finite field has a primitive cubic")
}

// Follows the sequence in which each term is this weighted sum of the three before it. Three terms
// in a row are a point of the plane. If the sequence visits every point before it's back at the
// first, then the positions of its zeros are a line, and so is each shift of them.
fn zeros_of_cycle(field: Field, weights: [Int; 3]) -> List<Int>? {
  points = field.order * field.order + field.order + 1
  var terms = [0, 0, 1], zeros = List<Int>()
  for at in 0..points {
    if at > 0 and terms[0] == 0 and terms[1] == 0 { return none }
    if terms[0] == 0 { zeros.push(at) }
    var next = 0
    for age, term in terms {
      next = add(next, field.multiply(weights[age], term), field.prime)
    }

    terms = [terms[1], terms[2], next]
  }

  zeros
}

// A finite field. An element is a polynomial in x, whose coefficients are its digits in base
// `prime`. Each but 0 is a power of x.
type Field { order: Int, prime: Int, powers: List<Int>, logarithms: List<Int> }

fn Field.of_order(order: Int) -> Field? {
  require order >= 2

  var prime = 2, rest = order
  while order % prime != 0 { prime += 1 }
  while rest % prime == 0 { rest /= prime }
  if rest > 1 { return none }
  for overflow in 1..order {
    powers = powers_of_x(order, prime, overflow) else continue
    var logarithms = List.filled(order, 0)
    for exponent, power in powers { logarithms[power] = exponent }
    return Field { order, prime, powers, logarithms }
  }

  panic("every prime power has a primitive polynomial")
}

// Lists the powers of x, where the first that has too many digits is taken to equal `overflow`.
// Returns none unless they go through all the elements but 0, and then come back to 1.
fn powers_of_x(order: Int, prime: Int, overflow: Int) -> List<Int>? {
  var powers = List<Int>(), power = 1
  while not powers.has(power) {
    powers.push(power)
    shifted = power * prime
    power = shifted % order
    for _ in 0..shifted / order { power = add(power, overflow, prime) }
  }

  if power == 1 and powers.size == order - 1 { powers } else { none }
}

fn Field.multiply(self, one: Int, other: Int) -> Int {
  if one == 0 or other == 0 { return 0 }
  @powers[(@logarithms[one] + @logarithms[other]) % @powers.size]
}

// Adds two elements digit by digit, with no carry.
fn add(one: Int, other: Int, prime: Int) -> Int {
  if one == 0 and other == 0 { return 0 }
  (one + other) % prime + prime * add(one / prime, other / prime, prime)
}
