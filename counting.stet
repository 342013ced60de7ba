// Exact products of many small numbers.

import big { Nat }

// Multiplies by halves, which is far quicker than one factor at a time once the product is long.
pub fn product(factors: [Size]) -> Nat {
  claim result.value() == plain_product(factors)
  decreases factors.size

  if factors.size <= 1 { return Nat.from_u64(u64(factors.first() else 1)) }
  middle = factors.size / 2
  proof product_of_halves(factors, middle)
  product(factors[..middle]).mul(product(factors[middle..]))
}

pub spec fn plain_product(factors: [Size]) -> Int {
  last = factors.last() else return 1
  plain_product(factors[..factors.size - 1]) * last
}

proof fn product_of_halves(factors: [Size], middle: Int) {
  require 0 <= middle <= factors.size
  claim plain_product(factors)
    == plain_product(factors[..middle]) * plain_product(factors[middle..])

  if middle < factors.size { product_of_halves(factors[..factors.size - 1], middle) }
}
