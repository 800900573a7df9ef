// Chooses the triangles that a round splits (Dörfler marking).

// A decimal, so that a share of 0.1 is exactly one of ten equal errors.
pub type Share = Decimal(6) where 0 < it <= 1

const whole_share = 1_000_000  // A share of 1, in a Share's units.
const weight_bits = 62

// Returns the fewest triangles that together hold `share` of the squared error, worst first.
pub fn mark(squared_errors: [F64], share: Share) -> List<Int> {
  // This passes the claims of `fewest_holding` on to callers.
  claim result == fewest_holding(whole_weights(squared_errors), share)

  fewest_holding(whole_weights(squared_errors), share)
}

// Scales the errors to whole numbers, whose sums are exact in any order. They're rounded up, so
// that no error vanishes, by less than 2^-61 of the largest.
fn whole_weights(squared_errors: [F64]) -> List<u64> {
  (_, exponent) = (squared_errors.max() else return []).frexp()
  squared_errors.map(error => {
    weight = error.ldexp(weight_bits - exponent).ceil().to_int() else panic("errors are finite")
    u64(if error > 0.0 { max(weight, 1) } else { weight })
  })
}

// Returns the positions of the fewest weights that hold `share` of the total. Of equal weights, the
// earlier is chosen first.
fn fewest_holding(weights: [u64], share: Share) -> List<Int> {
  claim is_selection(weights, result) and holds_share(weights, result, share)
  claim every other: List<Int> {
    if is_selection(weights, other) and holds_share(weights, other, share) {
      other.size >= result.size
    }
  }

  // No triangle is passed over for one with less error.
  claim every chosen in result {
    every at, weight in weights { weight <= weights[chosen] or result.has(at) }
  }

  // Nor is one passed over for a later one with the same error.
  claim every chosen in result {
    every at in 0..chosen { weights[at] != weights[chosen] or result.has(at) }
  }

  order = heaviest_first(weights)
  var total: i128 = 0
  for weight in weights { total += weight }

  var count = 0, held: i128 = 0
  while held * whole_share < total * share.units {
    invariant 0 <= count <= order.size and held == weight_of(weights, order[..count])

    // It stops as soon as it can: one fewer would fall short.
    invariant count == 0 or not holds_share(weights, order[..count - 1], share)
    decreases order.size - count

    held += weights[order[count]]
    count += 1
  }

  prove every other: List<Int> {
    if is_selection(weights, other) and other.size < count {
      weight_of(weights, other) <= weight_of(weights, order[..count - 1])
    }
  } by {
    heaviest_hold_most(weights, order, count - 1, other)
  }

  copy order[..count]
}

fn heaviest_first(weights: [u64]) -> List<Int> {
  claim is_ranking(weights, result)
  claim is_selection(weights, result)
  claim every at in 0..weights.size { result.has(at) }
  claim every later in 0..result.size {
    every earlier in 0..later {
      weights[result[earlier]] != weights[result[later]] or result[earlier] < result[later]
    }
  }

  var order = List.filled_by(weights.size, at => Int(at))
  order.sort_with((a, b) => weights[a] > weights[b])
  order
}

// Whether these are positions in `weights`, with none repeated.
spec fn is_selection(weights: [u64], chosen: [Int]) -> Bool {
  chosen.all_distinct(at => at) and every at in chosen { 0 <= at < weights.size }
}

spec fn weight_at(weights: [u64], at: Int) -> Int { weights.get(at) else 0 }

spec fn weight_of(weights: [u64], chosen: [Int]) -> Int { chosen.sum(at => weight_at(weights, at)) }

spec fn holds_share(weights: [u64], chosen: [Int], share: Share) -> Bool {
  weight_of(weights, chosen) * 1_000_000 >= weights.sum() * share.units
}

// Whether `order` has every position once, with the heaviest first.
spec fn is_ranking(weights: [u64], order: [Int]) -> Bool {
  is_permutation(order, range_list(0, weights.size)) and every later in 0..order.size {
    every earlier in 0..later {
      weight_at(weights, order[earlier]) >= weight_at(weights, order[later])
    }
  }
}

// The total of what the weights have above `level`.
spec fn excess(weights: [u64], level: Int) -> Int { weights.sum(weight => max(weight - level, 0)) }

// No selection of up to `count` weights outweighs the heaviest `count`. With the next weight as the
// level, they meet the bound of `at_most_excess` exactly.
proof fn heaviest_hold_most(weights: [u64], order: [Int], count: Int, other: [Int]) {
  require is_ranking(weights, order), is_selection(weights, other), other.size <= count < order.size
  claim weight_of(weights, other) <= weight_of(weights, order[..count])

  level = weight_at(weights, order[count])
  at_most_excess(weights, other, level)
  prove order[count..].sum(at => max(weight_at(weights, at) - level, 0)) == 0
  prove order[..count].sum(at => max(weight_at(weights, at) - level, 0))
    == weight_of(weights, order[..count]) - count * level
}

proof fn at_most_excess(weights: [u64], chosen: [Int], level: Int) {
  require is_selection(weights, chosen), level >= 0
  claim weight_of(weights, chosen) <= chosen.size * level + excess(weights, level)
  decreases chosen.size

  if chosen.last() is some(last) {
    rest = chosen[..chosen.size - 1]
    others = weights.with_item_at(last, 0)
    at_most_excess(others, rest, level)
  }
}
