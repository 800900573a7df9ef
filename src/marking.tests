expect mark([1.0, 6.0, 3.0], 0.5) == [1]
expect mark([1.0, 6.0, 3.0], 0.6) == [1]
expect mark([1.0, 6.0, 3.0], 0.600001) == [1, 2]

test "nothing is marked when there's no error" {
  expect mark([], 0.5).is_empty()
  expect mark([0.0, 0.0], 1).is_empty()
}

// A round that marked nothing would be repeated forever.
test "any share of any error marks something" (share: Share) {
  expect mark([0.0, each(5e-324, 1.0)], share) == [1]
}

test "a tie marks only as many as are needed, at any scale" {
  errors = List.filled(10, each(5e-324, 0.1, 1.0, F64.max_value()))
  expect mark(errors, 0.1) == [0]
  expect mark(errors, 0.3) == [0, 1, 2]
}

test "the whole share is every triangle that has any error" {
  expect mark([1e-300, 0.0, 1e300, 1.0], 1) == [2, 0, 3]
}

test "errors that differ in their last bit are told apart, at any scale" {
  scale = each(-1000, 0, 1000)
  (low, high) = ((2.0 - 2.0 * F64.epsilon()).ldexp(scale), (2.0 - F64.epsilon()).ldexp(scale))
  expect mark([low, high], 0.5) == [1]
  expect mark([low, low, low, high], 0.5) == [3, 0]
}

test "an error too small to change a float sum still tips the balance" {
  expect mark([1.0, 1.0, each(1e-17, 5e-324)], 0.5) == [0, 1]
}

test "errors are scaled in proportion, and rounded up by less than 2^-61 of the largest" (
  drawn: [F64],
) {
  errors = drawn.filter(error => error.is_finite()).map(error => error.abs())
  largest = errors.max() else return
  if largest == 0.0 { return }
  weights = whole_weights(errors)
  top = F64(weights.max() else panic("there's a weight for each error"))
  expect weights.size == errors.size and top >= 1.0.ldexp(61)

  doublings = top.frexp().1 - largest.frexp().1
  for at, error in errors {
    expect 0.0 <= F64(weights[at]) - error.ldexp(doublings) <= 1.0
    expect (weights[at] == 0) == (error == 0.0)
  }
}

type Percent = Int where 1 <= it <= 100

test "a search of all selections finds none that's smaller" (errors: [u8; 7], percent: Percent) {
  needed = errors.sum(error => Int(error)) * percent
  var fewest = errors.size
  for bits in 0..1 << errors.size {
    chosen = List.filled_by(errors.size, at => at).filter(at => (bits >> at) & 1 == 1)
    if chosen.sum(at => Int(errors[at])) * 100 >= needed { fewest = min(fewest, chosen.size) }
  }

  marked = mark(errors.map(error => F64(error) / 64.0), Share.units(percent * 10_000))
  expect marked.size == fewest
  expect marked.sum(at => Int(errors[at])) * 100 >= needed
}
