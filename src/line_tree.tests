import random

// On a small grid, many lines touch, line up or have no length.
fn random_line(edit rng: random.Rng) -> Line {
  from = Point { x: F64(rng.below(20)), y: F64(rng.below(20)) }
  Line { from, to: from + Point { x: F64(rng.below(9) - 4), y: F64(rng.below(9) - 4) } }
}

fn are_within(one: Line, other: Line, distance: F64) -> Bool {
  one.crosses(other, 0.0)
    or [one.from, one.to].any(end => other.distance_to(end) <= distance)
    or [other.from, other.to].any(end => one.distance_to(end) <= distance)
}

test "a tree finds each line that a search of them all does, once" (seed: u32, count: u8) {
  var rng = random.new(seed)
  tree = LineTree(List.filled_by(count, _ => random_line(edit rng)))
  (line, distance) = (random_line(edit rng), F64(rng.below(3)))
  found = tree.near(line, distance)
  for at, other in tree.lines {
    if are_within(line, other, distance) { expect found.count(each => each == at) == 1 }
  }
}

test "a long, slanted line finds few of the points in its bounds" {
  points = List.filled_by(400, at => Point { x: F64(at / 20), y: F64(at % 20) })
  tree = LineTree(points.map(point => Line { from: point, to: point }))
  expect tree.near(Line { from: points[0], to: points[399] }, 0.1).size == 20
}
