import random

import ../fixtures/samples { plain, tiles, turned }

const square: List<(F64, F64)> = [(0.0, 0.0), (1.0, 0.0), (1.0, 1.0), (0.0, 1.0)]

test "holes, islands and separate parts are accepted, however they're turned and scaled" {
  plate = tiles(["aaaaa b", "a   a b", "a c a  ", "a   a b", "aaaaa b"])
  angle = each(0.0, 1e-16, 0.3, 1.5707963267948966)
  expect check(turned(plate, angle, scale: each(1e-100, 1.0, 1e100))) succeeds
}

test "bad points and corners are refused" {
  expect check(plain([], [])) fails :no_triangles
  expect check(plain(square, [[0, 1, 2], [0, 2, each(-1, 4)]])) fails :unknown_corner(1)
  expect check(plain(square, [[0, 1, 2], [0, 3, 3]])) fails :flat_triangle(1)
  expect check(plain(square, [[0, 1, 2]])) fails :unused_point(3)
  expect check(plain([(0.1, 0.1), (0.2, 0.4), (0.3, 0.7)], [[0, 1, 2]])) fails :flat_triangle(0)

  far = each(F64.nan(), F64.infinity(), -1e200, 1.1e150)
  expect check(plain(square + [(0.0, far)], [[0, 1, 4]])) fails :point_out_of_range(4)
}

test "a point in the middle of a side is refused, even if rounding has moved it" {
  places = square + [(0.3, 0.3 + each(-1e-16, 0.0, 1e-16))]
  expect check(plain(places, [[0, 1, 2], [0, 4, 3], [4, 2, 3]])) fails :hanging_point(4)
}

test "a corner that touches another part's side is refused, from any direction" {
  plate = plain(
    [(0.0, 0.0), (8.0, 0.0), (4.0, 4.0), (4.0, 0.0), (-9.0, -9.0), (17.0, -9.0)],
    [[0, 1, 2], [3, 4, 5]],
  )

  expect check(turned(plate, F64(each(0..12)) / 2.0)) fails :hanging_point(3)
}

test "neighbors have to share their points" {
  expect check(plain(square + [(1.0, 1.0)], [[0, 1, 2], [0, 4, 3]])) fails :repeated_point(4)
}

test "parts that meet at a single point are refused" {
  expect check(tiles(["a ", " a"])) fails :pinched_point(1)
}

test "triangles that are folded, crossed or nested are refused" {
  expect check(plain(square, [[0, 1, 2], [0, 1, 3]])) fails :overlapping_triangle(1)

  places = [(0.0, 0.0), (9.0, 0.0), (0.0, 9.0), (1.0, 1.0), (2.0, 1.0), (1.0, each(2.0, 20.0))]
  expect check(plain(places, [[0, 1, 2], [3, 4, 5]])) fails :overlapping_triangle(1)
}

test "a named edge is a side, and is named once" {
  var plate = plain(square, [[0, 1, 2], [0, 2, 3]])
  plate.edges = [NamedEdge { ends: [0, 2], name: "a" }, NamedEdge { ends: [2, 0], name: "b" }]
  expect check(plate) fails :repeated_edge(1)
  plate.edges[1].ends = [1, each(-1, 1, 3, 4)]
  expect check(plate) fails :unknown_edge(1)
}

// Two triangles are apart if a side of one has all of the other strictly outside it.
fn has_dividing_side(own: [Point], other: [Point]) -> Bool {
  [0, 1, 2].any(at => {
    along = own[(at + 1) % 3] - own[at]
    inward = along.cross(own[(at + 2) % 3] - own[at])
    other.all(point => along.cross(point - own[at]) * inward < 0.0)
  })
}

test "loose triangles are accepted just when no two of them touch" (seed: u32) {
  var rng = random.new(seed), places = List<(F64, F64)>()
  for reach in [12, 4, 3] {
    (x, y) = (rng.below(13 - reach), rng.below(13 - reach))
    for _ in 0..3 {
      places.push((F64(x + rng.below(reach)), F64(y + rng.below(reach))))
    }
  }

  plate = plain(places, [[0, 1, 2], [3, 4, 5], [6, 7, 8]])
  is_sound = [0, 1, 2].all(at => {
    (own, next) = (plate.points.chunk(at, 3), plate.points.chunk((at + 1) % 3, 3))
    (own[1] - own[0]).cross(own[2] - own[0]) != 0.0
      and (has_dividing_side(own, next) or has_dividing_side(next, own))
  })

  if is_sound { expect check(plate) succeeds } else { expect check(plate) fails _ }
}
