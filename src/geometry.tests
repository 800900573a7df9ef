import ../fixtures/sketches { at }

test "the resolution follows the largest coordinate, down to a floor" {
  expect resolution([at(0.5, 0.0), at(0.0, -100.0)]).is_near(1.42e-12, 1e-14)
  expect resolution([at(1e-200, 0.0)]) == 1e-150
}

test "a triangle is flat by its height over its longest side, from whichever corner" {
  (height, first) = (each(0.9e-3, 1.1e-3), each(0..3))
  corners = [at(0.0, 0.0), at(10.0, 0.0), at(4.0, height)]
  expect is_flat(corners[first], corners[(first + 1) % 3], corners[(first + 2) % 3], 1e-3)
    == (height < 1e-3)
}

test "a distance is to the nearest part of a line, which may be an end" {
  line = Line { from: at(1.0, 1.0), to: at(3.0, 1.0) }
  expect line.distance_to(each(at(-2.0, 5.0), at(2.0, -4.0), at(7.0, 4.0))) == 5.0
}

test "points that all but line up turn the way that they really do" {
  (right, up) = (each(0..8), each(0..8))
  near = at(0.5 + F64(right).ldexp(-53), 0.5 + F64(up).ldexp(-53))
  turn = orientation(near, at(12.0, 12.0), at(24.0, 24.0))
  expect (turn > 0.0) == (up > right) and (turn < 0.0) == (up < right)
}

test "a point is in a circle only if it's clearly inside, at any scale" {
  unit = each(1e-140, 0.1, 1e149)
  corners = [at(5.0 * unit, 0.0), at(0.0, 5.0 * unit), at(-5.0 * unit, 0.0)]
  height = each(-3.999999, -4.0, -4.000001)
  expect is_in_circle(corners, at(3.0, height).scale(unit)) == (height > -4.0)
}
