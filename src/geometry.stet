// Points, lines and triangles in the plane.

import vectors { Vec2 }

pub type Point = Vec2<F64>

// Areas are products of two lengths, and these keep them within an F64's range.
pub const max_coordinate = 1e150
const min_length = 1e-150

// Returns the distance below which these points' rounding can't be told from their shape.
pub fn resolution(points: [Point]) -> F64 {
  var extent = 0.0
  for point in points { extent = max(extent, point.max_abs_component()) }
  max(64.0 * F64.epsilon() * extent, min_length)
}

pub fn midpoint(a: Point, b: Point) -> Point { (a + b).scale(0.5) }

// It's positive if the corners run counterclockwise.
pub fn signed_area(a: Point, b: Point, c: Point) -> F64 { (b - a).cross(c - a) / 2.0 }

// Whether a triangle's least height is too small to resolve. Its area rounds differently from each
// corner, so the least is taken, and the corners' order doesn't matter.
pub fn is_flat(a: Point, b: Point, c: Point, resolution: F64) -> Bool {
  longest = max((b - a).length_squared(), max((c - b).length_squared(), (a - c).length_squared()))
  area =
    min(signed_area(a, b, c).abs(), min(signed_area(b, c, a).abs(), signed_area(c, a, b).abs()))
  2.0 * area <= resolution * longest.sqrt()
}

pub data Line { from: Point, to: Point }

// Returns how far a point is to the left of the line, if that went on in both directions.
pub fn Line.offset_of(self, point: Point) -> F64 {
  (@to - @from).cross(point - @from) / (@to - @from).length()
}

pub fn Line.distance_to(self, point: Point) -> F64 {
  if (point - @from).dot(@to - @from) <= 0.0 { return (point - @from).length() }
  if (point - @to).dot(@from - @to) <= 0.0 { return (point - @to).length() }
  @offset_of(point).abs()
}

// Whether each line has the other's ends clearly on opposite sides of it.
pub fn Line.crosses(self, other: Line, resolution: F64) -> Bool {
  @separates(other, resolution) and other.separates(self, resolution)
}

fn Line.separates(self, other: Line, resolution: F64) -> Bool {
  (first, second) = (@offset_of(other.from), @offset_of(other.to))
  min(first, second) < -resolution and max(first, second) > resolution
}

// Returns the weights that make a point from a counterclockwise triangle's corners, or none if it's
// more than `resolution` outside.
pub fn corner_weights(corners: [Point; 3], point: Point, resolution: F64) -> [F64; 3]? {
  [a, b, c] = corners
  sides = [Line { from: b, to: c }, Line { from: c, to: a }, Line { from: a, to: b }]
  whole = signed_area(a, b, c)
  weights = [
    signed_area(b, c, point) / whole,
    signed_area(c, a, point) / whole,
    signed_area(a, b, point) / whole,
  ]
  is_inside = weights.all(weight => weight >= 0.0)
  if is_inside or sides.any(side => side.distance_to(point) <= resolution) { weights } else { none }
}
