// Points, lines and triangles in the plane.

import math
import vectors { Vec2 }

pub type Point = Vec2<F64>

// Areas are products of two lengths, and these keep them within an F64's range.
const max_coordinate = 1e150
const min_length = 1e-150

pub fn is_in_range(point: Point) -> Bool {
  point.is_finite() and point.max_abs_component() <= max_coordinate
}

// Returns the distance below which these points' rounding can't be told from their shape.
pub fn resolution(points: [Point]) -> F64 {
  max(64.0 * F64.epsilon() * largest_coordinate(points), min_length)
}

// Returns how much rounding may add to the distance between two of these points. It has no floor,
// so that it's the same in any units, and it's well under the least height of a triangle.
pub fn rounding(points: [Point]) -> F64 { 8.0 * F64.epsilon() * largest_coordinate(points) }

fn largest_coordinate(points: [Point]) -> F64 {
  var largest = 0.0
  for point in points { largest = max(largest, point.max_abs_component()) }
  largest
}

pub fn midpoint(a: Point, b: Point) -> Point { (a + b).scale(0.5) }

// It's positive if the corners run counterclockwise.
pub fn signed_area(a: Point, b: Point, c: Point) -> F64 { (b - a).cross(c - a) / 2.0 }

// Returns twice the signed area, with a sign that's exact however nearly the points line up.
pub fn orientation(a: Point, b: Point, c: Point) -> F64 {
  (left, right) = ((b.x - a.x) * (c.y - a.y), (b.y - a.y) * (c.x - a.x))
  if (left - right).abs() >= 4.0 * F64.epsilon() * (left.abs() + right.abs()) {
    return left - right
  }

  math.exact_dot([a.x, b.x, c.x, -a.y, -b.y, -c.y], [b.y, c.y, a.y, b.x, c.x, a.x])
}

// Whether a point is inside the circle through a counterclockwise triangle's corners. It's false
// where rounding leaves any doubt.
pub fn is_in_circle(corners: [Point; 3], point: Point) -> Bool {
  (a, b, c) = (corners[0] - point, corners[1] - point, corners[2] - point)

  // A product of four lengths could overflow.
  unit = 1.0 / a.abs().max(b.abs()).max(c.abs()).max_abs_component()
  (u, v, w) = (a.scale(unit), b.scale(unit), c.scale(unit))
  var total = 0.0, doubt = F64.smallest_normal()
  for (first, second, third) in [(u, v, w), (v, w, u), (w, u, v)] {
    (left, right) = (second.x * third.y, second.y * third.x)
    total += first.length_squared() * (left - right)
    doubt += first.length_squared() * (left.abs() + right.abs()) * 16.0 * F64.epsilon()
  }

  total > doubt
}

// Whether a triangle's least height is too small to resolve. Its area rounds differently from each
// corner, so the least is taken, and the corners' order doesn't matter.
pub fn is_flat(a: Point, b: Point, c: Point, resolution: F64) -> Bool {
  longest = max((b - a).length_squared(), max((c - b).length_squared(), (a - c).length_squared()))
  area =
    min(signed_area(a, b, c).abs(), min(signed_area(b, c, a).abs(), signed_area(c, a, b).abs()))
  2.0 * area <= resolution * longest.sqrt()
}

pub data Line { from: Point, to: Point }

pub fn Line.middle(self) -> Point { midpoint(@from, @to) }
pub fn Line.length(self) -> F64 { (@to - @from).length() }

// Returns how far a point is to the left of the line, if that went on in both directions.
pub fn Line.offset_of(self, point: Point) -> F64 {
  (@to - @from).cross(point - @from) / (@to - @from).length()
}

pub fn Line.distance_to(self, point: Point) -> F64 {
  if (point - @from).dot(@to - @from) <= 0.0 { return (point - @from).length() }
  if (point - @to).dot(@from - @to) <= 0.0 { return (point - @to).length() }
  @offset_of(point).abs()
}

pub fn Line.nearest(self, point: Point) -> Point {
  if (point - @from).dot(@to - @from) <= 0.0 { return @from }
  if (point - @to).dot(@from - @to) <= 0.0 { return @to }
  normal = (@to - @from).perpendicular().scale(1.0 / (@to - @from).length())
  @bounds().nearest(point - normal.scale(@offset_of(point)))
}

// Unlike `distance_to`, this stays accurate near the middle of a line whose ends are very far away.
pub fn Line.touches(self, point: Point, resolution: F64) -> Bool {
  if (point - @from).dot(@to - @from) <= 0.0 or (point - @to).dot(@from - @to) <= 0.0 {
    return @distance_to(point) <= resolution
  }

  orientation(@from, @to, point).abs() <= resolution * (@to - @from).length()
}

// Returns where two lines cross, unless that's at an end. A line that's square to the axes gives
// that point its own x or y exactly.
pub fn Line.crossing(self, other: Line) -> Point? {
  (share, other_share) = (try @share_before(other), try other.share_before(self))
  is_shorter = (@to - @from).length_squared() <= (other.to - other.from).length_squared()
  point = if is_shorter { @at(share) } else { other.at(other_share) }
  other.bounds().nearest(@bounds().nearest(point))
}

pub fn Line.at(self, share: F64) -> Point { @from + (@to - @from).scale(share) }

// Returns how much of this line comes before it's level with a point. That may be outside 0 to 1.
pub fn Line.share_at(self, point: Point) -> F64 {
  (point - @from).dot(@to - @from) / (@to - @from).length_squared()
}

// Returns the part of this line that's between the other's ends, seen square to that, if it has
// any length.
pub fn Line.abreast_of(self, other: Line, resolution: F64) -> Line? {
  (start, end) = (other.share_at(@from), other.share_at(@to))
  (first, last) = (start.clamp(0.0, 1.0), end.clamp(0.0, 1.0))
  if not (last - first).abs() * other.length() > resolution { return none }
  Line { from: @at((first - start) / (end - start)), to: @at((last - start) / (end - start)) }
}

// Returns how much of this line comes before it crosses the other, if that went on for ever.
fn Line.share_before(self, other: Line) -> F64? {
  (start, end) = (orientation(other.from, other.to, @from), orientation(other.from, other.to, @to))
  if min(start, end) < 0.0 < max(start, end) { start / (start - end) } else { none }
}

// Whether each line has the other's ends clearly on opposite sides of it.
pub fn Line.crosses(self, other: Line, resolution: F64) -> Bool {
  @separates(other, resolution) and other.separates(self, resolution)
}

fn Line.separates(self, other: Line, resolution: F64) -> Bool {
  (first, second) = (@offset_of(other.from), @offset_of(other.to))
  min(first, second) < -resolution and max(first, second) > resolution
}

// Returns the weights that make a point from a counterclockwise triangle's corners, or none if it's
// more than `resolution` outside.
pub fn corner_weights(corners: [Point; 3], point: Point, resolution: F64) -> [F64; 3]? {
  [a, b, c] = corners
  sides = [Line { from: b, to: c }, Line { from: c, to: a }, Line { from: a, to: b }]
  whole = signed_area(a, b, c)
  weights = [
    signed_area(b, c, point) / whole,
    signed_area(c, a, point) / whole,
    signed_area(a, b, point) / whole,
  ]
  is_inside = weights.all(weight => weight >= 0.0)
  if is_inside or sides.any(side => side.distance_to(point) <= resolution) { weights } else { none }
}

// A rectangle that's square to the axes.
pub data Bounds { low: Point, high: Point }

pub fn Bounds.of(points: [Point]) -> Bounds {
  var bounds = Bounds { low: points[0], high: points[0] }
  for point in points { bounds = bounds.joined(Bounds { low: point, high: point }) }
  bounds
}

pub fn Line.bounds(self) -> Bounds { Bounds { low: @from.min(@to), high: @from.max(@to) } }

pub fn Bounds.joined(self, other: Bounds) -> Bounds {
  Bounds { low: @low.min(other.low), high: @high.max(other.high) }
}

pub fn Bounds.diagonal(self) -> Point { @high - @low }
pub fn Bounds.nearest(self, point: Point) -> Point { point.max(@low).min(@high) }
