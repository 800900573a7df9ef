// A hole may reach so far that the plate's resolution is too fine for its coordinates. So only the
// part that's near the materials is used to make the mesh.

import math

import ./arrangement
import ./drawing { Shape }
import ./geometry { Bounds, Line, Point }
import ./shape_sides

// Holes are kept this share of the materials' size beyond them, so that no new side is near one.
const margin_share = 1.0 / 64.0

// Long sides that should cross at one point miss it by the rounding of their far ends. If that's
// near the resolution it can tangle them, and one that's this many times coarser joins them.
pub const coarsening = 1024.0

// Returns the same shapes, with each hole cut back to a box around the materials. What's left of
// one may have no corners, or run back along itself on that box.
pub fn trimmed(shapes: [Shape], resolution: F64) -> List<Shape> {
  bounds = Bounds.of(shapes.filter(shape => shape.fill != :hole).flat_map(shape => shape.corners))
  width = margin_share * bounds.diagonal().max_abs_component() + 4.0 * resolution
  (low, high) = (bounds.low.map(limit => limit - width), bounds.high.map(limit => limit + width))
  shapes.map(shape => {
    if shape.fill != :hole { return shape }

    // Each quarter turn is exact, and brings another side of the box to the right.
    var corners = shape.corners
    for limit in [high.x, -low.y, -low.x, high.y] {
      corners = left_of(limit, corners).map(corner => corner.perpendicular())
    }

    Shape { corners, fill: :hole }
  })
}

// Returns the part of a polygon whose x is no more than the limit.
fn left_of(limit: F64, corners: [Point]) -> List<Point> {
  var kept = List<Point>()
  for at, from in corners {
    to = corners[(at + 1) % corners.size]
    if from.x <= limit { kept.push(from) }
    if min(from.x, to.x) < limit < max(from.x, to.x) {
      // A plain sum would be only as accurate as the far ends are.
      y = math.exact_dot([from.y, -from.y, -to.y, to.y], [to.x, limit, from.x, limit])
        / (to.x - from.x)
      kept.push(Line { from, to }.bounds().nearest(Point { x: limit, y }))
    }
  }

  kept
}

// Returns one of these holes that later shapes cover wholly, beyond the plate too. That doesn't
// change the mesh, so it gives up if the shapes cross too often, or are too tangled, to tell.
pub fn find_covered(holes: [Int], shapes: [Shape], resolution: F64) -> Int? {
  first = try holes.min()
  later = shapes[first..]
  for length in [resolution, geometry.resolution(later.flat_map(shape => shape.corners))] {
    sides = shape_sides.all(later, length)
    plan = shape_sides.cut(sides, length, arrangement.quick_limits) catch _ { continue }
    hidden = Set.of(shape_sides.hidden(shape_sides.painted(plan), later.size))
    return holes.first_where(
      at => hidden.has(at - first) and not drawing.is_flat(shapes[at], length)
    )
  }

  none
}
