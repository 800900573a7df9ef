// A drawing as callers give it, and the checks that look at one shape or line at a time.

import ./geometry { Line, Point }
import ./line_tree { LineTree }
import ./mesh { Mesh, MeshError }

// A later shape covers the earlier ones.
pub data Drawing { shapes: List<Shape>, lines: List<NamedLine> = [] }

// A polygon, whose corners may be given in either direction.
pub data Shape { corners: List<Point>, fill: Fill }

pub type Fill = material(Text) | hole

// A path along the outline or inside the plate. Many lines may share a name.
pub data NamedLine { name: Text, path: List<Point> }

// Each number is a position in the drawing's list of shapes or lines.
pub type DrawingError =
  | shape_out_of_range(Int)
  | line_out_of_range(Int)
  | no_plate
  | too_few_corners(Int)
  | flat_shape(Int)
  | crossed_shape(Int)
  | covered_shape(Int)
  | empty_line(Int)
  | stray_line(Int)
  // The two are the same if a line runs back over itself.
  | shared_stretch(first: Int, second: Int)
  | pinch(Point)
  // This is a place on a face of the gap that no line names.
  | hairline_gap(Point)
  // This is a corner that's rounded onto another shape's side, and can't be moved there.
  | unclosed_needle(Point)
  // `finest` is where the drawing needs its smallest triangles.
  | too_many_triangles(limit: Int, finest: Point)
  | too_fine(Point)

pub DrawingError is Shown {
  fn text(self) -> Text {
    match self {
      :shape_out_of_range(at) => "shape {at} has a corner that isn't finite and within 1e150 of 0"
      :line_out_of_range(at) => "line {at} has a point that isn't finite and within 1e150 of 0"
      :no_plate => "the drawing leaves no plate"
      :too_few_corners(at) => "shape {at} has under three corners"
      :flat_shape(at) => "shape {at} has no area"
      :crossed_shape(at) => "shape {at} crosses or touches itself"
      :covered_shape(at) => "shape {at} is wholly covered by later ones"
      :empty_line(at) => "line {at} has no length"
      :stray_line(at) => "line {at} leaves the plate"
      :shared_stretch(first, second) if first == second =>
        "line {first} shares a stretch with itself"
      :shared_stretch(first, second) => "lines {first} and {second} share a stretch"
      :pinch(place) => "parts of the plate touch at just {pair(place)}"
      :hairline_gap(place) => {
        "there's a hairline gap at {pair(place)}: close it, or name both faces if a slit is meant"
      }
      :unclosed_needle(place) => {
        "the corner at {pair(place)} just misses a side, and leaves a needle that can't be closed"
      }
      :too_many_triangles(limit, finest) => {
        "the drawing needs over {limit} triangles, and is finest at {pair(finest)}"
      }
      :too_fine(place) => "the detail at {pair(place)} is too fine for its coordinates"
    }
  }
}

fn pair(place: Point) -> Text { "({place.x}, {place.y})" }

// A mesh that's made from a drawing only has a fault where rounding has spoiled some detail, or
// where lines stop just short of the end of a very narrow gap.
pub fn blame(fault: MeshError, made: Mesh) -> DrawingError {
  match fault {
    :repeated_point(at) | :hanging_point(at) | :pinched_point(at) => :too_fine(made.points[at])
    :flat_triangle(at) | :overlapping_triangle(at) => {
      :too_fine(made.points[made.triangles[at].corners[0]])
    }
    :hairline_gap(first, _) => {
      :hairline_gap(geometry.midpoint(made.points[first[0]], made.points[first[1]]))
    }
    :no_triangles
        | :point_out_of_range(_)
        | :unused_point(_)
        | :unknown_corner(_)
        | :unknown_edge(_)
        | :repeated_edge(_) => {
      panic("a made mesh can't have that fault")
    }
  }
}

// Lengths under this count as 0. A hole may reach far beyond the plate, so holes have no say.
pub fn resolution_of(drawing: Drawing) -> F64 {
  geometry.resolution(
    drawing.shapes.filter(shape => shape.fill != :hole).flat_map(shape => shape.corners)
  )
}

pub fn check(drawing: Drawing) fails DrawingError {
  for at, shape in drawing.shapes {
    if not shape.corners.all(geometry.is_in_range) { fail :shape_out_of_range(at) }
  }

  for at, line in drawing.lines {
    if not line.path.all(geometry.is_in_range) { fail :line_out_of_range(at) }
  }

  resolution = resolution_of(drawing)
  for at, shape in drawing.shapes {
    if sides_of(shape, 0.0).size < 3 { fail :too_few_corners(at) }
    if is_flat(shape, resolution) { fail :flat_shape(at) }
    if touches_itself(sides_of(shape, resolution), resolution) { fail :crossed_shape(at) }
  }
}

// A corner that repeats the one before it, to within the resolution, is left out.
pub fn sides_of(shape: Shape, resolution: F64) -> List<Line> {
  var kept = List<Point>()
  for corner in shape.corners {
    if kept.last() is some(last) and (corner - last).length() <= resolution { continue }
    kept.push(corner)
  }

  while kept.size > 1 and (kept[0] - kept[kept.size - 1]).length() <= resolution { _ = kept.pop() }
  List.filled_by(kept.size, at => Line { from: kept[at], to: kept[(at + 1) % kept.size] })
}

pub fn is_flat(shape: Shape, resolution: F64) -> Bool {
  sides = sides_of(shape, resolution)
  if sides.size < 3 { return true }
  from = farthest_corner(sides, sides[0].from)
  span = Line { from, to: farthest_corner(sides, from) }
  sides.all(side => span.touches(side.from, resolution))
}

fn farthest_corner(sides: [Line], from: Point) -> Point {
  sides.max_by(side => (side.from - from).length())?.from else panic("a shape has sides")
}

fn touches_itself(sides: [Line], resolution: F64) -> Bool {
  tree = LineTree(sides)
  for at, side in sides {
    for other in tree.near(side, resolution) {
      if other == at { continue }
      is_next = other == (at + 1) % sides.size
      if not is_next and side.touches(sides[other].from, resolution) { return true }
      if side.crossing(sides[other]) is not none { return true }
    }
  }

  false
}
