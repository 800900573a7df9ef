// What shows of a drawing's shapes, once the later ones have covered the earlier.

import ./arrangement { Stroke }
import ./delaunay { Side }
import ./drawing { DrawingError, Shape }
import ./geometry { Bounds, Point }
import ./holes
import ./needles { Closed }
import ./shape_stack { ShapeStack }
import ./straight

// A coordinate may be rounded by this fraction of the plate's size.
const snap_ratio = 1e-6

pub data Regions {
  materials: List<Text>,
  // The outline of each material, whose position in `materials` is the stroke's owner.
  sides: List<Stroke>,
  corners: List<Point>,
  // How far a line's point or a needle's corner may move.
  snap_distance: F64,
  // The places that closing needles has moved sides to, and the corner of one that's still open.
  bends: List<Point>,
  open_needle: Point?,
}

// The shapes have been checked. It gives up if it's clear that they need over `max_triangles`.
pub fn Regions.new(shapes: [Shape], resolution: F64, max_triangles: Int) -> Regions
    fails DrawingError {
  drawn = checked_stack(shapes, resolution, max_triangles)
  snap_distance = snap_ratio * size_of(drawn)
  Closed { stack, bends, left_open } = needles.close(drawn, snap_distance, max_triangles)
  plan = stack.plan
  var sides = List<Stroke>(), corners = Set<Int>(), passed = Set<Int>()
  for stretch in straight.stretches(plan.vertices.points, stack.edges(), plan.vertices.resolution) {
    (first, whole) = (Side(stretch[0], stretch[1]), Side(stretch[0], stretch[stretch.size - 1]))
    for side in [first, first.twin()] {
      if stack.material_beside(side) is some(owner) {
        sides.push(Stroke { line: stack.plane.line(whole), owner })
      }
    }

    corners.extend([whole.from, whole.to])
    passed.extend(stretch[1..stretch.size - 1])
  }

  corners.extend(uncovered_corners(stack, passed))
  Regions {
    materials: stack.names,
    sides,
    corners: corners.map(vertex => plan.vertices.points[vertex]),
    snap_distance,
    bends,
    open_needle: left_open,
  }
}

// Returns the greater of the plate's width and height.
fn size_of(stack: ShapeStack) -> F64 {
  ends = stack.edges().flat_map(edge => edge.ends().map(end => stack.plan.vertices.points[end]))
  Bounds.of(ends).diagonal().max_abs_component()
}

// Fails unless there's a plate, and no shape is wholly covered.
fn checked_stack(drawn: [Shape], resolution: F64, max_triangles: Int) -> ShapeStack
    fails DrawingError {
  if drawn.all(shape => shape.fill == :hole) { fail :no_plate }

  shapes = holes.trimmed(drawn, resolution)
  stack = ShapeStack(shapes, resolution, max_triangles) catch :too_fine(place) {
    if shapes == drawn { fail :too_fine(place) }
    ShapeStack(shapes, holes.coarsening * resolution, max_triangles)
  }

  if stack.plane.faces.all((_, face) => shapes[face.layer].fill == :hole) { fail :no_plate }

  // A hole that was trimmed may show in the part that was cut off.
  hidden = stack.hidden()
  if hidden.first_where(at => shapes[at] == drawn[at]) is some(at) { fail :covered_shape(at) }
  if holes.find_covered(hidden, drawn, resolution) is some(at) { fail :covered_shape(at) }
  stack
}

// Returns those of the vertices that are a corner of a shape that shows there.
fn uncovered_corners(stack: ShapeStack, vertices: Set<Int>) -> List<Int> {
  var showing = Set<(Int, Int)>(), found = List<Int>()
  for _, face in stack.plane.faces {
    if vertices.has(face.apex) { showing.add((face.apex, face.layer)) }
  }

  for at, shape in stack.shapes {
    for corner in shape.corners {
      if stack.plan.vertices.find(corner) is some(vertex) and showing.has((vertex, at)) {
        found.push(vertex)
      }
    }
  }

  found
}
