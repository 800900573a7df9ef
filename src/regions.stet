// What shows of a drawing's shapes, as the boundary of each material. Nothing after this knows
// which shape a spot came from.

import ./delaunay { Side }
import ./geometry { Line, Point }
import ./shape_stack { ShapeStack }

// A straight stretch of the boundary of the material at this position in `Regions.materials`.
// Between two materials, each has its own.
pub data Boundary { line: Line, material: Int }

// `corners` has the places where the boundaries turn or meet, and the shapes' uncovered corners
// that lie along them.
pub data Regions { materials: List<Text>, boundaries: List<Boundary>, corners: List<Point> }

pub fn Regions.new(stack: ShapeStack) -> Regions {
  points = stack.plan.vertices.points
  var boundaries = List<Boundary>(), corners = Set<Int>(), passed = Set<Int>()
  for stretch in stack.plan.stretches(stack.material_edges()) {
    (start, end) = (stretch[0], stretch[stretch.size - 1])
    (first, line) = (Side(start, stretch[1]), Line { from: points[start], to: points[end] })
    for side in [first, first.twin()] {
      if stack.material_beside(side) is some(material) {
        boundaries.push(Boundary { line, material })
      }
    }

    corners.extend([start, end])
    passed.extend(stretch[1..stretch.size - 1])
  }

  corners.extend(stack.uncovered_corners(passed))
  Regions { materials: stack.names, boundaries, corners: corners.map(vertex => points[vertex]) }
}
