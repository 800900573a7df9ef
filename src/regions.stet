// What shows of a drawing's shapes, once the later ones have covered the earlier.

import ./arrangement { Stroke }
import ./delaunay { Side }
import ./geometry { Point }
import ./shape_stack { ShapeStack }
import ./straight

pub data Regions {
  materials: List<Text>,
  // The outline of each material, whose position in `materials` is the stroke's owner.
  sides: List<Stroke>,
  corners: List<Point>,
}

pub fn Regions.new(stack: ShapeStack) -> Regions {
  plan = stack.plan
  var sides = List<Stroke>(), corners = Set<Int>(), passed = Set<Int>()
  for stretch in straight.stretches(
    plan.vertices.points,
    stack.material_edges(),
    plan.vertices.resolution,
  ) {
    (first, whole) = (Side(stretch[0], stretch[1]), Side(stretch[0], stretch[stretch.size - 1]))
    for side in [first, first.twin()] {
      if stack.material_beside(side) is some(owner) {
        sides.push(Stroke { line: stack.plane.line(whole), owner })
      }
    }

    corners.extend([whole.from, whole.to])
    passed.extend(stretch[1..stretch.size - 1])
  }

  corners.extend(uncovered_corners(stack, passed))
  Regions {
    materials: stack.names,
    sides,
    corners: corners.map(vertex => plan.vertices.points[vertex]),
  }
}

// Returns those of the vertices that are a corner of a shape that shows there.
fn uncovered_corners(stack: ShapeStack, vertices: Set<Int>) -> List<Int> {
  var showing = Set<(Int, Int)>(), found = List<Int>()
  for _, face in stack.plane.faces {
    if vertices.has(face.apex) { showing.add((face.apex, face.layer)) }
  }

  for at, shape in stack.shapes {
    for corner in shape.corners {
      if stack.plan.vertices.find(corner) is some(vertex) and showing.has((vertex, at)) {
        found.push(vertex)
      }
    }
  }

  found
}
