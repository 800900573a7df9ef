// Drawings, and parts of them, that several modules' tests use.

import ./drawing { Drawing, Fill, NamedLine, Shape }
import ./geometry { Point }
import ./mesh { Mesh, Triangle }

pub fn at(x: F64, y: F64) -> Point { Point { x, y } }

// A material with no name is a hole.
pub fn fill_named(material: Str) -> Fill {
  if material.is_empty() { :hole } else { :material(material) }
}

pub fn polygon(material: Str, places: [(F64, F64)]) -> Shape {
  Shape { corners: places.map(((x, y)) => at(x, y)), fill: fill_named(material) }
}

pub fn box(material: Str, left: F64, bottom: F64, right: F64, top: F64) -> Shape {
  polygon(material, [(left, bottom), (right, bottom), (right, top), (left, top)])
}

pub fn line(name: Str, places: [(F64, F64)]) -> NamedLine {
  NamedLine { name, path: places.map(((x, y)) => at(x, y)) }
}

// ISO 10211, case 2.
pub fn roof() -> Drawing {
  Drawing {
    shapes: [
      box("insulation", 0.0, 0.0, 0.5, 0.0475),
      box("concrete", 0.0, 0.0415, 0.5, 0.0475),
      box("wood", 0.0, 0.0365, 0.015, 0.0415),
      polygon("aluminum", [
        (0.0, 0.0),
        (0.5, 0.0),
        (0.5, 0.0015),
        (0.0015, 0.0015),
        (0.0015, 0.035),
        (0.015, 0.035),
        (0.015, 0.0365),
        (0.0, 0.0365),
      ]),
    ],
    lines: [line("bottom", [(0.0, 0.0), (0.5, 0.0)]), line("top", [(0.0, 0.0475), (0.5, 0.0475)])],
  }
}

// Turns a drawing about the origin, and then moves it.
pub fn placed(take drawing: Drawing, angle: F64, offset: Point) -> Drawing {
  turn = at(angle.cos(), angle.sin())
  for edit shape in drawing.shapes {
    shape.corners = shape.corners.map(point => point.rotate(turn) + offset)
  }

  for edit named in drawing.lines {
    named.path = named.path.map(point => point.rotate(turn) + offset)
  }

  drawing
}

// In degrees.
pub fn least_angle(plate: Mesh, triangle: Triangle) -> F64 {
  corners = triangle.corners.map(corner => plate.points[corner])
  var least = 180.0
  for first in 0..3 {
    (one, other) =
      (corners[(first + 1) % 3] - corners[first], corners[(first + 2) % 3] - corners[first])
    least = min(least, one.cross(other).abs().atan2(one.dot(other)).to_degrees())
  }

  least
}

pub fn is_well_shaped(plate: Mesh) -> Bool {
  plate.triangles.all(triangle => least_angle(plate, triangle) >= 20.0)
}

pub fn area_of(plate: Mesh, material: Str) -> F64 {
  var total = 0.0
  for triangle in plate.triangles {
    [a, b, c] = triangle.corners
    (one, other) = (plate.points[b] - plate.points[a], plate.points[c] - plate.points[a])
    if triangle.material == material { total += one.cross(other).abs() / 2.0 }
  }

  total
}

pub fn length_of(plate: Mesh, name: Str) -> F64 {
  var total = 0.0
  for edge in plate.edges {
    if edge.name == name {
      total += (plate.points[edge.ends[0]] - plate.points[edge.ends[1]]).length()
    }
  }

  total
}
