// Drawings whose sides or lines meet at under 60 degrees.

import math { tau }
import random
import trifem { Drawing, Mesh, NamedLine, Point }

import ../fixtures/measures { area_of, is_well_shaped, least_angle, length_of }
import ../fixtures/samples { across }
import ../fixtures/sketches { at, box, line, placed, polygon, toward }

fn thin_corners(mesh: Mesh) -> List<Point> {
  mesh.triangles
    .filter(triangle => least_angle(mesh, triangle) < 20.0)
    .flat_map(triangle => triangle.corners.map(corner => mesh.points[corner]))
}

test "a wedge is thin only near its tip, in survey coordinates too" {
  tip = each(at(0.0, 0.0), at(500_000.0, 5_000_000.0))
  wedge = Drawing { shapes: [polygon("a", [(0.0, 0.0), (100.0, 0.0), (100.0, 1.0)])] }
  mesh = trifem.make_mesh(placed(wedge, 0.0, tip))
  expect area_of(mesh, "a").is_near(50.0, 1e-6) and mesh.triangles.size < 200
  expect thin_corners(mesh).all(point => (point - tip).length() < 35.0)
}

test "a notch in the outline, or a corner of 60 degrees, is no reason for a thin triangle" {
  shapes = [
    polygon("a", [(0.0, 0.0), (8.0, 0.0), (4.0, 48.0.sqrt())]),
    polygon("", [(4.0, 3.0), (3.99, each(-1.0, 1.0)), (4.01, 1.0)]),
  ]

  expect is_well_shaped(trifem.make_mesh(Drawing { shapes }))
}

test "any fan of lines is meshed, and is thin only near its hub" (seed: u32) {
  var rng = random.new(seed), angle = tau * rng.float(), lines = List<NamedLine>()
  for _ in 0..2 + rng.below(5) {
    angle += 0.01 * 100.0.pow(rng.float())
    end = toward(angle).scale(0.1 + 0.9 * rng.float())
    lines.push(NamedLine { name: "spoke", path: [at(0.0, 0.0), end] })
  }

  mesh = trifem.make_mesh(Drawing { shapes: [box("a", -2.0, -2.0, 2.0, 2.0)], lines }, 5000)
  expect thin_corners(mesh).all(point => point.length() < 0.7)
}

test "three lines may cross at shallow angles, at a point that each path has" {
  lines = [("x", 32.3, 32.9), ("y", 32.9, 32.3), ("z", 32.2, 33.0)].map(((name, start, end)) => {
    line(name, [(10.0, start), (50.0, 32.6), (90.0, end)])
  })

  mesh = trifem.make_mesh(Drawing { shapes: [box("a", 0.0, 0.0, 100.0, 40.0)], lines })
  for (name, length) in [("x", 80.00225), ("y", 80.00225), ("z", 80.004)] {
    expect length_of(mesh, name).is_near(length, 5e-6)
  }
}

// "a" would have no area if `x` were 5/3. As it's a little more, that's a sliver between the
// others.
fn with_sliver(x: F64) -> Drawing {
  Drawing {
    shapes: [
      polygon("c", [(-2.0, 0.0), (0.0, 0.0), (2.0, 6.0), (-2.0, 6.0)]),
      polygon("a", [(0.0, 0.0), (x, 5.0), (2.0, 6.0)]),
      polygon("b", [(0.0, 0.0), (4.0, 0.0), (4.0, 6.0), (2.0, 6.0), (x, 5.0)]),
    ],
    lines: [line("left", [(-2.0, 0.0), (-2.0, 6.0)]), line("right", [(4.0, 0.0), (4.0, 6.0)])],
  }
}

test "a shape that is itself a thin wedge is kept, even where a line crosses it" {
  x = each(1.667, 1.666667, 1.666666667)
  var drawing = with_sliver(x)
  if each(false, true) { drawing.lines.push(line("wire", [(-1.0, 1.0), (3.0, 2.7)])) }
  mesh = trifem.make_mesh(placed(drawing, each(0.0, 1.0)), 1000)
  expect area_of(mesh, "a").is_near(3.0 * (x - 5.0 / 3.0), 1e-13)

  // Only the wedge's triangles are thin, and none has a very wide angle.
  for triangle in mesh.triangles {
    expect triangle.material == "a" or least_angle(mesh, triangle) >= 20.0
    corners = triangle.corners.map(corner => mesh.points[corner])
    for first in 0..3 {
      (one, other) =
        (corners[(first + 1) % 3] - corners[first], corners[(first + 2) % 3] - corners[first])
      expect one.dot(other) > -0.77 * one.length() * other.length()
    }
  }
}

test "the field runs through a thin wedge unharmed" {
  expect trifem.solve(across(with_sliver(1.666667))).inflows["left"].is_near(1.0, 1e-6)
}
