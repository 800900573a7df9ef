// Meshes or refuses drawings of a real size, and prints how long each took.

import math { tau }
import trifem { Drawing, Fill, Mesh, NamedLine, Point, Shape }

data Wrong { name: Text, reason: Text }

// What has this long takes under a second, but the machine may be busy.
const patience = 10s

fn at(x: F64, y: F64) -> Point { Point { x, y } }

fn box(take fill: Fill, low: Point, size: Point) -> Shape {
  Shape { corners: [low, low + at(size.x, 0.0), low + size, low + at(0.0, size.y)], fill }
}

fn regular(take fill: Fill, center: Point, radius: F64, count: Size, start: F64 = 0.0) -> Shape {
  angles = List.filled_by(count, corner => start + tau * F64(corner) / F64(count))
  Shape { corners: angles.map(angle => center + at(angle.cos(), angle.sin()).scale(radius)), fill }
}

// A square with a hole in each of its unit squares.
fn perforated(width: Size, low: Point) -> Drawing {
  holes = List.filled_by(width * width, hole => {
    regular(:hole, low + at(F64(hole / width) + 0.5, F64(hole % width) + 0.5), 0.3, 32)
  })

  Drawing { shapes: [box(:material("a"), low, at(F64(width), F64(width)))] + holes }
}

// A square that's trimmed to a regular polygon, by a large hole for each side.
fn trimmed(count: Size) -> Drawing {
  hole = box(:hole, at(0.8, -1000.0), at(1000.0, 2000.0))
  holes = List.filled_by(count, step => {
    angle = tau * F64(step) / F64(count)
    Shape {
      ..hole,
      corners: hole.corners.map(corner => corner.rotate(at(angle.cos(), angle.sin()))),
    }
  })

  Drawing { shapes: [box(:material("a"), at(-1.0, -1.0), at(2.0, 2.0))] + holes }
}

fn crossed_bars(count: Size) -> Drawing {
  length = F64(2 * count)
  Drawing {
    shapes: List.filled_by(
      count,
      bar => box(:material("a"), at(F64(2 * bar), 0.0), at(1.0, length)),
    ) + List.filled_by(count, bar => box(:material("b"), at(0.0, F64(2 * bar)), at(length, 1.0))),
  }
}

fn crossed_lines(count: Size) -> Drawing {
  size = F64(count)
  var drawing = Drawing { shapes: [box(:material("a"), at(0.0, 0.0), at(size, size))] }
  for step in 0..count {
    drawing.lines.push(NamedLine { name: "x", path: [at(F64(step), 0.0), at(F64(step), size)] })
    drawing.lines.push(NamedLine { name: "y", path: [at(0.0, F64(step)), at(size, F64(step))] })
  }

  drawing
}

fn timed(name: Str, drawing: Drawing, limit: Duration) -> Mesh? {
  start = Clock.monotonic()
  mesh: Mesh? = trifem.make_mesh(drawing) catch :too_many_triangles(_, _) { none }
  took = Clock.monotonic() - start
  Console.print(
    "{name}: {mesh.map(made => "{made.triangles.size} triangles") else "refused"}, {took}"
  )
  if took > limit { fail Wrong { name, reason: "it took {took}" } }
  mesh
}

fn expect_meshed(name: Str, drawing: Drawing, area: F64, limit: Duration = patience) {
  mesh = timed(name, drawing, limit) else fail Wrong { name, reason: "it was refused" }
  var found = 0.0
  for triangle in mesh.triangles {
    corners = triangle.corners.map(corner => mesh.points[corner])
    found += (corners[1] - corners[0]).cross(corners[2] - corners[0]).abs() / 2.0
    for first in 0..3 {
      (one, other) =
        (corners[(first + 1) % 3] - corners[first], corners[(first + 2) % 3] - corners[first])
      angle = one.cross(other).abs().atan2(one.dot(other)).to_degrees()
      if angle < 20.0 { fail Wrong { name, reason: "it has an angle of {angle}" } }
    }
  }

  if not found.is_near(area, 0.0005) { fail Wrong { name, reason: "its area is {found}" } }
}

fn expect_refused(name: Str, drawing: Drawing) {
  if timed(name, drawing, patience) is not none { fail Wrong { name, reason: "it was meshed" } }
}

fn main() {
  origin = Point.zero()
  expect_meshed("100 holes", perforated(10, origin), 71.907)
  expect_meshed("100 holes, far away", perforated(10, at(500_000.0, 5_000_000.0)), 71.907)
  expect_meshed("1,600 holes", perforated(40, origin), 1150.5119, 60s)
  expect_meshed(
    "disc",
    Drawing { shapes: [regular(:material("a"), origin, 1.0, 50_000)] },
    3.1416,
    60s,
  )

  // These cross 160,000 times, but only their tips show.
  squares =
    List.filled_by(200, turn => regular(:material("a"), origin, 1.0, 4, tau * F64(turn) / 800.0))
  expect_meshed("turned squares", Drawing { shapes: squares }, 3.1293, 60s)

  // These cross millions of times over the square, and almost none of that shows.
  expect_meshed("3,000 large holes", trimmed(3000), 2.0106, 20s)

  expect_refused("foil", Drawing { shapes: [box(:material("a"), origin, at(1.0, 1e-9))] })
  expect_refused("crossed bars", crossed_bars(2000))
  expect_refused("crossed lines", crossed_lines(2000))
}
