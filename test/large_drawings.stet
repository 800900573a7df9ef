// Meshes or refuses drawings of a real size, and prints how long each took.

import math { tau }
import trifem { Drawing, Mesh, Point, Shape }

import ../fixtures/measures { area_of, is_well_shaped }
import ../fixtures/sketches { at, box, crossed_bars, fill_named, line, toward, trimmed_square }
import ./timing { Wrong, check_near, check_time, timed }

// What has this long takes under a second, but the machine may be busy.
const patience = 10s

fn regular(material: Str, center: Point, radius: F64, count: Size, start: F64 = 0.0) -> Shape {
  angles = List.filled_by(count, corner => start + tau * F64(corner) / F64(count))
  corners = angles.map(angle => center + toward(angle).scale(radius))
  Shape { corners, fill: fill_named(material) }
}

// A square with a hole in each of its unit squares.
fn perforated(width: Size, low: Point) -> Drawing {
  holes = List.filled_by(width * width, hole => {
    regular("", low + at(F64(hole / width) + 0.5, F64(hole % width) + 0.5), 0.3, 32)
  })

  Drawing { shapes: [box("a", low.x, low.y, low.x + F64(width), low.y + F64(width))] + holes }
}

fn crossed_lines(count: Size) -> Drawing {
  size = F64(count)
  var drawing = Drawing { shapes: [box("a", 0.0, 0.0, size, size)] }
  for step in 0..count {
    drawing.lines.push(line("x", [(F64(step), 0.0), (F64(step), size)]))
    drawing.lines.push(line("y", [(0.0, F64(step)), (size, F64(step))]))
  }

  drawing
}

// Returns none if it's refused for needing too many triangles.
fn mesh_of(drawing: Drawing) -> Mesh? {
  trifem.make_mesh(drawing) catch :too_many_triangles(_, _) { none }
}

fn timed_mesh(name: Str, drawing: Drawing, limit: Duration) -> Mesh? {
  (mesh, took) = timed(
    name,
    () => mesh_of(drawing),
    found => {
      found.map(made => "{made.triangles.size} triangles") else "refused"
    },
  )

  check_time(name, took, limit)
  mesh
}

fn expect_meshed(name: Str, drawing: Drawing, area: F64, limit: Duration = patience) {
  mesh = timed_mesh(name, drawing, limit) else fail Wrong { name, reason: "it was refused" }
  if not is_well_shaped(mesh) {
    fail Wrong { name, reason: "it has an angle under 20 degrees" }
  }

  check_near(name, area_of(mesh, "a"), area, 0.0005)
}

fn expect_refused(name: Str, drawing: Drawing) {
  if timed_mesh(name, drawing, patience) is not none {
    fail Wrong { name, reason: "it was meshed" }
  }
}

fn main() {
  origin = Point.zero()
  expect_meshed("100 holes", perforated(10, origin), 71.907)
  expect_meshed("100 holes, far away", perforated(10, at(500_000.0, 5_000_000.0)), 71.907)
  expect_meshed("1,600 holes", perforated(40, origin), 1150.5119, 60s)
  expect_meshed("disc", Drawing { shapes: [regular("a", origin, 1.0, 50_000)] }, 3.1416, 60s)

  // These cross 160,000 times, but only their tips show.
  squares = List.filled_by(200, turn => regular("a", origin, 1.0, 4, tau * F64(turn) / 800.0))
  expect_meshed("turned squares", Drawing { shapes: squares }, 3.1293, 60s)

  // These cross millions of times over the square, and almost none of that shows.
  expect_meshed("3,000 large holes", trimmed_square(3000, 0.0, 1000.0), 2.0106, 20s)

  expect_refused("foil", Drawing { shapes: [box("a", 0.0, 0.0, 1.0, 1e-9)] })
  expect_refused("crossed bars", crossed_bars(2000))
  expect_refused("crossed lines", crossed_lines(2000))
}
