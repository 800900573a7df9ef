// Drawings in which a shape's corner is rounded onto another's side.

import trifem { Drawing, Material, Options, Problem }

import ../src/sketches { area_of, box, line, polygon }

// The corner of "b" is on the slanted side of "a" if `x` is a third of `y`.
fn zones(x: F64, y: F64) -> Drawing {
  Drawing {
    shapes: [
      box("c", -2.0, 0.0, 4.0, 6.0),
      polygon("a", [(0.0, 0.0), (4.0, 0.0), (4.0, 6.0), (2.0, 6.0)]),
      polygon("b", [(0.0, 0.0), (4.0, 0.0), (4.0, y), (x, y)]),
    ],
    lines: [line("left", [(-2.0, 0.0), (-2.0, 6.0)]), line("right", [(4.0, 0.0), (4.0, 6.0)])],
  }
}

fn across(drawing: Drawing, a: Material, b: Material) -> Problem {
  Problem {
    mesh: trifem.make_mesh(drawing),
    materials: Map.of_pairs([("a", a), ("b", b), ("c", Material { conductivity: 1.0 })]),
    conditions: Map.of_pairs([("left", :fixed(1.0)), ("right", :fixed(0.0))]),
  }
}

test "a rounded corner gives the flow that the exact one does" {
  set_time_limit(120s)

  x = each(
    5.0 / 3.0,
    1.666666,
    1.666667,
    1.6666667,
    1.66666667,
    1.6666666667,
    1.666666666667,
    1.66666666666,
  )

  (a, b) = (Material { conductivity: 0.1 }, Material { conductivity: 10.0 })
  solution = trifem.solve(across(zones(x, 5.0), a, b))
  expect solution.stop == :tolerance_met and solution.mesh.triangles.size < 40_000
  expect solution.inflows["left"].is_near(1.856, 0.0005)
}

test "its solution's mesh can be given back" {
  set_time_limit(120s)

  (a, b) = (Material { conductivity: 0.5, longest_side: 0.2 }, Material { conductivity: 2.0 })
  problem = across(zones(0.6666667, 2.0), a, b)
  solution = trifem.solve(problem)
  again = trifem.solve(Problem { ..problem, mesh: solution.mesh })
  expect solution.stop == :tolerance_met and solution.inflows["left"].is_near(0.997, 0.0005)
  expect again.stop == :tolerance_met and again.inflows["left"].is_near(0.997, 0.0005)
  expect again.history.size == 1
}

test "a dam's rounded facing lets in as much water as an exact one" {
  set_time_limit(120s)

  drawing = Drawing {
    shapes: [
      polygon("earth", [(0.0, 0.0), (9.0, 0.0), (7.0, 6.0), (2.0, 6.0)]),
      polygon("clay", [(0.0, 0.0), (3.0, 0.0), (3.0, 5.0), (1.666667, 5.0)]),
    ],
    lines: [line("water", [(0.0, 0.0), (1.666667, 5.0)]), line("drain", [(5.0, 1.0), (7.0, 1.0)])],
  }

  problem = Problem {
    mesh: trifem.make_mesh(drawing),
    materials: Map.of_pairs([
      ("earth", Material { conductivity: 1.0 }),
      ("clay", Material { conductivity: 0.1 }),
    ]),
    conditions: Map.of_pairs([("water", :fixed(5.0)), ("drain", :fixed(1.0))]),
  }

  solution = trifem.solve(problem, Options { max_triangles: 20_000 })
  expect solution.inflows["water"].is_near(1.243, 0.01243)
}

test "a wider wedge, an even layer and a thin shape are kept" {
  expect area_of(trifem.make_mesh(zones(1.6667, 5.0)), "a").is_near(2.16675, 1e-12)

  (thin, area) = each(
    (box("b", 0.5, 0.0000005, 0.501, 0.5), 0.0004999995),
    (polygon("b", [(0.0, 0.0), (1.0, 0.0), (1.0, 0.0000005)]), 2.5e-7),
  )

  mesh = trifem.make_mesh(Drawing { shapes: [box("a", 0.0, 0.0, 1.0, 1.0), thin] })
  expect area_of(mesh, "b").is_near(area, 1e-15) and area_of(mesh, "a").is_near(1.0 - area, 1e-13)
}
