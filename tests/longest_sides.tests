// Problems whose materials have a longest side, and whose meshes, flows or refusals are known.

import trifem { Drawing, Material, Mesh, Options, Point, Problem }

import ../fixtures/measures { longest_side_of }
import ../fixtures/samples { framed, heated_roof, reason_against }
import ../fixtures/sketches { box, line, polygon }

fn limited(longest_side: F64?, conductivity: F64 = 1.0) -> Material {
  Material { conductivity, longest_side }
}

// A row of unit squares, with a drop of 1 from left to right.
fn squares(row: Str, a: F64?, b: F64? = none) -> Problem {
  framed([row], left: :fixed(1.0), right: :fixed(0.0), a: limited(a), b: limited(b))
}

fn count_of(mesh: Mesh, material: Str) -> Int {
  mesh.triangles.count(triangle => triangle.material == material)
}

test "a longest side has to be a finite number over 0, unless its material is spare" {
  length = each(0.0, -1.0, F64.infinity(), F64.nan())
  expect trifem.solve(squares("a", length)) fails :invalid_material("a")
  expect trifem.solve(squares("a", none, b: length)) == trifem.solve(squares("a", none))
}

test "a square is bisected until no side is too long, and that isn't a round" {
  (length, count) = each((1.5, 2), (1.0, 4), (0.5, 16), (0.49, 32))
  solution = trifem.solve(squares("a", length), each(Options {}, Options { max_rounds: 1 }))
  expect solution.stop == :tolerance_met and solution.mesh.triangles.size == count
  expect solution.history.map(round => (round.triangle_count, round.marked_count)) == [(count, 0)]
  expect solution.inflows["left"].is_near(1.0, 1e-12)
}

test "a side that's only too long by rounding is left whole" {
  var problem = squares("a", 0.3)
  for edit point in problem.mesh.points {
    point = Point { x: [0.1, 0.4][Int(point.x > 0.0)], y: [0.1, 0.4][Int(point.y > 0.0)] }
  }

  solution = trifem.solve(problem)
  expect solution.stop == :tolerance_met and solution.history.size == 1
  expect solution.mesh.triangles.size == 4
}

test "a side that's too long by more than rounding is split, even far from the origin" {
  (length, distance) = each((0.5 - 1e-14, 0.0), (0.5 - 1e-7, 5e6), (0.49, 1e12))
  var problem = squares("a", length)
  for edit point in problem.mesh.points { point.x += distance }
  expect trifem.solve(problem).mesh.triangles.size == 32
}

test "a material with no longest side is only split where its neighbor needs that" {
  (problem, count) = each((squares("ab", 0.5), 5), (squares("ab", 0.5, 0.5), 16))
  solution = trifem.solve(problem)
  expect solution.stop == :tolerance_met and solution.history.size == 1
  expect count_of(solution.mesh, "a") == 16 and count_of(solution.mesh, "b") == count
  expect solution.inflows["left"].is_near(0.5, 1e-12)
}

test "longest sides may use the budget to its last triangle, and are refused beyond that" {
  expect trifem.solve(squares("a", 0.5), Options { max_triangles: 16 }).mesh.triangles.size == 16
  expect trifem.solve(squares("a", 0.5), Options { max_triangles: 15 }) fails :side_over_budget(
    "a",
    15,
  )
}

test "a mesh that's over the budget is solved only if no side is too long" {
  options = Options { max_triangles: 1 }
  expect trifem.solve(squares("a", 1.5), options).mesh.triangles.size == 2
  expect trifem.solve(squares("a", 1.0), options) fails :side_over_budget("a", 1)
}

test "of two materials of one area, a refusal names the one with the shorter longest side" {
  (options, tiny) = (Options { max_triangles: 100 }, each(1e-3, 1e-300))
  expect trifem.solve(squares("ab", 0.1, tiny), options) fails :side_over_budget("b", 100)
  expect trifem.solve(squares("ab", tiny, 0.1), options) fails :side_over_budget("a", 100)
}

test "the shorter longest side is blamed even if neither's squares can be counted in a float" {
  options = Options { max_triangles: 100 }
  expect trifem.solve(squares("ab", 1e-200, 1e-300), options) fails :side_over_budget("b", 100)
  expect trifem.solve(squares("ab", 1e-300, 1e-200), options) fails :side_over_budget("a", 100)
}

fn tied_wall(wall_side: F64, tie_side: F64) -> Problem {
  drawing = Drawing {
    shapes: [box("wall", 0.0, 0.0, 10.0, 0.1), box("tie", 1.0, 0.02, 1.06, 0.08)],
    lines: [line("bottom", [(0.0, 0.0), (10.0, 0.0)]), line("top", [(0.0, 0.1), (10.0, 0.1)])],
  }

  Problem {
    mesh: trifem.make_mesh(drawing),
    materials: Map.of_pairs([("wall", limited(wall_side)), ("tie", limited(tie_side, 50.0))]),
    conditions: Map.of_pairs([("bottom", :fixed(1.0)), ("top", :fixed(0.0))]),
  }
}

test "a refusal for the budget blames the wall, unless its tie is the costlier" {
  set_time_limit(120s)

  expect trifem.solve(tied_wall(0.005, 0.001)) fails :side_over_budget("wall", 200_000)
  expect trifem.solve(tied_wall(0.05, 0.0001)) fails :side_over_budget("tie", 200_000)
}

test "the wall and its tie are solved with longer sides" {
  set_time_limit(120s)

  solution = trifem.solve(tied_wall(0.01, 0.001))
  expect solution.stop == :tolerance_met and solution.inflows["bottom"].is_near(101.2, 0.05)
}

test "a longest side that the coordinates can't hold is refused" {
  var problem = squares("a", each(0.01, 5e-324))
  for edit point in problem.mesh.points { point.x += 1e13 }
  expect trifem.solve(problem) fails :side_too_fine("a")
}

// "a" has the most squares of its longest side, and "b" is the most times too long.
fn uneven_row(distance: F64) -> Problem {
  var problem = squares("aaaaaaaaab", 0.002, 0.001)
  for edit point in problem.mesh.points { point.x += distance }
  problem
}

test "the budget is blamed on the most squares, and the coordinates on the most times too long" {
  set_time_limit(120s)

  expect trifem.solve(uneven_row(0.0)) fails :side_over_budget("a", 200_000)
  expect trifem.solve(uneven_row(1e13)) fails :side_too_fine("b")
}

test "a problem's other faults come before its longest sides" {
  var problem = uneven_row(each(0.0, 1e13))
  problem.conditions["lid"] = :fixed(0.0)
  expect trifem.solve(problem) fails :unused_condition("lid")
}

test "each refusal for a longest side can be shown" {
  options = Options { max_triangles: 20 }
  expect reason_against(squares("a", 0.0), options)
    == "material 'a' needs finite values, with its conductivity and any longest side over 0"

  var problem = squares("a", 0.1)
  expect reason_against(problem, options)
    == "the longest side of material 'a' can't be met within the budget of 20 triangles"

  for edit point in problem.mesh.points { point.x += 4e13 }
  expect reason_against(problem, options)
    == "the longest side of material 'a' needs a mesh that's too fine for its coordinates"
}

// Two separate elbows, of which the one of clay carries a millionth of the energy.
fn elbows(clay_side: F64?) -> Problem {
  var drawing = Drawing { shapes: [], lines: [] }
  for (name, left) in [("sand", 0.0), ("clay", 3.0)] {
    corners = [(0.0, 0.0), (2.0, 0.0), (2.0, 1.0), (1.0, 1.0), (1.0, 2.0), (0.0, 2.0)]
    drawing.shapes.push(polygon(name, corners.map(((x, y)) => (left + x, y))))
    drawing.lines.push(line("{name} in", [(left, 2.0), (left + 1.0, 2.0)]))
    drawing.lines.push(line("{name} out", [(left + 2.0, 0.0), (left + 2.0, 1.0)]))
  }

  Problem {
    mesh: trifem.make_mesh(drawing),
    materials: Map.of_pairs([("sand", limited(none)), ("clay", limited(clay_side, 0.000001))]),
    conditions: Map.of_pairs([
      ("sand in", :fixed(1.0)),
      ("sand out", :fixed(0.0)),
      ("clay in", :fixed(1.0)),
      ("clay out", :fixed(0.0)),
    ]),
  }
}

test "a longest side mends the flow through a part that carries little of the energy" {
  set_time_limit(120s)

  (problem, leak) = each((elbows(none), 4.04e-7), (elbows(0.05), 3.91e-7))
  solution = trifem.solve(problem)
  expect solution.stop == :tolerance_met and solution.mesh.triangles.size < 40_000
  expect solution.inflows["clay in"].is_near(leak, 0.005e-7)
  expect solution.inflows["sand in"].is_near(0.391, 0.0005)
}

test "the roof of ISO 10211, case 2, with fine insulation" {
  set_time_limit(120s)

  var problem = heated_roof()
  problem.materials["insulation"].longest_side = 0.003
  solution = trifem.solve(problem)
  expect longest_side_of(solution.mesh, "insulation") <= 0.003
  expect solution.stop == :tolerance_met and solution.mesh.triangles.size < 60_000
  expect solution.inflows["bottom"].is_near(9.49, 0.005)
}
