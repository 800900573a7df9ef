// Drawings whose meshes, flows or refusals are known.

import trifem { Condition, Drawing, Material, Mesh, Options, Problem, Shape, Solution }

import ../fixtures/measures { area_of, is_well_shaped, length_of }
import ../fixtures/samples { heated_roof, posed, reason_against, seepage }
import ../fixtures/sketches { at, box, dam, line, polygon, refusal_of }

fn well_meshed(drawing: Drawing) -> Mesh {
  mesh = trifem.make_mesh(drawing)
  expect is_well_shaped(mesh)
  mesh
}

fn solved(
  mesh: Mesh,
  conditions: List<(Text, Condition)>,
  conductivities: List<(Text, F64)> = [("a", 1.0)],
  options: Options = Options {},
) -> Solution {
  materials = Map.of(conductivities, ((name, conductivity)) => (name, Material { conductivity }))
  solution =
    trifem.solve(Problem { mesh, materials, conditions: Map.of_pairs(conditions) }, options)
  expect solution.stop == :tolerance_met
  solution
}

// "a" runs from x = 0 to `end`, and "b" from 1 to 3.
fn wall(end: F64) -> Drawing {
  Drawing {
    shapes: [box("a", 0.0, 0.0, end, 1.0), box("b", 1.0, 0.0, 3.0, 1.0)],
    lines: [line("left", [(0.0, 0.0), (0.0, 1.0)]), line("right", [(3.0, 0.0), (3.0, 1.0)])],
  }
}

fn flow_through(drawing: Drawing) -> F64 {
  conditions: List<(Text, Condition)> = [("left", :fixed(1.0)), ("right", :fixed(0.0))]
  solved(well_meshed(drawing), conditions, [("a", 1.0), ("b", 4.0)]).inflows["left"]
}

test "the later of two shapes shows, whichever way their corners run" {
  var drawing = wall(2.0)
  for edit shape in drawing.shapes {
    if each(false, true) { shape.corners.reverse() }
  }

  expect flow_through(drawing).is_near(2.0 / 3.0, 1e-12)
  drawing.shapes.reverse()
  expect flow_through(drawing).is_near(4.0 / 9.0, 1e-12)
}

test "a side that's barely covered costs no triangles" {
  expect flow_through(wall(1.0000001)).is_near(2.0 / 3.0, 1e-12)
  expect trifem.make_mesh(wall(1.0000001)).triangles.size < 20
}

test "shapes cross and nest, and lines run across them and each other" {
  mesh = well_meshed(Drawing {
    shapes: [
      box("a", 0.0, 0.0, 4.0, 4.0),
      polygon("b", [(2.0, 2.0), (6.0, 1.0), (6.0, 3.0)]),
      box("", 1.0, 1.0, 3.0, 3.0),
      box("a", 1.5, 1.5, 2.5, 2.5),
    ],
    lines: [line("across", [(0.0, 3.5), (4.0, 3.5)]), line("up", [(3.5, 0.0), (3.5, 4.0)])],
  })

  expect area_of(mesh, "a").is_near(12.25, 1e-12) and area_of(mesh, "b").is_near(3.75, 1e-12)
  expect length_of(mesh, each("across", "up")).is_near(4.0, 1e-12)
}

test "the roof of ISO 10211, case 2" {
  set_time_limit(120s)

  problem = heated_roof()
  expect is_well_shaped(problem.mesh) and problem.mesh.triangles.size < 4000

  solution = trifem.solve(problem)
  expect solution.stop == :tolerance_met and solution.mesh.triangles.size < 60_000
  expect solution.inflows["bottom"].is_near(9.49, 0.005)
  expect solution.value_at(at(0.0, 0.0475)) is some(top) and top.is_near(7.1, 0.05)
  expect solution.value_at(at(0.0, 0.0)) is some(bottom) and bottom.is_near(16.8, 0.05)
}

fn fin() -> Drawing {
  Drawing {
    shapes: [box("a", 0.0, 0.0, 10_000.0, 1.0)],
    lines: [line("root", [(0.0, 0.0), (0.0, 1.0)]), line("top", [(0.0, 1.0), (10_000.0, 1.0)])],
  }
}

test "a long fin meets the tolerance" {
  solution = solved(well_meshed(fin()), [("root", :fixed(1.0)), ("top", :exchange(0.001, 0.0))])
  expect solution.inflows["root"].is_near(0.0316, 5e-5)
}

test "a drawing that needs too many triangles is refused" {
  expect refusal_of(fin(), 1000) is :too_many_triangles(1000, _)
}

test "a drawing's limit is used to the last triangle, and doesn't change the mesh" {
  drawing = Drawing {
    shapes: [box("a", 0.0, 0.0, 1.0, 1.0), box("b", 0.0, 0.0, 0.7, each(1.0, 0.01))],
  }

  mesh = trifem.make_mesh(drawing)
  expect trifem.make_mesh(drawing, mesh.triangles.size) == mesh
  expect refusal_of(drawing, mesh.triangles.size - 1) is :too_many_triangles(_, _)
}

test "a refusal for the limit gives the place where the drawing is finest" {
  shapes = [
    box("a", 0.0, 0.0, 9.0, 9.0),
    box("b", 1.0, 1.0, 2.0, 1.1),
    box("b", 5.0, 7.0, 6.0, 7.0001),
  ]
  expect refusal_of(Drawing { shapes }, each(1, 30, 1000)) is :too_many_triangles(_, finest)
    and 4.99 < finest.x < 6.01
    and finest.y.is_near(7.0, 0.01)
}

test "the finest place may be between a corner and a side, with no short side near it" {
  shapes = [
    box("a", 0.0, 0.0, 9.0, 9.0),
    box("b", 7.0, 7.0, 8.0, 7.0001),
    polygon("b", [(2.0, 1e-9), (3.0, 1.0), (1.0, 1.0)]),
  ]

  expect refusal_of(Drawing { shapes }, 1000) is :too_many_triangles(_, finest)
    and (finest - at(2.0, 0.0)).length() < 1e-8
}

test "detail that's too fine for its coordinates is refused, with its place" {
  far = 1e12
  shapes = [box("a", far, 0.0, far + 9.0, 9.0), box("b", far + 4.0, 4.0, far + 5.0, 4.015)]
  expect refusal_of(Drawing { shapes }) is :too_fine(place)
    and (place - at(far + 4.5, 4.0)).length() < 0.6
}

test "a line whose point is rounded either way lies on the dam's face" {
  problem = seepage(dam(each(1.666667, 1.666666)))
  mesh = problem.mesh
  expect is_well_shaped(mesh) and mesh.triangles.size < 100
  for edge in mesh.edges {
    beside = mesh.triangles.count(triangle => edge.ends.all(end => triangle.corners.has(end)))
    expect beside == if edge.name == "water" { 1 } else { 2 }
  }

  solution = trifem.solve(problem, Options { tolerance: 0.02 })
  expect solution.stop == :tolerance_met and solution.inflows["water"].is_near(3.77, 0.005)
}

fn reason_for(take shapes: List<Shape>) -> Text { "{refusal_of(Drawing { shapes })}" }

test "each refusal gives its own reason, in the drawing's terms" {
  expect "{refusal_of(dam(1.66))}" == "line 0 leaves the plate"
  expect reason_for([polygon("a", [(0.0, 0.0), (2.0, 2.0), (2.0, 0.0), (0.0, 1.0)])])
    == "shape 0 crosses or touches itself"
  expect reason_for([box("a", 1.0, 1.0, 2.0, 2.0), box("a", 0.0, 0.0, 3.0, 3.0)])
    == "shape 0 is wholly covered by later ones"
  expect reason_for([box("a", 0.0, 0.0, 1.0, 1.0), box("a", 1.0, 1.0, 2.0, 2.0)])
    == "parts of the plate touch at just (1, 1)"
  expect reason_for([box("", 0.0, 0.0, 1.0, 1.0)]) == "the drawing leaves no plate"

  lines = [line("x", [(0.0, 0.0), (2.0, 0.0)]), line("y", [(1.0, 0.0), (3.0, 0.0)])]
  expect "{refusal_of(Drawing { shapes: [box("a", 0.0, 0.0, 3.0, 3.0)], lines })}"
    == "lines 0 and 1 share a stretch"
}

test "a line that runs back over itself is said to share a stretch with itself" {
  lines = [line("x", [(1.0, 1.0), (2.0, 2.0), (1.5, 1.5)])]
  expect "{refusal_of(Drawing { shapes: [box("a", 0.0, 0.0, 3.0, 3.0)], lines })}"
    == "line 0 shares a stretch with itself"
}

test "an insulated line inside the plate is meshed, and refused when it's solved" {
  mesh = trifem.make_mesh(Drawing {
    shapes: [box("a", 0.0, 0.0, 3.0, 3.0)],
    lines: [line("left", [(0.0, 0.0), (0.0, 3.0)]), line("x", [(1.0, 1.0), (2.0, 2.0)])],
  })

  expect reason_against(posed(mesh, [("left", :fixed(0.0)), ("x", :insulated)]))
    == "edge 'x' is inside the plate, where only a gap can insulate"
}

test "shapes that just miss each other are refused for a hairline gap" {
  expect refusal_of(wall(0.9999999)) is :hairline_gap(place)
    and (place - at(1.0, 0.5)).length() < 1e-6
}

test "a sheet pile is meshed once its faces are named" {
  set_time_limit(120s)

  var drawing = Drawing {
    shapes: [box("a", -60.0, -10.0, 60.0, 0.0), box("", -0.0001, -5.0, 0.0001, 1.0)],
    lines: [line("up", [(-60.0, 0.0), (-0.0001, 0.0)]), line("down", [(0.0001, 0.0), (60.0, 0.0)])],
  }

  expect refusal_of(drawing) is :hairline_gap(_)
  drawing.lines.push(line("pile", [(-0.0001, 0.0), (-0.0001, -5.0), (0.0001, -5.0), (0.0001, 0.0)]))
  mesh = well_meshed(drawing)
  expect mesh.triangles.size < 1500

  conditions: List<(Text, Condition)> = [
    ("up", :fixed(1.0)),
    ("down", :fixed(0.0)),
    ("pile", :insulated),
  ]
  solution = solved(mesh, conditions, options: Options { tolerance: 0.02 })
  expect solution.inflows["up"].is_near(0.5, 0.0005)
}
