import ../fixtures/measures { area }
import ../fixtures/samples { framed, plain, posed, random_problem }
import ./mesh { NamedEdge }
import ./problem { Condition, Material, Problem }
import ./refinements { scattered }

fn inflow_of(problem: Problem, name: Str, rounds: Int = 3) -> F64 {
  physics = Physics(problem, Triangulation(problem.mesh))
  refined = scattered(problem.mesh, rounds)
  var total = 0.0
  for at, flow in inflows(refined, physics, field.solve(refined, physics)) {
    if problem.mesh.edges[refined.segments[at].origin].name == name { total += flow }
  }

  total
}

test "each kind of edge reports what enters through it" {
  left = each(Condition.fixed(13.0), Condition.inflow(1.5), Condition.exchange(0.5, 16.0))
  slab = framed(["aa", "aa"], left: left, right: :fixed(10.0))
  expect inflow_of(slab, "left").is_near(3.0, 1e-12)
  expect inflow_of(slab, "right").is_near(-3.0, 1e-12)
  expect inflow_of(slab, "top") == 0.0
}

test "fixed edges that meet each get their own flow" {
  clay = Material { conductivity: 1e-9 }
  var layers = framed(["b", "a"], left: :fixed(1.0), right: :fixed(0.0), b: clay)
  layers.mesh.edges[0].name = "clay face"
  layers.conditions["clay face"] = :fixed(1.0)
  expect inflow_of(layers, "left").is_near(1.0, 1e-12)
  expect inflow_of(layers, "clay face").is_near(1e-9, 1e-21)
}

// Every corner is fixed, so there's no flux, and each has a third of the source's 6 to divide.
test "fixed edges that meet divide a corner's surplus by their lengths" {
  var plate = plain([(0.0, 0.0), (4.0, 0.0), (0.0, 3.0)], [[0, 1, 2]])
  plate.edges = [
    NamedEdge { ends: [0, 2], name: "three" },
    NamedEdge { ends: [0, 1], name: "four" },
    NamedEdge { ends: [1, 2], name: "five" },
  ]

  cold = plate.edges.map(edge => (edge.name, Condition.fixed(0.0)))
  heated = posed(plate, cold, Material { conductivity: 1.0, source: 1.0 })
  expect inflow_of(heated, "three", rounds: 0).is_near(-2.0 * (3.0 / 7.0 + 3.0 / 8.0), 1e-14)
  expect inflow_of(heated, "four", rounds: 0).is_near(-2.0 * (4.0 / 7.0 + 4.0 / 9.0), 1e-14)
  expect inflow_of(heated, "five", rounds: 0).is_near(-2.0 * (5.0 / 8.0 + 5.0 / 9.0), 1e-14)
}

// The slab is 2 wide, and its true field doesn't change with height, so each unit of a face lets
// out 1. Eight triangles can only come near that, but they do so however short the rim is.
test "a short edge isn't given the flow of a long one that it meets" {
  heater = Material { conductivity: 1.0, source: 1.0 }
  var slab = framed(["aa", "aa"], left: :fixed(0.0), right: :fixed(0.0), a: heater)
  slab.mesh.edges[0].name = "rim"
  slab.conditions["rim"] = :fixed(0.0)
  rim = each(1.0, 0.1, 0.001)
  for edit point in slab.mesh.points {
    if point.y == 2.0 { point.y = 1.0 + rim }
  }

  expect inflow_of(slab, "rim", rounds: 0).is_near(-rim, 0.2 * rim)
  expect inflow_of(slab, "left", rounds: 0).is_near(-1.0, 0.2)
}

test "an electrode inside the plate feeds both of its sides" {
  var strip = framed(["aaa"], left: :fixed(0.0), right: :fixed(0.0))
  strip.mesh.edges.push(NamedEdge { ends: [1, 2], name: "electrode" })
  strip.conditions["electrode"] = each(Condition.fixed(2.0), Condition.inflow(3.0))
  expect inflow_of(strip, "electrode").is_near(3.0, 1e-12)
  expect inflow_of(strip, "left").is_near(-2.0, 1e-12)
}

test "the edges carry away what the sources produce" (seed: u32) {
  problem = random_problem(seed)
  points = problem.mesh.points
  var gains = problem.conditions.map((name, _) => inflow_of(problem, name, rounds: 1))
  for triangle in problem.mesh.triangles {
    [a, b, c] = triangle.corners
    gains.push(problem.materials[triangle.material].source * area(points[a], points[b], points[c]))
  }

  expect math.sum(gains).abs() <= 1e-12 * math.sum_of(gains, gain => gain.abs())
}

test "flows that rounding has swamped are refused" {
  stack = framed(["ba"], left: :fixed(0.7), right: :fixed(0.1), b: Material { conductivity: 1e60 })
  expect inflow_of(stack, "left", rounds: 6) fails OutOfRange {}
}

test "a millionth of the whole flow may go missing, and no more" {
  expect is_balanced([1.0, -0.25, -0.75 + each(-1.9e-6, 0.0, 1.9e-6)])
  expect not is_balanced([1.0, -0.25, -0.75 + each(-2.1e-6, 2.1e-6, F64.infinity(), F64.nan())])
}
