import ./mesh { NamedEdge }
import ./problem { Condition, Material, Problem }
import ./samples { area, framed, random_problem, scattered }

fn inflow_of(problem: Problem, name: Str, rounds: Int = 3) -> F64 {
  physics = Physics(problem, Triangulation(problem.mesh))
  refined = scattered(problem.mesh, rounds)
  var total = 0.0
  for at, flow in inflows(refined, physics, field.solve(refined, physics)) {
    if problem.mesh.edges[refined.segments[at].origin].name == name { total += flow }
  }

  total
}

test "each kind of edge reports what enters through it" {
  left = each(Condition.fixed(13.0), Condition.inflow(1.5), Condition.exchange(0.5, 16.0))
  slab = framed(["aa", "aa"], left: left, right: :fixed(10.0))
  expect inflow_of(slab, "left").is_near(3.0, 1e-12)
  expect inflow_of(slab, "right").is_near(-3.0, 1e-12)
  expect inflow_of(slab, "top") == 0.0
}

test "fixed edges that meet each get their own flow" {
  clay = Material { conductivity: 1e-9 }
  var layers = framed(["b", "a"], left: :fixed(1.0), right: :fixed(0.0), b: clay)
  layers.mesh.edges[0].name = "clay face"
  layers.conditions["clay face"] = :fixed(1.0)
  expect inflow_of(layers, "left").is_near(1.0, 1e-12)
  expect inflow_of(layers, "clay face").is_near(1e-9, 1e-21)
}

test "an electrode inside the plate feeds both of its sides" {
  var strip = framed(["aaa"], left: :fixed(0.0), right: :fixed(0.0))
  strip.mesh.edges.push(NamedEdge { ends: [1, 2], name: "electrode" })
  strip.conditions["electrode"] = each(Condition.fixed(2.0), Condition.inflow(3.0))
  expect inflow_of(strip, "electrode").is_near(3.0, 1e-12)
  expect inflow_of(strip, "left").is_near(-2.0, 1e-12)
}

test "the edges carry away what the sources produce" (seed: u32) {
  posed = random_problem(seed)
  points = posed.mesh.points
  var gains = posed.conditions.map((name, _) => inflow_of(posed, name, rounds: 1))
  for triangle in posed.mesh.triangles {
    [a, b, c] = triangle.corners
    gains.push(posed.materials[triangle.material].source * area(points[a], points[b], points[c]))
  }

  expect math.sum(gains).abs() <= 1e-12 * math.sum_of(gains, gain => gain.abs())
}

test "flows that rounding has swamped are refused" {
  stack = framed(["ba"], left: :fixed(0.7), right: :fixed(0.1), b: Material { conductivity: 1e60 })
  expect inflow_of(stack, "left", rounds: 6) fails OutOfRange {}
}
