// A mesh that's crowded along some line mustn't take much longer to solve than a like one that
// isn't.

import trifem { Condition, Drawing, Material, NamedLine, Point, Problem, Shape, Solution }

data Wrong { name: Text, reason: Text }

fn points(places: [(F64, F64)], angle: F64 = 0.0) -> List<Point> {
  places.map(((x, y)) => Point { x, y }.rotate(Point { x: angle.cos(), y: angle.sin() }))
}

fn posed(drawing: Drawing, conductivity: F64, high: F64, low: F64) -> Problem {
  conditions: List<(Text, Condition)> = [("in", :fixed(high)), ("out", :fixed(low))]
  Problem {
    mesh: trifem.make_mesh(drawing),
    materials: Map.of_pairs([
      ("a", Material { conductivity: 1.0 }),
      ("b", Material { conductivity }),
    ]),
    conditions: Map.of_pairs(conditions),
  }
}

// The corner of its facing would be on its slope if `x` were 5/3.
fn dam(x: F64) -> Problem {
  drawing = Drawing {
    shapes: [
      Shape {
        corners: points([(0.0, 0.0), (9.0, 0.0), (7.0, 6.0), (2.0, 6.0)]),
        fill: :material("a"),
      },
      Shape {
        corners: points([(0.0, 0.0), (3.0, 0.0), (3.0, 5.0), (x, 5.0)]),
        fill: :material("b"),
      },
    ],
    lines: [
      NamedLine { name: "in", path: points([(0.0, 0.0), (x, 5.0)]) },
      NamedLine { name: "out", path: points([(5.0, 1.0), (7.0, 1.0)]) },
    ],
  }

  posed(drawing, 0.1, 5.0, 1.0)
}

fn crossing_films(angle: F64) -> Problem {
  boxes = [
    ("a", -1.0, -1.0, 1.0, 1.0),
    ("b", -0.9, 0.3, 0.9, 0.3001),
    ("b", 0.2, -0.9, 0.2001, 0.9),
  ]
  drawing = Drawing {
    shapes: boxes.map(((name, left, low, right, high)) => Shape {
      corners: points([(left, low), (right, low), (right, high), (left, high)], angle),
      fill: :material(name),
    }),
    lines: [
      NamedLine { name: "in", path: points([(-1.0, -1.0), (-1.0, 1.0)], angle) },
      NamedLine { name: "out", path: points([(1.0, -1.0), (1.0, 1.0)], angle) },
    ],
  }

  posed(drawing, 1000.0, 1.0, 0.0)
}

fn timed(name: Str, problem: Problem) -> (Solution, Duration) {
  start = Clock.monotonic()
  solution = trifem.solve(problem)
  took = Clock.monotonic() - start
  Console.print(
    "{name}: {solution.mesh.triangles.size} triangles, {solution.history.size} rounds, {took}"
  )
  _ = Stdout.flush()
  (solution, took)
}

fn check_dams() {
  (_, usual) = timed("dam at 1.7", dam(1.7))
  for x in [1.67, 1.667] {
    (_, took) = timed("dam at {x}", dam(x))
    if took > usual * 4 {
      fail Wrong { name: "dam at {x}", reason: "it took {took}, not {usual}" }
    }
  }

  flow = timed("dam at 1.666667", dam(1.666667)).0.inflows["in"]
  if not flow.is_near(1.243, 0.01243) { fail Wrong { name: "dam", reason: "its flow is {flow}" } }
}

fn check_films() {
  times = [30.0, 0.0].map(degrees => {
    name = "films at {degrees} degrees"
    (solution, took) = timed(name, crossing_films(degrees.to_radians()))
    flow = solution.inflows["in"]
    if solution.stop != :tolerance_met or not flow.is_near(1.042, 0.0005) {
      fail Wrong { name, reason: "it gave {flow}, with {solution.stop.name}" }
    }

    took
  })

  if max(times[0], times[1]) > min(times[0], times[1]) * 3 {
    fail Wrong { name: "films", reason: "they took {times[0]} and {times[1]}" }
  }
}

fn main() {
  check_dams()
  check_films()
}
