// Water seeps under a dam, through a layer of sand that lies on silt. The field is the head of
// water, in meters. Give a path to also get a picture of the refined mesh, as SVG.
//
//         reservoir      dam       river
//     0 ----------- 1 = 2   3 = 4 ----------- 5
//     |                  \ /                  |   sand, with a cutoff wall down to 6
//     |                   6                   |
//     7 ----------------- 8 ----------------- 9
//     |                                       |   silt
//    10 ---------------- 11 ---------------- 12

import io
import trifem { Material, Mesh, NamedEdge, Options, Point, Problem, Triangle }

import ./picture

fn ground() -> Mesh {
  places = [
    (-30.0, 0.0),
    (-8.0, 0.0),
    (-0.3, 0.0),
    (0.3, 0.0),
    (8.0, 0.0),
    (30.0, 0.0),
    (0.0, -6.0),
    (-30.0, -10.0),
    (0.0, -10.0),
    (30.0, -10.0),
    (-30.0, -22.0),
    (0.0, -22.0),
    (30.0, -22.0),
  ]

  sand = [[0, 7, 1], [1, 7, 8], [1, 8, 6], [1, 6, 2], [3, 6, 4], [4, 6, 8], [4, 8, 9], [4, 9, 5]]
  silt = [[7, 10, 8], [8, 10, 11], [8, 11, 12], [8, 12, 9]]
  Mesh {
    points: places.map(((x, y)) => Point { x, y }),
    triangles: sand.map(corners => Triangle { corners, material: "sand" })
      + silt.map(corners => Triangle { corners, material: "silt" }),
    edges: [
      NamedEdge { ends: [0, 1], name: "reservoir" },
      NamedEdge { ends: [4, 5], name: "river" },
    ],
  }
}

fn main() {
  problem = Problem {
    mesh: ground(),
    materials: Map.of_pairs([
      ("sand", Material { conductivity: 8.0 }),  // These are in meters a day.
      ("silt", Material { conductivity: 0.5 }),
    ]),
    conditions: Map.of_pairs([("reservoir", :fixed(12.0)), ("river", :fixed(2.0))]),
  }

  solution = trifem.solve(problem, Options { tolerance: 0.08 })
  Console.print("triangles   error")
  for round in solution.history {
    percent = (100.0 * round.relative_error).to_fixed(1)
    Console.print("{round.triangle_count.with_commas().pad_start(9)} {percent.pad_start(6)}%")
  }

  head = solution.value_at(Point { x: 4.0, y: 0.0 }) else panic("that point is under the dam")
  Console.print("stopped: {solution.stop.name}")
  Console.print("seepage: {solution.inflows["reservoir"].to_fixed(1)} m3 a day, per meter of dam")
  Console.print("head behind the wall: {head.to_fixed(2)} m")

  if Env.args() is [path] { io.save("{path}", picture.svg(solution).text()) }
}
