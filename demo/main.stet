// Water seeps under a dam, through a layer of sand that lies on silt. The field is the head of
// water, in meters. Give a path to also get a picture of the refined mesh, as SVG.
//
//        reservoir       dam        river
//     +============-----.   .-----============+
//     |                  \ /                  |   sand, with a cutoff wall 6 m deep
//     |                   '                   |
//     +---------------------------------------+
//     |                                       |   silt
//     +---------------------------------------+

import io
import trifem { Drawing, Material, NamedLine, Options, Point, Problem, Shape }

import ./picture

fn points(places: [(F64, F64)]) -> List<Point> { places.map(((x, y)) => Point { x, y }) }

fn layer(material: Str, depth: F64) -> Shape {
  corners = points([(-30.0, 0.0), (-30.0, -depth), (30.0, -depth), (30.0, 0.0)])
  Shape { corners, fill: :material(material) }
}

// The sand covers the top of the silt, and the wall is cut out of it.
fn ground() -> Drawing {
  wall = Shape { corners: points([(-0.3, 0.0), (0.0, -6.0), (0.3, 0.0)]), fill: :hole }
  Drawing {
    shapes: [layer("silt", 22.0), layer("sand", 10.0), wall],
    lines: [
      NamedLine { name: "reservoir", path: points([(-30.0, 0.0), (-8.0, 0.0)]) },
      NamedLine { name: "river", path: points([(8.0, 0.0), (30.0, 0.0)]) },
    ],
  }
}

fn main() {
  problem = Problem {
    mesh: trifem.make_mesh(ground()),
    materials: Map.of_pairs([
      ("sand", Material { conductivity: 8.0 }),  // These are in meters a day.
      ("silt", Material { conductivity: 0.5 }),
    ]),
    conditions: Map.of_pairs([("reservoir", :fixed(12.0)), ("river", :fixed(2.0))]),
  }

  solution = trifem.solve(problem, Options { tolerance: 0.08 })
  Console.print("triangles   error")
  for round in solution.history {
    percent = (100.0 * round.relative_error).to_fixed(1)
    Console.print("{round.triangle_count.with_commas().pad_start(9)} {percent.pad_start(6)}%")
  }

  head = solution.value_at(Point { x: 4.0, y: 0.0 }) else panic("that point is under the dam")
  Console.print("stopped: {solution.stop.name}")
  Console.print("seepage: {solution.inflows["reservoir"].to_fixed(1)} m3 a day, per meter of dam")
  Console.print("head behind the wall: {head.to_fixed(2)} m")

  if Env.args() is [path] { io.save("{path}", picture.svg(solution).text()) }
}
