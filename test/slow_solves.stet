// A mesh that's crowded along some line mustn't take much longer to solve than a like one that
// isn't.

import trifem { Drawing, Material, Problem }

import ../fixtures/samples { across, seepage }
import ../fixtures/sketches { box, faced_dam, line, placed }
import ./timing { Wrong, check_near, check_time, timed_solve }

fn crossing_films(angle: F64) -> Problem {
  drawing = Drawing {
    shapes: [
      box("a", -1.0, -1.0, 1.0, 1.0),
      box("b", -0.9, 0.3, 0.9, 0.3001),
      box("b", 0.2, -0.9, 0.2001, 0.9),
    ],
    lines: [line("left", [(-1.0, -1.0), (-1.0, 1.0)]), line("right", [(1.0, -1.0), (1.0, 1.0)])],
  }

  across(placed(drawing, angle), b: Material { conductivity: 1000.0 })
}

fn check_dams() {
  (_, usual) = timed_solve("dam at 1.7", seepage(faced_dam(1.7)))
  for x in [1.67, 1.667] {
    name = "dam at {x}"
    check_time(name, timed_solve(name, seepage(faced_dam(x))).1, usual * 4)
  }

  (solution, _) = timed_solve("dam at 1.666667", seepage(faced_dam(1.666667)))
  check_near("dam at 1.666667", solution.inflows["water"], 1.243, 0.01243)
}

fn check_films() {
  times = [30.0, 0.0].map(degrees => {
    name = "films at {degrees} degrees"
    (solution, took) = timed_solve(name, crossing_films(degrees.to_radians()))
    if solution.stop != :tolerance_met {
      fail Wrong { name, reason: "it stopped with {solution.stop.name}" }
    }

    check_near(name, solution.inflows["left"], 1.042, 0.0005)
    took
  })

  check_time("the slower films", max(times[0], times[1]), min(times[0], times[1]) * 3)
}

fn main() {
  check_dams()
  check_films()
}
