// Once one material is a near perfect insulator beside the other, making it poorer still changes no
// value. So any change that's seen comes from rounding, which has to be refused.

import random
import trifem { Material, Options, OutOfRange, Problem }

import ../fixtures/samples { framed }

// A bar of "a" carries a current along the top, above pieces of it that are scattered in "b".
fn scattered_pieces(seed: u32) -> Problem {
  var rng = random.new(seed), rows: List<Text> = ["aaaaaa", "bbbbbb"]
  for _ in 0..3 {
    rows.push(List.filled_by(6, _ => if rng.chance(0.3) { "a" } else { "b" }).join(""))
  }

  var problem = framed(
    rows.map(row => row[..]),
    left: :fixed(0.7),
    right: :fixed(0.1),
    b: Material { conductivity: 1e-12 },
  )

  for edit point in problem.mesh.points { point.x += 0.3 * rng.float() }
  problem.mesh = trifem.solve(problem, Options { tolerance: 0.0, share: 1, max_rounds: 3 }).mesh
  problem
}

type Tenfolds = Int where 13 <= it <= 60

fn expect_same_values(seed: u32, contrast: Tenfolds) {
  var problem = scattered_pieces(seed)
  expected = trifem.solve(problem, Options { max_rounds: 1 })
  problem.materials["b"].conductivity = 10.0.powi(-contrast)
  found = trifem.solve(problem, Options { max_rounds: 1 }) catch OutOfRange(_) {
    expect contrast > 26  // That's about copper against quartz.
    return
  }

  for at, value in expected.values { expect found.values[at].is_near(value, 1e-5) }
}

test "a greater contrast gives the same values, or a refusal" (seed: u32, contrast: Tenfolds) {
  expect_same_values(seed, contrast)
}

test "a contrast whose corrections stall at a wrong level gives the same values, or a refusal" {
  expect_same_values(256, 31)
}
