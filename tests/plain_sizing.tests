// Works out the mesh that longest sides should give, one cut at a time and from the coordinates
// alone. It shares no code with the package, so keep it that way.

import random
import trifem { Mesh, Options, Point, Problem }

import ../fixtures/samples { RoundCount, framed, random_sized_problem, turned }
import ../src/refinements { expect_refinement }

// A triangle that's next to be cut across from its first corner.
data Piece { corners: [Point; 3], material: Text }

fn Piece.sides(self) -> [(Point, Point); 3] {
  [a, b, c] = @corners
  [(b, c), (c, a), (a, b)]
}

fn Piece.is_too_long(self, problem: Problem) -> Bool {
  allowed = problem.materials[@material].longest_side else return false
  @sides().any(((from, to)) => (to - from).length() > allowed)
}

fn pieces_of(mesh: Mesh) -> List<Piece> {
  mesh.triangles.map(triangle => {
    [a, b, c] = triangle.corners
    Piece { corners: [mesh.points[a], mesh.points[b], mesh.points[c]], material: triangle.material }
  })
}

fn Piece.facing_longest_side(self) -> Piece {
  [a, b, c] = @corners
  corners = [[a, b, c], [b, c, a], [c, a, b]].max_by(turn => (turn[2] - turn[1]).length())
    else panic("there are three turns")
  Piece { ..self, corners }
}

fn plain_pieces(problem: Problem) -> List<Piece> {
  var pieces = pieces_of(problem.mesh).map(piece => piece.facing_longest_side())
  var middles = List<Point>()
  loop {
    at = pieces.find_where(piece => {
      piece.is_too_long(problem)
        or piece.sides().any(((from, to)) => middles.has((from + to).scale(0.5)))
    }) else return pieces

    Piece { corners, material } = pieces.swap_remove(at)
    [apex, one, other] = corners
    middle = (one + other).scale(0.5)
    middles.push_unique(middle)
    for end in [one, other] {
      pieces.push(Piece { corners: [middle, apex, end], material })
    }
  }
}

// The same, whatever the order of the pieces and their corners.
fn in_order(pieces: [Piece]) -> List<(List<(F64, F64)>, Text)> {
  pieces
    .map(piece => (piece.corners.map(corner => (corner.x, corner.y)).sorted(), piece.material))
    .sorted()
}

test "the first mesh has just the cuts that the longest sides need, and needs that budget" (
  seed: u32,
) {
  problem = random_sized_problem(seed)
  expected = plain_pieces(problem)
  solution = trifem.solve(problem, Options { max_triangles: expected.size, max_rounds: 1 })
  expect in_order(pieces_of(solution.mesh)) == in_order(expected)
  expect_refinement(problem.mesh, solution.mesh)

  if expected.size > problem.mesh.triangles.size {
    expect trifem.solve(problem, Options {
      max_triangles: expected.size - 1,
    }) fails :side_over_budget(_, _)
  }
}

test "no round has a side that's too long" (seed: u32, rounds: RoundCount) {
  problem = random_sized_problem(seed)
  solution = trifem.solve(problem, Options { tolerance: 0.0, max_rounds: rounds })
  expect solution.stop == :round_budget and solution.history.size == rounds
  expect not pieces_of(solution.mesh).any(piece => piece.is_too_long(problem))
}

type Doublings = Int where 0 <= it <= 30
type Halvings = Int where 0 <= it <= 3

test "sides of just the longest length are left whole, wherever the square is" (
  seed: u32,
  distance: Doublings,
  halvings: Halvings,
) {
  var rng = random.new(seed), problem = framed(["a"], left: :fixed(1.0), right: :fixed(0.0))
  (width, angle) = (0.1 + rng.float(), 7.0 * rng.float())
  offset = Point { x: rng.normal(), y: rng.normal() }.scale(1.0.ldexp(distance) - 1.0)
  problem.mesh = turned(problem.mesh, angle, offset, scale: width)
  problem.materials["a"].longest_side = width.ldexp(-halvings)
  expect trifem.solve(problem, Options { max_rounds: 1 }).mesh.triangles.size == 4 << (2 * halvings)
}

type Exponent = Int where -400 <= it <= 400

test "of the materials that are too coarse, the budget is blamed on the one with the most squares" (
  seed: u32,
  exponent: Exponent,
) {
  var rng = random.new(seed)
  (unit, counts) = (1.0.ldexp(exponent), [1 + rng.below(30), 1 + rng.below(3)])
  var problem = framed(["a".repeat(counts[0]) + "b".repeat(counts[1])], left: :fixed(1.0))
  for edit point in problem.mesh.points { point = point.scale(unit) }

  // A unit square's diagonal is too long for a side under the root of 2.
  sides = [0.01.pow(rng.float()) * 4.0, 0.01.pow(rng.float())]
  problem.materials["a"].longest_side = sides[0] * unit
  problem.materials["b"].longest_side = sides[1] * unit
  squares = [0, 1].map(at => F64(counts[at]) / (sides[at] * sides[at]))
  expected = if sides[0] < 2.0.sqrt() and squares[0] > squares[1] { "a" } else { "b" }

  budget = problem.mesh.triangles.size + rng.below(2)
  expect trifem.solve(problem, Options { max_triangles: budget }) fails :side_over_budget(
    expected, budget,
  )
}
