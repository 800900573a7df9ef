// A solution's mesh has to be accepted when it's given back. That's most at risk where the coarse
// mesh is only just accepted.

import random
import trifem { Material, Mesh, NamedEdge, Options, OutOfRange, Problem }

import ../fixtures/samples { across, blocks, plain, posed, random_problem, turned }
import ../fixtures/sketches { at, zones_with }
import ../src/mesh

// A heated plate, whose named edges are all held at 0.
fn heated(take plate: Mesh) -> Problem {
  posed(plate, [("cold", :fixed(0.0))], Material { conductivity: 1.0, source: 1.0 })
}

fn with_cold(take plate: Mesh, sides: List<[Int; 2]>) -> Mesh {
  plate.edges.append(sides.map(ends => NamedEdge { ends, name: "cold" }))
  plate
}

fn cold_blocks(gap: F64, low: F64, high: F64) -> Mesh {
  with_cold(blocks(1.0 + gap, low, high), [[0, 3], [5, 6]])
}

fn expect_given_back(plate: Mesh, options: Options) {
  solution = trifem.solve(heated(plate), options)
  expect trifem.solve(heated(solution.mesh), Options { max_rounds: 1 }) succeeds
}

test "a named slit that's barely wide enough for its survey coordinates stays open" {
  slit = with_cold(cold_blocks(1e-7, 0.0, 1.0), [[1, 2], [4, 7]])
  expect_given_back(turned(slit, 0.1, at(7e6, 0.0)), Options { max_triangles: 400 })
}

test "a sliver that's barely thick enough is judged alike from each of its corners" {
  slivers = [[0, 1, 2], [1, 2, 0], [2, 0, 1]].map(corners => {
    sliver = plain([(0.0, 0.0), (1.0, 0.0), (0.3, 1.174e-14)], [corners])
    turned(with_cold(sliver, [[0, 1], [1, 2]]), 0.6)
  })

  for sliver in slivers {
    expect is_accepted(sliver) == is_accepted(slivers[0])
    if is_accepted(sliver) { expect_given_back(sliver, Options { max_rounds: 1 }) }
  }
}

type Shape = named_slit | unnamed_gap | short_gap | notch | corner_by_side | sliver | strip

// Each shape is refused if it's too narrow. `low` is from 0.1 to 0.5, and `high` from 0.6 to 1.4.
fn drawn(shape: Shape, width: F64, low: F64, high: F64) -> Mesh {
  match shape {
    :named_slit => with_cold(cold_blocks(width, low, high), [[1, 2], [4, 7]])
    :unnamed_gap => cold_blocks(width, low, high)
    :short_gap => cold_blocks(width, low / 2.0, low)
    :notch => {
      places = [(0.0, 0.0), (0.0, 1.0), (width, high), (-1.0, 0.0), (1.0, 0.0), (0.0, -1.0)]
      with_cold(plain(places, [[0, 1, 3], [0, 3, 5], [0, 5, 4], [0, 4, 2]]), [[1, 3]])
    }
    :corner_by_side => {
      places = [(0.0, 0.0), (0.0, 1.0), (-1.0, 0.5), (width, low), (1.0, 0.0), (1.0, 1.0)]
      with_cold(plain(places, [[0, 1, 2], [3, 4, 5]]), [[0, 2], [4, 5]])
    }
    :sliver =>
      with_cold(plain([(0.0, 0.0), (1.0, 0.0), (low, width)], [[0, 1, 2]]), [[0, 1], [1, 2]])
    :strip => {
      places = [(0.0, 0.0), (1.0, 0.0), (1.0, width), (0.0, width)]
      with_cold(plain(places, [[0, 1, 2], [0, 2, 3]]), [[0, 1]])
    }
  }
}

fn is_accepted(plate: Mesh) -> Bool {
  mesh.check(plate) catch _ { return false }
  true
}

type Doublings = Int where 0 <= it <= 36
type ManyRounds = Int where 1 <= it <= 10

test "the narrowest plate that's accepted refines to one that's accepted too" (
  seed: u32,
  shape: Shape,
  distance: Doublings,
  rounds: ManyRounds,
) {
  var rng = random.new(seed)
  (low, high, angle) = (0.1 + 0.4 * rng.float(), 0.6 + 0.8 * rng.float(), 7.0 * rng.float())
  offset = at(1.0.ldexp(distance) - 1.0, 0.0)
  var refused = 0.0, accepted = 0.01
  for _ in 0..52 {
    width = (refused + accepted) / 2.0
    plate = turned(drawn(shape, width, low, high), angle, offset)
    if is_accepted(plate) { accepted = width } else { refused = width }
  }

  narrowest = turned(drawn(shape, accepted, low, high), angle, offset)
  expect_given_back(narrowest, Options { tolerance: 0.0, max_rounds: rounds })
}

test "a gap that's just wide enough is refined as far as a named one" (
  seed: u32,
  distance: Doublings,
) {
  var rng = random.new(seed)
  width = 0.001 * (1.0 + 1.0.ldexp(distance - 40))
  open = turned(drawn(:notch, width, 0.1, 1.0), 7.0 * rng.float(), at(1.0.ldexp(distance), 0.0))
  var named = heated(open)
  named.mesh.edges.append([1, 2].map(top => NamedEdge { ends: [0, top], name: "face" }))
  named.conditions["face"] = :insulated

  options = Options { max_triangles: 150 }
  (found, expected) = (trifem.solve(heated(open), options), trifem.solve(named, options))
  expect found.stop == expected.stop and found.mesh.triangles == expected.mesh.triangles
}

test "a solution with a thin wedge that's only just solved is solved again" {
  (y, gap, longest_side) = each(
    (2.871289479041742, 9.344520535232985e-9, 0.5075750457020359),
    (1.873241032772519, 3.328840774616586e-8, 0.9167306441156641),
    (2.86792267699195, 1.1735546936751241e-9, 0.65087171086749),
  )

  problem = across(
    zones_with([(0.0, 0.0), (y / 3.0 + gap, y), (2.0, 6.0)]),
    a: Material { conductivity: 2.0 },
    b: Material { conductivity: 0.5, longest_side },
  )

  // Rounding decides whether these are solved at all, but it has to decide alike both times.
  solution = trifem.solve(problem) catch OutOfRange(_) { return }
  expect trifem.solve(Problem { ..problem, mesh: solution.mesh }) succeeds
}

// If any rounding differed, a solve that was only just accepted could be refused the second time.
test "a solution's mesh gives the very same numbers when it's given back" (
  seed: u32,
  rounds: ManyRounds,
) {
  problem = random_problem(seed)
  first = trifem.solve(problem, Options { tolerance: 0.0, max_rounds: rounds })
  again = trifem.solve(Problem { ..problem, mesh: first.mesh }, Options { max_rounds: 1 })
  expect again.values == first.values and again.fluxes == first.fluxes
  expect again.squared_errors == first.squared_errors and again.inflows == first.inflows
  expect again.history.last() == first.history.last()
}
