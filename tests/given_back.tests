// A solution's mesh has to be accepted when it's given back, and to give the same answer. These
// tests begin with the answer. Then come the meshes that are only just accepted, the slits, and the
// longest sides.

import random
import trifem { Material, Mesh, NamedEdge, Options, OutOfRange, Point, Problem, Share }

import ../fixtures/measures { longest_side_of }
import ../fixtures/samples {
  RoundCount, across, blocks, framed, plain, posed, random_problem, random_sized_problem, turned,
}
import ../fixtures/sketches { at, zones, zones_with }
import ../src/geometry
import ../src/mesh

type ManyRounds = Int where 1 <= it <= 10

// If any rounding differed, a solve that was only just accepted could be refused the second time.
test "a solution's mesh gives the very same numbers when it's given back" (
  seed: u32,
  rounds: ManyRounds,
) {
  problem = random_problem(seed)
  first = trifem.solve(problem, Options { tolerance: 0.0, max_rounds: rounds })
  again = trifem.solve(Problem { ..problem, mesh: first.mesh }, Options { max_rounds: 1 })
  expect again.values == first.values and again.fluxes == first.fluxes
  expect again.squared_errors == first.squared_errors and again.inflows == first.inflows
  expect again.history.last() == first.history.last()
}

test "a solution whose needle was closed meets the tolerance at once when it's given back" {
  set_time_limit(120s)

  (a, b) = (Material { conductivity: 0.5, longest_side: 0.2 }, Material { conductivity: 2.0 })
  problem = across(zones(0.6666667, 2.0), a, b)
  solution = trifem.solve(problem)
  again = trifem.solve(Problem { ..problem, mesh: solution.mesh })
  expect solution.stop == :tolerance_met and solution.inflows["left"].is_near(0.997, 0.0005)
  expect again.stop == :tolerance_met and again.inflows["left"].is_near(0.997, 0.0005)
  expect again.history.size == 1
}

test "a solution with a thin wedge that's only just solved is solved again" {
  (y, gap, longest_side) = each(
    (2.871289479041742, 9.344520535232985e-9, 0.5075750457020359),
    (1.873241032772519, 3.328840774616586e-8, 0.9167306441156641),
    (2.86792267699195, 1.1735546936751241e-9, 0.65087171086749),
  )

  problem = across(
    zones_with([(0.0, 0.0), (y / 3.0 + gap, y), (2.0, 6.0)]),
    a: Material { conductivity: 2.0 },
    b: Material { conductivity: 0.5, longest_side },
  )

  // Rounding decides whether these are solved at all, but it has to decide alike both times.
  solution = trifem.solve(problem) catch OutOfRange(_) { return }
  expect trifem.solve(Problem { ..problem, mesh: solution.mesh }) succeeds
}

// A heated plate, whose named edges are all held at 0.
fn heated(take plate: Mesh) -> Problem {
  posed(plate, [("cold", :fixed(0.0))], Material { conductivity: 1.0, source: 1.0 })
}

fn with_cold(take plate: Mesh, sides: List<[Int; 2]>) -> Mesh {
  plate.edges.append(sides.map(ends => NamedEdge { ends, name: "cold" }))
  plate
}

fn cold_blocks(gap: F64, low: F64, high: F64) -> Mesh {
  with_cold(blocks(1.0 + gap, low, high), [[0, 3], [5, 6]])
}

fn expect_given_back(plate: Mesh, options: Options) {
  solution = trifem.solve(heated(plate), options)
  expect trifem.solve(heated(solution.mesh), Options { max_rounds: 1 }) succeeds
}

test "a named slit that's barely wide enough for its survey coordinates stays open" {
  slit = with_cold(cold_blocks(1e-7, 0.0, 1.0), [[1, 2], [4, 7]])
  expect_given_back(turned(slit, 0.1, at(7e6, 0.0)), Options { max_triangles: 400 })
}

test "a sliver that's barely thick enough is judged alike from each of its corners" {
  slivers = [[0, 1, 2], [1, 2, 0], [2, 0, 1]].map(corners => {
    sliver = plain([(0.0, 0.0), (1.0, 0.0), (0.3, 1.174e-14)], [corners])
    turned(with_cold(sliver, [[0, 1], [1, 2]]), 0.6)
  })

  for sliver in slivers {
    expect is_accepted(sliver) == is_accepted(slivers[0])
    if is_accepted(sliver) { expect_given_back(sliver, Options { max_rounds: 1 }) }
  }
}

type Shape = named_slit | unnamed_gap | short_gap | notch | corner_by_side | sliver | strip

// Each shape is refused if it's too narrow. `low` is from 0.1 to 0.5, and `high` from 0.6 to 1.4.
fn drawn(shape: Shape, width: F64, low: F64, high: F64) -> Mesh {
  match shape {
    :named_slit => with_cold(cold_blocks(width, low, high), [[1, 2], [4, 7]])
    :unnamed_gap => cold_blocks(width, low, high)
    :short_gap => cold_blocks(width, low / 2.0, low)
    :notch => {
      places = [(0.0, 0.0), (0.0, 1.0), (width, high), (-1.0, 0.0), (1.0, 0.0), (0.0, -1.0)]
      with_cold(plain(places, [[0, 1, 3], [0, 3, 5], [0, 5, 4], [0, 4, 2]]), [[1, 3]])
    }
    :corner_by_side => {
      places = [(0.0, 0.0), (0.0, 1.0), (-1.0, 0.5), (width, low), (1.0, 0.0), (1.0, 1.0)]
      with_cold(plain(places, [[0, 1, 2], [3, 4, 5]]), [[0, 2], [4, 5]])
    }
    :sliver =>
      with_cold(plain([(0.0, 0.0), (1.0, 0.0), (low, width)], [[0, 1, 2]]), [[0, 1], [1, 2]])
    :strip => {
      places = [(0.0, 0.0), (1.0, 0.0), (1.0, width), (0.0, width)]
      with_cold(plain(places, [[0, 1, 2], [0, 2, 3]]), [[0, 1]])
    }
  }
}

fn is_accepted(plate: Mesh) -> Bool {
  mesh.check(plate) catch _ { return false }
  true
}

type Doublings = Int where 0 <= it <= 36

test "the narrowest plate that's accepted refines to one that's accepted too" (
  seed: u32,
  shape: Shape,
  distance: Doublings,
  rounds: ManyRounds,
) {
  var rng = random.new(seed)
  (low, high, angle) = (0.1 + 0.4 * rng.float(), 0.6 + 0.8 * rng.float(), 7.0 * rng.float())
  offset = at(1.0.ldexp(distance) - 1.0, 0.0)
  var refused = 0.0, accepted = 0.01
  for _ in 0..52 {
    width = (refused + accepted) / 2.0
    plate = turned(drawn(shape, width, low, high), angle, offset)
    if is_accepted(plate) { accepted = width } else { refused = width }
  }

  narrowest = turned(drawn(shape, accepted, low, high), angle, offset)
  expect_given_back(narrowest, Options { tolerance: 0.0, max_rounds: rounds })
}

test "a gap that's just wide enough is refined as far as a named one" (
  seed: u32,
  distance: Doublings,
) {
  var rng = random.new(seed)
  width = 0.001 * (1.0 + 1.0.ldexp(distance - 40))
  open = turned(drawn(:notch, width, 0.1, 1.0), 7.0 * rng.float(), at(1.0.ldexp(distance), 0.0))
  var named = heated(open)
  named.mesh.edges.append([1, 2].map(top => NamedEdge { ends: [0, top], name: "face" }))
  named.conditions["face"] = :insulated

  options = Options { max_triangles: 150 }
  (found, expected) = (trifem.solve(heated(open), options), trifem.solve(named, options))
  expect found.stop == expected.stop and found.mesh.triangles == expected.mesh.triangles
}

// A square with a cut from its top to its center, which narrows from `width` to nothing. Points 3
// and 5 are the tops of its faces.
fn slit_square(width: F64) -> Problem {
  var plate = plain(
    [(0.0, 0.0), (2.0, 0.0), (2.0, 2.0), (1.0 + width, 2.0), (1.0, 1.0), (1.0, 2.0), (0.0, 2.0)],
    [[0, 1, 4], [1, 2, 4], [2, 3, 4], [4, 5, 6], [0, 4, 6]],
  )

  plate.edges = [
    NamedEdge { ends: [0, 6], name: "left" },
    NamedEdge { ends: [1, 2], name: "right" },
    NamedEdge { ends: [3, 4], name: "face" },
    NamedEdge { ends: [4, 5], name: "face" },
  ]
  posed(plate, [("left", :fixed(1.0)), ("right", :fixed(0.0)), ("face", :insulated)])
}

test "refining stops before the two faces of a slit touch" {
  var survey = slit_square(1e-6)
  for edit point in survey.mesh.points { point += Point { x: 5e6, y: 5e6 } }
  solution = trifem.solve(survey, Options { max_triangles: 2000 })
  expect mesh.check(solution.mesh) succeeds
  expect solution.stop == :precision_limit
}

test "refining stops in time whichever face of a slit is the shorter" {
  var problem = slit_square(1e-12)
  (top, height) = each((3, 1.5), (3, 1.75), (5, 1.5))
  problem.mesh.points[top].y = height
  solution = trifem.solve(problem, Options { max_triangles: 2000 })
  expect trifem.solve(
    Problem { ..problem, mesh: solution.mesh },
    Options { max_rounds: 1 },
  ) succeeds
  expect solution.stop == :precision_limit
}

type Halvings = Int where 2 <= it <= 50

test "any mesh that's accepted refines to one that would be accepted too" (
  seed: u32,
  narrowness: Halvings,
  distance: Halvings,
) {
  var rng = random.new(seed)
  is_slit = rng.chance(0.8)
  var problem = if is_slit { slit_square(1.0.ldexp(-narrowness)) } else { random_problem(seed) }
  if is_slit and rng.chance(0.7) {
    problem.mesh.points[if rng.chance(0.5) { 3 } else { 5 }].y -= 0.7 * rng.float()
  }

  problem.mesh.points[5].y -= 0.2 * rng.float()
  problem.mesh = turned(problem.mesh, 7.0 * rng.float(), at(1.0.ldexp(distance), 0.0))
  mesh.check(problem.mesh) catch _ { return }
  solution = trifem.solve(problem, Options { max_triangles: 300 })
  expect mesh.check(solution.mesh) succeeds

  // With this many bits to spare, there's no reason to stop early.
  if narrowness + distance <= 30 { expect solution.stop != :precision_limit }
}

test "two materials that were split for longest sides aren't split again when they're given back" {
  (longest_side, count) = each((none, 21), (some(0.5), 32))
  problem = framed(
    ["ab"],
    left: :fixed(1.0),
    right: :fixed(0.0),
    a: Material { conductivity: 1.0, longest_side: 0.5 },
    b: Material { conductivity: 1.0, longest_side },
  )

  solution = trifem.solve(problem)
  again = trifem.solve(Problem { ..problem, mesh: solution.mesh })
  expect again.mesh.points == solution.mesh.points and again.mesh.triangles.size == count
}

test "no round's mesh is split for its longest sides when it's given back" (
  seed: u32,
  rounds: RoundCount,
) {
  problem = random_sized_problem(seed)
  solution = trifem.solve(problem, Options { tolerance: 0.0, max_rounds: rounds })
  again = trifem.solve(Problem { ..problem, mesh: solution.mesh }, Options { max_triangles: 1 })
  expect again.mesh.points == solution.mesh.points
}

// A heated sliver, far from the origin, whose longest pieces are only just allowed.
fn taut_sliver(angle: F64) -> Problem {
  var plate = plain([(0.0, 0.0), (2.0, 0.0), (0.0, 3e-4)], [[0, 1, 2]])
  plate.edges = [NamedEdge { ends: [0, 2], name: "cold" }]
  plate = turned(plate, angle, at(1e9, 1e9))

  heated = Material { conductivity: 1.0, source: 1.0, longest_side: 1.1 }
  var problem = posed(plate, [("cold", :fixed(0.0))], heated)
  first = trifem.solve(problem, Options { max_rounds: 1 }).mesh
  problem.materials["a"].longest_side =
    longest_side_of(first, "a") - geometry.rounding(first.points)
  problem
}

// Before rounding, a cut is always shorter than its triangle's longest side.
test "refining stops before rounding makes a side too long, so that the mesh can be given back" {
  var stopped_count = 0
  for step in 0..50 {
    problem = taut_sliver(F64(step) / 10.0)
    solution = trifem.solve(problem, Options { share: Share.units(1_000_000), max_rounds: 2 })
    allowed = problem.materials["a"].longest_side else panic("the sliver has one")
    expect longest_side_of(solution.mesh, "a") <= allowed + geometry.rounding(solution.mesh.points)
    expect trifem.solve(
      Problem { ..problem, mesh: solution.mesh },
      Options { max_triangles: 1 },
    ) succeeds
    stopped_count += Int(solution.stop == :precision_limit)
  }

  expect 0 < stopped_count < 25
}
