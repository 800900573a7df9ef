// Plates with a gap so narrow that it's likelier to come from rounding than to be meant.

import random
import trifem { Condition, Mesh, MeshError, NamedEdge, Options, Point, Problem, Triangle }

import ../fixtures/samples { blocks, plain, posed, tiles, turned }
import ../src/mesh

const once = Options { max_rounds: 1 }

// "left" is fixed at 1 and "right" at 0.
fn driven(take plate: Mesh, left: List<[Int; 2]>, right: [Int; 2]) -> Problem {
  plate.edges = left.map(ends => NamedEdge { ends, name: "left" })
  plate.edges.push(NamedEdge { ends: right, name: "right" })
  posed(plate, [("left", :fixed(1.0)), ("right", :fixed(0.0))])
}

fn with_faces(
  take problem: Problem,
  faces: List<[Int; 2]>,
  condition: Condition = :insulated,
) -> Problem {
  for ends in faces { problem.mesh.edges.push(NamedEdge { ends, name: "face" }) }
  problem.conditions["face"] = condition
  problem
}

// A rectangle whose point 6 is on side [4, 5] if `x` is 5/3.
fn t_junction(x: F64) -> Problem {
  plate = plain(
    [(0.0, 0.0), (3.0, 0.0), (3.0, 5.0), (0.0, 5.0), (1.0, 1.0), (2.0, 4.0), (x, 3.0)],
    [[0, 1, 4], [0, 4, 3], [4, 5, 3], [3, 5, 2], [4, 1, 6], [1, 2, 6], [6, 2, 5]],
  )

  driven(plate, [[0, 3]], [1, 2])
}

fn driven_blocks(start: F64) -> Problem { driven(blocks(start), [[0, 3]], [5, 6]) }

test "a point that's rounded off its neighbor's side is refused" {
  rounded = t_junction(each(1.666667, 1.667))
  expect trifem.solve(rounded, once) fails :hairline_gap([4, 5], [4, 6] | [5, 6])
  expect trifem.solve(t_junction(5.0 / 3.0)) fails :hanging_point(6)
}

test "a plate with a rounded point is whole once it's joined, and slit once its faces are named" {
  set_time_limit(120s)  // The default options refine the slit to a large mesh.

  var joined = t_junction(1.666667)
  joined.mesh.triangles[2].corners = [4, 6, 3]
  joined.mesh.triangles.push(Triangle { corners: [6, 5, 3], material: "a" })
  expect trifem.solve(joined).inflows["left"].is_near(5.0 / 3.0, 1e-12)

  slit = with_faces(t_junction(1.666667), [[4, 5], [4, 6], [5, 6]])
  expect trifem.solve(slit).inflows["left"].is_near(1.087, 0.0005)
}

test "blocks that nearly touch are refused, unless both faces are named" {
  problem = driven_blocks(1.0000001)
  expect trifem.solve(problem) fails :hairline_gap([1, 2], [4, 7])
  expect trifem.solve(with_faces(problem, [each([1, 2], [4, 7])])) fails :hairline_gap(
    [1, 2],
    [4, 7],
  )
  expect trifem.solve(with_faces(problem, [[1, 2], [4, 7]])).inflows.all((_, flow) => flow == 0.0)
}

test "a gap of a thousandth or more is taken as meant, in any units and at any angle" {
  start = each(1.0009, 1.001, 1.0011)

  // The last puts the faces square to the check's sweep.
  angle = each(0.0, 30.0.to_radians(), -1.0)
  var problem = driven_blocks(start)
  problem.mesh = turned(problem.mesh, angle, scale: each(1.0, 1000.0, 0.001))
  if start < 1.001 {
    expect trifem.solve(problem) fails :hairline_gap([1, 2], [4, 7])
  } else {
    expect trifem.solve(problem) succeeds
  }
}

test "thin material isn't a gap" {
  strip = plain([(0.0, 0.0), (1e4, 0.0), (1e4, 1.0), (0.0, 1.0)], [[0, 1, 2], [0, 2, 3]])
  expect trifem.solve(driven(strip, [[0, 3]], [1, 2])).inflows["left"].is_near(0.0001, 1e-12)
}

test "a small step in the outline isn't a gap" {
  squares = [(0.0, 0.0), (1.0, 0.0), (2.0, 0.0), (0.0, 1.0), (1.0, 1.0), (2.0, 1.0)]
  plate = plain(squares[..] + [(0.0, 1.0001), (1.0, 1.0001)], [
    [0, 1, 4],
    [0, 4, 3],
    [1, 2, 5],
    [1, 5, 4],
    [3, 4, 7],
    [3, 7, 6],
  ])

  expect trifem.solve(driven(plate, [[0, 3], [3, 6]], [2, 5])).inflows["left"].is_near(0.5, 0.00005)
}

test "a refusal gives the two sides, and says what to do" {
  expect "{MeshError.hairline_gap([1, 2], [4, 7])}"
    == "sides [1, 2] and [4, 7] have a hairline gap: join them, or name both if a slit is meant"
}

test "any condition will do for a slit's faces" {
  condition: Condition = each(:fixed(0.5), :inflow(1.0), :exchange(coefficient: 1.0, ambient: 0.0))
  expect trifem.solve(
    with_faces(driven_blocks(1.0000001), [[2, 1], [4, 7]], condition),
    once,
  ) succeeds
}

test "each pair of faces has to be named" {
  (named, left_out) = each(([4, 6], [5, 6]), ([5, 6], [4, 6]))
  plate = with_faces(t_junction(1.666667), [[4, 5], named]).mesh
  expect_verdict(plate, [:hairline_gap([4, 5], left_out)])
}

test "a mesh's other faults come before its hairline gap" {
  problem = driven_blocks(1.0000001)
  expect trifem.solve(with_faces(problem, [[0, 5]])) fails :unknown_edge(2)
  expect trifem.solve(with_faces(problem, [[3, 0]])) fails :repeated_edge(2)

  var pinched = problem.mesh
  pinched.points.extend([Point { x: 3.0, y: 1.5 }, Point { x: 3.0, y: 2.0 }])
  pinched.triangles.push(Triangle { corners: [6, 8, 9], material: "a" })
  expect mesh.check(pinched) fails :pinched_point(6)
}

// The same plate, perhaps mirrored, at any angle and scale, and with its triangles in any order.
fn moved(take plate: Mesh, edit rng: random.Rng) -> Mesh {
  (angle, is_mirrored) = (7.0 * rng.float(), rng.chance(0.5))
  scale = 10.0.powi(rng.between(-100, 100))
  for edit point in plate.points {
    if is_mirrored { point.x = -point.x }
  }

  rng.shuffle(edit plate.triangles)
  turned(plate, angle, scale: scale)
}

// Expects a refusal for one of these gaps, or no refusal if there are none.
fn expect_verdict(plate: Mesh, gaps: List<MeshError>) {
  mesh.check(plate) catch reason {
    expect gaps.has(reason)
    return
  }

  expect gaps.is_empty()
}

type Places = Int where 4 <= it <= 16

test "a point that's meant to be on a side is refused, however it's rounded" (
  seed: u32,
  places: Places,
) {
  var rng = random.new(seed), plate = tiles(["aaa", "aaa", "aaa"])
  for edit point in plate.points { point += Point { x: rng.float(), y: rng.float() }.scale(0.3) }

  // One of the middle tile's triangles is cut in two, and its neighbor is left whole.
  var corners = plate.triangles.remove(rng.between(8, 9)).corners
  rng.shuffle(edit corners)
  [apex, from, to] = corners
  meant = plate.points[from].mix(plate.points[to], 0.05 + 0.9 * rng.float())
  for end in [from, to] {
    plate.triangles.push(Triangle { corners: [apex, end, plate.points.size], material: "a" })
  }

  plate.points.push(meant.map(exact => (exact * 10.0.powi(places)).round() / 10.0.powi(places)))
  expect mesh.check(moved(plate, edit rng)) fails _
}

test "a tapered gap is judged by its wider end, over the length where its sides are abreast" (
  seed: u32,
) {
  var rng = random.new(seed)
  bottom = 1.8 * rng.float() - 0.9
  top = max(bottom, 0.0) + 0.05 + 1.5 * rng.float()
  (start, end) = (max(bottom, 0.0), min(top, 1.0))

  // The gap at each end of that length, in thousandths of it.
  (at_start, at_end) = (0.05 + 0.1 * F64(rng.below(14)), 0.05 + 0.1 * F64(rng.below(14)))
  face = [bottom, top].map(y => ((at_start * (end - y) + at_end * (y - start)) / 1000.0, y))
  plate = plain(
    [(0.0, 0.0), (0.0, 1.0), (-1.0, 0.5), face[0], face[1], (1.0, 0.5)],
    [[0, 1, 2], [3, 4, 5]],
  )
  is_hairline = at_start < 1.0 and at_end < 1.0
  expect_verdict(
    moved(plate, edit rng),
    if is_hairline { [:hairline_gap([0, 1], [3, 4])] } else { [] },
  )
}

test "sides that share an end make a gap at a slit's tip, and not at a thin wedge's" (seed: u32) {
  var rng = random.new(seed)
  (slope, length) = (0.002 * rng.float().powi(3) + 1e-9, 0.1 + 2.0 * rng.float())
  tip = [(0.0, 0.0), (0.0, 1.0), (slope * length, length)]
  expect_verdict(moved(plain(tip, [[0, 1, 2]]), edit rng), [])

  slit = plain(tip[..] + [(-1.0, 0.0), (1.0, 0.0), (0.0, -1.0)], [
    [0, 1, 3],
    [0, 3, 5],
    [0, 5, 4],
    [0, 4, 2],
  ])
  expect_verdict(
    moved(slit, edit rng),
    if slope < 0.001 { [:hairline_gap([0, 1], [0, 2])] } else { [] },
  )
}

// A tall rectangle. It covers x from `left` to `right`, and the rows from `bottom` up to `top`.
data Bar { left: Int, right: Int, bottom: Int, top: Int, is_left_named: Bool, is_right_named: Bool }

const row_height = 1000
const row_count = 12

fn Bar.covers(self, row: Int) -> Bool { @bottom <= row < @top }

fn Bar.touches(self, other: Bar) -> Bool {
  @left <= other.right and other.left <= @right and @bottom <= other.top and other.bottom <= @top
}

fn random_bars(edit rng: random.Rng) -> List<Bar> {
  var bars = List<Bar>()
  for _ in 0..8 {
    (left, bottom) = (rng.below(12), if rng.chance(0.5) { 0 } else { rng.below(row_count) })
    bar = Bar {
      left,
      right: left + 1,
      bottom,
      top: if rng.chance(0.5) { row_count } else { min(bottom + rng.between(1, 3), row_count) },
      is_left_named: rng.chance(0.6),
      is_right_named: rng.chance(0.6),
    }

    if not bars.any(other => other.touches(bar)) { bars.push(bar) }
  }

  bars
}

// Bar n has the points from 4n on. The first two are on its left side, and the rest on its right.
fn plate_of(bars: [Bar]) -> Mesh {
  var plate = plain([], [])
  for bar in bars {
    first = plate.points.size
    for x in [bar.left, bar.right] {
      for row in [bar.bottom, bar.top] {
        plate.points.push(Point { x: F64(x), y: F64(row * row_height) })
      }
    }

    for at in [first, first + 1] {
      plate.triangles.push(Triangle { corners: [at, at + 1, at + 2], material: "a" })
    }

    if bar.is_left_named {
      plate.edges.push(NamedEdge { ends: [first, first + 1], name: "a" })
    }

    if bar.is_right_named {
      plate.edges.push(NamedEdge { ends: [first + 3, first + 2], name: "b" })
    }
  }

  plate
}

// Returns the most rows on end where there's nothing between one bar's right and another's left.
fn rows_facing(bars: [Bar], first: Bar, second: Bar) -> Int {
  var longest = 0, run = 0
  for row in 0..row_count {
    is_clear = not bars.any(bar => bar.covers(row) and first.left < bar.left < second.left)
    run = if first.covers(row) and second.covers(row) and is_clear { run + 1 } else { 0 }
    longest = max(longest, run)
  }

  longest
}

// The rule for hairline gaps, row by row and in whole numbers.
fn gaps_among(bars: [Bar]) -> List<MeshError> {
  var gaps = List<MeshError>()
  for at, first in bars {
    for other, second in bars {
      width = second.left - first.right
      is_hairline = 0 < 1000 * width < row_height * rows_facing(bars, first, second)
      if not is_hairline or (first.is_right_named and second.is_left_named) { continue }
      (right, left) = ([4 * at + 2, 4 * at + 3], [4 * other, 4 * other + 1])
      gaps.push(if at < other { :hairline_gap(right, left) } else { :hairline_gap(left, right) })
    }
  }

  gaps
}

test "bars are refused just when two unnamed faces have a hairline gap with nothing in it" (
  seed: u32,
) {
  var rng = random.new(seed)
  bars = random_bars(edit rng)
  expect_verdict(moved(plate_of(bars), edit rng), gaps_among(bars))
}

test "a gap is blocked all along the longer of two bars that are in it" {
  bars = [(0, 0, 12), (7, 0, 5), (9, 1, 2), (11, 0, 12)].map(((left, bottom, top)) => {
    Bar { left, right: left + 1, bottom, top, is_left_named: true, is_right_named: left > 0 }
  })

  // The outer bars are 10 apart. That would be a hairline if all above the shortest bar were clear.
  var plate = plate_of(bars)
  for edit point in plate.points { point.y *= 1.1 }
  expect mesh.check(plate) succeeds
}
