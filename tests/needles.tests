// Drawings in which a shape's corner is rounded onto another's side.

import math { tau }
import random
import trifem { Drawing, Material, Mesh, Options, Problem, Shape }

import ../fixtures/measures { area_of, length_of }
import ../fixtures/samples { across, seepage }
import ../fixtures/sketches {
  at, box, faced_dam, line, placed, polygon, refusal_of, zones, zones_with,
}

test "a rounded corner gives the flow that the exact one does" {
  set_time_limit(120s)

  x = each(
    5.0 / 3.0,
    1.666666,
    1.666667,
    1.6666667,
    1.66666667,
    1.6666666667,
    1.666666666667,
    1.66666666666,
  )

  (a, b) = (Material { conductivity: 0.1 }, Material { conductivity: 10.0 })
  solution = trifem.solve(across(zones(x, 5.0), a, b))
  expect solution.stop == :tolerance_met and solution.mesh.triangles.size < 40_000
  expect solution.inflows["left"].is_near(1.856, 0.0005)
}

test "a dam's rounded facing lets in as much water as an exact one" {
  set_time_limit(120s)

  solution = trifem.solve(seepage(faced_dam(1.666667)), Options { max_triangles: 20_000 })
  expect solution.inflows["water"].is_near(1.243, 0.01243)
}

test "a wider wedge, an even layer and a thin shape are kept" {
  expect area_of(trifem.make_mesh(zones(1.6667, 5.0)), "a").is_near(2.16675, 1e-12)

  (thin, area) = each(
    (box("b", 0.5, 0.0000005, 0.501, 0.5), 0.0004999995),
    (polygon("b", [(0.0, 0.0), (1.0, 0.0), (1.0, 0.0000005)]), 2.5e-7),
  )

  mesh = trifem.make_mesh(Drawing { shapes: [box("a", 0.0, 0.0, 1.0, 1.0), thin] })
  expect area_of(mesh, "b").is_near(area, 1e-15) and area_of(mesh, "a").is_near(1.0 - area, 1e-13)
}

// Both left corners of "b" are on the slanted side of "a" if `low` is 2/3 and `high` is 5/3.
fn inset_zone(low: F64, high: F64) -> Drawing {
  Drawing { shapes: zones_with([(low, 2.0), (3.0, 2.0), (3.0, 5.0), (high, 5.0)]).shapes }
}

test "two corners that miss a side by the same distance leave an even layer, which is too costly" {
  set_time_limit(120s)

  exact = trifem.make_mesh(inset_zone(2.0 / 3.0, 5.0 / 3.0))
  expect exact.triangles.size < 50
  for (material, area) in [("c", 18.0), ("a", 12.5), ("b", 5.5)] {
    expect area_of(exact, material).is_near(area, 1e-12)
  }

  expect refusal_of(inset_zone(0.666667, 1.666667)) is :too_many_triangles(_, finest)
    and (3.0 * finest.x - finest.y).abs() / 10.0.sqrt() < 1e-6
    and 0.0 < finest.y < 6.0
}

// A zone of "a" has a slanted side, with the corners of up to three layers on it. Only those
// corners' x is rounded, to a multiple of `step`. The same seed draws the same shapes for any step.
// It also returns whether two corners are off the side by the same distance, and so leave an even
// layer.
fn layered(seed: u32, step: F64?) -> (Drawing, Bool) {
  var rng = random.new(seed), is_even = false
  slope = 0.2 + 0.3 * rng.float()
  zone = polygon("a", [(0.0, 0.0), (4.0, 0.0), (4.0, 6.0), (6.0 * slope, 6.0)])
  has_ground = rng.chance(0.7)
  var drawing = Drawing { shapes: [box("c", -2.0, 0.0, 4.0, 6.0)][..Int(has_ground)] + [zone] }

  // Layers outside the zone would leave gaps, if there were no ground to fill them.
  end = if has_ground and rng.chance(0.5) { -1.5 } else { 4.0 }
  var below = (0.0, 0.0)
  for material in ["b", "d", "e"][..1 + rng.below(3)] {
    y = below.1 + 0.7 + rng.float()
    x = if step is some(unit) { (slope * y / unit).round() * unit } else { slope * y }
    layer = polygon(material, [below, (end, below.1), (end, y), (x, y)])
    is_first = end < 0.0 and rng.chance(0.5)
    drawing.shapes.insert(if is_first { 1 } else { drawing.shapes.size }, layer)

    miss = x - slope * y
    if miss.is_near(below.0 - slope * below.1, 0.02 * miss.abs() + 1e-13) { is_even = true }
    below = (x, y)
  }

  if rng.chance(0.5) {
    drawing.shapes.push(box(["f", ""][rng.below(2)], -1.0, 0.2, 3.0, 0.5))
  }

  if rng.chance(0.5) {
    drawing.lines.push(line("face", [(0.6 * slope, 0.6), (6.0 * slope, 6.0)]))
  }

  if rng.chance(0.5) { drawing.lines.push(line("top", [below, (end, below.1)])) }
  (placed(drawing, [0.0, tau * rng.float()][rng.below(2)], at(10.0 * rng.float(), 0.0)), is_even)
}

fn least_height(mesh: Mesh) -> F64 {
  var least = F64.infinity()
  for triangle in mesh.triangles {
    [a, b, c] = triangle.corners.map(corner => mesh.points[corner]) else panic("there are three")
    longest = max((b - a).length(), max((c - b).length(), (a - c).length()))
    least = min(least, (b - a).cross(c - a).abs() / longest)
  }

  least
}

fn outline_length(mesh: Mesh) -> F64 {
  var sides = Set<(Int, Int)>()
  for triangle in mesh.triangles {
    [a, b, c] = triangle.corners
    for (from, to) in [(a, b), (b, c), (c, a)] {
      if not sides.swap_remove((to, from)) { sides.add((from, to)) }
    }
  }

  math.sum_of(sides.keys(), ((from, to)) => (mesh.points[to] - mesh.points[from]).length())
}

type Decimals = Int where 6 <= it <= 11

test "rounded corners give the exact drawing's plate, with no sliver, speck or gap" (
  seed: u32,
  decimals: Decimals,
) {
  step = 0.1.powi(decimals)
  (drawing, is_even) = layered(seed, step)
  if is_even { return }

  (exact, rounded) = (trifem.make_mesh(layered(seed, none).0), trifem.make_mesh(drawing))
  expect least_height(rounded) > 1e-4
  expect outline_length(rounded).is_near(outline_length(exact), 1e-4)
  for material in ["a", "b", "c", "d", "e", "f"] {
    expect area_of(rounded, material).is_near(area_of(exact, material), 6.0 * step + 1e-11)
  }

  for name in ["face", "top"] {
    expect length_of(rounded, name).is_near(length_of(exact, name), step + 1e-11)
  }
}

test "a needle is under a millionth of the plate's size wide, and a thousandth of its own length" {
  (width, length, is_closed) =
    each((0.99e-6, 0.5, true), (1.01e-6, 0.5, false), (5e-7, 5.1e-4, true), (5e-7, 4.9e-4, false))

  unit = each(1.0, 1e-120, 1e140)
  var shapes = [
    box("a", 0.0, 0.0, 1.0, 1.0),
    polygon("b", [(0.25, 0.0), (0.25 + length, width), (0.25 + length, 0.5), (0.25, 0.5)]),
  ]

  for edit shape in shapes {
    shape.corners = shape.corners.map(corner => corner.scale(unit))
  }

  area = area_of(trifem.make_mesh(Drawing { shapes }), "b") / unit / unit
  expect area.is_near(0.5 * length - if is_closed { 0.0 } else { 0.5 * width * length }, 1e-14)
}

test "two needles may move a corner in turn, but not by over a millionth in all" {
  height = each(0.0000009, 0.0000016)
  drawing = Drawing {
    shapes: [
      box("a", 0.0, 0.0, 1.0, 1.0),
      polygon("b", [(0.1, 0.0), (0.9, 0.0000009), (0.9, 0.5), (0.1, 0.5)]),
      polygon("c", [(0.5, 0.00000045), (0.8, height), (0.8, 0.3), (0.5, 0.3)]),
    ],
  }

  if height > 0.000001 {
    expect trifem.make_mesh(drawing) fails :unclosed_needle(at(0.8, 0.0000016))
  } else {
    (material, area) = each(("a", 0.6), ("b", 0.31), ("c", 0.09))
    expect area_of(trifem.make_mesh(drawing), material).is_near(area, 1e-12)
  }
}

test "a layer that tapers is closed at both ends, even if a later shape hides one" {
  var shapes: List<Shape> = [
    box("a", 0.0, 0.0, 1.0, 1.0),
    polygon("b", [(0.25, each(1e-7, -1e-7, 0.0)), (0.75, 3e-7), (0.75, 0.5), (0.25, 0.5)]),
  ]

  if each(false, true) { shapes.push(box("c", 0.7, -0.1, 0.8, 0.1)) }
  mesh = trifem.make_mesh(Drawing { shapes })
  expect least_height(mesh) > 1e-3
    and outline_length(mesh).is_near(4.0 + 0.2 * F64(shapes.size - 2), 1e-12)
}

test "a wider wedge whose tip is rounded is kept, and comes to a point" {
  shapes = [
    box("a", 0.0, 0.0, 1.0, 1.0),
    polygon("b", [(0.25, 1e-7), (0.75, 1e-5), (0.75, 0.5), (0.25, 0.5)]),
  ]

  expect area_of(trifem.make_mesh(Drawing { shapes }), "b").is_near(0.25 - 0.25e-5, 1e-14)
}

test "a hole's rounded corner leaves no spike" {
  shapes = [
    polygon("a", [(0.0, 0.0), (4.0, 0.0), (4.0, 6.0), (2.0, 6.0)]),
    polygon("", [(0.0, 0.0), (2.0, each(0.0, -1e9)), (2.0, 5.0), (1.6666667, 5.0)]),
  ]

  mesh = trifem.make_mesh(Drawing { shapes })
  expect least_height(mesh) > 0.01 and area_of(mesh, "a").is_near(12.0 + 1.0 / 6.0, 1e-12)
}

test "a side or a line that meets a moved corner's other side stays joined to it" {
  // The corner has to go straight up, as it's over a millionth of the size along its own slope.
  corner = (4.0, -5e-6)
  middle = (6.0, -1.0 - 5e-6)
  end = (8.0, -2.0 - 5e-6)
  drawing = Drawing {
    shapes: [
      box("a", 0.0, -1.0, 5.0, 0.0),
      polygon("b", [(0.0, 0.0), (0.0, -3.0), end, corner]),
      polygon("c", [middle, (7.0, -1.5 - 5e-6), (7.0, 0.0)]),
    ],
    lines: [line("slope", [corner, end])],
  }

  mesh = trifem.make_mesh(drawing)
  expect mesh.points.has(at(4.0, 0.0)) and least_height(mesh) > 1e-3
  expect length_of(mesh, "slope").is_near(20.0.sqrt(), 8e-6)
}

test "a rounded corner's gap is refused as a hairline, even where material fills part of it" {
  left = polygon("c", [(-2.0, 0.0), (0.0, 0.0), (2.0, 6.0), (-2.0, 6.0)])
  right = polygon("b", [(0.0, 0.0), (4.0, 0.0), (4.0, 5.0), (1.6666667, 5.0)])
  shapes = [box("a", -1.0, -1.0, 3.0, each(0.0, 2.0)), left, right]
  expect trifem.make_mesh(Drawing { shapes }) fails :hairline_gap(_)
}

test "a needle isn't closed if that would close a named slit too" {
  drawing = Drawing {
    shapes: [
      box("a", -1.0, -1.0, 3.0, 3.0),
      polygon("c", [(-2.0, 0.0), (0.0, 0.0), (2.0, 6.0), (-2.0, 6.0)]),
      polygon("b", [(0.0, 0.0), (4.0, 0.0), (4.0, 5.0), (1.66667, 5.0)]),
    ],
    lines: [line("slit", [(2.0, 6.0), (1.0, 3.0), (1.000002, 3.0), (1.66667, 5.0)])],
  }

  expect trifem.make_mesh(drawing) fails :unclosed_needle(at(1.66667, 5.0))
}

test "a needle that's all that shows of a shape is refused, with its corner" {
  drawing = zones_with([(0.0, 0.0), (4.0, 0.0), (4.0, 6.0), (2.0, 6.0), (1.6666667, 5.0)])
  expect "{refusal_of(drawing)}"
    == "the corner at (1.6666667, 5) just misses a side, and leaves a needle that can't be closed"
}

test "a needle is refused if closing it would open a speck of a void" {
  // The top of "b" only just covers the place where the sides of the last two shapes cross.
  (top, peak) = (1.0 + 2e-7, 1.0 + 1.5e-7)
  shapes = [
    box("a", -1.0, 0.0, 0.0, 1.0),
    polygon("b", [(0.0, 0.0), (4.0, 0.0), (4.0, top), (-2e-7, top)]),
    polygon("b", [(1.5, peak - 0.5), (2.5, peak + 0.5), (1.0, 1.2)]),
    polygon("b", [(2.5, peak - 0.5), (3.0, 1.2), (1.5, peak + 0.5)]),
  ]

  expect trifem.make_mesh(Drawing { shapes }) fails :unclosed_needle(at(-2e-7, top))
}

test "twenty nested zones, each rounded onto one side, all come to lie on it" (seed: u32) {
  set_time_limit(120s)

  var rng = random.new(seed)
  slope = 0.2 + 0.3 * rng.float()
  var shapes: List<Shape> = [polygon("a", [(0.0, 0.0), (4.0, 0.0), (4.0, 6.0), (6.0 * slope, 6.0)])]
  for step in reverse 1..=20 {
    y = F64(step) / 4.0
    x = (slope * y * 1e7).round() / 1e7
    shapes.push(polygon("{step}", [(0.0, 0.0), (4.0, 0.0), (4.0, y), (x, y)]))
  }

  expect least_height(trifem.make_mesh(Drawing { shapes })) > 1e-3
}
