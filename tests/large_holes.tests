// Holes that reach far beyond the plate, and cross each other out there.

import math { tau }
import random
import trifem { Drawing, NamedLine, Point, Shape }

import ../fixtures/measures { area_of }
import ../fixtures/sketches { at, box, polygon, toward, trimmed_square }

fn square() -> Shape { box("a", -1.0, -1.0, 1.0, 1.0) }

fn four_holes() -> List<Shape> {
  [
    polygon("", [
      (-24.179936213581684, 43.771802392717625),
      (-67.62095778224088, 20.6738015036518),
      (-20.6738015036518, -67.62095778224088),
      (22.7672200650074, -44.522956893175056),
    ]),
    polygon("", [
      (-36.52271671329976, 34.15744668267894),
      (-70.69990853988241, -1.2340714939827038),
      (1.2340714939827038, -70.69990853988241),
      (35.41126332056537, -35.30839036322078),
    ]),
    polygon("", [
      (-43.77180239271764, -24.179936213581662),
      (-20.673801503651834, -67.62095778224088),
      (67.62095778224088, -20.673801503651834),
      (44.52295689317507, 22.76722006500738),
    ]),
    polygon("", [
      (-34.15744668267896, -36.52271671329974),
      (1.2340714939826611, -70.69990853988241),
      (70.69990853988241, 1.2340714939826611),
      (35.3083903632208, 35.41126332056535),
    ]),
  ]
}

test "four large holes trim a square to a few triangles" {
  mesh = trifem.make_mesh(Drawing { shapes: [square()] + four_holes() })
  expect mesh.triangles.size < 50 and area_of(mesh, "a").is_near(3.132078, 5e-7)
}

test "twenty holes trim a square alike, however far they reach" {
  mesh = trifem.make_mesh(trimmed_square(20, 10.0, each(2.0, 50.0, 1000.0)))
  expect mesh.triangles.size < 100 and area_of(mesh, "a").is_near(2.027321, 5e-7)
}

test "holes that cross far from the plate aren't too fine for it" {
  expect trifem.make_mesh(trimmed_square(8, 15.0, 60.0)).triangles.size == 6

  shapes = [
    box("a", 0.0, 0.0, 1.0, 1.0),
    polygon("", [(29.6, 73.4), (33.6, 65.2), (39.1, 70.5)]),
    polygon("", [(28.8, 68.1), (34.4, 70.5), (33.2, 72.2)]),
    polygon("", [(23.4, 60.2), (39.8, 78.4), (38.8, 77.6)]),
  ]

  expect trifem.make_mesh(Drawing { shapes }).triangles.size == 2
}

test "a hole may be huge and slanted, and costs the plate no detail" {
  far = each(1e3, 1e12, 1e150)
  shapes = [
    box("a", 0.0, 0.0, 2.0, 2.0),
    box("b", 1.0, 0.5, 1.0 + 1e-9, 0.5 + 1e-9),
    polygon("", [(-far, -far), (far, far), (-far, far)]),
  ]

  mesh = trifem.make_mesh(Drawing { shapes })
  expect area_of(mesh, "a").is_near(2.0, 1e-12) and area_of(mesh, "b").is_near(1e-18, 1e-24)
}

// Returns what's left of a convex polygon, up to `distance` along `direction`.
fn cut_back(corners: [Point], direction: Point, distance: F64) -> List<Point> {
  var kept = List<Point>()
  for index, from in corners {
    to = corners[(index + 1) % corners.size]
    (start, end) = (from.dot(direction) - distance, to.dot(direction) - distance)
    if start <= 0.0 { kept.push(from) }
    if start * end < 0.0 { kept.push(from.mix(to, start / (start - end))) }
  }

  kept
}

type Digits = Int where 1 <= it <= 9
type HoleCount = Int where 3 <= it <= 24

test "the plate is what the cuts leave, however far the holes reach" (
  seed: u32,
  count: HoleCount,
  digits: Digits,
) {
  var rng = random.new(seed)

  // Evenly spaced holes of one size have many sides that cross at the same places.
  (reach, first) = (10.0.powi(digits) * (0.3 + rng.float()), 360.0 * rng.float())
  var left = square().corners
  for step in 0..count {
    left = cut_back(left, toward(first.to_radians() + tau * F64(step) / F64(count)), 0.8)
  }

  area = math.sum(List.filled_by(left.size, at => left[at].cross(left[(at + 1) % left.size]))) / 2.0
  mesh = trifem.make_mesh(trimmed_square(count, first, reach))
  expect area_of(mesh, "a").is_near(area, 1e-14 * reach) and mesh.triangles.size < 200
}

// The directions of some spokes, which cross at `hub` but for rounding.
fn spokes(edit rng: random.Rng, hub: Point) -> List<Point> {
  List.filled_by(3 + rng.below(20), _ => toward(tau * rng.float()).scale(hub.length() / 4.0))
}

type Distance = Int where 1 <= it <= 149

test "holes that cross off the plate leave its mesh as it is" (seed: u32, digits: Distance) {
  var rng = random.new(seed)
  hub = toward(tau * rng.float()).scale(10.0.powi(digits))
  holes = spokes(edit rng, hub).map(spoke => Shape {
    corners: [hub - spoke, hub + spoke, hub + spoke.perpendicular().scale(0.3)],
    fill: :hole,
  })

  expect trifem.make_mesh(Drawing { shapes: [square()] + holes })
    == trifem.make_mesh(Drawing { shapes: [square()] })
}

test "long holes that cross just beside the plate leave its mesh as it is" (seed: u32) {
  var rng = random.new(seed)
  plate = polygon("a", [(-1.0, -1.0), (1.0, -1.0), (-1.0, 1.0)])
  (hub, reach) = (at(0.9 + 0.1 * rng.float(), 0.9 + 0.1 * rng.float()), 1e4.pow(rng.float()))
  holes = List.filled_by(14, step => {
    spoke = toward(-1.5 + 0.1 * (F64(step) + rng.float())).scale(reach)
    away = spoke.perpendicular().scale(1.0 - 0.05 * F64(step))
    Shape { corners: [hub - spoke, hub + spoke, hub + away], fill: :hole }
  })

  mesh = trifem.make_mesh(Drawing { shapes: [plate] + holes })
  expect area_of(mesh, "a").is_near(2.0, 1e-12) and mesh.triangles.size == 1
}

test "lines that cross off the plate are refused for leaving it" (seed: u32, digits: Distance) {
  var rng = random.new(seed)
  hub = toward(tau * rng.float()).scale(10.0.powi(digits))
  lines =
    spokes(edit rng, hub).map(spoke => NamedLine { name: "x", path: [hub - spoke, hub + spoke] })
  expect trifem.make_mesh(Drawing { shapes: [square()], lines }) fails :stray_line(_)
}

test "a hole is out of order only if later ones cover it beyond the plate too" {
  (near, far) = (each(0.5, 30.0), each(100.0, 1e20))
  (large, small) = (box("", near, 0.0, 2.0 * far, far), box("", near, 0.0, far, far))
  expect trifem.make_mesh(Drawing { shapes: [square(), large, small] }) succeeds
  expect trifem.make_mesh(Drawing { shapes: [square(), small, large] }) fails :covered_shape(1)
}

test "a covered hole is out of order even where the holes are tangled beyond the plate" {
  shapes = [square(), four_holes()[0]] + four_holes()
  expect trifem.make_mesh(Drawing { shapes }) fails :covered_shape(1)
}
