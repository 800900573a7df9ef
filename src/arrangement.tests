import random

import ../fixtures/sketches { at, toward }

fn stroke(from: Point, to: Point, owner: Int) -> Stroke<Int> {
  Stroke { line: Line { from, to }, owner }
}

fn loop_of(corners: [Point], owner: Int) -> List<Stroke<Int>> {
  List.filled_by(corners.size, at => stroke(corners[at], corners[(at + 1) % corners.size], owner))
}

test "strokes that are square to the axes cross at just their own coordinates" {
  strokes = [stroke(at(-60.0, 0.3), at(60.0, 0.3), 0), stroke(at(0.1, -5.0), at(0.1, 1.0), 1)]
  plan = Arrangement(strokes, 1e-12)
  expect plan.pieces.size == 4 and plan.vertices.points[4] == at(0.1, 0.3)
}

test "strokes that run together but for rounding share a piece" {
  strokes = [stroke(at(0.0, 0.0), at(2.0, 6.0), 0), stroke(at(5.0 / 3.0, 5.0), at(3.0, 9.0), 1)]
  expect Arrangement(strokes, 1e-13).pieces
    == Map.of_pairs([(Edge(0, 2), [0]), (Edge(1, 2), [0, 1]), (Edge(1, 3), [1])])
}

test "a triangle is painted with the highest layer around it" {
  strokes = loop_of([at(0.0, 0.0), at(4.0, 0.0), at(0.0, 4.0)], 1)
    + loop_of([at(1.0, 0.0), at(5.0, 0.0), at(1.0, 4.0)], 0)
    + [stroke(at(0.0, 1.0), at(9.0, 1.0), 2)]
  plane = Arrangement(strokes, 1e-13).painted(owner => if owner < 2 { owner } else { none })
  var areas = [0.0, 0.0]
  for side, face in plane.faces {
    line = plane.line(side)
    areas[face.layer] += geometry.signed_area(line.from, line.to, plane.points[face.apex]) / 3.0
  }

  expect areas[0].is_near(3.5, 1e-12) and areas[1].is_near(8.0, 1e-12)
}

test "pieces meet only at their ends, and add up to their strokes" (seed: u32) {
  // A small grid that's turned has many points that line up, but for rounding.
  var rng = random.new(seed)
  angle = 7.0 * rng.float()
  ends = List.filled_by(24, _ => {
    at(F64(rng.below(5)), F64(rng.below(5))).rotate(toward(angle))
  })

  strokes = List.filled_by(12, owner => stroke(ends[2 * owner], ends[2 * owner + 1], owner))
  plan = Arrangement(strokes, geometry.resolution(ends))
  var lengths = strokes.map(each => (each.line.to - each.line.from).length())
  for piece, owners in plan.pieces {
    line = plan.line(piece)
    expect plan.vertices.points.count(point => line.distance_to(point) < 1e-6) == 2
    expect plan.pieces.all((other, _) => not line.crosses(plan.line(other), 1e-9))
    for owner in owners { lengths[owner] -= (line.to - line.from).length() }
  }

  expect lengths.all(left => left.abs() < 1e-12)
}

test "a stroke with no length leaves no point in the middle of another" {
  strokes = [stroke(at(1.0, 0.0), at(1.0, 0.0), 0), stroke(at(0.0, 0.0), at(2.0, 0.0), 1)]
  expect Arrangement(strokes, 1e-13).vertices.points.size == 2
}

test "crossings and cuts each have a limit, which may be used to the last one" {
  // The first two cross, which cuts both. The third lies along the first, and cuts it twice.
  strokes = [
    stroke(at(0.0, 0.0), at(4.0, 0.0), 0),
    stroke(at(1.0, -1.0), at(1.0, 1.0), 1),
    stroke(at(2.0, 0.0), at(3.0, 0.0), 2),
  ]

  expect Arrangement(strokes, 1e-13, Limits { crossings: 1, cuts: 4 }) succeeds
  expect Arrangement(strokes, 1e-13, Limits { crossings: 0 }) fails :too_many_crossings(_, _)
  expect Arrangement(strokes, 1e-13, Limits { cuts: 3 }) fails :too_many_cuts(_)
}

type Halvings = Int where 0 <= it <= 12

test "rounding never breeds cuts without end, even if the resolution is too fine for the strokes" (
  seed: u32,
  halvings: Halvings,
) {
  var rng = random.new(seed)
  hub = at(1.0 + rng.float(), rng.float())
  resolution = geometry.resolution([hub]).ldexp(-halvings)
  strokes = List.filled_by(12, owner => {
    spoke = at(rng.normal(), rng.normal())
    middle = hub + at(rng.normal(), rng.normal()).scale(resolution)
    stroke(middle - spoke.scale(0.2 + rng.float()), middle + spoke, owner)
  })

  plan = Arrangement(strokes, resolution) catch reason {
    expect reason is :tangled(_)
    return
  }

  // Twelve strokes can truly cross 66 times.
  expect plan.pieces.values().sum(owners => owners.size) < 200_000
}
