import random

import ../fixtures/sketches { box, placed, polygon }
import ./drawing { Drawing }

fn stacked(shapes: [Shape]) -> ShapeStack { ShapeStack.checked(shapes, 1e-13, 1000) }

test "a shape or a hole that later ones cover is refused, and one that barely shows isn't" {
  first = box(each("a", "b", ""), 1.0, 1.0, 2.0, 2.0)
  expect stacked([first, box("a", 0.0, 0.0, 3.0, 3.0)]) fails :covered_shape(0)
  expect stacked([
    first,
    box("a", 1.0, 1.0, 1.5, 2.0),
    box("", 1.5, 1.0, 2.0, 2.0),
  ]) fails :covered_shape(0)
  expect stacked([first, box("a", 1.0, 1.0, 1.9999999999, 2.0)]) succeeds
}

test "a drawing has to leave a plate" {
  hole = box("", 0.0, 0.0, 3.0, 3.0)
  expect stacked([hole][..each(0, 1)]) fails :no_plate
  expect stacked([polygon("a", [(0.0, 0.0), (3.0, 0.0), (0.0, 3.0)]), hole]) fails :no_plate
}

fn areas_of(plan: CutSides, shape_count: Size) -> List<F64> {
  plane = shape_sides.painted(plan)
  var areas = List.filled(shape_count, 0.0)
  for side, face in plane.faces {
    line = plane.line(side)
    areas[face.layer] += geometry.signed_area(line.from, line.to, plane.points[face.apex]) / 3.0
  }

  areas
}

test "painting in batches leaves each shape the same area on top" (seed: u32) {
  set_time_limit(120s)

  // A small grid that's turned has many corners and sides that meet, but for rounding.
  var rng = random.new(seed)
  angle = 7.0 * rng.float()
  upright = List.filled_by(9 + rng.below(70), _ => {
    (x, y) = (F64(rng.below(12)), F64(rng.below(12)))
    (width, height) = (F64(1 + rng.below(3)), F64(1 + rng.below(3)))
    polygon("a", [(x, y), (x + width, y), (x + F64(rng.below(3)), y + height)])
  })

  shapes = placed(Drawing { shapes: upright }, angle).shapes
  resolution = geometry.resolution(shapes.flat_map(shape => shape.corners))
  sides = shape_sides.all(shapes, resolution)
  expected = areas_of(shape_sides.cut(sides, resolution), shapes.size)
  for shape, area in areas_of(arranged_in_batches(sides, resolution), shapes.size) {
    expect area.is_near(expected[shape], 1e-11) and (area == 0.0) == (expected[shape] == 0.0)
  }
}
