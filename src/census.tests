import random

import ../fixtures/sketches { at, box, crossed_bars, placed }
import ./drawing { Drawing, Shape }
import ./meshing

fn census_of(shapes: [Shape], max_triangles: Int) {
  materials: List<Int?> = shapes.map(shape => match shape.fill {
    :material(name) => some(Int(name == "a"))
    :hole => none
  })

  samples = List.filled_by(200, step => at(F64(step) / 5.0 - 20.03, 0.0))
  check(shape_sides.all(shapes, 0.0), materials, samples, 1e-12, max_triangles)
}

test "a lattice is found to need many triangles, unless it's covered" {
  expect census_of(crossed_bars(8).shapes, 100) fails :too_many_triangles(100, _)
  expect census_of(crossed_bars(8).shapes + [box("a", 0.0, 0.0, 16.0, 16.0)], 2) succeeds
}

test "the census never counts more triangles than the plate has with no points added" (seed: u32) {
  var rng = random.new(seed), shapes: List<Shape> = [box("a", 0.0, 0.0, 12.0, 12.0)]
  for _ in 0..rng.below(12) {
    (left, low) = (F64(rng.below(10)), F64(rng.below(10)))
    (width, height) = (F64(1 + rng.below(3)), F64(1 + rng.below(3)))
    shapes.push(box(["a", "b", ""][rng.below(3)], left, low, left + width, low + height))
  }

  turned = placed(Drawing { shapes }, 7.0 * rng.float())
  plate = meshing.draft_of(turned, 1000) catch _ { return }
  expect census_of(turned.shapes, plate.plane.triangle_count()) succeeds
}
