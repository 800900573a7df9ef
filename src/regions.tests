import ../fixtures/sketches { at, box }
import ./drawing { Shape }

fn regions_of(shapes: [Shape]) -> Regions { Regions(ShapeStack.checked(shapes, 1e-13, 1000)) }

test "a covered side leaves no trace" {
  regions = regions_of([box("a", 0.0, 0.0, 1.0000001, 1.0), box("b", 1.0, 0.0, 3.0, 1.0)])
  expect regions.materials == ["a", "b"] and regions.boundaries.size == 8
  expect regions.corners.map(corner => corner.x).sorted_by(x => x) == [0.0, 0.0, 1.0, 1.0, 3.0, 3.0]
}

test "shapes of one material have no side between them, but their uncovered corners show" {
  regions = regions_of([box("a", 0.0, 0.0, 2.0, 1.0), box("a", 1.0, 0.0, 3.0, 1.0)])
  expect regions.boundaries.size == 4
  expect regions.corners.has(at(1.0, 0.0)) and not regions.corners.has(at(2.0, 0.0))
}

test "a hole makes corners where it cuts a side, and has none off the plate" {
  regions = regions_of([box("a", 0.0, 0.0, 2.0, 1.0), box("", 1.0, -1.0, each(3.0, 1e150), 2.0)])
  expect regions.boundaries.size == 4
  expect regions.corners.map(corner => corner.x).sorted_by(x => x) == [0.0, 0.0, 1.0, 1.0]
}
