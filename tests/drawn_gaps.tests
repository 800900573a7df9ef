// Hairline gaps in drawings, which are judged by whole straight stretches of the outline.

import random
import trifem { Drawing, NamedLine, Point }

import ../fixtures/measures { area_of }
import ../fixtures/sketches { at, box, line, placed, polygon }

fn gap_in(drawing: Drawing) -> Point? {
  _ = trifem.make_mesh(drawing) catch :hairline_gap(place) { return place }
  none
}

// Two stacks of ten layers, which are 1 high in all and `width` apart.
fn stacks(width: F64) -> Drawing {
  var drawing = Drawing { shapes: [] }
  for layer in 0..10 {
    (material, low, high) = (["a", "b"][layer % 2], F64(layer) / 10.0, F64(layer + 1) / 10.0)
    drawing.shapes.push(box(material, -1.0, low, 0.0, high))
    drawing.shapes.push(box(material, width, low, 1.0, high))
  }

  drawing
}

test "a gap is judged whole, however shapes and lines divide its faces" (seed: u32) {
  var rng = random.new(seed)
  (angle, offset) = (7.0 * rng.float(), at(1e4 * rng.float(), 0.0))
  for width in [0.00099, 0.001] {
    var drawing = stacks(width)
    drawing.lines.push(line("wire", [(-0.5, 0.55), (0.0, 0.55)]))
    expect (gap_in(placed(drawing, angle, offset)) is none) == (width == 0.001)
  }
}

fn upright(x: F64, low: F64, high: F64) -> NamedLine { line("face", [(x, low), (x, high)]) }

// The left face is from 0 to 3, and the right one is from 1 to 2.
fn block_by_wall(take lines: List<NamedLine>) -> Drawing {
  Drawing { shapes: [box("a", -1.0, 0.0, 0.0, 3.0), box("a", 0.0001, 1.0, 1.0, 2.0)], lines }
}

test "a gap's faces need names only where they face each other, and several lines may give them" {
  lines = [upright(0.0, 1.0, 1.4), upright(0.0, 2.0, 1.4), upright(0.0001, 1.0, 2.0)]
  expect gap_in(placed(block_by_wall(lines), each(0.0, 0.3, 2.0))) is none
}

test "a line may stop short of a gap's end by rounding, and no more" {
  short = each(2e-6, 4e-6)
  (low, high) = each((1.0 + short, 2.0), (1.0, 2.0 - short))
  lines = [upright(0.0, low, high), upright(0.0001, 1.0, 2.0)]
  expect (gap_in(block_by_wall(lines)) is none) == (short < 3e-6)
}

test "any part of a gap's face that has no name is refused, and that's the place given" {
  (x, other) = each((0.0, 0.0001), (0.0001, 0.0))
  lines = [upright(x, 1.0, 1.2), upright(x, 1.21, 2.0), upright(other, 1.0, 2.0)]
  expect gap_in(block_by_wall(lines)) is some(place) and (place - at(x, 1.205)).length() < 1e-12
}

test "a hole's taper is a gap, and thin material isn't" {
  taper = [(0.2, 0.5), (0.8, 0.5), (0.8, 0.5003)]
  square = box("a", 0.0, 0.0, 1.0, 1.0)
  expect gap_in(Drawing { shapes: [square, polygon("", taper)] }) is not none
  expect gap_in(Drawing { shapes: [square, polygon("b", taper)] }) is none
  expect gap_in(Drawing { shapes: [square, polygon("", taper)], lines: [line("face", taper)] })
    is not none
  ring = line("face", taper[..] + [taper[0]])
  expect gap_in(Drawing { shapes: [square, polygon("", taper)], lines: [ring] }) is none
}

test "a bank that's rounded off a slope leaves a gap, unless it's drawn to overlap the slope" {
  rock = polygon("rock", [(0.0, -10.0), (90.0, -10.0), (90.0, 3.0), (0.0, 0.0)])
  crest = [(55.0, 25.0), (45.0, 25.0)]
  resting = polygon("earth", [(20.0, 0.666667), (80.0, 2.666667)][..] + crest)
  expect gap_in(Drawing { shapes: [rock, resting] }) is not none

  sunk = polygon("earth", [(15.0, -5.0), (85.0, -5.0)][..] + crest)
  mesh = trifem.make_mesh(Drawing { shapes: [sunk, rock] })
  expect mesh.triangles.size < 50
  expect area_of(mesh, "rock").is_near(1035.0, 1e-9)
    and area_of(mesh, "earth").is_near(778.671, 5e-4)
}
