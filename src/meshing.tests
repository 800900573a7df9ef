import ../fixtures/sketches { at, box, line, polygon }
import ./drawing { NamedLine }
import ./geometry { Point }

fn drafted(drawing: Drawing) -> DraftMesh { draft_of(drawing, 1000) }

fn on_square(take lines: List<NamedLine>) -> Mesh {
  drafted(Drawing { shapes: [box("a", 0.0, 0.0, 3.0, 3.0)], lines }).to_mesh()
}

fn named_points(plate: Mesh) -> List<Point> {
  plate.edges
    .flat_map(edge => edge.ends.map(end => plate.points[end]))
    .sorted_by(end => (end.x, end.y))
}

test "a line's point moves to a corner before a side, and only by a millionth of the size" {
  (given, moved) = each(
    (at(2e-6, 1e-7), at(0.0, 0.0)),
    (at(-2e-6, -2e-6), at(0.0, 0.0)),
    (at(4e-6, 1e-7), at(4e-6, 0.0)),
    (at(0.7, -2.9e-6), at(0.7, 0.0)),
    (at(0.7, 2.9e-6), at(0.7, 0.0)),
    (at(0.7, 3.1e-6), at(0.7, 3.1e-6)),
  )

  expect named_points(on_square([NamedLine { name: "x", path: [given, at(2.0, 2.0)] }]))
    == [moved, at(2.0, 2.0)]
}

test "the snap distance goes by the plate that shows, and a point goes to the nearer of two corners" {
  shapes = [
    box("a", 0.0, 0.0, 1e3, 1.0),
    box("b", 1e-7, 0.0, 1e3, 1.0),
    box("", 1.0, 0.0, 1e3, 1.0),
  ]
  draft = drafted(Drawing { shapes, lines: [line("x", [(6e-8, 0.0), (0.5, 2e-6)])] })
  expect named_points(draft.to_mesh()) == [at(1e-7, 0.0), at(0.5, 2e-6)]
}

test "a line needs some length once its points have moved" {
  path =
    each<List<(F64, F64)>>([], [(1.0, 1.0)], [(1.0, 1.0), (1.0, 1.0)], [(0.0, 0.0), (1e-6, 0.0)])
  expect on_square([line("x", [(0.0, 1.0), (0.0, 2.0)]), line("x", path)]) fails :empty_line(1)
}

test "a line can't leave the plate, even between its points" {
  expect on_square([line("x", [(1.0, 1.0), (each(3.00001, 1e150), 2.0)])]) fails :stray_line(0)
  shapes = [box("a", 0.0, 0.0, 3.0, 3.0), box("", 1.0, 1.0, 2.0, 2.0)]
  expect drafted(Drawing {
    shapes,
    lines: [line("x", [(0.0, 0.0), (3.0, 3.0)])],
  }) fails :stray_line(0)
}

test "lines may cross, touch and close, but can't share a stretch" {
  ring = line("x", [(1.0, 1.0), (2.0, 1.0), (2.0, 1.0), (2.0, 2.0), (1.0, 1.0)])
  expect on_square([ring, line("x", [(0.0, 1.5), (3.0, 1.5), (2.0, 1.0)])]).edges.size == 9
  expect on_square([ring, line("y", [(0.0, 0.0), (1.5, 1.5)])]) fails :shared_stretch(0, 1)
  expect on_square([line("x", [(1.0, 1.0), (2.0, 2.0), (1.5, 1.5)])]) fails :shared_stretch(0, 0)
}

test "the plate can't narrow to a point, though its materials may" {
  (square, tip) = (box("a", 0.0, 0.0, 2.0, 2.0), [(1.0, 0.0), (1.5, 1.0), (0.5, 1.0)])
  expect drafted(Drawing { shapes: [square, polygon("", tip)] }) fails :pinch(_)
  expect drafted(Drawing { shapes: [square, polygon("b", tip)] }) succeeds
}
