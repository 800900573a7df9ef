// What a round of bisection should leave of one triangle or named edge, and the proof that those
// pieces tile it.

part of triangulation

// Each case is written out, so that this shares nothing with the code that it checks.
spec fn Cell.pieces(self, middles: Map<Edge, Int>) -> [Cell] {
  middle = middles.get(Edge(@left, @right)) else return [self]
  on_left: [Cell] = if middles.get(Edge(@apex, @left)) is some(vertex) {
    [@piece(vertex, middle, @apex), @piece(vertex, @left, middle)]
  } else {
    [@piece(middle, @apex, @left)]
  }

  on_right: [Cell] = if middles.get(Edge(@right, @apex)) is some(vertex) {
    [@piece(vertex, middle, @right), @piece(vertex, @apex, middle)]
  } else {
    [@piece(middle, @right, @apex)]
  }

  on_left + on_right
}

fn Cell.piece(self, apex: Int, left: Int, right: Int) -> Cell { Cell { ..self, apex, left, right } }

spec fn Segment.pieces(self, middles: Map<Edge, Int>) -> [Segment] {
  middle = middles.get(@edge) else return [self]
  [
    Segment { ..self, edge: Edge(@edge.low, middle) },
    Segment { ..self, edge: Edge(middle, @edge.high) },
  ]
}

proof fn pieces_of_sides_are_sides(segments: [Segment], cells: [Cell], middles: Map<Edge, Int>) {
  require are_sides(segments, cells)
  require every cell in cells {
    if cell.has_halved_side(middles) { middles.has(cell.base()) }
  }

  claim are_sides(
    segments.flat_map(segment => segment.pieces(middles)),
    cells.flat_map(cell => cell.pieces(middles)),
  )

  decreases segments.size

  last = segments.last() else return
  pieces_of_sides_are_sides(segments[..segments.size - 1], cells, middles)
  beside = cells.first_where(cell => cell.has_side(last.edge)) else return
  pieces_of_a_side_are_sides(last, beside, middles)
  prove every piece in beside.pieces(middles) {
    cells.flat_map(cell => cell.pieces(middles)).has(piece)
  }

  prove are_sides(last.pieces(middles), cells.flat_map(cell => cell.pieces(middles)))
}

proof fn pieces_of_a_side_are_sides(segment: Segment, cell: Cell, middles: Map<Edge, Int>) {
  require cell.has_side(segment.edge), middles.has(cell.base()) or not cell.has_halved_side(middles)
  claim are_sides(segment.pieces(middles), cell.pieces(middles))
}

// A place with no rounding. Its units can be as small as you like, so it stands for any fraction.
spec data Place { x: Int, y: Int }

// A cell's pieces cover all of it and nothing else, don't overlap, and run the same way round as it
// does. That holds wherever `places` puts the vertices, if each middle is exactly halfway.
pub proof fn pieces_tile_their_parent(
  cell: Cell,
  middles: Map<Edge, Int>,
  places: [Place],
  probe: Place,
) {
  require cell.has_exact_middles(middles, places)

  spec pieces = cell.pieces(middles)
  claim pieces.any(piece => piece.covers(probe, places)) == cell.covers(probe, places)
  claim pieces.count(piece => piece.surrounds(probe, places)) <= 1
  claim pieces.sum(piece => piece.double_area(places)) == cell.double_area(places)
  claim if cell.double_area(places) > 0 {
    every piece in pieces { piece.double_area(places) > 0 }
  }

  middle = middles.get(Edge(cell.left, cell.right)) else return
  halves_tile_their_parent(cell, middle, places, probe)
  if middles.get(Edge(cell.apex, cell.left)) is some(vertex) {
    halves_tile_their_parent(cell.piece(middle, cell.apex, cell.left), vertex, places, probe)
  }

  if middles.get(Edge(cell.right, cell.apex)) is some(vertex) {
    halves_tile_their_parent(cell.piece(middle, cell.right, cell.apex), vertex, places, probe)
  }
}

proof fn halves_tile_their_parent(cell: Cell, middle: Int, places: [Place], probe: Place) {
  require is_halfway(
    place_of(middle, places),
    place_of(cell.left, places),
    place_of(cell.right, places),
  )

  spec first = cell.piece(middle, cell.apex, cell.left)
  spec second = cell.piece(middle, cell.right, cell.apex)
  claim cell.covers(probe, places) == (first.covers(probe, places) or second.covers(probe, places))
  claim not (first.surrounds(probe, places) and second.surrounds(probe, places))
  claim if first.surrounds(probe, places) or second.surrounds(probe, places) {
    cell.surrounds(probe, places)
  }

  claim 2 * first.double_area(places) == cell.double_area(places)
  claim 2 * second.double_area(places) == cell.double_area(places)

  // The halves' outer sides lie along the parent's, and they're on opposite sides of the cut.
  turns_of_a_cut(
    place_of(cell.apex, places),
    place_of(cell.left, places),
    place_of(cell.right, places),
    place_of(middle, places),
    probe,
  )
}

proof fn turns_of_a_cut(apex: Place, left: Place, right: Place, middle: Place, probe: Place) {
  require is_halfway(middle, left, right)
  claim 2 * turn(left, middle, probe) == turn(left, right, probe)
  claim 2 * turn(middle, right, probe) == turn(left, right, probe)
  claim 2 * turn(middle, apex, probe) == turn(right, apex, probe) - turn(apex, left, probe)
  claim turn(apex, middle, probe) == -turn(middle, apex, probe)
  claim 2 * turn(middle, apex, left) == turn(apex, left, right)
  claim 2 * turn(middle, right, apex) == turn(apex, left, right)
}

spec fn place_of(vertex: Int, places: [Place]) -> Place {
  places.get(vertex) else Place { x: 0, y: 0 }
}

// Twice the area of the triangle from a side to a place. It's positive if that's on the side's
// left.
spec fn turn(from: Place, to: Place, probe: Place) -> Int {
  opaque
  (to.x - from.x) * (probe.y - from.y) - (to.y - from.y) * (probe.x - from.x)
}

spec fn Cell.double_area(self, places: [Place]) -> Int {
  turn(place_of(@apex, places), place_of(@left, places), place_of(@right, places))
}

// It's positive inside the cell, 0 on its outline and negative outside.
spec fn Cell.depth_of(self, probe: Place, places: [Place]) -> Int {
  (apex, left, right) = (place_of(@apex, places), place_of(@left, places), place_of(@right, places))
  min(turn(left, right, probe), min(turn(apex, left, probe), turn(right, apex, probe)))
}

spec fn Cell.covers(self, probe: Place, places: [Place]) -> Bool { @depth_of(probe, places) >= 0 }
spec fn Cell.surrounds(self, probe: Place, places: [Place]) -> Bool { @depth_of(probe, places) > 0 }

spec fn Cell.has_exact_middles(self, middles: Map<Edge, Int>, places: [Place]) -> Bool {
  has_exact_middle(@left, @right, middles, places)
    and has_exact_middle(@apex, @left, middles, places)
    and has_exact_middle(@right, @apex, middles, places)
}

spec fn has_exact_middle(from: Int, to: Int, middles: Map<Edge, Int>, places: [Place]) -> Bool {
  middle = middles.get(Edge(from, to)) else return true
  is_halfway(place_of(middle, places), place_of(from, places), place_of(to, places))
}

spec fn is_halfway(middle: Place, from: Place, to: Place) -> Bool {
  2 * middle.x == from.x + to.x and 2 * middle.y == from.y + to.y
}
