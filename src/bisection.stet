// Newest-vertex bisection.
//
// A triangle is only ever cut from its apex to the middle of its base, and that new vertex is the
// apex of both halves. So all the pieces of a coarse triangle have one of four shapes, and they
// don't get thinner as they get smaller.

part of triangulation

// Bisects the marked cells, and those that would otherwise have a vertex in the middle of a side.
pub fn Triangulation.refined(self, marked: [Int]) -> Triangulation {
  claim @gains_midpoints(result.points, result.middles)

  // Every marked triangle is split.
  claim every at in marked { result.middles.has(@cells[at].base()) }

  // No side is halved that could have been left whole.
  claim @halves_no_more_than_needed(marked, result.middles)

  // No piece is lost or repeated, each has its parent's origin, and what has no halved side stays
  // as it is.
  claim result.cells == @cells.flat_map(cell => cell.pieces(result.middles))
  claim result.segments == @segments.flat_map(segment => segment.pieces(result.middles))

  // Named edges meet only where they met before.
  claim every first in result.segments {
    every second in result.segments {
      if first.meets(second) { origins_meet(first, second, @segments) }
    }
  }

  (points, middles) = @halve_edges(marked)
  cells = split_cells(@cells, middles, proof_only(@points.size))
  segments = split_segments(@segments, middles)
  proof pieces_of_sides_are_sides(@segments, @cells, middles)
  prove every segment in @segments {
    segment.edge.low < @points.size
      and segment.edge.high < @points.size
      and not @middles.has(segment.edge)
  }

  cells_at = cells_by_corner(cells, points.size)
  Triangulation { points, cells, segments, cells_at, middles, coarse_verdict: @coarse_verdict }
}

// Puts a vertex on each marked cell's base. A cell can only be cut at its base, so one that gets a
// vertex on another side needs one there too.
fn Triangulation.halve_edges(self, marked: [Int]) -> (List<Point>, Map<Edge, Int>) {
  claim @gains_midpoints(result.0, result.1)
  claim every at in marked { 0 <= at < @cells.size and result.1.has(@cells[at].base()) }
  claim @halves_no_more_than_needed(marked, result.1)
  claim @has_own_middles(result.1)
  claim every cell in @cells {
    if cell.has_halved_side(result.1) { result.1.has(cell.base()) }
  }

  var points = @points, middles = @middles, pending = marked.map(at => @cells[at].base())
  while pending.pop() is some(edge) {
    invariant @gains_midpoints(points, middles) and @has_own_middles(middles)
    invariant every at in marked {
      middles.has(@cells[at].base()) or pending.has(@cells[at].base())
    }

    invariant every cell in @cells {
      if cell.has_halved_side(middles) { middles.has(cell.base()) or pending.has(cell.base()) }
    }

    invariant @halves_no_more_than_needed(marked, middles)
    invariant every enough: List<Edge> {
      if @is_enough(marked, enough) {
        every waiting in pending { enough.has(waiting) }
      }
    }

    if middles.has(edge) { continue }
    middles[edge] = points.size
    points.push(geometry.midpoint(@points[edge.low], @points[edge.high]))
    pending.append(@bases_beside(edge))
  }

  (points, middles)
}

fn Triangulation.bases_beside(self, edge: Edge) -> List<Edge> {
  claim every cell in @cells {
    if cell.has_side(edge) { result.has(cell.base()) }
  }

  claim every base in result {
    any cell in @cells { cell.has_side(edge) and base == cell.base() }
  }

  @cells_beside(edge).map(at => @cells[at].base())
}

// Cuts each cell into one to four pieces. Each side that this makes ends at a new vertex, which is
// numbered from `first_new`, so none of those can be halved already.
fn split_cells(cells: [Cell], middles: Map<Edge, Int>, first_new: ProofOnly<Int>) -> List<Cell> {
  proved require every edge, _ in middles { edge.high < first_new }
  proved require every cell in cells { cell.is_ready_to_split(middles, first_new) }
  claim result == cells.flat_map(cell => cell.pieces(middles))
  claim every child in result { not child.has_halved_side(middles) }

  var pieces = List<Cell>()
  for at, cell in cells {
    invariant pieces == cells[..at].flat_map(done => done.pieces(middles))

    if middles.get(cell.base()) is some(middle) {
      [first, second] = cell.halves(middle)
      add_half(edit pieces, first, middles)
      add_half(edit pieces, second, middles)
    } else {
      pieces.push(cell)
    }
  }

  pieces
}

fn add_half(edit pieces: List<Cell>, half: Cell, middles: Map<Edge, Int>) {
  if middles.get(half.base()) is some(middle) {
    pieces.extend(half.halves(middle))
  } else {
    pieces.push(half)
  }
}

fn Cell.halves(self, middle: Int) -> [Cell; 2] {
  [
    Cell { apex: middle, left: @apex, right: @left, origin: @origin },
    Cell { apex: middle, left: @right, right: @apex, origin: @origin },
  ]
}

fn split_segments(segments: [Segment], middles: Map<Edge, Int>) -> List<Segment> {
  claim result == segments.flat_map(segment => segment.pieces(middles))

  var pieces = List<Segment>()
  for at, segment in segments {
    invariant pieces == segments[..at].flat_map(done => done.pieces(middles))

    if middles.get(segment.edge) is some(middle) {
      pieces.push(Segment { ..segment, edge: Edge(segment.edge.low, middle) })
      pieces.push(Segment { ..segment, edge: Edge(middle, segment.edge.high) })
    } else {
      pieces.push(segment)
    }
  }

  pieces
}

// Whether these are the old points and middles, with one new point in the middle of each new
// entry's edge.
spec fn Triangulation.gains_midpoints(self, points: [Point], middles: Map<Edge, Int>) -> Bool {
  points.size >= @points.size
    and identical(points[..@points.size], @points)
    and (every edge, middle in @middles { middles.get(edge) == middle })
    and (every vertex in @points.size..points.size {
      any _, middle in middles { middle == vertex }
    })
    and every edge, middle in middles {
      @middles.has(edge)
        or (0 <= edge.low < @points.size
          and 0 <= edge.high < @points.size <= middle < points.size
          and identical(points[middle], geometry.midpoint(@points[edge.low], @points[edge.high])))
    }
}

// Whether these edges have the base of each marked cell, and of each cell that they touch
// elsewhere.
spec fn Triangulation.is_enough(self, marked: [Int], edges: [Edge]) -> Bool {
  (every at in marked {
    0 <= at < @cells.size and edges.has(Edge(@cells[at].left, @cells[at].right))
  })
    and every cell in @cells {
      if edges.has(Edge(cell.apex, cell.left)) or edges.has(Edge(cell.right, cell.apex)) {
        edges.has(Edge(cell.left, cell.right))
      }
    }
}

// Whether each newly halved edge is in every list of edges that's enough.
spec fn Triangulation.halves_no_more_than_needed(
  self,
  marked: [Int],
  middles: Map<Edge, Int>,
) -> Bool {
  every enough: List<Edge> {
    if @is_enough(marked, enough) {
      every edge, _ in middles { @middles.has(edge) or enough.has(edge) }
    }
  }
}

// Whether no two newly halved edges share a middle.
spec fn Triangulation.has_own_middles(self, middles: Map<Edge, Int>) -> Bool {
  every edge, middle in middles {
    every other, other_middle in middles {
      @middles.has(edge) or @middles.has(other) or edge == other or middle != other_middle
    }
  }
}

pub spec fn origins_meet(first: Segment, second: Segment, parents: [Segment]) -> Bool {
  any own in parents {
    own.origin == first.origin
      and any other in parents { other.origin == second.origin and own.meets(other) }
  }
}

spec fn Cell.has_halved_side(self, middles: Map<Edge, Int>) -> Bool {
  middles.has(Edge(@left, @right))
    or middles.has(Edge(@apex, @left))
    or middles.has(Edge(@right, @apex))
}

spec fn Cell.is_ready_to_split(self, middles: Map<Edge, Int>, first_new: Int) -> Bool {
  (middles.has(@base()) or not @has_halved_side(middles)) and every edge, middle in middles {
    if @has_side(edge) { middle >= first_new }
  }
}
