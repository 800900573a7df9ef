// The mesh that each round works on. Its triangles and named edges point back to the coarse mesh
// for their materials and names.

import ./geometry { Line, Point }
import ./mesh { Edge, Mesh, NamedEdge, Triangle }

part bisection, pieces

// A piece of the coarse mesh's triangle number `origin`. Its corners run counterclockwise.
pub data Cell { apex: Int, left: Int, right: Int, origin: Int }

// A piece of the coarse mesh's named edge number `origin`.
pub data Segment { edge: Edge, origin: Int }

pub spec fn Segment.meets(self, other: Segment) -> Bool {
  @edge.low == other.edge.low
    or @edge.low == other.edge.high
    or @edge.high == other.edge.low
    or @edge.high == other.edge.high
}

pub fn Cell.corners(self) -> [Int; 3] { [@apex, @left, @right] }

// The corners, counterclockwise from the lowest-numbered. A mesh that's given back gets new apexes,
// so whatever is worked out for a cell starts from this corner instead, and rounds alike each time.
pub fn Cell.from_lowest(self) -> [Int; 3] {
  if @apex < min(@left, @right) { return [@apex, @left, @right] }
  if @left < @right { [@left, @right, @apex] } else { [@right, @apex, @left] }
}

// Each corner, followed by the ends of the side across from it.
pub fn Cell.turns(self) -> [(Int, Int, Int); 3] { turns_of(@from_lowest()) }

fn turns_of(corners: [Int; 3]) -> [(Int, Int, Int); 3] {
  [a, b, c] = corners
  [(a, b, c), (b, c, a), (c, a, b)]
}

pub fn Cell.has_side(self, edge: Edge) -> Bool {
  edge == @base() or edge == Edge(@apex, @left) or edge == Edge(@right, @apex)
}

fn Cell.base(self) -> Edge { Edge(@left, @right) }

pub type Triangulation {
  pub readonly points: List<Point>,
  pub readonly cells: List<Cell>,
  pub readonly segments: List<Segment>,
  // For each vertex, the positions of the cells that have it as a corner.
  pub readonly cells_at: List<List<Int>>,
  // The vertex in the middle of each edge that any round so far has halved.
  middles: Map<Edge, Int>,
  coarse_verdict: mesh.Verdict,
}
  // No triangle has a side with a vertex in its middle.
  claim every cell in @cells { not cell.has_halved_side(@middles) }
  claim every edge, _ in @middles { edge.high < @points.size }
  claim @cells_at.size == @points.size and lists_every_corner(@cells_at, @cells)

  // Each named edge is a whole side of a triangle, so it has no vertex in its middle either.
  claim are_sides(@segments, @cells)

pub fn Triangulation.new(coarse: Mesh) -> Triangulation {
  claim succeeds == mesh.check(coarse) returns _

  // It's the same mesh, and each triangle and edge is its own origin.
  claim if succeeds {
    identical(result.points, coarse.points)
      and result.cells.size == coarse.triangles.size
      and (every at, cell in result.cells {
        cell.origin == at and cell.has_corners(coarse.triangles[at].corners)
      })
      and result.segments.size == coarse.edges.size
      and every at, segment in result.segments {
        segment.origin == at
          and segment.edge == Edge(coarse.edges[at].ends[0], coarse.edges[at].ends[1])
      }
  }

  coarse_verdict = mesh.judge(coarse)
  cells = List.filled_by(coarse.triangles.size, origin => coarse_cell(coarse, origin))
  segments = List.filled_by(coarse.edges.size, origin => {
    [a, b] = coarse.edges[origin].ends
    Segment { edge: Edge(a, b), origin }
  })

  cells_at = cells_by_corner(cells, coarse.points.size)
  Triangulation { points: coarse.points, cells, segments, cells_at, middles: Map(), coarse_verdict }
}

// The longest side is the first base, as that gives the best shapes.
fn coarse_cell(coarse: Mesh, origin: Size) -> Cell {
  claim result.origin == origin and result.has_corners(coarse.triangles[origin].corners)

  points = coarse.points
  turns = turns_of(mesh.counterclockwise(points, coarse.triangles[origin].corners))
  (apex, left, right) = turns.max_by(((_, from, to)) => (points[to] - points[from]).length())
    else panic("there are three turns")
  Cell { apex, left, right, origin }
}

fn cells_by_corner(cells: [Cell], point_count: Size) -> List<List<Int>> {
  claim result.size == point_count and lists_every_corner(result, cells)

  var cells_at = List.filled(point_count, List<Int>())
  for at, cell in cells {
    invariant cells_at.size == point_count and lists_every_corner(cells_at, cells[..at])

    cells_at[cell.apex].push(at)
    cells_at[cell.left].push(at)
    cells_at[cell.right].push(at)
  }

  cells_at
}

spec fn Cell.has_corners(self, corners: [Int; 3]) -> Bool {
  [a, b, c] = corners
  (@apex == a and Edge(@left, @right) == Edge(b, c))
    or (@apex == b and Edge(@left, @right) == Edge(a, c))
    or (@apex == c and Edge(@left, @right) == Edge(a, b))
}

spec fn are_sides(segments: [Segment], cells: [Cell]) -> Bool {
  every segment in segments {
    any cell in cells { cell.has_side(segment.edge) }
  }
}

spec fn lists_every_corner(cells_at: [List<Int>], cells: [Cell]) -> Bool {
  every at, cell in cells {
    is_listed(cells_at, cell.apex, at)
      and is_listed(cells_at, cell.left, at)
      and is_listed(cells_at, cell.right, at)
  }
}

spec fn is_listed(cells_at: [List<Int>], vertex: Int, at: Int) -> Bool {
  0 <= vertex < cells_at.size and cells_at[vertex].has(at)
}

pub fn Triangulation.area(self, cell: Cell) -> F64 {
  [a, b, c] = cell.from_lowest()
  geometry.signed_area(@points[a], @points[b], @points[c])
}

pub fn Triangulation.length(self, edge: Edge) -> F64 {
  (@points[edge.high] - @points[edge.low]).length()
}

// Whether a triangle, or the gap in a slit, is too small for the coordinates to resolve.
pub fn Triangulation.is_too_fine(self) -> Bool {
  resolution = geometry.resolution(@points)
  var is_in_doubt = @coarse_verdict == :borderline
  for cell in @cells {
    (apex, left, right) = (@points[cell.apex], @points[cell.left], @points[cell.right])
    if not geometry.is_flat(apex, left, right, 2.0 * resolution) { continue }
    if geometry.is_flat(apex, left, right, resolution) { return true }
    is_in_doubt = true
  }

  // The outline only turns at the coarse mesh's points. The margin allows for the mesh check's own
  // rounding, so that this mesh could be given back.
  for vertex in 0..@points.size - @middles.size {
    if @gap_at(vertex) is some(gap) and gap <= 2.0 * resolution { return true }
  }

  // The whole check is too slow for every round, and only a mesh that's near a limit could fail it.
  is_in_doubt and @would_be_refused()
}

fn Triangulation.would_be_refused(self) -> Bool {
  triangles = @cells.map(cell => Triangle { corners: cell.corners(), material: "" })
  edges = @segments.map(segment => NamedEdge { ends: segment.edge.ends(), name: "" })
  mesh.check(Mesh { points: @points, triangles, edges }) catch _ { return true }
  false
}

// Returns how near the outline's two sides at a vertex come to each other's far ends, or none if
// it's inside the plate. A slit is at its narrowest there.
fn Triangulation.gap_at(self, vertex: Int) -> F64? {
  ends = @cells_at[vertex]
    .flat_map(at => @cells[at].corners().filter(corner => corner != vertex))
    .filter(end => @cells_beside(Edge(vertex, end)).size == 1)
  [first, second] = ends else return none
  (tip, a, b) = (@points[vertex], @points[first], @points[second])
  min(Line { from: tip, to: a }.distance_to(b), Line { from: tip, to: b }.distance_to(a))
}

// Returns the unit vector that points into a cell from one of its sides.
pub fn Triangulation.inward(self, cell: Cell, side: Edge) -> Point {
  (_, from, to) = cell.turns().first_where(((_, a, b)) => Edge(a, b) == side)
    else panic("that isn't one of the cell's sides")
  (@points[to] - @points[from]).perpendicular().scale(1.0 / @length(side))
}

// Returns the positions of the cells that have this side.
pub fn Triangulation.cells_beside(self, edge: Edge) -> List<Int> {
  @cells_at[@quiet_end(edge)].filter(at => @cells[at].has_side(edge))
}

// Returns the end that has fewer cells. The other may be the center of a fan of thousands.
fn Triangulation.quiet_end(self, edge: Edge) -> Int {
  if @cells_at[edge.low].size <= @cells_at[edge.high].size { edge.low } else { edge.high }
}

// Gives each piece the material or the name of its origin in `coarse`.
pub fn Triangulation.to_mesh(self, coarse: Mesh) -> Mesh {
  claim identical(result.points, @points)
  claim result.triangles.size == @cells.size and every at, cell in @cells {
    result.triangles[at].corners == [cell.apex, cell.left, cell.right]
      and result.triangles[at].material == coarse.triangles[cell.origin].material
  }

  claim result.edges.size == @segments.size and every at, segment in @segments {
    result.edges[at].ends == [segment.edge.low, segment.edge.high]
      and result.edges[at].name == coarse.edges[segment.origin].name
  }

  triangles = @cells.map(cell => {
    Triangle { corners: cell.corners(), material: coarse.triangles[cell.origin].material }
  })

  edges = @segments.map(segment => {
    NamedEdge { ends: segment.edge.ends(), name: coarse.edges[segment.origin].name }
  })

  Mesh { points: @points, triangles, edges }
}
