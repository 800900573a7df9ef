// Cuts straight strokes wherever they cross or touch, so that their pieces meet only at their ends.

import ./delaunay { Delaunay }
import ./geometry { Line, Point }
import ./line_tree { LineTree }
import ./mesh { Edge }
import ./point_index { Vertices }
import ./straight

// A cut bends a stroke by rounding, which can call for another. That dies out in a few passes,
// unless several points are barely far enough apart to tell from each other.
const max_passes = 32

// In such a tangle each pass can multiply the cuts. So the later passes may only cut strokes as
// many times as the first did, and this many more.
const spare_cuts = 100_000

// The owner is whatever the caller wants to know of the stroke, wherever its pieces end up.
pub data Stroke<Owner: Plain> { line: Line, owner: Owner }

// The most crossings to find, and the most cuts to make in one pass. Strokes that run
// together cut each other without crossing, and a cut counts once for each stroke along its piece.
pub data Limits { crossings: Int? = none, cuts: Int? = none }

// This many crossings or cuts take about a second.
pub const quick_crossings = 100_000
pub const quick_limits = Limits { crossings: quick_crossings, cuts: 1_000_000 }

// `points` has those that had been found when it gave up.
pub type ArrangementError =
  | tangled(Point)
  // `finest` is the middle of the shortest piece.
  | too_many_crossings(points: List<Point>, finest: Point)
  | too_many_cuts(points: List<Point>)

pub type Arrangement<Owner: Plain> {
  pub readonly vertices: Vertices,
  // The owners of the strokes that run along each piece.
  pub readonly pieces: Map<Edge, List<Owner>>,
  // The strokes' ends are the first vertices, and the rest are crossings.
  end_count: Int,
}

pub fn Arrangement.new(
  strokes: [Stroke<Owner>],
  resolution: F64,
  limits: Limits = Limits {},
) -> Arrangement<Owner> fails ArrangementError {
  var plan = Arrangement<Owner>.uncut(strokes, resolution)
  cuts = plan.find_cuts(limits)
  if cuts.found.is_empty() { return plan }
  if is_over(cuts.count, limits.cuts) { fail :too_many_cuts(plan.vertices.points) }

  plan.cut(cuts.found)
  plan.check_crossings(limits.crossings)
  plan.settle(cuts.count + spare_cuts, limits.crossings)
  plan
}

fn Arrangement.uncut(strokes: [Stroke<Owner>], resolution: F64) -> Arrangement<Owner> {
  var plan = Arrangement<Owner> { vertices: Vertices([], resolution), pieces: Map(), end_count: 0 }
  for stroke in strokes {
    if stroke.line.from == stroke.line.to { continue }
    (from, to) = (plan.vertices.add(stroke.line.from), plan.vertices.add(stroke.line.to))
    plan.add_piece(from, to, [stroke.owner])
  }

  plan.end_count = plan.vertices.points.size
  plan
}

// Makes the passes after the first, which only mend what its rounding has bent.
fn Arrangement.settle(edit self, max_cuts: Int, max_crossings: Int?) fails ArrangementError {
  var passes = 1, cuts_left = max_cuts
  loop {
    cuts = @find_cuts(Limits { crossings: max_crossings, cuts: cuts_left })
    first = cuts.found.keys().first() else return
    passes += 1
    if passes > max_passes or cuts.count > cuts_left {
      fail :tangled(@vertices.points[first.vertex])
    }

    cuts_left -= cuts.count
    @cut(cuts.found)
    @check_crossings(max_crossings)
  }
}

fn is_over(count: Int, limit: Int?) -> Bool { limit is some(most) and count > most }

fn Arrangement.crossing_count(self) -> Int { @vertices.points.size - @end_count }

fn Arrangement.check_crossings(self, max_crossings: Int?) fails ArrangementError {
  if not is_over(@crossing_count(), max_crossings) { return }
  shortest = @pieces.keys().min_by(piece => @line(piece).length()) else panic("there were cuts")
  fail :too_many_crossings(@vertices.points, @line(shortest).middle())
}

pub fn Arrangement.line(self, piece: Edge) -> Line {
  Line { from: @vertices.points[piece.low], to: @vertices.points[piece.high] }
}

// Triangulates what's inside the strokes that `layer_of` gives a layer. Each layer's strokes have
// to make closed loops, and a triangle gets the highest layer around it.
pub fn Arrangement.painted(self, layer_of: fn(Owner) -> Int?) -> Delaunay {
  var plane = Delaunay(@vertices.points, @pieces.keys())
  plane.paint(Map.of_pairs(@pieces.map((piece, owners) => (piece, owners.filter_map(layer_of)))))
  plane
}

// Joins those of the pieces that continue each other, and returns the vertices along each stretch.
pub fn Arrangement.stretches(self, pieces: [Edge]) -> List<List<Int>> {
  straight.stretches(@vertices.points, pieces, @vertices.resolution)
}

fn Arrangement.add_piece(edit self, from: Int, to: Int, owners: [Owner]) {
  if from != to { @pieces.get_or_insert(Edge(from, to), []).extend(owners) }
}

data Cut { piece: Edge, vertex: Int }

// `count` has each cut once for each stroke along its piece.
data Cuts { found: Set<Cut> = Set(), count: Int = 0 }

fn Arrangement.note(self, cut: Cut, edit cuts: Cuts) {
  if cuts.found.add(cut) { cuts.count += @pieces[cut.piece].size }
}

// It stops early once it's over either limit.
fn Arrangement.find_cuts(edit self, limits: Limits) -> Cuts {
  pieces = @pieces.keys()
  tree = LineTree(pieces.map(piece => @line(piece)))
  var cuts = Cuts {}
  for at in tree.order {
    if is_over(@crossing_count(), limits.crossings) or is_over(cuts.count, limits.cuts) { break }
    for other in tree.near(tree.lines[at], @vertices.resolution) {
      if other > at { @meet(pieces[at], pieces[other], edit cuts) }
    }
  }

  cuts
}

// Ends are tried first, so that pieces that all but run together are joined, and don't cross.
fn Arrangement.meet(edit self, one: Edge, other: Edge, edit cuts: Cuts) {
  var is_touching = false
  for (piece, visitor) in [(one, other), (other, one)] {
    for vertex in visitor.ends() {
      if not piece.ends().has(vertex)
          and @line(piece).touches(@vertices.points[vertex], @vertices.resolution) {
        @note(Cut { piece, vertex }, edit cuts)
        is_touching = true
      }
    }
  }

  if is_touching { return }
  crossing = @line(one).crossing(@line(other)) else return
  vertex = @vertices.add(crossing)
  for piece in [one, other] { @note(Cut { piece, vertex }, edit cuts) }
}

fn Arrangement.cut(edit self, cuts: Set<Cut>) {
  var stops = Map<Edge, List<Int>>()
  for cut in cuts { stops.get_or_insert(cut.piece, []).push(cut.vertex) }
  for piece, owners in replace(edit @pieces, Map()) {
    points = @vertices.points
    direction = points[piece.high] - points[piece.low]
    axis = direction.dominant_axis()
    var from = piece.low, path = stops.swap_remove(piece) else []
    path.retain(vertex => not piece.ends().has(vertex))
    forward = direction.component(axis).sign()
    path.sort_by(vertex => (points[vertex].component(axis) * forward, vertex))
    for to in path + [piece.high] {
      @add_piece(from, to, owners)
      from = to
    }
  }
}
