// Cuts straight strokes wherever they cross or touch, so that their pieces meet only at their ends.

import ./delaunay { Delaunay }
import ./drawing { Shape }
import ./geometry { Line, Point }
import ./line_tree { LineTree }
import ./mesh { Edge }
import ./point_index { Vertices }

// A cut bends a stroke by rounding, which can call for another. That dies out in a few passes,
// unless several points are barely far enough apart to tell from each other.
const max_passes = 32

// In such a tangle each pass can multiply the cuts. So the later passes may only cut strokes as
// many times as the first did, and this many more.
const spare_cuts = 100_000

pub data Stroke { line: Line, owner: Int }

// Each is owned by its shape's position. The later shapes' come first, so that where two corners
// differ just by rounding, theirs is kept.
pub fn strokes_of(shapes: [Shape], resolution: F64) -> List<Stroke> {
  var strokes = List<Stroke>()
  for owner, shape in reverse shapes {
    strokes.append(drawing.sides_of(shape, resolution).map(line => Stroke { line, owner }))
  }

  strokes
}

pub type ArrangementError =
  | tangled(Point)
  // These are the points that had been found, and the middle of the shortest piece between them.
  | too_many_crossings(points: List<Point>, finest: Point)

pub type Arrangement {
  pub readonly vertices: Vertices,
  // The owners of the strokes that run along each piece.
  pub readonly pieces: Map<Edge, List<Int>>,
}

// Strokes that run together cut each other without crossing, and `max_cuts` limits that likewise.
pub fn Arrangement.new(
  strokes: [Stroke],
  resolution: F64,
  max_crossings: Int? = none,
  max_cuts: Int? = none,
) -> Arrangement fails ArrangementError {
  var plan = Arrangement { vertices: Vertices([], resolution), pieces: Map() }
  for stroke in strokes {
    if stroke.line.from == stroke.line.to { continue }
    (from, to) = (plan.vertices.add(stroke.line.from), plan.vertices.add(stroke.line.to))
    plan.add_piece(from, to, [stroke.owner])
  }

  end_count = plan.vertices.points.size
  var passes = 0, allowed = max_cuts
  loop {
    cuts = plan.find_cuts(end_count, max_crossings, allowed)
    first = cuts.found.keys().first() else return plan
    passes += 1
    if passes > max_passes or allowed is some(limit) and cuts.count > limit {
      place = plan.vertices.points[first.vertex]
      fail if passes == 1 {
        :too_many_crossings(plan.vertices.points, place)
      } else {
        :tangled(place)
      }
    }

    allowed = if passes == 1 {
      cuts.count + spare_cuts
    } else {
      allowed.map(left => left - cuts.count)
    }

    plan.cut(cuts.found)
    if plan.is_over(end_count, max_crossings) {
      shortest =
        plan.pieces.keys().min_by(piece => plan.line(piece).length()) else panic("there were cuts")
      fail :too_many_crossings(plan.vertices.points, plan.line(shortest).middle())
    }
  }
}

pub fn Arrangement.line(self, piece: Edge) -> Line {
  Line { from: @vertices.points[piece.low], to: @vertices.points[piece.high] }
}

// Triangulates what's inside the owners under `layer_count`, whose strokes have to make closed
// loops. A triangle's layer is the highest owner around it.
pub fn Arrangement.painted(self, layer_count: Int) -> Delaunay {
  var plane = Delaunay(@vertices.points, @pieces.keys())
  plane.paint(Map.of_pairs(@pieces.map((piece, owners) => {
    (piece, owners.filter(owner => owner < layer_count))
  })))

  plane
}

fn Arrangement.add_piece(edit self, from: Int, to: Int, owners: [Int]) {
  if from != to { @pieces.get_or_insert(Edge(from, to), []).extend(owners) }
}

data Cut { piece: Edge, vertex: Int }

// `count` has each cut once for each stroke along its piece.
data Cuts { found: Set<Cut> = Set(), count: Int = 0 }

fn Arrangement.note(self, cut: Cut, edit cuts: Cuts) {
  if cuts.found.add(cut) { cuts.count += @pieces[cut.piece].size }
}

fn Arrangement.is_over(self, end_count: Int, max_crossings: Int?) -> Bool {
  max_crossings is some(limit) and @vertices.points.size - end_count > limit
}

// It stops early once there are too many crossings, or more cuts than are allowed.
fn Arrangement.find_cuts(edit self, end_count: Int, max_crossings: Int?, allowed: Int?) -> Cuts {
  pieces = @pieces.keys()
  tree = LineTree(pieces.map(piece => @line(piece)))
  var cuts = Cuts {}
  for at in tree.order {
    if @is_over(end_count, max_crossings) { break }
    if allowed is some(limit) and cuts.count > limit { break }
    for other in tree.near(tree.lines[at], @vertices.resolution) {
      if other > at { @meet(pieces[at], pieces[other], edit cuts) }
    }
  }

  cuts
}

// Ends are tried first, so that pieces that all but run together are joined, and don't cross.
fn Arrangement.meet(edit self, one: Edge, other: Edge, edit cuts: Cuts) {
  var is_touching = false
  for (piece, visitor) in [(one, other), (other, one)] {
    for vertex in visitor.ends() {
      if not piece.ends().has(vertex)
          and @line(piece).touches(@vertices.points[vertex], @vertices.resolution) {
        @note(Cut { piece, vertex }, edit cuts)
        is_touching = true
      }
    }
  }

  if is_touching { return }
  crossing = @line(one).crossing(@line(other)) else return
  vertex = @vertices.add(crossing)
  for piece in [one, other] { @note(Cut { piece, vertex }, edit cuts) }
}

fn Arrangement.cut(edit self, cuts: Set<Cut>) {
  var stops = Map<Edge, List<Int>>()
  for cut in cuts { stops.get_or_insert(cut.piece, []).push(cut.vertex) }
  for piece, owners in replace(edit @pieces, Map()) {
    direction = @vertices.points[piece.high] - @vertices.points[piece.low]
    axis = direction.dominant_axis()
    var from = piece.low, path = stops.swap_remove(piece) else []
    path.retain(vertex => not piece.ends().has(vertex))
    path.sort_by(
      vertex => (
        @vertices.points[vertex].component(axis) * direction.component(axis).sign(),
        vertex,
      )
    )
    for to in path + [piece.high] {
      @add_piece(from, to, owners)
      from = to
    }
  }
}
