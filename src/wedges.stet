// Finds the thin wedges that are left where a shape's corner is rounded onto another shape's side.
// Such a wedge is a needle if it's of a material that isn't meant to be thin there, and it's a gap
// if it's empty and has the plate on both sides.

import ./delaunay { Side }
import ./geometry { Line, Point }
import ./line_tree { LineTree }
import ./mesh { Edge }
import ./shape_sides { ShapeSide }
import ./shape_stack { ShapeStack }

// A wedge is thin if its width is under this fraction of its length.
const thin_ratio = 0.001

// A layer is even if its two ends differ by no more than this share of the thicker.
const even_share = 0.01

// The next three are multiples of the resolution.

// Rounding the coordinates can taper an even layer by this much, which is `geometry.rounding`.
// Allowing a whole resolution would take the narrowest wedges for even layers.
const rounded_taper = 1.0 / 8.0

// A side's pieces may stray this far from it. Its own ends may have gone to vertices that are a
// resolution away, and it's then cut at vertices that are a resolution from that line.
const max_stray = 2.0

// Where a wedge is narrower than this, rounding can't tell it from its tip, beyond which it faces
// the other way. It stays under a half, which is how wide the narrowest wedge is at its middle.
const tip_width = 1.0 / 4.0

// A corner of `shape` is near `side`, and `arm` is the part of one of its own sides that runs along
// that. `behind` is the far end of its other side.
pub data Wedge { shape: Int, corner: Point, side: Line, arm: Line, behind: Point }

// Returns how far a place is from the corner's two sides.
pub fn Wedge.distance_to(self, place: Point) -> F64 {
  min(@arm.distance_to(place), Line { from: @corner, to: @behind }.distance_to(place))
}

// A wedge may be a needle for part of its length, and a gap in the plate for another part.
pub data Found { needles: List<Wedge> = [], gaps: List<Wedge> = [] }

// It looks at the corners that are within `snap_distance` of a side, but not on it.
pub fn find(stack: ShapeStack, snap_distance: F64) -> Found {
  sides = Sides(stack)
  wedges = sides.thin_wedges(snap_distance, stack.resolution())
  var found = Found {}
  if wedges.is_empty() { return found }

  edges = stack.shape_edges()
  edge_tree = LineTree(edges.map(edge => stack.plan.line(edge)))
  view = View { stack, sides, edges, edge_tree, snap_distance }
  for wedge in wedges {
    fillings = view.edges_near(wedge.arm).filter_map(edge => view.filling(wedge, edge))
    if fillings.has(:material) { found.needles.push(wedge) }
    if fillings.has(:gap) { found.gaps.push(wedge) }
  }

  found
}

// All of the shapes' sides, covered or not, and a tree of their lines.
data Sides { all: List<ShapeSide>, tree: LineTree }

fn Sides.new(stack: ShapeStack) -> Sides {
  all = shape_sides.all(stack.shapes, stack.resolution())
  Sides { tree: LineTree(all.map(side => side.line)), all }
}

fn Sides.near(self, point: Point, distance: F64) -> List<ShapeSide> {
  @tree.near_point(point, distance).map(at => @all[at])
}

fn Sides.thin_wedges(self, snap_distance: F64, resolution: F64) -> List<Wedge> {
  var wedges = List<Wedge>()
  for outline in @all.chunks_by(side => side.shape) {
    for at, own in outline {
      (before, corner, after) =
        (own.line.from, own.line.to, outline[(at + 1) % outline.size].line.to)
      for ShapeSide { line: side, shape } in @near(corner, snap_distance) {
        if shape == own.shape or side.from == side.to { continue }
        if side.touches(corner, resolution) or not side.touches(corner, snap_distance) { continue }
        for (end, behind) in [(before, after), (after, before)] {
          arm = thin_arm(Line { from: corner, to: end }, side, resolution) else continue
          wedges.push(Wedge { shape: own.shape, corner, side, arm, behind })
        }
      }
    }
  }

  wedges
}

// Returns the start of a corner's own side, for as long as it's abreast of the other side and
// hasn't crossed it, if they make a thin wedge there.
fn thin_arm(own: Line, side: Line, resolution: F64) -> Line? {
  arm = try own.abreast_of(side, resolution)
  (start, end) = (side.offset_of(arm.from), side.offset_of(arm.to))
  (widest, taper) = (max(start.abs(), end.abs()), (start - end).abs())
  is_even = taper <= even_share * widest + rounded_taper * resolution
  if is_even or start.abs() <= resolution { return none }
  if max(widest, taper) >= thin_ratio * arm.length() { return none }
  if taper > widest { Line { from: arm.from, to: arm.at(start.abs() / taper) } } else { arm }
}

// What it takes to tell what's in a wedge. `edges` has those that show between shapes or on the
// outline, and `edge_tree` has their lines.
data View {
  stack: read ShapeStack,
  sides: Sides,
  edges: List<Edge>,
  edge_tree: LineTree,
  snap_distance: F64,
}

fn View.edges_near(self, line: Line) -> List<Edge> {
  @edge_tree.near(line, @stack.resolution()).map(at => @edges[at])
}

type Filling = material | gap

// Returns what's in a wedge beside an edge, or none if that shows neither a needle nor a gap.
fn View.filling(self, wedge: Wedge, edge: Edge) -> Filling? {
  across = try @way_across(wedge, edge)
  match @stack.shape_beside(@side_facing(wedge, edge)) {
    some(shape) => if @is_itself_thin(shape, edge, across) { none } else { :material }
    none => if @ends_on_the_plate(across, edge) { :gap } else { none }
  }
}

// Returns the shortest way over the wedge from the middle of an edge that's along its arm. It's
// none for any other edge, at the wedge's tip, and where another edge is in between.
fn View.way_across(self, wedge: Wedge, edge: Edge) -> Line? {
  resolution = @stack.resolution()
  middle = (try @part_on_arm(wedge, edge)).middle()
  across = Line { from: middle, to: wedge.side.nearest(middle) }
  is_at_tip = across.length() < tip_width * resolution
  if is_at_tip or @others_near(across, edge).any(other => other.crosses(across, resolution)) {
    return none
  }

  across
}

// Returns the part of an edge that's on the wedge's arm, if it's a piece of that shape's side.
fn View.part_on_arm(self, wedge: Wedge, edge: Edge) -> Line? {
  resolution = @stack.resolution()
  if not @stack.plan.pieces[edge].has(wedge.shape) { return none }
  part = try @stack.plan.line(edge).abreast_of(wedge.arm, resolution)
  is_on_arm = [part.from, part.to].all(end => wedge.arm.touches(end, max_stray * resolution))
  if is_on_arm { part } else { none }
}

// Returns the lines of the edges that are near a way across, but for the one that it starts from.
fn View.others_near(self, across: Line, start: Edge) -> List<Line> {
  @edges_near(across).filter(edge => edge != start).map(edge => @stack.plan.line(edge))
}

// Returns the side of an edge on the arm that has the wedge on its left.
fn View.side_facing(self, wedge: Wedge, edge: Edge) -> Side {
  (line, side) = (@stack.plan.line(edge), Side(edge.low, edge.high))
  inward = wedge.side.nearest(wedge.arm.from) - wedge.arm.from
  if (line.to - line.from).cross(inward) > 0.0 { side } else { side.twin() }
}

// Whether the far side of an empty wedge shows. If it doesn't, the wedge is just open space.
fn View.ends_on_the_plate(self, across: Line, start: Edge) -> Bool {
  @others_near(across, start).any(other => other.touches(across.to, @stack.resolution()))
}

// Whether a shape has a side near each end of this way across a wedge. Those run opposite ways.
fn View.is_itself_thin(self, shape: Int, start: Edge, across: Line) -> Bool {
  edge = @stack.plan.line(start)
  (middle, distance) = (across.middle(), across.length() / 2.0 + @snap_distance)
  turns = @sides.near(middle, distance)
    .filter(side => side.shape == shape and side.line.distance_to(middle) <= distance)
    .map(side => (edge.to - edge.from).dot(side.line.to - side.line.from))
  turns.any(turn => turn > 0.0) and turns.any(turn => turn < 0.0)
}
