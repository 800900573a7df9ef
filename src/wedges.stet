// Finds the thin wedges that are left where a shape's corner is rounded onto another shape's side.

import ./delaunay { Side }
import ./geometry { Line, Point }
import ./line_tree { LineTree }
import ./mesh { Edge }
import ./shape_sides { ShapeSide }
import ./shape_stack { ShapeStack }

// A wedge is thin if its width is under this fraction of its length.
const thin_ratio = 0.001

// A layer is even if its two ends differ by no more than this share of the thicker.
const even_share = 0.01

// A corner of `shape` is near `side`, and `arm` is the part of one of its own sides that runs along
// that. `behind` is the far end of its other side.
pub data Wedge { shape: Int, corner: Point, side: Line, arm: Line, behind: Point }

// Returns how far a place is from the corner's two sides.
pub fn Wedge.distance_to(self, place: Point) -> F64 {
  min(@arm.distance_to(place), Line { from: @corner, to: @behind }.distance_to(place))
}

// A wedge may be a needle for part of its length, and a gap in the plate for another part.
pub data Found { needles: List<Wedge> = [], gaps: List<Wedge> = [] }

// The shapes' sides, and the edges that show, each with a tree of their lines.
data View { sides: List<ShapeSide>, tree: LineTree, edges: List<Edge>, shown: LineTree }

// It looks at the corners that are within `reach` of a side, but not on it.
pub fn find(stack: ShapeStack, reach: F64) -> Found {
  resolution = stack.resolution()
  sides = shape_sides.all(stack.shapes, resolution)
  tree = LineTree(sides.map(side => side.line))
  wedges = thin_wedges(sides, tree, reach, resolution)
  var found = Found {}
  if wedges.is_empty() { return found }

  edges = stack.shape_edges()
  view = View { sides, tree, shown: LineTree(edges.map(edge => stack.plan.line(edge))), edges }
  for wedge in wedges {
    fillings = view.shown.near(wedge.arm, resolution)
      .filter_map(at => view.filling(stack, wedge, view.edges[at], reach))
    if fillings.has(:material) { found.needles.push(wedge) }
    if fillings.has(:gap) { found.gaps.push(wedge) }
  }

  found
}

fn thin_wedges(sides: [ShapeSide], tree: LineTree, reach: F64, resolution: F64) -> List<Wedge> {
  var wedges = List<Wedge>()
  for outline in sides.chunks_by(side => side.shape) {
    for at, own in outline {
      (before, corner, after) =
        (own.line.from, own.line.to, outline[(at + 1) % outline.size].line.to)
      for near in tree.near_point(corner, reach) {
        side = sides[near].line
        if sides[near].shape == own.shape or side.from == side.to { continue }
        if side.touches(corner, resolution) or not side.touches(corner, reach) { continue }
        for (end, behind) in [(before, after), (after, before)] {
          arm = thin_arm(Line { from: corner, to: end }, side, resolution) else continue
          wedges.push(Wedge { shape: own.shape, corner, side, arm, behind })
        }
      }
    }
  }

  wedges
}

// Returns the start of a corner's own side, for as long as it's abreast of the other side and
// hasn't crossed it, if they make a thin wedge there.
fn thin_arm(own: Line, side: Line, resolution: F64) -> Line? {
  arm = try own.abreast_of(side, resolution)
  (start, end) = (side.offset_of(arm.from), side.offset_of(arm.to))
  (widest, taper) = (max(start.abs(), end.abs()), (start - end).abs())
  is_even = taper <= even_share * widest + resolution / 8.0
  if is_even or start.abs() <= resolution { return none }
  if max(widest, taper) >= thin_ratio * arm.length() { return none }
  if taper > widest { Line { from: arm.from, to: arm.at(start.abs() / taper) } } else { arm }
}

type Filling = material | gap

// Returns what's in a wedge, beside an edge that shows along its arm. It's none if that's meant to
// be thin, or if another edge is in between.
fn View.filling(self, stack: ShapeStack, wedge: Wedge, edge: Edge, reach: F64) -> Filling? {
  (line, resolution) = (stack.plan.line(edge), stack.resolution())
  if not stack.plan.pieces[edge].has(wedge.shape) { return none }
  part = try line.abreast_of(wedge.arm, resolution)
  if not [part.from, part.to].all(end => wedge.arm.touches(end, 2.0 * resolution)) { return none }

  // Rounding can put the tip far along the sides, and what's beyond it faces the other way.
  across = Line { from: part.middle(), to: wedge.side.nearest(part.middle()) }
  if across.length() < resolution / 4.0 { return none }
  others =
    @shown.near(across, resolution).filter(at => @edges[at] != edge).map(at => @shown.lines[at])
  if others.any(other => other.crosses(across, resolution)) { return none }

  side = Side(edge.low, edge.high)
  inward = wedge.side.nearest(wedge.arm.from) - wedge.arm.from
  facing = if (line.to - line.from).cross(inward) > 0.0 { side } else { side.twin() }
  shape = stack.shape_beside(facing) else {
    return if others.any(other => other.touches(across.to, resolution)) { :gap } else { none }
  }

  if @is_thin(shape, across, line.to - line.from, reach) { none } else { :material }
}

// Whether a shape has a side near each end of this way across a wedge. Those run opposite ways.
fn View.is_thin(self, shape: Int, across: Line, along: Point, reach: F64) -> Bool {
  (middle, distance) = (across.middle(), across.length() / 2.0 + reach)
  turns = @tree.near_point(middle, distance)
    .map(at => @sides[at])
    .filter(side => side.shape == shape and side.line.distance_to(middle) <= distance)
    .map(side => along.dot(side.line.to - side.line.from))
  turns.any(turn => turn > 0.0) and turns.any(turn => turn < 0.0)
}
