// A needle is a thin wedge of material that's only there because a shape's corner was rounded off
// another shape's side. This closes each one, by moving its corner onto that side. Whatever meets
// the corner or its sides goes with it, so that they stay joined. Other thin wedges are kept, and
// sharp_corners.stet deals with those.

import ./drawing { DrawingError, Shape }
import ./geometry { Line, Point }
import ./line_tree { LineTree }
import ./point_index { Vertices }
import ./shape_stack { ShapeStack }
import ./wedges { Wedge }

// Closing one needle can uncover another, as where several corners are rounded onto one side.
const max_passes = 8

// `bends` has the places where a corner has gone, or a side now turns. `needle_by_gap` is the
// corner of a needle that can't be closed without closing a gap in the plate.
pub data Closed { stack: ShapeStack, bends: List<Point>, needle_by_gap: Point? }

// A place on a shape's outline, and where that was drawn.
data Corner { place: Point, drawn: Point }

// It fails rather than move anything by more than `snap_distance`, lose a shape or open a void.
pub fn close(take stack: ShapeStack, snap_distance: F64, max_triangles: Int) -> Closed
    fails DrawingError {
  resolution = stack.resolution()
  var passes = 0
  var outlines = stack.shapes.map(shape => {
    drawing.sides_of(shape, resolution).map(side => Corner { place: side.from, drawn: side.from })
  })

  loop {
    found = wedges.find(stack, snap_distance)
    by_gaps = Vertices(found.gaps.map(gap => gap.corner), resolution)
    needles = found.needles.filter(needle => by_gaps.find(needle.corner) is none)
    [first, ..] = needles else {
      bends = moved_corners(outlines).map(corner => corner.place)
      return Closed { stack, bends, needle_by_gap: found.needles.first()?.corner }
    }

    passes += 1
    if passes > max_passes { fail :unclosed_needle(first.corner) }

    moves = Moves(outlines, needles, snap_distance, resolution)
    outlines = outlines.map(outline => moves.applied(outline))
    for corner in moved_corners(outlines) {
      if (corner.place - corner.drawn).length() > snap_distance + resolution {
        fail :unclosed_needle(corner.drawn)
      }
    }

    shapes = List.filled_by(outlines.size, at => Shape {
      corners: outlines[at].map(corner => corner.place),
      fill: stack.shapes[at].fill,
    })

    after = ShapeStack(shapes, resolution, max_triangles)
    if harm_done(stack, after) is some(place) {
      nearest = needles.min_by(needle => needle.distance_to(place)) else panic("there's a first")
      fail :unclosed_needle(nearest.corner)
    }

    stack = after
  }
}

fn moved_corners(outlines: [List<Corner>]) -> List<Corner> {
  outlines.flat_map(outline => outline.filter(corner => corner.place != corner.drawn))
}

// Returns the place of a shape that has been lost, or of a void that has opened. That's a speck, so
// it has the shortest edge.
fn harm_done(before: ShapeStack, after: ShapeStack) -> Point? {
  hidden = Set.of(before.hidden())
  if after.hidden().first_where(at => not hidden.has(at)) is some(lost) {
    return before.place_on(lost) else panic("the shape showed")
  }

  if after.void_count() <= before.void_count() { return none }
  after.material_edges().map(edge => after.plan.line(edge)).min_by(line => line.length())?.middle()
}

// Where the needles' corners go in one pass, by their vertices in `corners`. That has every shape's
// corners, and `ways` has the way that each of them goes, which for most is just a point.
data Moves { corners: Vertices, targets: Map<Int, Point>, ways: LineTree, snap_distance: F64 }

// A needle waits for the next pass if its target is moving, or its corner is another's target.
fn Moves.new(
  outlines: [List<Corner>],
  needles: [Wedge],
  snap_distance: F64,
  resolution: F64,
) -> Moves {
  places = outlines.flat_map(outline => outline.map(corner => corner.place))
  corners = Vertices(places, resolution)
  var moves = Moves { corners, targets: Map(), ways: LineTree([]), snap_distance }
  var held = Set<Int>()

  // A side may be moving too, as a rule onto a longer one. Aiming ahead of it saves a pass.
  for needle in needles.sorted_by(needle => -needle.side.length()) {
    ahead = Wedge { ..needle, side: moves.moved(needle.side) }
    aimed = if ahead.side.touches(needle.corner, snap_distance) { ahead } else { needle }
    target = target_of(aimed, snap_distance)
    vertex = moves.vertex_of(needle.corner)
    if moves.targets.has(vertex) or held.has(vertex) { continue }
    if moves.corners.find(target) is some(other) and other != vertex {
      if moves.targets.has(other) { continue }
      held.add(other)
    }

    moves.targets[vertex] = target
  }

  moves.ways = LineTree(moves.corners.points.map(from => Line { from, to: moves.place_of(from) }))
  moves
}

fn Moves.vertex_of(self, corner: Point) -> Int {
  @corners.find(corner) else panic("that isn't a shape's corner")
}

fn Moves.place_of(self, corner: Point) -> Point { @targets.get(@vertex_of(corner)) else corner }

fn Moves.moved(self, side: Line) -> Line {
  Line { from: @place_of(side.from), to: @place_of(side.to) }
}

// An end of the side comes first, as a place just beside it would leave a speck. Next best is to
// keep the corner's other side on its line.
fn target_of(needle: Wedge, snap_distance: F64) -> Point {
  Wedge { corner, side, behind, .. } = needle
  for end in [side.from, side.to] {
    if (end - corner).length() <= snap_distance { return end }
  }

  share = side.offset_of(corner) / (side.offset_of(corner) - side.offset_of(behind))
  along = Line { from: corner, to: behind }.at(share)
  can_slide = share < 1.0 and (along - corner).length() <= snap_distance
  side.nearest(if can_slide { along } else { corner })
}

// A side gets a bend at each corner that it would otherwise part from, or pass through.
fn Moves.applied(self, outline: [Corner]) -> List<Corner> {
  resolution = @corners.resolution
  var moved = List<Corner>()
  for at, from in outline {
    to = outline[(at + 1) % outline.size]
    side = Line { from: from.place, to: to.place }
    chord = @moved(side)
    moved.push(Corner { place: chord.from, drawn: from.drawn })
    if side.from == side.to { continue }

    ends = [side.from, side.to].map(end => @vertex_of(end))
    stops = @ways.near(side, @snap_distance)
      .filter(near => not ends.has(near))
      .map(near => @ways.lines[near])
      .filter(way => is_caught(way, side, chord, resolution))
      .map(way => way.to)
    if stops.all(stop => chord.touches(stop, resolution)) { continue }
    for stop in stops.sorted_by(stop => side.share_at(stop)) {
      drawn = from.drawn.mix(to.drawn, side.share_at(stop).clamp(0.0, 1.0))
      moved.push(Corner { place: stop, drawn })
    }
  }

  moved
}

// Whether a corner that goes this way is on a side, comes onto it or would pass through it, as that
// side moves to `chord`.
fn is_caught(way: Line, side: Line, chord: Line, resolution: F64) -> Bool {
  if [way.from, way.to].any(end => side.touches(end, resolution)) { return true }
  if chord.touches(way.to, resolution) { return true }
  (before, after) = (side.offset_of(way.from), chord.offset_of(way.to))
  min(before, after) < 0.0 < max(before, after) and 0.0 < chord.share_at(way.to) < 1.0
}
