// Adds vertices to a triangulation until no triangle is thin. This is Ruppert's method with Üngör's
// off-centers, except that a wall is only split when it's in the way of mending a triangle.

import splitmix

import ./delaunay { Cavity, Delaunay, Side }
import ./drawing { DrawingError }
import ./geometry { Line, Point }
import ./sharp_corners { SharpCorners }

// The promise is 20 degrees, and the method is sure to end for anything up to 20.7.
const thin_cotangent = 1.0 / 20.01.to_radians().tan()

// A new vertex is no farther from a short side than where that would fill this angle.
const mended_cotangent = 1.0 / (25.0 / 2.0).to_radians().tan()

// A thin triangle, by its shortest side.
data Thin { side: Side, apex: Int, rank: (Int, u64) }

fn Thin.is_in(self, plane: Delaunay) -> Bool { plane.faces.get(@side)?.apex == @apex }

fn comes_first(one: Thin, other: Thin) -> Bool { one.rank < other.rank }

type Mender { corners: SharpCorners, queue: Heap<Thin> = Heap(), resolution: F64 }

// It gives up, with thin triangles left, as soon as there are more than `max_triangles`.
pub fn mend_thin_triangles(edit plane: Delaunay, resolution: F64, max_triangles: Int)
    fails DrawingError {
  var mender = Mender { corners: SharpCorners(plane, resolution), resolution }
  for side, face in plane.faces {
    if side.from < min(side.to, face.apex) { mender.inspect(plane, side) }
  }

  while plane.triangle_count() <= max_triangles and mender.queue.pop(comes_first) is some(thin) {
    if not thin.is_in(plane) { continue }
    for rim in mender.mend(edit plane, thin).rim { mender.inspect(plane, rim.side) }

    // Splitting a wall may have left it as it was.
    if thin.is_in(plane) { mender.queue.push(thin, comes_first) }
  }
}

// Queues the side's triangle if it needs mending.
fn Mender.inspect(edit self, plane: Delaunay, side: Side) {
  [second, third] = plane.others(side)
  shortest = [side, second, third].min_by(each => plane.line(each).length())
    else panic("there are three sides")
  if cotangent(plane, shortest) <= thin_cotangent or @corners.excuse(plane, shortest) { return }

  // Taking the smallest first makes the fewest triangles. Those of a like size are shuffled, as
  // working along a curve in order would take time with the square of its corners.
  (_, size) = plane.line(shortest).length().frexp()
  rank = (size, splitmix.mix(u64(shortest.from) << 32 | u64(shortest.to)))
  @queue.push(Thin { side: shortest, apex: plane.faces[shortest].apex, rank }, comes_first)
}

// Returns the cotangent of the angle across from a side.
fn cotangent(plane: Delaunay, side: Side) -> F64 {
  (line, apex) = (plane.line(side), plane.points[plane.faces[side].apex])
  (line.from - apex).dot(line.to - apex) / geometry.orientation(line.from, line.to, apex)
}

// Adds a vertex in the triangle's circle, or else on the wall that's in its way.
fn Mender.mend(edit self, edit plane: Delaunay, thin: Thin) -> Cavity fails DrawingError {
  base = plane.line(thin.side)
  height = min(cotangent(plane, thin.side), mended_cotangent) / 2.0
  point = base.middle() + (base.to - base.from).perpendicular().scale(height)
  match plane.locate(thin.side, point) {
    :behind_wall(wall) => @split(edit plane, wall)
    :inside(side) => {
      cavity = plane.cavity(side, point) else fail :too_fine(point)
      if cavity.rim.first_where(rim => is_crowded(plane, rim.side, point)) is some(rim) {
        return @split(edit plane, rim.side)
      }

      check_room(plane, cavity, point, @resolution)
      _ = plane.insert(point, cavity)
      cavity
    }
  }
}

// Whether the side is a wall, and the point is in the circle that has it as a diameter.
fn is_crowded(plane: Delaunay, side: Side, point: Point) -> Bool {
  line = plane.line(side)
  (line.from - point).dot(line.to - point) < 0.0 and plane.walls.has(side.edge())
}

fn Mender.split(edit self, edit plane: Delaunay, wall: Side) -> Cavity fails DrawingError {
  point = @corners.split_point(plane, wall)
  cavity = plane.cavity_across(wall, point) else fail :too_fine(point)
  check_room(plane, cavity, point, @resolution)
  whole = plane.walls[wall.edge()]
  @corners.note_split(whole, plane.insert_on(wall.edge(), point, cavity))
  cavity
}

fn check_room(plane: Delaunay, cavity: Cavity, point: Point, resolution: F64) fails DrawingError {
  if cavity.rim.any(rim => (plane.points[rim.side.from] - point).length() <= resolution) {
    fail :too_fine(point)
  }
}

// Returns the middle of the shortest way from a vertex to another, or to a wall.
pub fn finest_place(plane: Delaunay) -> Point {
  ways = plane.faces.map((side, face) => {
    (line, apex) = (plane.line(side), plane.points[face.apex])
    is_nearer = plane.walls.has(side.edge()) and line.distance_to(apex) < line.length()
    if is_nearer { Line { from: apex, to: line.nearest(apex) } } else { line }
  })

  ways.min_by(way => way.length())?.middle() else panic("a plate has triangles")
}
