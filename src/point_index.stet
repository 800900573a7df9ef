// Two ways to find the points that are near a place, without looking at them all.

import ./geometry { Line, Point }
import ./line_tree { LineTree }

// Numbers points as they're added. Of those that are within the resolution of each other, the
// first stands for them all.
pub type Vertices {
  pub readonly points: List<Point>,
  pub readonly resolution: F64,
  // The vertices in each square of a grid.
  squares: Map<(u64, u64), List<Int>>,
}

pub fn Vertices.new(points: [Point], resolution: F64) -> Vertices {
  var vertices = Vertices { points: [], resolution, squares: Map() }
  for point in points { _ = vertices.add(point) }
  vertices
}

// Returns a vertex that's within the resolution of the point.
pub fn Vertices.find(self, point: Point) -> Int? {
  for x in [-@resolution, @resolution] {
    for y in [-@resolution, @resolution] {
      square = @squares.get(@square_of(point + Point { x, y })) else continue
      if square.first_where(at => (@points[at] - point).length() <= @resolution) is some(at) {
        return at
      }
    }
  }

  none
}

// Returns the vertex that stands for the point, which is a new one unless `find` has one.
pub fn Vertices.add(edit self, point: Point) -> Int {
  if @find(point) is some(vertex) { return vertex }
  @squares.get_or_insert(@square_of(point), []).push(@points.size)
  @points.push(point)
  @points.size - 1
}

fn Vertices.square_of(self, point: Point) -> (u64, u64) {
  // Adding 0 turns -0 into 0.
  corner = point.map(coordinate => (coordinate / (4.0 * @resolution)).floor() + 0.0)
  (corner.x.bits(), corner.y.bits())
}

// A fixed list of points, which can be searched at any distance. Each is kept as a line with no
// length.
pub type PointTree { tree: LineTree }

pub fn PointTree.new(points: [Point]) -> PointTree {
  PointTree { tree: LineTree(points.map(point => Line { from: point, to: point })) }
}

// Returns the points' positions, in an order that keeps neighbors together.
pub fn PointTree.order(self) -> [Int] { @tree.order }

pub fn PointTree.nearest_within(self, place: Point, distance: F64) -> Point? {
  @tree.nearest_within(place, distance)
}

// Returns the points that are within `distance` of the line.
pub fn PointTree.along(self, line: Line, distance: F64) -> List<Point> {
  @tree.near(line, distance)
    .map(at => @tree.lines[at].from)
    .filter(point => line.touches(point, distance))
}
