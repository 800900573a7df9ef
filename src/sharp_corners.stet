// Corners where walls meet at under 60 degrees. Mending the thin triangles in one makes more of
// them nearer its tip, without end. So its two arms are split at equal distances from the tip, and
// a triangle whose shortest side joins two such points is left alone (Miller, Pav and Walkington).

import ./delaunay { Delaunay, Side }
import ./geometry { Line, Point }
import ./mesh { Edge }

// This is a little under 60 degrees, so that rounding doesn't make an equilateral corner sharp.
const sharp_cosine = 0.5001

// Triangles may be thin within this share of the shorter arm from the tip.
const near_share = 1.0 / 3.0

// A corner with a smaller sine than this is a thin wedge. It's meant, as needles have been closed
// by now. Good triangles in one could take millions, so they may be thin all along it.
const thin_wedge_sine = 0.001

// `length` is that of its shorter wall.
data Corner { tip: Int, length: F64, is_thin_wedge: Bool }

// One side of the corner at this position.
data Arm { corner: Int, is_left: Bool }

fn Arm.opposite(self) -> Arm { Arm { ..self, is_left: not @is_left } }

pub type SharpCorners {
  corners: List<Corner> = [],
  // For each tip, the length that its walls are split at halvings and doublings of.
  units: Map<Int, F64> = Map(),
  // The arms that each given wall is part of, and those that each vertex is on.
  along: Map<Edge, List<Arm>> = Map(),
  under: Map<Int, List<Arm>> = Map(),
}

// No wall has been split yet.
pub fn SharpCorners.new(plane: Delaunay, resolution: F64) -> SharpCorners {
  var neighbors = List.filled(plane.points.size, List<Int>())
  for wall, _ in plane.walls {
    neighbors[wall.low].push(wall.high)
    neighbors[wall.high].push(wall.low)
  }

  var sharp = SharpCorners {}
  for tip, ends in neighbors {
    for end in ends {
      right = Side(tip, end)
      left = next_wall(plane, right) else continue
      corner = corner_between(plane, right, left) else continue
      for wall in [right, left] {
        arm = Arm { corner: sharp.corners.size, is_left: wall == left }
        var next = wall
        loop {
          sharp.along.get_or_insert(next.edge(), []).push(arm)
          sharp.under.get_or_insert(next.to, []).push(arm)

          // A thin wedge goes on past whatever crosses it.
          if not corner.is_thin_wedge { break }
          next = Side(
            next.to,
            neighbors[next.to].first_where(beyond => {
              plane.line(Side(tip, beyond)).touches(plane.points[next.to], resolution)
            }) else break,
          )
        }
      }

      sharp.corners.push(corner)
      sharp.units[tip] = min(corner.length, sharp.units.get(tip) else F64.infinity())
    }
  }

  sharp
}

// Turns counterclockwise about a wall's start, and returns none if that leaves the plate.
fn next_wall(plane: Delaunay, wall: Side) -> Side? {
  var side = wall
  loop {
    side.to = (try plane.faces.get(side)).apex
    if plane.walls.has(side.edge()) { return side }
  }
}

fn corner_between(plane: Delaunay, right: Side, left: Side) -> Corner? {
  (one, other) = (plane.line(right), plane.line(left))
  lengths = one.length() * other.length()
  sine = geometry.orientation(one.from, one.to, other.to) / lengths
  cosine = (one.to - one.from).dot(other.to - other.from) / lengths
  if sine <= 0.0 or cosine <= sharp_cosine { return none }
  Corner {
    tip: right.from,
    length: min(one.length(), other.length()),
    is_thin_wedge: sine < thin_wedge_sine,
  }
}

// Records a vertex that has been added on this given wall.
pub fn SharpCorners.note_split(edit self, whole: Edge, vertex: Int) {
  if @along.get(whole) is some(arms) { @under[vertex] = arms }
}

fn SharpCorners.is_on(self, arm: Arm, vertex: Int) -> Bool {
  @under.get(vertex) is some(arms) and arms.has(arm)
}

// Whether the triangle with this shortest side may stay thin.
pub fn SharpCorners.excuse(self, plane: Delaunay, shortest: Side) -> Bool {
  arms = @under.get(shortest.from) else return false
  (rung, apex) = (plane.line(shortest), plane.faces[shortest].apex)
  arms.any(arm => {
    if not @is_on(arm.opposite(), shortest.to) { return false }
    corner = @corners[arm.corner]
    tip = plane.points[corner.tip]
    (first, second) = ((rung.from - tip).length(), (rung.to - tip).length())
    if (first - second).abs() > rung.length() / 2.0 { return false }
    is_inside = apex == corner.tip or @is_on(arm, apex) or @is_on(arm.opposite(), apex)
    max(first, second) < near_share * corner.length or (corner.is_thin_wedge and is_inside)
  })
}

pub fn SharpCorners.split_point(self, plane: Delaunay, wall: Side) -> Point {
  for side in [wall, wall.twin()] {
    if @mirrored_apex(plane, side) is some(point) { return point }
  }

  [outward] =
    [wall, wall.twin()].filter(side => @units.has(side.from)) else return plane.line(wall).middle()
  (line, unit) = (plane.line(outward), @units[outward.from])
  line.at(unit * (line.length() / unit / 2.0).log2().round().exp2() / line.length())
}

// If the triangle on a wall is in a thin wedge, returns the point of the wall that's across from
// its apex. Splitting anywhere else would leave angles of nearly 180 degrees, which spoil the
// field.
fn SharpCorners.mirrored_apex(self, plane: Delaunay, wall: Side) -> Point? {
  apex = (try plane.faces.get(wall)).apex
  arms = try @along.get(plane.walls[wall.edge()])
  if not arms.any(arm => @corners[arm.corner].is_thin_wedge and @is_on(arm.opposite(), apex)) {
    return none
  }

  line = plane.line(wall)
  foot = line.nearest(plane.points[apex])
  margin = line.distance_to(plane.points[apex]) / 4.0
  if [line.from, line.to].all(end => (foot - end).length() > margin) { foot } else { none }
}
