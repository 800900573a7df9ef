// Finds gaps and overlaps from the sides that have a triangle on one side only. The number of
// triangles that cover a place is the number of times that this outline winds around it, so the
// other sides needn't be compared.

part of mesh

// A straight run of borders that's square to the sweep would all be compared with each other. So
// the plate is first turned by an angle that no drawing favors, which is 1 radian.
const odd_turn = Point { x: 0.5403023058681398, y: 0.8414709848078965 }

// A side of the outline, with the plate on its left. `direction` is a unit vector, and `owner` is
// the position of its triangle, or of its stretch in a drawing.
data Border { ends: [Int; 2], line: Line, direction: Point, length: F64, owner: Int }

fn Border.new(points: [Point], ends: [Int; 2], owner: Int) -> Border {
  line = Line { from: points[ends[0]], to: points[ends[1]] }
  length = line.length()
  Border { ends, line, direction: (line.to - line.from).scale(1.0 / length), length, owner }
}

fn Border.edge(self) -> Edge { Edge(@ends[0], @ends[1]) }
fn Border.min_x(self) -> F64 { min(@line.from.x, @line.to.x) }
fn Border.max_x(self) -> F64 { max(@line.from.x, @line.to.x) }
fn Border.middle(self) -> Point { geometry.midpoint(@line.from, @line.to) }
fn Border.spans(self, point: Point) -> Bool { @min_x() <= point.x < @max_x() }
fn Border.is_underside(self) -> Bool { @line.from.x < @line.to.x }

// Whether all of `other` is more than `distance` to one side of this border's line. That's quick to
// tell, and spares most pairs a closer look.
fn Border.is_clear_of(self, other: Border, distance: F64) -> Bool {
  first = @direction.cross(other.line.from - @line.from)
  second = @direction.cross(other.line.to - @line.from)
  min(first, second) > distance or max(first, second) < -distance
}

// The borders are in the order of their least x. It's tight if one ends within twice the resolution
// of another that doesn't share that point.
data Outline { borders: List<Border>, is_tight: Bool }

fn checked_outline(drawn: [Point], sides: Map<(Int, Int), Int>, resolution: F64) -> Outline
    fails MeshError {
  points = drawn.map(point => point.rotate(odd_turn))
  var borders = List<Border>()
  for (from, to), triangle in sides {
    if not sides.has((to, from)) { borders.push(Border(points, [from, to], triangle)) }
  }

  // A sweep from left to right compares only the borders that share some x.
  borders.sort_by(border => border.min_x())
  tight = 2.0 * resolution
  var layers_above = List.filled(borders.size, 0), clearance = F64.infinity()
  for at, border in borders {
    for later in at + 1..borders.size {
      other = borders[later]
      if other.min_x() > border.max_x() + tight { break }
      if not border.is_clear_of(other, tight) {
        clearance = min(clearance, check_apart(border, other, points, resolution))
        clearance = min(clearance, check_apart(other, border, points, resolution))
      }

      layers_above[at] += other.winding_around(border.middle())
      layers_above[later] += border.winding_around(other.middle())
    }
  }

  for at, border in borders {
    if border.spans(border.middle()) and layers_above[at] != Int(border.is_underside()) {
      fail :overlapping_triangle(border.owner)
    }
  }

  // Nothing flows through a single point, but finite elements would let it.
  var starts = Set<Int>()
  for border in borders {
    if starts.has(border.ends[0]) { fail :pinched_point(border.ends[0]) }
    starts.add(border.ends[0])
  }

  Outline { borders, is_tight: clearance <= tight }
}

// Borders that touch without sharing a point would act as a crack that nobody can see. Returns
// how near the other's own ends come.
fn check_apart(border: Border, other: Border, points: [Point], resolution: F64) -> F64
    fails MeshError {
  var clearance = F64.infinity()
  for end in other.ends {
    if border.ends.has(end) { continue }
    clearance = min(clearance, border.line.distance_to(points[end]))
    if clearance > resolution { continue }
    twin = border.ends.first_where(own => (points[own] - points[end]).length() <= resolution)
    fail if twin is some(own) { :repeated_point(max(own, end)) } else { :hanging_point(end) }
  }

  if border.line.crosses(other.line, resolution) {
    fail :overlapping_triangle(max(border.owner, other.owner))
  }

  clearance
}

// Returns 1 if a ray straight up from the point leaves the plate here, and -1 if it enters it.
fn Border.winding_around(self, point: Point) -> Int {
  if not @spans(point) { return 0 }
  is_on_left = @line.offset_of(point) > 0.0
  if @is_underside() { -Int(not is_on_left) } else { Int(is_on_left) }
}
