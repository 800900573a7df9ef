// A constrained Delaunay triangulation. Some of its edges are walls, and no triangle's circle holds
// a vertex that can be seen from it without looking through one.

import sorted { SortedSet }
import splitmix

import ./geometry { Line, Point }
import ./mesh { Edge }
import ./point_index { PointTree }

// An edge from one vertex to another, which also stands for the triangle on its left.
pub data Side { from: Int, to: Int }

pub fn Side.new(from: Int, to: Int) -> Side { Side { from, to } }
pub fn Side.twin(self) -> Side { Side(@to, @from) }
pub fn Side.edge(self) -> Edge { Edge(@from, @to) }

// The rest of the triangle on a side's left. Its layer is a number that `paint`'s caller chose, and
// that the triangle's pieces keep.
pub data Face { apex: Int, layer: Int }

pub type Delaunay {
  pub readonly points: List<Point>,
  // Each triangle is here three times, under each of its sides.
  pub readonly faces: Map<Side, Face>,
  // For each wall, the given one that it's a piece of.
  pub readonly walls: Map<Edge, Edge>,
}

// Triangulates the points, and four more that frame them. No two may be in one place, and the walls
// may only meet points, or each other, at their ends.
pub fn Delaunay.new(points: [Point], walls: [Edge]) -> Delaunay {
  far = 4.0 * geometry.Bounds.of(points.map(point => point.abs())).high.max_abs_component()
  frame = [(-far, -far), (far, -far), (far, far), (-far, far)].map(((x, y)) => Point { x, y })
  var plane = Delaunay { points: points + frame, faces: Map(), walls: Map() }
  var last = Side(points.size, points.size + 2)
  plane.add(last, points.size + 3, 0)
  plane.add(last.twin(), points.size + 1, 0)
  for vertex in insertion_order(points) {
    :inside(side) = plane.locate(last, points[vertex]) else panic("there are no walls yet")
    cavity = plane.cavity(side, points[vertex]) else panic("the points are distinct")
    plane.fill(cavity, vertex)
    last = cavity.rim[0].side
  }

  var neighbors = List.filled(plane.points.size, 0)
  for side, _ in plane.faces { neighbors[side.from] = side.to }
  for wall in walls { plane.add_wall(wall, edit neighbors) }
  plane
}

// A few points from all over come first, and then ever more. So each point changes few triangles,
// and is near the one before.
fn insertion_order(points: [Point]) -> List<Int> {
  tree = PointTree(points)
  order = tree.order()
  ranks = order.map(vertex => splitmix.mix(u64(vertex)).leading_zeros())
  List.filled_by(order.size, at => at).sorted_by(at => -Int(ranks[at])).map(at => order[at])
}

pub fn Delaunay.triangle_count(self) -> Int { @faces.size / 3 }

pub fn Delaunay.line(self, side: Side) -> Line {
  Line { from: @points[side.from], to: @points[side.to] }
}

// It's positive if the point is to the side's left.
fn Delaunay.turn(self, side: Side, point: Point) -> F64 {
  geometry.orientation(@points[side.from], @points[side.to], point)
}

// Returns the other two sides of a side's triangle.
pub fn Delaunay.others(self, side: Side) -> [Side; 2] {
  apex = @faces[side].apex
  [Side(side.to, apex), Side(apex, side.from)]
}

fn Delaunay.has_in_circle(self, side: Side, point: Point) -> Bool {
  face = @faces.get(side) else return false
  geometry.is_in_circle([@points[side.from], @points[side.to], @points[face.apex]], point)
}

fn Delaunay.add(edit self, side: Side, apex: Int, layer: Int) {
  @faces[side] = Face { apex, layer }
  @faces[Side(side.to, apex)] = Face { apex: side.from, layer }
  @faces[Side(apex, side.from)] = Face { apex: side.to, layer }
}

fn Delaunay.remove(edit self, side: Side) {
  for other in @others(side) { @faces.swap_remove(other) }
  @faces.swap_remove(side)
}

type Crossing = enter(Side) | back(List<Int>)

// `outlines` has the layers that each wall is an edge of. This gives each triangle the highest
// layer that it's inside, and removes those that are in none.
pub fn Delaunay.paint(edit self, outlines: Map<Edge, List<Int>>) {
  var unpainted = replace(edit @faces, Map()), around = SortedSet<Int>()
  var stack: List<Crossing> = [:enter(Side(@points.size - 4, @points.size - 3))]
  while stack.pop() is some(crossing) {
    match crossing {
      :back(layers) => toggle(edit around, layers)
      :enter(side) => {
        face = unpainted.swap_remove(side) else continue
        if outlines.get(side.edge()) is some(layers) {
          toggle(edit around, layers)
          stack.push(:back(layers))
        }

        if around.last() is some(top) { @add(side, face.apex, top) }
        for other in [Side(side.to, face.apex), Side(face.apex, side.from)] {
          unpainted.swap_remove(other)
          stack.push(:enter(other.twin()))
        }
      }
    }
  }
}

// Returns the layer of the triangle on a side's left, if there's one.
pub fn Delaunay.layer_beside(self, side: Side) -> Int? { @faces.get(side)?.layer }

// Returns the walls that have different things on their two sides. `kind_of` says what a layer
// counts as, and none is the same as no triangle.
pub fn Delaunay.dividing_walls(self, kind_of: fn(Int) -> Int?) -> List<Edge> {
  @walls.keys().filter(wall => {
    side = Side(wall.low, wall.high)
    left = if @layer_beside(side) is some(layer) { kind_of(layer) } else { none }
    right = if @layer_beside(side.twin()) is some(layer) { kind_of(layer) } else { none }
    left != right
  })
}

// Enters each of the layers that it's outside of, and leaves the others.
pub fn toggle(edit around: SortedSet<Int>, layers: [Int]) {
  for layer in layers {
    if not around.remove(layer) { _ = around.add(layer) }
  }
}

pub type Location = inside(Side) | behind_wall(Side)

// Walks from a triangle toward a point. One that's on a wall counts as behind it.
pub fn Delaunay.locate(self, start: Side, point: Point) -> Location {
  var side = start, state = u64(0)
  loop {
    [second, third] = @others(side)

    // A walk that always tried the sides in one order could go round in a circle.
    sides = if splitmix.next(edit state) % 2 == 0 {
      [second, third, side]
    } else {
      [third, second, side]
    }

    exit = sides.first_where(each => {
      turn = @turn(each, point)
      turn < 0.0 or (turn == 0.0 and @walls.has(each.edge()))
    }) else return :inside(side)

    if @walls.has(exit.edge()) { return :behind_wall(exit) }
    side = exit.twin()
  }
}

// A side of a cavity, which will make a triangle of this layer with the new vertex.
pub data Rim { side: Side, layer: Int }

// The triangles that a new vertex would replace, and the sides around them.
pub data Cavity { triangles: List<Side>, rim: List<Rim> }

// The point is in the side's triangle. Returns none if it's at a corner.
pub fn Delaunay.cavity(self, side: Side, point: Point) -> Cavity? {
  [second, third] = @others(side)
  if [side, second, third].first_where(each => @turn(each, point) == 0.0) is some(under) {
    return @cavity_across(under, point)
  }

  @widened([side], [side, second, third], point)
}

// The point is on the side, to within rounding. Returns none if that would fold a triangle over.
pub fn Delaunay.cavity_across(self, side: Side, point: Point) -> Cavity? {
  triangles = [side, side.twin()].filter(each => @faces.has(each))
  sides = triangles.flat_map(each => @others(each).map(other => other))
  cavity = @widened(triangles, sides, point)

  // Rounding may take the point out of a sliver, which does no harm unless that's through a wall.
  if cavity.rim.all(rim => @turn(rim.side, point) > 0.0) { cavity } else { none }
}

fn Delaunay.widened(
  self,
  take triangles: List<Side>,
  take sides: List<Side>,
  point: Point,
) -> Cavity {
  var rim = List<Rim>()
  while sides.pop() is some(side) {
    if @has_in_circle(side.twin(), point) and not @walls.has(side.edge()) {
      triangles.push(side.twin())
      sides.extend(@others(side.twin()))
    } else {
      rim.push(Rim { side, layer: @faces[side].layer })
    }
  }

  Cavity { triangles, rim }
}

// Returns the new vertex.
pub fn Delaunay.insert(edit self, point: Point, cavity: Cavity) -> Int {
  @points.push(point)
  @fill(cavity, @points.size - 1)
  @points.size - 1
}

// The cavity is the one across that wall.
pub fn Delaunay.insert_on(edit self, wall: Edge, point: Point, cavity: Cavity) -> Int {
  vertex = @insert(point, cavity)
  whole = @walls.swap_remove(wall) else panic("that edge isn't a wall")
  for end in wall.ends() { @walls[Edge(end, vertex)] = whole }
  vertex
}

fn Delaunay.fill(edit self, cavity: Cavity, vertex: Int) {
  for side in cavity.triangles { @remove(side) }
  for rim in cavity.rim { @add(rim.side, vertex, rim.layer) }
}

// Flips the edges that cross the wall until none does. `neighbors` has one for each vertex.
fn Delaunay.add_wall(edit self, wall: Edge, edit neighbors: [Int]) {
  along = Side(wall.low, wall.high)
  var crossing = @edges_across(along, neighbors[along.from]), unsettled = List<Side>()
  while crossing.pop_front() is some(side) {
    flipped = @flipped(side)
    if @turn(flipped, @points[side.from]) <= 0.0 or @turn(flipped, @points[side.to]) >= 0.0 {
      crossing.push_back(side)  // Its two triangles aren't convex yet.
      continue
    }

    @flip(side, edit neighbors)
    turns = [flipped.from, flipped.to].map(end => @turn(along, @points[end]))
    if min(turns[0], turns[1]) < 0.0 < max(turns[0], turns[1]) {
      crossing.push_back(flipped)
    } else {
      unsettled.push(flipped)
    }
  }

  @walls[wall] = wall
  while unsettled.pop() is some(side) {
    face = @faces.get(side) else continue
    if @walls.has(side.edge()) or not @has_in_circle(side.twin(), @points[face.apex]) { continue }
    unsettled.extend(@others(side))
    unsettled.extend(@others(side.twin()))
    @flip(side, edit neighbors)
  }
}

// Returns the edges that a line between two vertices crosses, each from its right to its left.
fn Delaunay.edges_across(self, along: Side, neighbor: Int) -> Deque<Side> {
  var crossed = Deque<Side>()
  if @faces.has(along) { return crossed }

  var side = @others(Side(along.from, neighbor))[0]
  while not @turn(along, @points[side.from]) < 0.0 < @turn(along, @points[side.to]) {
    side = @others(Side(along.from, side.to))[0]
  }

  loop {
    crossed.push_back(side)
    apex = @faces[side.twin()].apex
    if apex == along.to { return crossed }
    side = if @turn(along, @points[apex]) > 0.0 {
      Side(side.from, apex)
    } else {
      Side(apex, side.to)
    }
  }
}

// Returns the other diagonal of a side's two triangles, from its right to its left.
fn Delaunay.flipped(self, side: Side) -> Side { Side(@faces[side.twin()].apex, @faces[side].apex) }

fn Delaunay.flip(edit self, side: Side, edit neighbors: [Int]) {
  flipped = @flipped(side)
  @faces.swap_remove(side)
  @faces.swap_remove(side.twin())
  @add(flipped, side.from, 0)
  @add(flipped.twin(), side.to, 0)
  neighbors[side.from] = flipped.to
  neighbors[side.to] = flipped.to
}
