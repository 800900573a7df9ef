// Which shape is on top at each spot. The shapes are cut where they cross, and triangulated.

import graph { UnionFind }

import ./arrangement
import ./census
import ./delaunay { Delaunay, Side }
import ./drawing { DrawingError, Shape }
import ./geometry { Bounds, Point }
import ./holes
import ./mesh { Edge }
import ./shape_sides { CutSides, ShapeSide }

// Larger batches have more covered crossings, and smaller ones need more rounds.
const batch_size = 8

// A shape is known by its position in `shapes`, and a material by its position in `names`.
pub type ShapeStack {
  pub readonly shapes: List<Shape>,
  pub readonly names: List<Text>,
  pub readonly plan: CutSides,
  // Each shape's material, or none for a hole.
  materials: List<Int?>,
  // A triangle's layer is the shape that's on top there.
  plane: Delaunay,
}

// It gives up if it's clear that the shapes need over `max_triangles`.
pub fn ShapeStack.new(shapes: [Shape], resolution: F64, max_triangles: Int) -> ShapeStack
    fails DrawingError {
  var names = Map<Text, Int>()
  materials: List<Int?> = shapes.map(shape => match shape.fill {
    :material(name) => some(names.get_or_insert(name, names.size))
    :hole => none
  })

  plan = arranged(shape_sides.all(shapes, resolution), materials, resolution, max_triangles)
  ShapeStack { shapes, names: names.keys(), materials, plane: shape_sides.painted(plan), plan }
}

// Stacks a drawing's own shapes, with its holes trimmed. It fails unless there's a plate, and no
// shape is wholly covered.
pub fn ShapeStack.checked(drawn: [Shape], resolution: F64, max_triangles: Int) -> ShapeStack
    fails DrawingError {
  if drawn.all(shape => shape.fill == :hole) { fail :no_plate }

  shapes = holes.trimmed(drawn, resolution)
  stack = ShapeStack(shapes, resolution, max_triangles) catch :too_fine(place) {
    if shapes == drawn { fail :too_fine(place) }
    ShapeStack(shapes, holes.coarsening * resolution, max_triangles)
  }

  if stack.plane.faces.all((_, face) => shapes[face.layer].fill == :hole) { fail :no_plate }

  // A hole that was trimmed may show in the part that was cut off.
  hidden = stack.hidden()
  if hidden.first_where(at => shapes[at] == drawn[at]) is some(at) { fail :covered_shape(at) }
  if holes.find_covered(hidden, drawn, resolution) is some(at) { fail :covered_shape(at) }
  stack
}

// Many crossings are no reason to refuse, unless they show.
fn arranged(sides: [ShapeSide], materials: [Int?], resolution: F64, max_triangles: Int) -> CutSides
    fails DrawingError {
  shape_sides.cut(sides, resolution, arrangement.quick_limits) catch e {
    match e {
      :tangled(place) => fail :too_fine(place)
      :too_many_crossings(points, _) | :too_many_cuts(points) => {
        census.check(sides, materials, points, resolution, max_triangles)
        arranged_in_batches(sides, resolution)
      }
    }
  }
}

// Dropping what's covered within each batch keeps most covered crossings from ever being found.
fn arranged_in_batches(sides: [ShapeSide], resolution: F64) -> CutSides fails DrawingError {
  var parts =
    sides.filter(side => side.line.from != side.line.to).group_by(side => side.shape).values()
  while parts.size > batch_size {
    parts = parts.chunks(batch_size).map(batch => uncovered(merged(batch, resolution)))
  }

  merged(parts, resolution)
}

fn merged(parts: [List<ShapeSide>], resolution: F64) -> CutSides fails DrawingError {
  shape_sides.cut(parts.flat_map(part => part), resolution) catch e {
    :tangled(place) = e else panic("there are no limits")
    fail :too_fine(place)
  }
}

// Returns the outline of the part of each shape that's on top.
fn uncovered(plan: CutSides) -> List<ShapeSide> {
  if plan.pieces.is_empty() { return [] }
  plane = shape_sides.painted(plan)
  plan.stretches(plane.dividing_walls(shape => shape)).flat_map(stretch => {
    first = Side(stretch[0], stretch[1])
    line = plane.line(Side(stretch[0], stretch[stretch.size - 1]))
    shapes = [first, first.twin()].filter_map(side => plane.layer_beside(side))
    shapes.map(shape => ShapeSide { line, shape })
  })
}

// Lengths under this count as 0 here. It's coarser than the drawing's own if its holes needed that.
pub fn ShapeStack.resolution(self) -> F64 { @plan.vertices.resolution }

// Returns the shapes that are nowhere on top.
pub fn ShapeStack.hidden(self) -> List<Int> { shape_sides.hidden(@plane, @shapes.size) }

// Returns a corner of the part of a shape that's on top, if there's any.
pub fn ShapeStack.place_on(self, shape: Int) -> Point? {
  face = try @plane.faces.values().first_where(face => face.layer == shape)
  @plane.points[face.apex]
}

pub fn ShapeStack.material_beside(self, side: Side) -> Int? {
  @materials[try @plane.layer_beside(side)]
}

// Returns none for a hole too.
pub fn ShapeStack.shape_beside(self, side: Side) -> Int? {
  @unless_hole(try @plane.layer_beside(side))
}

fn ShapeStack.unless_hole(self, shape: Int) -> Int? { @materials[shape].map(_ => shape) }

// Returns the pieces that show, as the outline or as a change of material.
pub fn ShapeStack.material_edges(self) -> List<Edge> {
  @plane.dividing_walls(shape => @materials[shape])
}

// Returns those pieces, and the ones between two shapes of one material.
pub fn ShapeStack.shape_edges(self) -> List<Edge> {
  @plane.dividing_walls(shape => @unless_hole(shape))
}

// Returns those of the vertices that are a corner of a shape that shows there.
pub fn ShapeStack.uncovered_corners(self, vertices: Set<Int>) -> List<Int> {
  var showing = Set<(Int, Int)>(), found = List<Int>()
  for _, face in @plane.faces {
    if vertices.has(face.apex) { showing.add((face.apex, face.layer)) }
  }

  for at, shape in @shapes {
    for corner in shape.corners {
      if @plan.vertices.find(corner) is some(vertex) and showing.has((vertex, at)) {
        found.push(vertex)
      }
    }
  }

  found
}

// Returns how many empty places the plate surrounds, by Euler's formula.
pub fn ShapeStack.void_count(self) -> Int {
  var parts = UnionFind(), sides = Set<Edge>(), loops = 0, triangle_sides = 0
  for side, face in @plane.faces {
    if @materials[face.layer] is none { continue }
    triangle_sides += 1
    if sides.add(side.edge()) and not parts.union(side.from, side.to) { loops += 1 }
  }

  loops - triangle_sides / 3
}

// Returns the greater of the plate's width and height.
pub fn ShapeStack.plate_size(self) -> F64 {
  ends = @material_edges().flat_map(edge => edge.ends().map(end => @plan.vertices.points[end]))
  Bounds.of(ends).diagonal().max_abs_component()
}
