// Shapes that have been cut where they cross, and triangulated with the last one on top.

import graph { UnionFind }

import ./arrangement { Arrangement, Stroke }
import ./census
import ./delaunay { Delaunay, Side }
import ./drawing { DrawingError, Shape }
import ./geometry { Bounds }
import ./holes
import ./mesh { Edge }
import ./straight

// Larger batches have more covered crossings, and smaller ones need more rounds.
const batch_size = 8

// A triangle's layer is its position in `shapes`. `materials` has a position in `names` for each
// shape but the holes.
pub data ShapeStack {
  shapes: List<Shape>,
  names: List<Text>,
  materials: List<Int?>,
  plan: Arrangement,
  plane: Delaunay,
}

// It gives up if it's clear that the shapes need over `max_triangles`.
pub fn ShapeStack.new(shapes: [Shape], resolution: F64, max_triangles: Int) -> ShapeStack
    fails DrawingError {
  var names = Map<Text, Int>()
  materials: List<Int?> = shapes.map(shape => match shape.fill {
    :material(name) => some(names.get_or_insert(name, names.size))
    :hole => none
  })

  plan = arranged(arrangement.strokes_of(shapes, resolution), materials, resolution, max_triangles)
  ShapeStack { shapes, names: names.keys(), materials, plane: plan.painted(shapes.size), plan }
}

// Stacks a drawing's own shapes, with its holes trimmed. It fails unless there's a plate, and no
// shape is wholly covered.
pub fn ShapeStack.checked(drawn: [Shape], resolution: F64, max_triangles: Int) -> ShapeStack
    fails DrawingError {
  if drawn.all(shape => shape.fill == :hole) { fail :no_plate }

  shapes = holes.trimmed(drawn, resolution)
  stack = ShapeStack(shapes, resolution, max_triangles) catch :too_fine(place) {
    if shapes == drawn { fail :too_fine(place) }
    ShapeStack(shapes, holes.coarsening * resolution, max_triangles)
  }

  if stack.plane.faces.all((_, face) => shapes[face.layer].fill == :hole) { fail :no_plate }

  // A hole that was trimmed may show in the part that was cut off.
  hidden = stack.hidden()
  if hidden.first_where(at => shapes[at] == drawn[at]) is some(at) { fail :covered_shape(at) }
  if holes.find_covered(hidden, drawn, resolution) is some(at) { fail :covered_shape(at) }
  stack
}

// Many crossings are no reason to refuse, unless they show.
fn arranged(
  strokes: [Stroke],
  materials: [Int?],
  resolution: F64,
  max_triangles: Int,
) -> Arrangement fails DrawingError {
  (Arrangement(strokes, resolution, arrangement.quick_limits)) catch e {
    match e {
      :tangled(place) => fail :too_fine(place)
      :too_many_crossings(points, _) | :too_many_cuts(points) => {
        census.check(strokes, materials, points, resolution, max_triangles)
        arranged_in_batches(strokes, materials.size, resolution)
      }
    }
  }
}

// Dropping what's covered within each batch keeps most covered crossings from ever being found.
fn arranged_in_batches(strokes: [Stroke], layer_count: Int, resolution: F64) -> Arrangement
    fails DrawingError {
  var parts = strokes
    .filter(stroke => stroke.line.from != stroke.line.to)
    .group_by(stroke => stroke.owner)
    .values()
  while parts.size > batch_size {
    parts = parts.chunks(batch_size).map(batch => uncovered(merged(batch, resolution), layer_count))
  }

  merged(parts, resolution)
}

fn merged(parts: [List<Stroke>], resolution: F64) -> Arrangement fails DrawingError {
  Arrangement(parts.flat_map(part => part), resolution) catch e {
    :tangled(place) = e else panic("there are no limits")
    fail :too_fine(place)
  }
}

// Returns the outline of the part of each shape that's on top.
fn uncovered(plan: Arrangement, layer_count: Int) -> List<Stroke> {
  if plan.pieces.is_empty() { return [] }
  plane = plan.painted(layer_count)
  edges = plane.dividing_walls(shape => shape)
  straight.stretches(plan.vertices.points, edges, plan.vertices.resolution).flat_map(stretch => {
    first = Side(stretch[0], stretch[1])
    line = plane.line(Side(stretch[0], stretch[stretch.size - 1]))
    [first, first.twin()].filter_map(side => plane.faces.get(side)
      .map(face => Stroke { line, owner: face.layer }))
  })
}

// Returns the shapes that are nowhere on top.
pub fn ShapeStack.hidden(self) -> List<Int> {
  var shows = List.filled(@shapes.size, false)
  for _, face in @plane.faces { shows[face.layer] = true }
  List.filled_by(shows.size, at => Int(at)).filter(at => not shows[at])
}

pub fn ShapeStack.material_beside(self, side: Side) -> Int? {
  @materials[try @plane.layer_beside(side)]
}

// Returns none for a hole too.
pub fn ShapeStack.shape_beside(self, side: Side) -> Int? {
  @unless_hole(try @plane.layer_beside(side))
}

fn ShapeStack.unless_hole(self, shape: Int) -> Int? { @materials[shape].map(_ => shape) }

// Returns the pieces that show, as the outline or as a change of material.
pub fn ShapeStack.material_edges(self) -> List<Edge> {
  @plane.dividing_walls(shape => @materials[shape])
}

// Returns those pieces, and the ones between two shapes of one material.
pub fn ShapeStack.shape_edges(self) -> List<Edge> {
  @plane.dividing_walls(shape => @unless_hole(shape))
}

// Returns how many empty places the plate surrounds, by Euler's formula.
pub fn ShapeStack.void_count(self) -> Int {
  var parts = UnionFind(), sides = Set<Edge>(), loops = 0, triangle_sides = 0
  for side, face in @plane.faces {
    if @materials[face.layer] is none { continue }
    triangle_sides += 1
    if sides.add(side.edge()) and not parts.union(side.from, side.to) { loops += 1 }
  }

  loops - triangle_sides / 3
}

// Returns the greater of the plate's width and height.
pub fn ShapeStack.plate_size(self) -> F64 {
  ends = @material_edges().flat_map(edge => edge.ends().map(end => @plan.vertices.points[end]))
  Bounds.of(ends).diagonal().max_abs_component()
}
