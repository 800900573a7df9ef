// What shows of a drawing's shapes, once the later ones have covered the earlier.

import ./arrangement { Arrangement, Stroke }
import ./census
import ./delaunay { Delaunay, Side }
import ./drawing { DrawingError, Fill, Shape }
import ./geometry { Line, Point }
import ./holes
import ./straight

// `sides` has the outline of each material, whose position in `materials` is the stroke's owner.
pub data Picture { materials: List<Text>, sides: List<Stroke>, corners: List<Point> }

// The shapes have been checked. It gives up if it's clear that they need over `max_triangles`.
pub fn Picture.new(drawn: [Shape], resolution: F64, max_triangles: Int) -> Picture
    fails DrawingError {
  if drawn.all(shape => shape.fill == :hole) { fail :no_plate }

  shapes = holes.trimmed(drawn, resolution)
  strokes = arrangement.strokes_of(shapes, resolution)
  var names = Map<Text, Int>()
  materials: List<Int?> = shapes.map(shape => match shape.fill {
    :material(name) => some(names.get_or_insert(name, names.size))
    :hole => none
  })

  plan = arranged(strokes, materials, resolution, max_triangles) catch :too_fine(place) {
    if shapes == drawn { fail :too_fine(place) }
    arranged(strokes, materials, holes.coarsening * resolution, max_triangles)
  }

  plane = plan.painted(shapes.size)
  var shows = List.filled(shapes.size, false)
  for _, face in plane.faces { shows[face.layer] = true }
  if plane.faces.all((_, face) => shapes[face.layer].fill == :hole) { fail :no_plate }
  check_none_covered(drawn, shapes, shows, resolution)

  edges = plan.pieces.keys().filter(piece => {
    side = Side(piece.low, piece.high)
    material_beside(side, plane, materials) != material_beside(side.twin(), plane, materials)
  })

  var sides = List<Stroke>(), corners = Set<Int>(), passed = Set<Int>()
  for stretch in straight.stretches(plan.points, edges, plan.resolution) {
    (first, whole) = (Side(stretch[0], stretch[1]), Side(stretch[0], stretch[stretch.size - 1]))
    for side in [first, first.twin()] {
      if material_beside(side, plane, materials) is some(owner) {
        sides.push(Stroke { line: plane.line(whole), owner })
      }
    }

    corners.extend([whole.from, whole.to])
    passed.extend(stretch[1..stretch.size - 1])
  }

  corners.extend(uncovered_corners(shapes, plan, plane, passed))
  Picture { materials: names.keys(), sides, corners: corners.map(vertex => plan.points[vertex]) }
}

// A hole that was trimmed may show in the part that was cut off.
fn check_none_covered(drawn: [Shape], trimmed: [Shape], shows: [Bool], resolution: F64)
    fails DrawingError {
  hidden = List.filled_by(shows.size, at => Int(at)).filter(at => not shows[at])
  if hidden.first_where(at => trimmed[at] == drawn[at]) is some(at) { fail :covered_shape(at) }
  if holes.find_covered(hidden, drawn, resolution) is some(at) { fail :covered_shape(at) }
}

// Many crossings are no reason to refuse, unless they show.
fn arranged(
  strokes: [Stroke],
  materials: [Int?],
  resolution: F64,
  max_triangles: Int,
) -> Arrangement fails DrawingError {
  var max_crossings: Int? = census.quick_crossings
  loop {
    return Arrangement(strokes, resolution, max_crossings) catch e {
      match e {
        :tangled(place) => fail :too_fine(place)
        :too_many_crossings(points, _) => {
          census.check(strokes, materials, points, resolution, max_triangles)
          max_crossings = none
          continue
        }
      }
    }
  }
}

fn material_beside(side: Side, plane: Delaunay, materials: [Int?]) -> Int? {
  materials[(try plane.faces.get(side)).layer]
}

// Returns those of the vertices that are a corner of a shape that shows there.
fn uncovered_corners(
  shapes: [Shape],
  plan: Arrangement,
  plane: Delaunay,
  vertices: Set<Int>,
) -> List<Int> {
  var showing = Set<(Int, Int)>(), found = List<Int>()
  for _, face in plane.faces {
    if vertices.has(face.apex) { showing.add((face.apex, face.layer)) }
  }

  for at, shape in shapes {
    for corner in shape.corners {
      if plan.vertex_near(corner) is some(vertex) and showing.has((vertex, at)) {
        found.push(vertex)
      }
    }
  }

  found
}
