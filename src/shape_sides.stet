// The sides of a list of shapes. A shape is known by its position in that list, which is also its
// layer once they're painted, as a later shape covers the earlier ones.

import ./arrangement { Arrangement, ArrangementError, Limits, Stroke }
import ./delaunay { Delaunay }
import ./drawing { Shape }
import ./geometry { Line }

pub data ShapeSide { line: Line, shape: Int }

// Each piece has the shapes whose sides run along it.
pub type CutSides = Arrangement<Int>

// The later shapes' come first, so that where two corners differ just by rounding, theirs is kept.
pub fn all(shapes: [Shape], resolution: F64) -> List<ShapeSide> {
  var sides = List<ShapeSide>()
  for at, shape in reverse shapes {
    sides.append(drawing.sides_of(shape, resolution).map(line => ShapeSide { line, shape: at }))
  }

  sides
}

pub fn cut(sides: [ShapeSide], resolution: F64, limits: Limits = Limits {}) -> CutSides
    fails ArrangementError {
  Arrangement(sides.map(side => Stroke { line: side.line, owner: side.shape }), resolution, limits)
}

pub fn painted(plan: CutSides) -> Delaunay { plan.painted(shape => shape) }

// Returns those of the painted shapes that are nowhere on top.
pub fn hidden(plane: Delaunay, shape_count: Size) -> List<Int> {
  var shows = List.filled(shape_count, false)
  for _, face in plane.faces { shows[face.layer] = true }
  List.filled_by(shape_count, at => Int(at)).filter(at => not shows[at])
}
