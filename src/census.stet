// A few thousand shapes can cross millions of times, and it would take minutes to find every
// crossing. This looks at just some upright slices, to see if too much shows for the limit.

import sorted { SortedSet }

import ./delaunay
import ./drawing { DrawingError }
import ./geometry { Point }
import ./shape_sides { ShapeSide }

// Any number is safe. With too few, a drawing is just refused more slowly.
const slice_count = 2000

// A place where a slice goes from one material to another, across these sides. None is no plate.
data Change { height: F64, materials: (Int?, Int?), sides: List<Int> }

// `materials` has that of each shape, and `samples` has places where sides cross.
pub fn check(
  sides: [ShapeSide],
  materials: [Int?],
  samples: [Point],
  resolution: F64,
  max_triangles: Int,
) fails DrawingError {
  var last_seen = Map<Int, (Int?, Int?)>(), triangle_sides = 0
  var narrowest = F64.infinity(), finest = samples[0]
  for x in slice_positions(samples, resolution) {
    changes = changes_along(x, sides, materials, resolution)
    var seen = Map<Int, (Int?, Int?)>()
    for at, change in changes {
      // Unless it goes on from the last slice, this is a new side of one or two triangles.
      if change.sides.all(side => last_seen.get(side) != change.materials) {
        triangle_sides += Int(change.materials.0 is not none) + Int(change.materials.1 is not none)
      }

      for side in change.sides { seen[side] = change.materials }
      if change.materials.0 is not none and change.height - changes[at - 1].height < narrowest {
        narrowest = change.height - changes[at - 1].height
        finest = Point { x, y: change.height - narrowest / 2.0 }
      }
    }

    if triangle_sides / 3 > max_triangles { fail :too_many_triangles(max_triangles, finest) }
    last_seen = seen
  }
}

fn slice_positions(samples: [Point], resolution: F64) -> List<F64> {
  xs = samples.map(point => point.x).sorted_by(x => x)
  var between = List<F64>()
  for at in 1..xs.size {
    if xs[at] - xs[at - 1] > 4.0 * resolution { between.push((xs[at - 1] + xs[at]) / 2.0) }
  }

  between.chunks(between.size / slice_count + 1).map(chunk => chunk[0])
}

// Returns them from the bottom up.
fn changes_along(x: F64, sides: [ShapeSide], materials: [Int?], resolution: F64) -> List<Change> {
  var hits = List<Hit>()
  for side, ShapeSide { line, .. } in sides {
    if (line.from.x < x) == (line.to.x < x) { continue }
    run = line.to.x - line.from.x
    hits.push(Hit {
      height: line.at((x - line.from.x) / run).y,
      doubt: resolution * (line.length() / run.abs()),
      side,
    })
  }

  hits.sort_by(hit => hit.height)
  var changes = List<Change>(), around = SortedSet<Int>(), below: Int? = none, start = 0
  for at, hit in hits {
    delaunay.toggle(edit around, [sides[hit.side].shape])
    if hits.get(at + 1) is some(next) and next.height - hit.height <= hit.doubt + next.doubt {
      continue
    }

    above = if around.last() is some(top) { materials[top] } else { none }
    if above != below {
      changes.push(Change {
        height: hit.height,
        materials: (below, above),
        sides: hits[start..at + 1].map(each => each.side),
      })
    }

    (below, start) = (above, at + 1)
  }

  changes
}

// Where a slice crosses a side. Two that are within their doubts of each other count as one.
data Hit { height: F64, doubt: F64, side: Int }
