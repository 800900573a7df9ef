// Moves the points of a drawing's lines onto the corners and sides that they were rounded from.

import ./drawing { DrawingError, NamedLine }
import ./geometry { Bounds, Line, Point }
import ./line_tree { LineTree }
import ./point_index { PointTree }
import ./regions { Regions }

// `bends` has the places that closing needles has moved sides to. It fails for a line that's left
// with no length, or that has a point beyond the plate's bounds.
pub fn snapped(
  lines: [NamedLine],
  regions: Regions,
  bends: [Point],
  snap_distance: F64,
  resolution: F64,
) -> List<NamedLine> fails DrawingError {
  (corners, bend_tree) = (PointTree(regions.corners), PointTree(bends))
  sides = LineTree(regions.boundaries.map(boundary => boundary.line))
  bounds = Bounds.of(regions.corners)
  var moved = List<NamedLine>()
  for at, line in lines {
    points = line.path.map(point => {
      corners.nearest_within(point, snap_distance)
        else sides.nearest_within(point, snap_distance)
        else point
    })

    path = through_bends(points, bend_tree, snap_distance)
    if path.all(point => (point - path[0]).length() <= resolution) { fail :empty_line(at) }

    // The resolution is too fine for whatever such a line crosses out there, so this can't wait.
    if path.any(point => (bounds.nearest(point) - point).length() > snap_distance + resolution) {
      fail :stray_line(at)
    }

    moved.push(NamedLine { name: line.name, path })
  }

  moved
}

// A line that was drawn along a side has to follow it, where closing a needle has bent that.
fn through_bends(path: [Point], bends: PointTree, snap_distance: F64) -> List<Point> {
  var bent = copy path.first_items(1)
  for end in 1..path.size {
    line = Line { from: path[end - 1], to: path[end] }
    passed = bends.along(line, snap_distance).filter(bend => {
      [line.from, line.to].all(point => (point - bend).length() > snap_distance)
    })

    bent.append(passed.sorted_by(bend => line.share_at(bend)) + [line.to])
  }

  bent
}
