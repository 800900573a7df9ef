// The way from a drawing to a mesh. Its stages come in this order:
//
// 1. drawing.stet checks each shape and line by itself.
// 2. A `ShapeStack` finds which shape is on top at each spot.
// 3. needles.stet moves rounded corners onto the sides that they just miss, and stacks the shapes
//    again.
// 4. `Regions` forgets the shapes, and keeps the boundary of each material.
// 5. snapping.stet moves the lines' points onto those boundaries.
// 6. A `DraftMesh` triangulates the regions, with the lines in place and no points added.
// 7. shaping.stet adds points until no triangle is thin.
//
// Stages 2 and 6 use the same two tools. An `Arrangement` cuts straight strokes where they cross,
// and a `Delaunay` makes triangles between the pieces.

import ./draft_mesh { DraftMesh }
import ./drawing as drawings { Drawing, DrawingError }
import ./mesh as meshes { Mesh }
import ./needles { Closed }
import ./regions { Regions }
import ./shape_stack { ShapeStack }
import ./shaping
import ./snapping

// A coordinate may be rounded by this fraction of the plate's size. That length is the snap
// distance, which is as far as a needle's corner or a line's point may move.
const snap_ratio = 1e-6

pub fn mesh_of(drawing: Drawing, max_triangles: Int) -> Mesh fails DrawingError {
  claim if succeeds {
    result.triangles.size <= max_triangles and meshes.check(result) returns _
  }

  var draft = draft_of(drawing, max_triangles)
  shaping.mend_thin_triangles(edit draft.plane, draft.resolution, max_triangles)
  mesh = draft.to_mesh()
  if mesh.triangles.size > max_triangles {
    fail :too_many_triangles(max_triangles, shaping.finest_place(draft.plane))
  }

  meshes.check(mesh) catch fault { fail drawings.blame(fault, mesh) }
  mesh
}

// Does all but the last stage. It gives up if it's clear that the drawing needs over
// `max_triangles`.
pub fn draft_of(drawing: Drawing, max_triangles: Int) -> DraftMesh fails DrawingError {
  drawings.check(drawing)
  resolution = drawings.resolution_of(drawing)
  drawn = ShapeStack.checked(drawing.shapes, resolution, max_triangles)
  snap_distance = snap_ratio * drawn.plate_size()
  Closed { stack, bends, needle_by_gap } = needles.close(drawn, snap_distance, max_triangles)
  regions = Regions(stack)
  lines = snapping.snapped(drawing.lines, regions, bends, snap_distance, resolution)
  draft = DraftMesh(regions, lines, resolution, max_triangles)
  draft.check_outline(snap_distance)

  // This comes last because the gap is most likely a mistake, which the check of the outline has
  // just refused as a hairline gap. The needle is only to blame if that gap is meant.
  if needle_by_gap is some(corner) { fail :unclosed_needle(corner) }
  draft
}
