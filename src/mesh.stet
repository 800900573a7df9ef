// A mesh as callers give it and get it back, and the check that it describes a real plate.

import ./geometry { Line, Point }

part outline, hairline

// Triangles and edges refer to points by their positions in `points`.
pub data Mesh { points: List<Point>, triangles: List<Triangle>, edges: List<NamedEdge> }

// The corners may be given in either direction.
pub data Triangle { corners: [Int; 3], material: Text }

// A side of a triangle, on the outline or inside the plate. Many edges may share a name.
pub data NamedEdge { ends: [Int; 2], name: Text }

// Each number is a position in the mesh's list of points, triangles or edges. A side is given by
// its two points.
pub type MeshError =
  | no_triangles
  | point_out_of_range(Int)
  | unused_point(Int)
  | repeated_point(Int)
  | hanging_point(Int)
  | pinched_point(Int)
  | unknown_corner(Int)
  | flat_triangle(Int)
  | overlapping_triangle(Int)
  | unknown_edge(Int)
  | repeated_edge(Int)
  | hairline_gap(first: [Int; 2], second: [Int; 2])

pub MeshError is Shown {
  fn text(self) -> Text {
    match self {
      :no_triangles => "the mesh has no triangles"
      :point_out_of_range(at) => "point {at} isn't a finite number within 1e150 of 0"
      :unused_point(at) => "point {at} isn't a corner of any triangle"
      :repeated_point(at) => "point {at} is in the same place as another"
      :hanging_point(at) => "point {at} is in the middle of a triangle's side"
      :pinched_point(at) => "the plate narrows to nothing at point {at}"
      :unknown_corner(at) => "triangle {at} has a corner that isn't one of the points"
      :flat_triangle(at) => "triangle {at} has no area"
      :overlapping_triangle(at) => "triangle {at} overlaps another"
      :unknown_edge(at) => "edge {at} isn't a side of any triangle"
      :repeated_edge(at) => "edge {at} joins the same points as an earlier one"
      :hairline_gap(first, second) => {
        "sides {first} and {second} have a hairline gap: join them, or name both if a slit is meant"
      }
    }
  }
}

// Two vertices, as a key that's the same from either end.
pub data Edge { low: Int, high: Int }

pub fn Edge.new(a: Int, b: Int) -> Edge {
  claim result.low <= result.high and (result.ends() == [a, b] or result.ends() == [b, a])

  Edge { low: min(a, b), high: max(a, b) }
}

pub fn Edge.ends(self) -> [Int; 2] { [@low, @high] }

pub spec fn is_side_of(triangle: Triangle, edge: Edge) -> Bool {
  [a, b, c] = triangle.corners
  edge == Edge(a, b) or edge == Edge(b, c) or edge == Edge(c, a)
}

// Rounding the midpoints, however many times, moves two sides by less than the resolution. A mesh
// is borderline if that much could get its outline refused.
pub type Verdict = sound | borderline

pub fn check(mesh: Mesh) fails MeshError {
  claim if succeeds {
    every edge in mesh.edges {
      any triangle in mesh.triangles { is_side_of(triangle, Edge(edge.ends[0], edge.ends[1])) }
    }
  }

  _ = judge(mesh)
}

// Fails unless the triangles cover their plate once, meet only along whole sides, and leave no
// hairline gap but between named edges.
pub fn judge(mesh: Mesh) -> Verdict fails MeshError {
  if mesh.triangles.is_empty() { fail :no_triangles }
  for at, point in mesh.points {
    if not geometry.is_in_range(point) { fail :point_out_of_range(at) }
  }

  resolution = geometry.resolution(mesh.points)
  check_corners(mesh, resolution)
  sides = directed_sides(mesh)
  outline = checked_outline(mesh.points, sides, resolution)

  var named = Set<Edge>()
  for at, edge in mesh.edges {
    [a, b] = edge.ends
    if not sides.has((a, b)) and not sides.has((b, a)) { fail :unknown_edge(at) }
    if named.has(Edge(a, b)) { fail :repeated_edge(at) }
    named.add(Edge(a, b))
  }

  if find_hairline(outline.borders, named, margin: 0.0) is none {
    return if outline.is_tight { :borderline } else { :sound }
  }

  // The margin keeps rounding from making a hairline of a gap that's just a thousandth, or of its
  // pieces.
  (first, second) =
    find_hairline(outline.borders, named, margin: resolution) else return :borderline
  fail :hairline_gap(first.ends(), second.ends())
}

fn check_corners(mesh: Mesh, resolution: F64) fails MeshError {
  points = mesh.points
  var is_used = List.filled(points.size, false)
  for at, triangle in mesh.triangles {
    for corner in triangle.corners {
      if not 0 <= corner < points.size { fail :unknown_corner(at) }
      is_used[corner] = true
    }

    [a, b, c] = triangle.corners
    if geometry.is_flat(points[a], points[b], points[c], resolution) { fail :flat_triangle(at) }
  }

  // The field would have no value there.
  if is_used.find(false) is some(at) { fail :unused_point(at) }
}

pub fn counterclockwise(points: [Point], corners: [Int; 3]) -> [Int; 3] {
  [a, b, c] = corners
  if geometry.signed_area(points[a], points[b], points[c]) > 0.0 { [a, b, c] } else { [a, c, b] }
}

// Maps each side, from one point to another, to the triangle on its left.
fn directed_sides(mesh: Mesh) -> Map<(Int, Int), Int> fails MeshError {
  claim if succeeds {
    every side, at in result {
      0 <= at < mesh.triangles.size and is_side_of(mesh.triangles[at], Edge(side.0, side.1))
    }
  }

  var sides = Map<(Int, Int), Int>()
  for at, triangle in mesh.triangles {
    [a, b, c] = counterclockwise(mesh.points, triangle.corners)
    for side in [(a, b), (b, c), (c, a)] {
      if sides.put(side, at) is not none { fail :overlapping_triangle(at) }
    }
  }

  sides
}
