// Damages small meshes at random, and compares the package's verdict with one that looks at every
// pair of triangles. Coordinates are small whole numbers, so that one's arithmetic is exact.

import random

import ../fixtures/samples { tiles }
import ../src/geometry { Point }
import ../src/mesh { Mesh, MeshError, Triangle }

type Damage =
  | move_point
  | change_corner
  | split_corner
  | add_triangle
  | drop_triangle
  | flip_triangle

type Damages = List<Damage> where it.size <= 4

fn damaged(seed: u32, damages: Damages) -> Mesh {
  var rng = random.new(seed)
  var plate = tiles(["aaa", if rng.chance(0.5) { "a a" } else { "aa " }, "aaa"])
  plate.edges.clear()
  for edit point in plate.points { point = point.scale(3.0) }

  for damage in damages {
    (triangle, corner) = (rng.below(plate.triangles.size), rng.below(3))
    own = plate.triangles[triangle].corners[corner]
    place = plate.points[own] + Point { x: F64(rng.below(9) - 4), y: F64(rng.below(9) - 4) }
    match damage {
      :move_point => plate.points[own] = place
      :change_corner => plate.triangles[triangle].corners[corner] = rng.below(plate.points.size)
      :split_corner => {
        plate.triangles[triangle].corners[corner] = plate.points.size
        plate.points.push(place)
      }
      :add_triangle => {
        first = plate.points.size
        plate.points.extend([
          place,
          place + Point { x: 1.0, y: 0.0 },
          place + Point { x: 0.0, y: 1.0 },
        ])
        plate.triangles.push(Triangle { corners: [first, first + 1, first + 2], material: "a" })
      }
      :drop_triangle => _ = plate.triangles.remove(triangle)
      :flip_triangle => plate.triangles[triangle].corners.reverse()
    }
  }

  plate
}

fn turn(from: Point, to: Point, point: Point) -> F64 { (to - from).cross(point - from) }

fn places_of(plate: Mesh, triangle: Int) -> List<Point> {
  plate.triangles[triangle].corners.map(corner => plate.points[corner])
}

fn is_flat(plate: Mesh, triangle: Int) -> Bool {
  places = places_of(plate, triangle)
  turn(places[0], places[1], places[2]) == 0.0
}

fn has_side_that_keeps_out(own: [Point], other: [Point]) -> Bool {
  [0, 1, 2].any(at => {
    (from, to, inner) = (own[at], own[(at + 1) % 3], own[(at + 2) % 3])
    other.all(point => turn(from, to, point) * turn(from, to, inner) <= 0.0)
  })
}

fn overlaps_another(plate: Mesh, triangle: Int) -> Bool {
  own = places_of(plate, triangle)
  List.filled_by(plate.triangles.size, at => at).any(at => {
    other = places_of(plate, at)
    at != triangle
      and not has_side_that_keeps_out(own, other)
      and not has_side_that_keeps_out(other, own)
  })
}

fn is_hanging(plate: Mesh, point: Point) -> Bool {
  plate.triangles.any(triangle => [0, 1, 2].any(at => {
    (from, to) = (plate.points[triangle.corners[at]], plate.points[triangle.corners[(at + 1) % 3]])
    turn(from, to, point) == 0.0 and (from - point).dot(to - point) < 0.0
  }))
}

// Triangles that form one fan round a point leave at most two sides there unshared.
fn is_pinched(plate: Mesh, point: Int) -> Bool {
  around = plate.triangles.filter(triangle => triangle.corners.has(point))
  others = around.flat_map(triangle => triangle.corners.filter(corner => corner != point))
  others.count(other => others.count(same => same == other) == 1) > 2
}

fn faults_of(plate: Mesh) -> List<MeshError> {
  var faults = List<MeshError>()
  for at, point in plate.points {
    if not plate.triangles.any(triangle => triangle.corners.has(at)) {
      faults.push(:unused_point(at))
    }

    if plate.points.count(other => other == point) > 1 { faults.push(:repeated_point(at)) }
    if is_hanging(plate, point) { faults.push(:hanging_point(at)) }
    if is_pinched(plate, at) { faults.push(:pinched_point(at)) }
  }

  for at in 0..plate.triangles.size {
    if is_flat(plate, at) { faults.push(:flat_triangle(at)) }
    if overlaps_another(plate, at) { faults.push(:overlapping_triangle(at)) }
  }

  faults
}

test "a mesh is refused just when it has a fault, and for one that it has" (
  seed: u32,
  damages: Damages,
) {
  plate = damaged(seed, damages)
  faults = faults_of(plate)
  mesh.check(plate) catch reason {
    expect faults.has(reason)
    return
  }

  expect faults.is_empty()
}
