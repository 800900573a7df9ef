// Random drawings, compared with plain versions of the rules that look at one spot at a time.

import math { tau }
import random
import trifem { Drawing, DrawingError, Fill, Mesh, NamedLine, Point, Shape }

import ../fixtures/measures { area_of, is_well_shaped, length_of }
import ../fixtures/sketches { at, box, fill_named, placed, toward }
import ../src/drawing as drawings
import ../src/geometry { Line }
import ../src/mesh as meshes

const fills = ["a", "a", "b", "b", ""]

fn is_inside(corners: [Point], spot: Point) -> Bool {
  var crossings = 0
  for index, from in corners {
    to = corners[(index + 1) % corners.size]
    if (from.y > spot.y) == (to.y > spot.y) { continue }
    if spot.x < from.x + (to.x - from.x) * (spot.y - from.y) / (to.y - from.y) { crossings += 1 }
  }

  crossings % 2 == 1
}

fn last_over(drawing: Drawing, spot: Point) -> Int? {
  drawing.shapes.find_last_where(shape => is_inside(shape.corners, spot))
}

fn fill_at(drawing: Drawing, spot: Point) -> Fill {
  if last_over(drawing, spot) is some(index) { drawing.shapes[index].fill } else { :hole }
}

// A triangle's very center may be within rounding of a side that two shapes of one material share.
fn inner_spot(corners: [Point]) -> Point {
  corners[0].mix(corners[1], 0.48731).mix(corners[2], 0.31279)
}

// Each edge is on a line of its name, and each line's edges add up to it. The names are distinct.
fn expect_lines_kept(drawing: Drawing, mesh: Mesh, slack: F64) {
  for named in drawing.lines {
    parts = List.filled_by(named.path.size - 1, at => Line {
      from: named.path[at],
      to: named.path[at + 1],
    })

    expect length_of(mesh, named.name)
      .is_near(math.sum_of(parts, part => part.length()), 10.0 * slack)
    for edge in mesh.edges.filter(edge => edge.name == named.name) {
      expect parts.any(part => edge.ends.all(end => part.distance_to(mesh.points[end]) <= slack))
    }
  }
}

// Boxes and paths on a grid of 5 by 5 unit squares.
fn tiled_drawing(edit rng: random.Rng) -> Drawing {
  var drawing = Drawing { shapes: [] }
  for _ in 0..1 + rng.below(4) {
    (left, low) = (rng.below(5), rng.below(5))
    (right, high) = (left + 1 + rng.below(5 - left), low + 1 + rng.below(5 - low))
    drawing.shapes.push(box(fills[rng.below(5)], F64(left), F64(low), F64(right), F64(high)))
  }

  for name in 0..rng.below(3) {
    from = drawing.shapes[0].corners[rng.below(4)]
    turn = at(F64(rng.below(6)), from.y)
    path: List<Point> = [from, turn, at(turn.x, F64(rng.below(6)))]
    drawing.lines.push(NamedLine { name: "{name}", path })
  }

  drawing
}

// Returns the middle of each unit step along a path.
fn steps_of(path: [Point]) -> List<Point> {
  var steps = List<Point>()
  for end in 1..path.size {
    var from = path[end - 1]
    while from != path[end] {
      step = (path[end] - from).normalize_or_zero().map(part => part.round())
      steps.push(from + step.scale(0.5))
      from += step
    }
  }

  steps
}

// Whether the plate is there in each of the four directions between the axes, in turn.
fn quarters_at(drawing: Drawing, spot: Point) -> List<Bool> {
  [at(0.25, 0.25), at(-0.25, 0.25), at(-0.25, -0.25), at(0.25, -0.25)].map(
    step => fill_at(drawing, spot + step) != :hole
  )
}

// A pinch is given without its place.
fn faults_of(drawing: Drawing, squares: [Point]) -> List<DrawingError> {
  var faults = List<DrawingError>()
  if squares.all(spot => fill_at(drawing, spot) == :hole) { faults.push(:no_plate) }
  for index in 0..drawing.shapes.size {
    if not squares.any(spot => last_over(drawing, spot) == index) {
      faults.push(:covered_shape(index))
    }
  }

  for spot in squares {
    [a, b, c, d] = quarters_at(drawing, spot + at(0.5, 0.5)) else panic("there are four")
    if a == c and b == d and a != b { faults.push(:pinch(Point.zero())) }
  }

  for index, named in drawing.lines {
    steps = steps_of(named.path)
    if steps.is_empty() { faults.push(:empty_line(index)) }
    if steps.any(step => not quarters_at(drawing, step).has(true)) {
      faults.push(:stray_line(index))
    }

    for earlier in 0..index {
      if steps_of(drawing.lines[earlier].path).any(step => steps.has(step)) {
        faults.push(:shared_stretch(earlier, index))
      }
    }
  }

  faults
}

test "boxes at any angle are refused just when they have a fault, and for one that they have" (
  seed: u32,
) {
  var rng = random.new(seed)
  tiled = tiled_drawing(edit rng)
  squares = List.filled_by(25, index => at(F64(index / 5) + 0.5, F64(index % 5) + 0.5))
  faults = faults_of(tiled, squares)

  distance = 1e7.pow(rng.float())
  drawing = placed(tiled, tau * rng.float(), at(distance, 0.0))
  mesh = trifem.make_mesh(drawing) catch reason {
    expect faults.has(if reason is :pinch(_) { :pinch(Point.zero()) } else { reason })
    return
  }

  expect faults.is_empty() and is_well_shaped(mesh) and mesh.triangles.size < 100
  expect_lines_kept(drawing, mesh, 1e-13 * distance)
  for material in ["a", "b"] {
    area = F64(squares.count(spot => fill_at(tiled, spot) == :material(material)))
    expect area_of(mesh, material).is_near(area, 1e-12 * distance)
  }
}

// On the grid, many corners and sides meet exactly.
fn random_point(edit rng: random.Rng, is_on_grid: Bool) -> Point {
  at(6.0 * rng.float(), 6.0 * rng.float()).map(part => if is_on_grid { part.round() } else { part })
}

fn tangled_drawing(edit rng: random.Rng) -> Drawing {
  is_on_grid = rng.chance(0.5)
  var drawing = Drawing { shapes: [box("a", 0.0, 0.0, 6.0, 6.0)][..rng.below(2)] }
  for _ in 0..1 + rng.below(4) {
    corners = List.filled_by(3 + rng.below(3), _ => random_point(edit rng, is_on_grid))
    drawing.shapes.push(Shape {
      corners: corners.sorted_by(corner => (corner.y - 3.1).atan2(corner.x - 3.2)),
      fill: fill_named(fills[rng.below(5)]),
    })
  }

  for name in 0..rng.below(4) {
    path = List.filled_by(2 + rng.below(2), _ => random_point(edit rng, is_on_grid))
    drawing.lines.push(NamedLine { name: "{name}", path })
  }

  drawing
}

// Leaves out each shape or line that's refused, until the rest is meshed.
fn mesh_the_rest(edit drawing: Drawing, limit: Int = 200_000) -> Mesh? {
  loop {
    return trifem.make_mesh(drawing, limit) catch reason {
      match reason {
        :too_few_corners(at) | :flat_shape(at) | :crossed_shape(at) | :covered_shape(at) => {
          drawing.shapes.remove(at)
        }
        :empty_line(at) | :stray_line(at) | :shared_stretch(at, _) => drawing.lines.remove(at)
        :pinch(_) | :hairline_gap(_) => drawing.shapes.pop()
        :no_plate => return none
        else => fail reason
      }

      continue
    }
  }
}

// Returns the sides that a line or a change of material runs along, each both ways round.
fn walls_of(mesh: Mesh) -> List<(Int, Int)> {
  var materials = Map<(Int, Int), Text>()
  for triangle in mesh.triangles {
    [a, b, c] = triangle.corners
    for side in [(a, b), (b, c), (c, a)] { materials[side] = triangle.material }
  }

  sides = materials.keys().filter(((a, b)) => materials.get((b, a)) != materials[(a, b)])
    + mesh.edges.map(edge => (edge.ends[0], edge.ends[1]))
  Set.of(sides + sides.map(((a, b)) => (b, a))).keys()
}

fn has_sharp_corner(mesh: Mesh) -> Bool {
  walls_of(mesh).group_by(((from, _)) => from).any((from, walls) => {
    rays = walls.map(((_, to)) => (mesh.points[to] - mesh.points[from]).normalize_or_zero())
    rays.any(ray => rays.count(other => ray.dot(other) > 0.5) > 1)
  })
}

test "each spot has the last shape's material, and the named edges are just the lines" (seed: u32) {
  var rng = random.new(seed)
  offset = at(1e6.pow(rng.float()), 0.0)
  angle = if rng.chance(0.3) { 0.0 } else { tau * rng.float() }
  var drawing = placed(tangled_drawing(edit rng), angle, offset)
  mesh = mesh_the_rest(edit drawing) else return
  expect meshes.check(mesh) succeeds and trifem.make_mesh(drawing) == mesh
  expect is_well_shaped(mesh) or has_sharp_corner(mesh)

  // A line's point may have moved by a millionth of the plate's size.
  expect_lines_kept(drawing, mesh, 1e-5)
  triangles = mesh.triangles.map(triangle => triangle.corners.map(corner => mesh.points[corner]))
  for index, corners in triangles {
    expect fill_at(drawing, inner_spot(corners)) == :material(mesh.triangles[index].material)
  }

  for _ in 0..20 {
    spot = random_point(edit rng, false).rotate(toward(angle)) + offset
    found = triangles.find_where(corners => is_inside(corners, spot))
    expect fill_at(drawing, spot)
      == if found is some(index) { :material(mesh.triangles[index].material) } else { :hole }
  }
}

fn is_by_a_side(drawing: Drawing, spot: Point, distance: F64) -> Bool {
  drawing.shapes.any(shape => {
    drawings.sides_of(shape, 0.0).any(side => side.distance_to(spot) <= distance)
  })
}

type Digits = Int where 3 <= it <= 16

test "points that all but meet give the drawing's own mesh or a refusal, at any scale" (
  seed: u32,
  digits: Digits,
) {
  var rng = random.new(seed), drawing = tangled_drawing(edit rng)
  (noise, unit) = (0.1.powi(digits), [1e-120, 1.0, 1e149][rng.below(3)])
  for edit shape in drawing.shapes {
    for edit corner in shape.corners {
      corner =
        (corner + at(rng.normal(), rng.normal()).scale(noise * F64(rng.below(2)))).scale(unit)
    }
  }

  for edit named in drawing.lines { named.path = named.path.map(point => point.scale(unit)) }
  made = mesh_the_rest(edit drawing, 2000) catch reason {
    expect reason is :too_fine(_) | :too_many_triangles(_, _) | :unclosed_needle(_)
    return
  }

  mesh = made else return
  expect meshes.check(mesh) succeeds
  expect_lines_kept(drawing, mesh, 1e-5 * unit)
  size = geometry.Bounds.of(mesh.points).diagonal().max_abs_component()
  for triangle in mesh.triangles {
    [a, b, c] = triangle.corners
    (first, second, third) = (mesh.points[a], mesh.points[b], mesh.points[c])
    if geometry.is_flat(first, second, third, 1e-11 * unit) { continue }

    // Closing a needle may move a side by a millionth of the plate's size.
    spot = inner_spot([first, second, third])
    expect fill_at(drawing, spot) == :material(triangle.material)
      or is_by_a_side(drawing, spot, 1e-6 * size)
  }
}
