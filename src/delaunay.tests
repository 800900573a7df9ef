import random

// On a small grid, many points line up or share a circle.
fn random_points(edit rng: random.Rng, count: Int) -> List<Point> {
  var points = List<Point>()
  for _ in 0..count {
    points.push_unique(Point { x: F64(rng.below(9) + 1), y: F64(rng.below(9)) })
  }

  points
}

fn random_walls(edit rng: random.Rng, points: [Point]) -> List<Edge> {
  var walls = List<Edge>()
  for _ in points {
    wall = Edge(rng.below(points.size), rng.below(points.size))
    line = Line { from: points[wall.low], to: points[wall.high] }
    is_clear = points.count(point => line.distance_to(point) == 0.0) == 2
      and walls.all(
        other => not line.crosses(Line { from: points[other.low], to: points[other.high] }, 0.0)
      )
    if is_clear { walls.push_unique(wall) }
  }

  walls
}

type PointCount = Int where 1 <= it <= 60

test "the triangles fill the frame, keep each wall, and have empty circles" (
  seed: u32,
  count: PointCount,
) {
  var rng = random.new(seed)
  points = random_points(edit rng, count)
  walls = random_walls(edit rng, points)
  plane = Delaunay(points, walls)
  expect plane.triangle_count() == 2 * points.size + 2
  expect walls.all(wall => plane.faces.has(Side(wall.low, wall.high)))
  for side, face in plane.faces {
    expect plane.turn(side, plane.points[face.apex]) > 0.0
    expect plane.faces.has(side.twin()) or min(side.from, side.to) >= points.size
    if not walls.has(side.edge()) {
      expect not plane.has_in_circle(side.twin(), plane.points[face.apex])
    }
  }
}

test "a walk stops at a wall, and a point on it counts as behind" {
  points = [(0.0, 0.0), (2.0, 0.0), (1.0, 1.0), (1.0, -1.0)].map(((x, y)) => Point { x, y })
  plane = Delaunay(points, [Edge(0, 1)])
  expect plane.locate(Side(0, 1), Point { x: 1.0, y: 0.5 }) == :inside(Side(0, 1))
  expect plane.locate(Side(0, 1), Point { x: 1.0, y: each(0.0, -0.5) }) == :behind_wall(Side(0, 1))
}

test "rounding may take a split point out of its sliver, but not through a wall" {
  points = [(0.0, 0.0), (1.0, 0.0), (1.0, 1e-11), (0.5, 1.0)].map(((x, y)) => Point { x, y })
  rounded = Point { x: 1e-6, y: 2e-17 }
  expect Delaunay(points, [Edge(0, 1)]).cavity_across(Side(0, 1), rounded) is not none
  expect Delaunay(points, [Edge(0, 1), Edge(0, 2)]).cavity_across(Side(0, 1), rounded) is none
}
