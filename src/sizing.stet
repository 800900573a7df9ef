// Bisects a mesh until no triangle has a longer side than its material allows.

import ./geometry { Point }
import ./mesh { Mesh }
import ./problem { Material, Physics, ProblemError }
import ./triangulation { Cell, Triangulation }

// `plate` has the materials' names, for a refusal. Stopping partway would leave a side too long.
pub fn shorten_sides(
  take coarse: Triangulation,
  physics: Physics,
  plate: Mesh,
  max_triangles: Int,
) -> Triangulation fails ProblemError {
  claim if succeeds { all_fit(result, physics) }
  claim if succeeds { result.cells.size <= max(max_triangles, coarse.cells.size) }
  claim if succeeds and problem.agree_on(physics.conditions, coarse.segments) {
    problem.agree_on(physics.conditions, result.segments)
  }

  // Only what's too long is marked, and a mesh with nothing too long is left as it is.
  claim if succeeds {
    any passes: Passes { passes.lead(coarse, result, physics) }
  }

  claim if all_fit(coarse, physics) { succeeds and identical(result, coarse) }

  spec var passes = Passes { meshes: [coarse] }
  if long_cells(coarse, physics).is_empty() { return coarse }

  // A refusal for the budget looks at the coarse mesh again, so this is a copy.
  var current = copy coarse
  loop {
    invariant if problem.agree_on(physics.conditions, coarse.segments) {
      problem.agree_on(physics.conditions, current.segments)
    }

    invariant passes.lead(coarse, current, physics)

    marked = long_cells(current, physics)
    if marked.is_empty() { return current }

    finer = current.refined(marked)
    if finer.cells.size > max_triangles {
      fail :side_over_budget(costliest_material(coarse, physics, plate), max_triangles)
    }

    if finer.is_too_fine() {
      fail :side_too_fine(farthest_over_material(current, physics, plate))
    }

    spec passes = Passes { meshes: passes.meshes + [finer] }
    current = finer
  }
}

// Returns the positions of the cells that have a side that's too long.
pub fn long_cells(current: Triangulation, physics: Physics) -> List<Int> {
  claim every at in result {
    0 <= at < current.cells.size and not fits(current, physics, current.cells[at])
  }

  claim every at, cell in current.cells { result.has(at) or fits(current, physics, cell) }
  claim result.is_empty() == all_fit(current, physics)

  rounding = geometry.rounding(current.points)
  var found = List<Int>()
  for at, cell in current.cells {
    allowed = physics.materials[cell.origin].longest_side else continue
    if not side_lengths(current, cell).all(length => length <= allowed + rounding) {
      found.push(at)
    }
  }

  found
}

// Of the materials that have a side that's too long, returns the one whose area holds the most
// squares of its longest side.
fn costliest_material(coarse: Triangulation, physics: Physics, plate: Mesh) -> Text {
  var sides = Map<Text, F64>(), areas = Map<Text, F64>()
  for at in long_cells(coarse, physics) {
    origin = coarse.cells[at].origin
    sides[plate.triangles[origin].material] =
      physics.materials[origin].longest_side else panic("the cell is too long")
  }

  for cell in coarse.cells {
    areas.get_or_insert(plate.triangles[cell.origin].material, 0.0) += coarse.area(cell)
  }

  // The counts themselves can overflow.
  sides.keys().max_by(name => areas[name].ln() - 2.0 * sides[name].ln())
    else panic("a side is too long")
}

// Returns the material of the cell that's the most times too long.
fn farthest_over_material(current: Triangulation, physics: Physics, plate: Mesh) -> Text {
  worst = long_cells(current, physics).max_by(at => excess(current, physics, current.cells[at]))
    else panic("a side is too long")
  plate.triangles[current.cells[worst].origin].material
}

// Returns how many times too long a cell is, if it's one of those.
fn excess(current: Triangulation, physics: Physics, cell: Cell) -> F64 {
  allowed = physics.materials[cell.origin].longest_side else panic("the cell is too long")
  [a, b, c] = side_lengths(current, cell)
  max(a, max(b, c)) / allowed
}

fn side_lengths(current: Triangulation, cell: Cell) -> [F64; 3] {
  points = current.points
  (apex, left, right) = (points[cell.apex], points[cell.left], points[cell.right])
  [(left - apex).length(), (right - left).length(), (apex - right).length()]
}

// Whether no side of the triangle with these corners is longer than the material allows.
pub spec fn is_allowed(points: [Point], corners: [Int; 3], material: Material) -> Bool {
  longest = material.longest_side else return true
  allowed = longest + geometry.rounding(points)
  points.get(corners[0]) is some(a)
    and points.get(corners[1]) is some(b)
    and points.get(corners[2]) is some(c)
    and (b - a).length() <= allowed
    and (c - b).length() <= allowed
    and (a - c).length() <= allowed
}

spec fn fits(current: Triangulation, physics: Physics, cell: Cell) -> Bool {
  physics.materials.get(cell.origin) is some(material)
    and is_allowed(current.points, [cell.apex, cell.left, cell.right], material)
}

pub spec fn all_fit(current: Triangulation, physics: Physics) -> Bool {
  every cell in current.cells { fits(current, physics, cell) }
}

spec data Passes { meshes: List<Triangulation> }

// Whether each of these meshes comes from marking all that was too long in the one before.
spec fn Passes.lead(self, from: Triangulation, to: Triangulation, physics: Physics) -> Bool {
  @meshes.size >= 1
    and identical(@meshes[0], from)
    and identical(@meshes[@meshes.size - 1], to)
    and every at in 1..@meshes.size {
      identical(@meshes[at], @meshes[at - 1].refined(long_cells(@meshes[at - 1], physics)))
    }
}
