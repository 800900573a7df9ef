// Bisects a mesh until no triangle has a longer side than its material allows.

import ./geometry
import ./mesh { Edge, Mesh }
import ./problem { Physics, ProblemError }
import ./triangulation { Cell, Triangulation }

// `plate` has the materials' names, for a refusal. Stopping partway would leave a side too long.
pub fn shorten_sides(
  take coarse: Triangulation,
  physics: Physics,
  plate: Mesh,
  max_triangles: Int,
) -> Triangulation fails ProblemError {
  var current = coarse
  loop {
    marked = long_cells(current, physics)
    worst = marked.max_by(at => excess(current, physics, current.cells[at])) else return current
    material = plate.triangles[current.cells[worst].origin].material

    finer = current.refined(marked)
    if finer.cells.size > max_triangles { fail :side_over_budget(material, max_triangles) }
    if finer.is_too_fine() { fail :side_too_fine(material) }
    current = finer
  }
}

// Returns the positions of the cells that have a side that's too long.
pub fn long_cells(current: Triangulation, physics: Physics) -> List<Int> {
  rounding = geometry.rounding(current.points)
  var found = List<Int>()
  for at, cell in current.cells {
    allowed = physics.materials[cell.origin].longest_side else continue
    if not side_lengths(current, cell).all(length => length <= allowed + rounding) {
      found.push(at)
    }
  }

  found
}

// Returns how many times too long a cell is, if it's one of those.
fn excess(current: Triangulation, physics: Physics, cell: Cell) -> F64 {
  allowed = physics.materials[cell.origin].longest_side else panic("the cell is too long")
  [a, b, c] = side_lengths(current, cell)
  max(a, max(b, c)) / allowed
}

fn side_lengths(current: Triangulation, cell: Cell) -> [F64; 3] {
  [
    current.length(Edge(cell.apex, cell.left)),
    current.length(Edge(cell.left, cell.right)),
    current.length(Edge(cell.right, cell.apex)),
  ]
}
