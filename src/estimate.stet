// Estimates each triangle's error from what the field fails to balance: the jumps in flow across
// its sides, and its source, which a linear field can't carry away.
//
// It finds the least extra flow that would mend all of that, and counts that flow's energy. The
// true error is never more (Prager and Synge). Weighing each jump by itself would be quicker, but
// would miss how far its flow has to go, along a thin strip or through a poor conductor.
//
// Errors are in the energy norm, whose square is the integral of flux^2 / conductivity.

import math
import vectors { Vec2 }

import ./field { Field, OutOfRange }
import ./mesh { Edge }
import ./network { Coupling, Node }
import ./problem { Physics }
import ./triangulation { Triangulation }

// Below this, squares that matter may have underflowed to 0, and would pass for an exact answer.
const min_energy = F64.smallest_normal() / (F64.epsilon() * F64.epsilon())

// `relative_error` is `error` over the estimated norm of the true field.
pub data Estimate { squared_errors: List<F64>, error: F64, relative_error: F64 }

pub fn Estimate.new(mesh: Triangulation, physics: Physics, solved: Field) -> Estimate
    fails OutOfRange {
  fluxes = solved.fluxes(mesh, physics)
  sides = Sides(mesh)
  factors = network.factor(sides.assemble(mesh, physics)) else fail OutOfRange {}
  levels = factors.solve(sides.jumps(mesh, physics, solved, fluxes))
  squared_errors = sides.energies(mesh, physics, solved, levels)

  var energy = 0.0
  for at, cell in mesh.cells {
    conductivity = physics.materials[cell.origin].conductivity
    per_flux = mesh.area(cell).sqrt() / conductivity.sqrt()  // Their ratio may underflow.
    energy += fluxes[at].scale(per_flux).length_squared()
  }

  squared_error = math.sum(squared_errors)
  whole = energy + squared_error
  has_underflowed = whole < min_energy and not solved.is_at_rest(mesh, physics)
  if has_underflowed or are_too_faint(fluxes) or not whole.is_finite() { fail OutOfRange {} }
  relative_error = if whole == 0.0 { 0.0 } else { (squared_error / whole).sqrt() }
  Estimate { squared_errors, error: squared_error.sqrt(), relative_error }
}

// Whether even the strongest flux has lost some of its bits to underflow, as the jumps would then
// be wrong.
fn are_too_faint(fluxes: [Vec2<F64>]) -> Bool {
  fluxes.all(flux => flux.max_abs_component() < F64.smallest_normal())
    and fluxes.any(flux => flux != Vec2.zero())
}

// Numbers the mesh's sides. A cell's three are in the order of the corners across from them.
data Sides { count: Size, of_cells: List<[Int; 3]>, of_segments: List<Int> }

fn Sides.new(mesh: Triangulation) -> Sides {
  var numbers = Map<Edge, Int>(), of_cells = List.filled(mesh.cells.size, [0; 3])
  for at, cell in mesh.cells {
    for corner, (_, from, to) in cell.turns() {
      of_cells[at][corner] = numbers.get_or_insert(Edge(from, to), numbers.size)
    }
  }

  Sides {
    count: numbers.size,
    of_cells,
    of_segments: mesh.segments.map(segment => numbers[segment.edge]),
  }
}

// Builds the network that carries the extra flow from side to side, until a fixed edge or an
// exchange takes it away.
fn Sides.assemble(self, mesh: Triangulation, physics: Physics) -> List<Node> {
  var nodes = List.filled(@count, Node {}), is_fixed = List.filled(@count, false)
  for at, segment in mesh.segments {
    side = @of_segments[at]
    match physics.conditions[segment.origin] {
      :fixed(_) => is_fixed[side] = true
      :exchange(coefficient, _) => nodes[side].leak = coefficient * mesh.length(segment.edge)
      :inflow(_) | :insulated => {}
    }
  }

  // The sides' middles make a cell of the same shape, with a quarter of the area.
  for at, cell in mesh.cells {
    own = @of_cells[at]
    for corner, turn in cell.turns() {
      conductance = 4.0 * field.coupling_of(mesh, physics, cell, turn).conductance
      (from, to) = (own[(corner + 1) % 3], own[(corner + 2) % 3])
      network.connect(edit nodes, Coupling { from, to, conductance }, is_fixed)
    }
  }

  network.cut_off(edit nodes, is_fixed)
  nodes
}

// Returns how much more flows into each side than out of it, if each cell spreads what it produces
// over its three. A fixed edge takes whatever reaches it.
fn Sides.jumps(
  self,
  mesh: Triangulation,
  physics: Physics,
  solved: Field,
  fluxes: [Vec2<F64>],
) -> List<F64> {
  var jumps = List.filled(@count, 0.0)
  for at, cell in mesh.cells {
    produced = physics.materials[cell.origin].source * mesh.area(cell)
    for corner, (_, from, to) in cell.turns() {
      outflow = fluxes[at].cross(mesh.points[to] - mesh.points[from])
      jumps[@of_cells[at][corner]] += outflow + produced / 3.0
    }
  }

  for at, segment in mesh.segments {
    edit jump = jumps[@of_segments[at]]
    jump = match solved.given_inflows(physics.conditions[segment.origin], segment.edge) {
      some((at_low, at_high)) => jump + mesh.length(segment.edge) * (at_low + at_high) / 2.0
      none => 0.0
    }
  }

  jumps
}

// Returns the energy of the extra flow in each cell, when it raises the sides to these levels.
fn Sides.energies(
  self,
  mesh: Triangulation,
  physics: Physics,
  solved: Field,
  levels: [F64],
) -> List<F64> {
  var energies = List<F64>()
  for at, cell in mesh.cells {
    // Each factor has its root taken first, as their product may not fit a float.
    material = physics.materials[cell.origin]
    (root_area, root_conductivity) = (mesh.area(cell).sqrt(), material.conductivity.sqrt())
    var across = Vec2<F64>.zero(), from_source = 0.0
    for corner, (_, from, to) in cell.turns() {
      along = mesh.points[to] - mesh.points[from]
      rise = levels[@of_cells[at][corner]] - levels[@of_cells[at][0]]
      across += along.scale(1.0 / root_area).scale(root_conductivity * rise)

      // What the cell produces spreads out from its center, as source * offset / 2.
      from_source += (
        material.source * along.length() * (root_area / root_conductivity) / 12.0
      ).powi(2)
    }

    energies.push(across.length_squared() + from_source)
  }

  // An exchange also has to even out what it lets in, as a cell's flux is the same all along it.
  for at, segment in mesh.segments {
    :exchange(coefficient, _) = physics.conditions[segment.origin] else continue
    root_conductance = (coefficient * mesh.length(segment.edge)).sqrt()
    taken = root_conductance * levels[@of_segments[at]]
    uneven = root_conductance * solved.rise(segment.edge.low, segment.edge.high)
    beside = mesh.cells_beside(segment.edge)
    for cell in beside {
      energies[cell] += (taken * taken + uneven * uneven / 12.0) / F64(beside.size)
    }
  }

  energies
}
