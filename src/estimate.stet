// Estimates each triangle's error from what the field fails to balance: the jumps in flow across
// its sides, and its source, which a linear field can't carry away.
//
// Errors are in the energy norm, whose square is the integral of flux^2 / conductivity.

import math
import vectors { Vec2 }

import ./field { Field, OutOfRange }
import ./flows { Crossing }
import ./mesh { Edge }
import ./problem { Condition, Physics }
import ./triangulation { Triangulation }

// Theory gives the estimate only up to a constant. These bring it a little above the true error on
// well-shaped triangles.
const jump_weight = 1.0 / 4.0
const source_weight = 1.0 / 24.0

// Below this, squares that matter may have underflowed to 0, and would pass for an exact answer.
const min_energy = F64.smallest_normal() / (F64.epsilon() * F64.epsilon())

// `relative_error` is `error` over the estimated norm of the true field.
pub data Estimate { squared_errors: List<F64>, error: F64, relative_error: F64 }

pub fn Estimate.new(mesh: Triangulation, physics: Physics, solved: Field) -> Estimate
    fails OutOfRange {
  fluxes = solved.fluxes(mesh, physics)
  conditions = Map.of(mesh.segments, segment => (segment.edge, physics.conditions[segment.origin]))
  var squared_errors = List<F64>(), energy = 0.0
  for at, cell in mesh.cells {
    var from_jumps = 0.0, longest = 0.0
    for (_, from, to) in cell.turns() {
      side = Edge(from, to)
      length = mesh.length(side)
      crossing = Crossing.at(side, mesh, physics, fluxes)
      from_jumps += jump_error(solved, side, length, crossing, conditions.get(side) else :insulated)
      longest = max(longest, length)
    }

    material = physics.materials[cell.origin]
    per_flux = mesh.area(cell).sqrt() / material.conductivity.sqrt()  // Their ratio may underflow.
    squared_errors.push(from_jumps + source_weight * (material.source * longest * per_flux).powi(2))
    energy += fluxes[at].scale(per_flux).length_squared()
  }

  squared_error = math.sum(squared_errors)
  whole = energy + squared_error
  has_underflowed = whole < min_energy and not solved.is_at_rest(mesh, physics)
  if has_underflowed or are_too_faint(fluxes) or not whole.is_finite() { fail OutOfRange {} }
  relative_error = if whole == 0.0 { 0.0 } else { (squared_error / whole).sqrt() }
  Estimate { squared_errors, error: squared_error.sqrt(), relative_error }
}

// Whether even the strongest flux has lost some of its bits to underflow, as the jumps would then
// be wrong.
fn are_too_faint(fluxes: [Vec2<F64>]) -> Bool {
  fluxes.all(flux => flux.max_abs_component() < F64.smallest_normal())
    and fluxes.any(flux => flux != Vec2.zero())
}

// Returns one cell's part of the squared error at an edge, where the flow that the cells carry away
// differs from what the condition lets in.
fn jump_error(
  solved: Field,
  edge: Edge,
  length: F64,
  crossing: Crossing,
  condition: Condition,
) -> F64 fails OutOfRange {
  (at_low, at_high) = solved.given_inflows(condition, edge) else return 0.0

  // An exchange takes up unbalanced flow as the cells do, and a strong one acts as a fixed value.
  exchange = if condition is :exchange(coefficient, _) { coefficient * length } else { 0.0 }
  conductance = crossing.conductivity + exchange
  if not conductance.is_finite() { fail OutOfRange {} }  // It would hide any jump.

  per_flux = length / conductance.sqrt()
  (first, second) = ((at_low - crossing.inflow) * per_flux, (at_high - crossing.inflow) * per_flux)
  mean_square = (first * first + first * second + second * second) / 3.0
  jump_weight * mean_square / F64(crossing.cell_count)
}
