// The flow through edges.

import math
import vectors { Vec2 }

import ./field { Field, OutOfRange }
import ./mesh { Edge }
import ./problem { Physics }
import ./triangulation { Triangulation }

// The part of the whole flow that may go missing before the answer is refused.
const max_imbalance = 1e-6

// Totals over the one or two cells beside an edge. `inflow` is what their fluxes carry away from
// each unit of its length, so between two cells it's the jump in flow.
data Crossing { inflow: F64 = 0.0, conductivity: F64 = 0.0 }

fn Crossing.at(edge: Edge, mesh: Triangulation, physics: Physics, fluxes: [Vec2<F64>]) -> Crossing {
  var crossing = Crossing {}
  for at in mesh.cells_beside(edge) {
    cell = mesh.cells[at]
    crossing.inflow += fluxes[at].dot(mesh.inward(cell, edge))
    crossing.conductivity += physics.materials[cell.origin].conductivity
  }

  crossing
}

// Returns the flow into the plate through each of the mesh's segments.
pub fn inflows(mesh: Triangulation, physics: Physics, solved: Field) -> List<F64> fails OutOfRange {
  // Flows that don't balance the sources are never returned.
  claim if succeeds {
    result.size == mesh.segments.size and is_balanced(result + production(mesh, physics))
  }

  var flows = fixed_inflows(mesh, physics, solved)
  for at, segment in mesh.segments {
    (at_low, at_high) =
      solved.given_inflows(physics.conditions[segment.origin], segment.edge) else continue
    flows[at] = mesh.length(segment.edge) * (at_low + at_high) / 2.0
  }

  if not is_balanced(flows + production(mesh, physics)) { fail OutOfRange {} }
  flows
}

fn production(mesh: Triangulation, physics: Physics) -> List<F64> {
  mesh.cells.map(cell => physics.materials[cell.origin].source * mesh.area(cell))
}

fn is_balanced(gains: [F64]) -> Bool {
  whole = math.sum_of(gains, gain => gain.abs())
  whole.is_finite() and math.sum(gains).abs() <= max_imbalance * whole
}

// The fixed segments at a vertex take away exactly its surplus, which is far more accurate than the
// flux beside them. To divide it, each gets what that flux shows, and a share of the rest by its
// length and conductivity. The other segments are left at 0.
fn fixed_inflows(mesh: Triangulation, physics: Physics, solved: Field) -> List<F64>
    fails OutOfRange {
  fluxes = solved.fluxes(mesh, physics)
  var flows = List.filled(mesh.segments.size, 0.0), weights = Map<Int, F64>()
  var surpluses = solved.surpluses(mesh, physics), weight_at = List.filled(mesh.points.size, 0.0)
  for at, segment in mesh.segments {
    if physics.conditions[segment.origin] is not :fixed(_) { continue }
    crossing = Crossing.at(segment.edge, mesh, physics, fluxes)
    flows[at] = crossing.inflow * mesh.length(segment.edge)
    weights[at] = crossing.conductivity * mesh.length(segment.edge)
    for end in segment.edge.ends() {
      surpluses[end] += flows[at] / 2.0
      weight_at[end] += weights[at]
    }
  }

  for at, weight in weights {
    for end in mesh.segments[at].edge.ends() {
      // Shares of a total that has underflowed would be wrong, and yet add up.
      if not F64.smallest_normal() <= weight_at[end] < F64.infinity() { fail OutOfRange {} }
      flows[at] -= surpluses[end] * (weight / weight_at[end])
    }
  }

  flows
}
