// Solves a problem on one mesh, by linear finite elements.

import vectors { Vec2 }

import ./mesh { Edge }
import ./network { Coupling, Factors, Node }
import ./problem { Condition, Physics }
import ./triangulation { Cell, Segment, Triangulation }

// Correcting a field stops once rounding leaves no value in doubt by `settled_doubt` of the
// largest. If that's over `max_doubt` after the last correction, the answer is refused.
const max_corrections = 4
const settled_doubt = 1e-10
const max_doubt = 1e-6

// The problem's numbers are too large, too small or too far apart for an F64. Very thin triangles
// cause this too, as their conductances along and across are far apart.
pub data OutOfRange {}

pub OutOfRange is Shown {
  fn text(self) -> Text {
    "the numbers are too extreme, or the triangles too thin, for 64-bit floats"
  }
}

// A value at each vertex, as the sum of two parts. In a very good conductor, the differences that
// carry the flow can be smaller than one float's last bit.
pub type Field { rough: List<F64>, fine: List<F64> }

pub fn Field.values(self) -> List<F64> { List.filled_by(@rough.size, at => @rough[at] + @fine[at]) }

fn Field.below(self, vertex: Int, level: F64) -> F64 { (level - @rough[vertex]) - @fine[vertex] }

pub fn Field.rise(self, from: Int, to: Int) -> F64 {
  (@rough[to] - @rough[from]) + (@fine[to] - @fine[from])
}

pub fn solve(mesh: Triangulation, physics: Physics) -> Field fails OutOfRange {
  claim if succeeds and problem.agree_on(physics.conditions, mesh.segments) {
    every segment in mesh.segments {
      if physics.conditions.get(segment.origin) is some(:fixed(value)) {
        result.is_at(segment.edge.low, value) and result.is_at(segment.edge.high, value)
      }
    }
  }

  // The conductances would lose their last bits to underflow.
  if physics.materials.any(material => material.conductivity < F64.smallest_normal()) {
    fail OutOfRange {}
  }

  size = mesh.points.size
  var field = Field { rough: List.filled(size, 0.0), fine: List.filled(size, 0.0) }

  // Starting from its base level, a part that nothing flows through comes out exactly uniform.
  for cell in mesh.cells {
    for corner in cell.corners() { field.rough[corner] = physics.base_levels[cell.origin] }
  }

  is_fixed = hold_fixed_values(edit field.rough, mesh.segments, physics.conditions)
  spec held = field.rough
  factors = network.factor(assemble(mesh, physics, is_fixed)) else fail OutOfRange {}
  for at, change in factors.solve(field.surpluses(mesh, physics)) {
    invariant field.rough.size == size and every vertex in 0..size {
      if is_fixed[vertex] { identical(field.rough[vertex], held[vertex]) }
    }

    if not is_fixed[at] { field.rough[at] += change }
  }

  field.settle(mesh, physics, factors, is_fixed)
  field
}

// What's still out of balance is what rounding took from the rough values. In a very good conductor
// the correction's own rounding can shift the level, so it's repeated until that's too small to.
fn Field.settle(
  edit self,
  mesh: Triangulation,
  physics: Physics,
  factors: Factors,
  is_fixed: [Bool],
) fails OutOfRange {
  claim identical(@rough, old @rough) and @fine.size == old @fine.size
  claim every vertex in 0..@fine.size {
    if is_fixed.get(vertex) == true { identical(@fine[vertex], (old @fine)[vertex]) }
  }

  for corrections in 1..=max_corrections {
    surpluses = @surpluses(mesh, physics)

    // A small change proves nothing by itself, as large surpluses may have drowned a trickle. So
    // this adds what their last bits would do, if none of those canceled.
    blurs = factors.solve(surpluses.map(surplus => F64.epsilon() * surplus.abs()))
    var doubt = 0.0
    for at, change in factors.solve(surpluses) {
      if is_fixed[at] { continue }
      @fine[at] += change
      doubt = max(doubt, change.abs() + blurs[at].abs())
    }

    values = @values()
    if not values.all(value => value.is_finite()) { break }
    largest = values.map(value => value.abs()).max() else panic("a mesh has points")
    allowed = if corrections < max_corrections { settled_doubt } else { max_doubt }
    if doubt <= allowed * largest { return }
  }

  fail OutOfRange {}
}

pub spec fn Field.is_at(self, vertex: Int, value: F64) -> Bool {
  0 <= vertex < @rough.size
    and @fine.size == @rough.size
    and @rough[vertex] + @fine[vertex] == value
}

// Gives the ends of each fixed segment its value, and returns which vertices those are.
fn hold_fixed_values(
  edit values: [F64],
  segments: [Segment],
  conditions: [Condition],
) -> List<Bool> {
  claim result.size == values.size
  claim if problem.agree_on(conditions, segments) { are_held(segments, conditions, values, result) }

  var is_fixed = List.filled(values.size, false)
  for segment in segments {
    :fixed(value) = conditions[segment.origin] else continue
    for end in segment.edge.ends() { (values[end], is_fixed[end]) = (value, true) }
  }

  is_fixed
}

spec fn are_held(
  segments: [Segment],
  conditions: [Condition],
  values: [F64],
  is_fixed: [Bool],
) -> Bool {
  every segment in segments {
    if conditions.get(segment.origin) is some(:fixed(value)) {
      is_held(segment.edge.low, value, values, is_fixed)
        and is_held(segment.edge.high, value, values, is_fixed)
    }
  }
}

spec fn is_held(vertex: Int, value: F64, values: [F64], is_fixed: [Bool]) -> Bool {
  0 <= vertex < values.size
    and values.size == is_fixed.size
    and is_fixed[vertex]
    and values[vertex] == value
}

// Returns what a cell conducts along the side across from one of its corners. That's one entry of
// the stiffness matrix, negated, and it's negative across from an obtuse angle.
pub fn coupling_of(
  mesh: Triangulation,
  physics: Physics,
  cell: Cell,
  turn: (Int, Int, Int),
) -> Coupling {
  (corner, from, to) = turn
  spread = (mesh.points[from] - mesh.points[corner]).dot(mesh.points[to] - mesh.points[corner])
  conductance = physics.materials[cell.origin].conductivity * (spread / (4.0 * mesh.area(cell)))
  Coupling { from, to, conductance }
}

// Builds the network that turns each vertex's surplus into the change that would balance it.
fn assemble(mesh: Triangulation, physics: Physics, is_fixed: [Bool]) -> List<Node> {
  var nodes = List.filled(mesh.points.size, Node {})
  for cell in mesh.cells {
    for turn in cell.turns() {
      network.connect(edit nodes, coupling_of(mesh, physics, cell, turn), is_fixed)
    }
  }

  for segment in mesh.segments {
    :exchange(coefficient, _) = physics.conditions[segment.origin] else continue
    whole = coefficient * mesh.length(segment.edge)
    [from, to] = segment.edge.ends()
    for end in [from, to] { nodes[end].leak += whole / 2.0 }
    network.connect(edit nodes, Coupling { from, to, conductance: -whole / 6.0 }, is_fixed)
  }

  network.cut_off(edit nodes, is_fixed)
  nodes
}

// Returns how much more flows into each vertex than out of it. In a solved field that's 0, except
// where a fixed edge takes it away.
pub fn Field.surpluses(self, mesh: Triangulation, physics: Physics) -> List<F64> {
  var surpluses = List.filled(mesh.points.size, 0.0)
  for cell in mesh.cells {
    produced = physics.materials[cell.origin].source * mesh.area(cell)
    for corner in cell.corners() { surpluses[corner] += produced / 3.0 }
    for turn in cell.turns() {
      coupling = coupling_of(mesh, physics, cell, turn)
      backflow = coupling.conductance * @rise(coupling.from, coupling.to)
      surpluses[coupling.from] += backflow
      surpluses[coupling.to] -= backflow
    }
  }

  for segment in mesh.segments {
    edge = segment.edge
    (at_low, at_high) = @given_inflows(physics.conditions[segment.origin], edge) else continue
    surpluses[edge.low] += mesh.length(edge) * (2.0 * at_low + at_high) / 6.0
    surpluses[edge.high] += mesh.length(edge) * (at_low + 2.0 * at_high) / 6.0
  }

  surpluses
}

// Returns what a condition lets in at each end of an edge, for each unit of length. A fixed value
// doesn't say.
pub fn Field.given_inflows(self, condition: Condition, edge: Edge) -> (F64, F64)? {
  match condition {
    :fixed(_) => none
    :inflow(amount) => (amount, amount)
    :exchange(coefficient, ambient) => {
      (coefficient * @below(edge.low, ambient), coefficient * @below(edge.high, ambient))
    }
    :insulated => (0.0, 0.0)
  }
}

// Returns the flow in each cell for each unit of width, which is -conductivity * gradient.
pub fn Field.fluxes(self, mesh: Triangulation, physics: Physics) -> List<Vec2<F64>> {
  mesh.cells.map(cell => {
    // The gradient is never worked out alone, as it can underflow where the flux doesn't.
    conductivity = physics.materials[cell.origin].conductivity
    per_area = 0.5 / mesh.area(cell)
    [first, left, right] = cell.from_lowest()
    to_left = (mesh.points[left] - mesh.points[first]).scale(per_area)
    to_right = (mesh.points[right] - mesh.points[first]).scale(per_area)
    contour = to_right.scale(conductivity * @rise(first, left))
      - to_left.scale(conductivity * @rise(first, right))
    contour.perpendicular()
  })
}

// Whether nothing at all is produced, let in or carried.
pub fn Field.is_at_rest(self, mesh: Triangulation, physics: Physics) -> Bool {
  for segment in mesh.segments {
    inflows = @given_inflows(physics.conditions[segment.origin], segment.edge) else continue
    if inflows != (0.0, 0.0) { return false }
  }

  physics.materials.all(material => material.source == 0.0)
    and mesh.cells.all(cell => cell.corners().all(corner => @rise(cell.apex, corner) == 0.0))
}
