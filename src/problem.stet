// A steady field problem, -div(conductivity * grad(u)) = source, and the check that it has exactly
// one answer.

import graph { UnionFind }

import ./mesh { Mesh, NamedEdge }
import ./triangulation { Segment, Triangulation }

// Materials and conditions are looked up by the names in the mesh. A side of the outline that has
// no name is insulated.
pub data Problem { mesh: Mesh, materials: Map<Text, Material>, conditions: Map<Text, Condition> }

pub data Material {
  conductivity: F64,
  // What the material produces in each unit of area.
  source: F64 = 0.0,
  // Its triangles are bisected before the first solve, until no side is longer than this.
  longest_side: F64? = none,
}

pub type Condition =
  // The field has this value.
  | fixed(F64)
  // This much enters through each unit of length.
  | inflow(F64)
  // `coefficient * (ambient - value)` enters through each unit of length, as in convection.
  | exchange(coefficient: F64, ambient: F64)
  | insulated

// Each text is the name of a material or an edge, and each unnamed number is a point's position.
pub type ProblemError =
  | missing_material(Text)
  | invalid_material(Text)
  | missing_condition(Text)
  | invalid_condition(Text)
  | unused_condition(Text)
  | insulated_inside(Text)
  | conflicting_values(Int)
  | floating_part(Int)
  | side_over_budget(material: Text, max_triangles: Int)
  | side_too_fine(Text)

pub ProblemError is Shown {
  fn text(self) -> Text {
    match self {
      :missing_material(name) => "there's no material named '{name}'"
      :invalid_material(name) => {
        "material '{name}' needs finite values, with its conductivity and any longest side over 0"
      }
      :missing_condition(name) => "edge '{name}' has no condition"
      :invalid_condition(name) => "edge '{name}' needs finite values, and no negative coefficient"
      :unused_condition(name) => "there's a condition for '{name}', but no edge has that name"
      :insulated_inside(name) => "edge '{name}' is inside the plate, where only a gap can insulate"
      :conflicting_values(at) => "two fixed values meet at point {at}, which takes infinite flow"
      :floating_part(at) => "no fixed value or exchange sets the level of the part with point {at}"
      :side_over_budget(name, limit) => {
        "the longest side of material '{name}' can't be met within the budget of {limit} triangles"
      }
      :side_too_fine(name) => {
        "the longest side of material '{name}' needs a mesh that's too fine for its coordinates"
      }
    }
  }
}

// What a checked problem says of each coarse triangle and edge. Their pieces look it up by origin.
pub type Physics {
  pub readonly materials: List<Material>,
  pub readonly conditions: List<Condition>,
  // For each triangle, a fixed or ambient value on its part of the plate.
  pub readonly base_levels: List<F64>,
}

pub fn Physics.new(problem: Problem, coarse: Triangulation) -> Physics fails ProblemError {
  // Each triangle and each edge gets what its name stands for, and that makes physical sense.
  claim if succeeds {
    result.materials.size == problem.mesh.triangles.size
      and every at, material in result.materials {
        problem.materials.get(problem.mesh.triangles[at].material) is some(named)
          and identical(material, named)
          and is_physical(material)
      }
  }

  claim if succeeds {
    result.conditions.size == problem.mesh.edges.size and every at, condition in result.conditions {
      problem.conditions.get(problem.mesh.edges[at].name) is some(named)
        and identical(condition, named)
        and is_meaningful(condition)
    }
  }

  // No condition is ignored, and none contradicts another.
  claim if succeeds {
    (every name, _ in problem.conditions {
      any edge in problem.mesh.edges { edge.name == name }
    }) and fixed_values_agree(problem.mesh.edges, result.conditions)
  }

  materials = problem.mesh.triangles.map(triangle => problem.material_named(triangle.material))
  conditions = problem.mesh.edges.map(edge => problem.condition_named(edge.name))

  // This is most likely an edge that was left out, which would silently be insulated.
  names = Set.of(problem.mesh.edges.map(edge => edge.name))
  for name, _ in problem.conditions {
    if not names.has(name) { fail :unused_condition(name) }
  }

  for at, segment in coarse.segments {
    if conditions[at] is :insulated and coarse.cells_beside(segment.edge).size > 1 {
      fail :insulated_inside(problem.mesh.edges[at].name)
    }
  }

  check_fixed_values(problem.mesh, conditions)
  Physics { materials, base_levels: base_levels(problem.mesh, conditions), conditions }
}

fn Problem.material_named(self, name: Str) -> Material fails ProblemError {
  claim succeeds == (@materials.get(name) is some(named) and is_physical(named))

  material = @materials.get(name) else fail :missing_material(name)
  is_valid = 0.0 < material.conductivity < F64.infinity() and material.source.is_finite()
  if not is_valid { fail :invalid_material(name) }
  if material.longest_side is some(length) and not 0.0 < length < F64.infinity() {
    fail :invalid_material(name)
  }

  material
}

fn Problem.condition_named(self, name: Str) -> Condition fails ProblemError {
  claim succeeds == (@conditions.get(name) is some(named) and is_meaningful(named))

  condition = @conditions.get(name) else fail :missing_condition(name)
  is_valid = match condition {
    :fixed(amount) | :inflow(amount) => amount.is_finite()
    :exchange(coefficient, ambient) => 0.0 <= coefficient < F64.infinity() and ambient.is_finite()
    :insulated => true
  }

  if not is_valid { fail :invalid_condition(name) }
  condition
}

// Returns the value that a condition holds the field at, or draws it toward.
fn Condition.level(self) -> F64? {
  match self {
    :fixed(value) => value
    :exchange(coefficient, ambient) => if coefficient > 0.0 { ambient } else { none }
    :inflow(_) | :insulated => none
  }
}

fn check_fixed_values(plate: Mesh, conditions: [Condition]) fails ProblemError {
  proved require conditions.size == plate.edges.size
  claim succeeds == fixed_values_agree(plate.edges, conditions)

  var values = Map<Int, F64>()
  for at, edge in plate.edges {
    invariant every done in 0..at {
      if conditions[done] is :fixed(value) {
        every end in plate.edges[done].ends { values.get(end) is some(kept) and kept == value }
      }
    }

    invariant every end, kept in values {
      any done in 0..at {
        plate.edges[done].ends.has(end) and conditions[done] is :fixed(value) and kept == value
      }
    }

    :fixed(value) = conditions[at] else continue
    for end in edge.ends {
      if values.get_or_insert(end, value) != value { fail :conflicting_values(end) }
    }
  }
}

fn base_levels(plate: Mesh, conditions: [Condition]) -> List<F64> fails ProblemError {
  var joined = UnionFind()
  for triangle in plate.triangles {
    for corner in triangle.corners { _ = joined.union(triangle.corners[0], corner) }
  }

  part_of = joined.labels(plate.points.size)
  var levels = Map<Int, F64>()
  for at, edge in plate.edges {
    if conditions[at].level() is some(level) { levels[part_of[edge.ends[0]]] = level }
  }

  plate.triangles.map(triangle => {
    corner = triangle.corners[0]
    levels.get(part_of[corner]) else fail ProblemError.floating_part(corner)
  })
}

spec fn is_physical(material: Material) -> Bool {
  material.conductivity.is_finite()
    and material.conductivity > 0.0
    and material.source.is_finite()
    and if material.longest_side is some(length) { length.is_finite() and length > 0.0 }
}

spec fn is_meaningful(condition: Condition) -> Bool {
  match condition {
    :fixed(value) => value.is_finite()
    :inflow(amount) => amount.is_finite()
    :exchange(coefficient, ambient) =>
      coefficient.is_finite() and coefficient >= 0.0 and ambient.is_finite()
    :insulated => true
  }
}

pub spec fn fixed_values_agree(edges: [NamedEdge], conditions: [Condition]) -> Bool {
  every first, edge in edges {
    every second, other in edges {
      if other.ends.has(edge.ends[0]) or other.ends.has(edge.ends[1]) {
        not conflict(conditions, first, second)
      }
    }
  }
}

// The same, for the pieces of those edges.
pub spec fn agree_on(conditions: [Condition], segments: [Segment]) -> Bool {
  every first in segments {
    every second in segments {
      if first.meets(second) { not conflict(conditions, first.origin, second.origin) }
    }
  }
}

// Whether these two coarse edges are held at different values.
spec fn conflict(conditions: [Condition], first: Int, second: Int) -> Bool {
  conditions.get(first) is some(:fixed(value))
    and conditions.get(second) is some(:fixed(other))
    and value != other
}
