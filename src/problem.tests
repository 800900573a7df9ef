import ../fixtures/samples { framed }
import ./mesh { NamedEdge }

fn checked(problem: Problem) -> Physics { Physics(problem, Triangulation(problem.mesh)) }

test "each triangle gets its material, and a level from its own part" {
  air = Condition.exchange(coefficient: 2.0, ambient: 20.0)
  physics =
    checked(framed(["a b"], left: :fixed(5.0), right: air, b: Material { conductivity: 7.0 }))
  expect physics.materials.map(material => material.conductivity) == [1.0, 1.0, 7.0, 7.0]
  expect physics.base_levels == [5.0, 5.0, 20.0, 20.0]
}

test "a name that matches nothing is refused" {
  expect checked(framed(["ac"], left: :fixed(0.0))) fails :missing_material("c")

  var problem = framed(["a"], left: :fixed(0.0))
  problem.conditions["lid"] = :fixed(0.0)
  expect checked(problem) fails :unused_condition("lid")
  problem.conditions.swap_remove("top")
  expect checked(problem) fails :missing_condition("top")
}

test "a material has to conduct, and be finite" {
  void = Material { conductivity: each(0.0, -1.0, F64.nan(), F64.infinity()) }
  expect checked(framed(["a"], left: :fixed(0.0), a: void)) fails :invalid_material("a")

  sun = Material { conductivity: 1.0, source: F64.infinity() }
  expect checked(framed(["a"], left: :fixed(0.0), a: sun)) fails :invalid_material("a")
}

test "a condition has to be finite, and can't exchange uphill" {
  top = each(
    Condition.fixed(F64.nan()),
    Condition.inflow(F64.infinity()),
    Condition.exchange(coefficient: -1.0, ambient: 0.0),
    Condition.exchange(coefficient: 1.0, ambient: F64.nan()),
  )

  expect checked(framed(["a"], left: :fixed(0.0), top: top)) fails :invalid_condition("top")
}

test "an edge inside the plate can't insulate" {
  var problem = framed(["a"], left: :fixed(0.0))
  problem.mesh.edges.push(NamedEdge { ends: [0, 2], name: "top" })
  expect checked(problem) fails :insulated_inside("top")
}

test "fixed edges can meet only if their values agree" {
  expect checked(framed(["a"], left: :fixed(1.0), top: :fixed(1.0))) succeeds
  expect checked(framed(["a"], left: :fixed(0.0), top: :fixed(1.0))) fails :conflicting_values(3)
}

test "every part of the plate needs a level" {
  right = each(Condition.insulated, Condition.inflow(1.0), Condition.exchange(0.0, 20.0))
  expect checked(framed(["a a"], left: :fixed(0.0), right: right)) fails :floating_part(4)
}
