// A problem in other units is the same problem. Powers of two scale floats exactly, so any
// difference that's left comes from an overflow or an underflow, which has to be refused.

import trifem { Condition, Material, NamedEdge, Options, OutOfRange, Problem }

import ../fixtures/samples { elbow, plain, posed, random_problem }

// How many times each of these is doubled.
data Units { length: Int, conductivity: Int, value: Int }

fn Units.flow(self) -> Int { @conductivity + @value }
fn Units.flux(self) -> Int { @flow() - @length }

fn converted(original: Problem, units: Units) -> Problem {
  var problem = original
  for edit point in problem.mesh.points { point = point.scale(1.0.ldexp(units.length)) }
  for name, material in original.materials {
    problem.materials[name].conductivity = material.conductivity.ldexp(units.conductivity)
    problem.materials[name].source = material.source.ldexp(units.flux() - units.length)
    problem.materials[name].longest_side =
      material.longest_side.map(length => length.ldexp(units.length))
  }

  for name, condition in original.conditions {
    problem.conditions[name] = match condition {
      :fixed(value) => :fixed(value.ldexp(units.value))
      :inflow(amount) => :inflow(amount.ldexp(units.flux()))
      :exchange(coefficient, ambient) => {
        :exchange(coefficient.ldexp(units.conductivity - units.length), ambient.ldexp(units.value))
      }
      :insulated => :insulated
    }
  }

  problem
}

// Returns false if the problem is refused, or can't be written exactly in those units. A different
// answer fails the test.
fn is_answered_alike(original: Problem, units: Units) -> Bool {
  problem = converted(original, units)
  back = Units { length: -units.length, conductivity: -units.conductivity, value: -units.value }
  if converted(problem, back) != original { return false }

  options = Options { max_rounds: 1 }
  found = trifem.solve(problem, options) catch OutOfRange(_) { return false }
  expected = trifem.solve(original, options)
  expect found.history[0].relative_error.is_near(expected.history[0].relative_error, 1e-9)
  for at, value in expected.values {
    expect found.values[at].ldexp(-units.value).is_near(value, 1e-9)
  }

  for at, flux in expected.fluxes {
    expect found.fluxes[at].x.ldexp(-units.flux()).is_near(flux.x, 1e-9)
    expect found.fluxes[at].y.ldexp(-units.flux()).is_near(flux.y, 1e-9)
  }

  for name, flow in expected.inflows {
    expect found.inflows[name].ldexp(-units.flow()).is_near(flow, 1e-9)
  }

  true
}

test "units from far beyond everyday ones give the same answer" {
  units = Units { length: each(-120, 120), conductivity: each(-200, 200), value: each(-200, 200) }
  expect is_answered_alike(each(elbow(), random_problem(1)), units)
}

// Powers of two scale floats exactly, so even the ties fall the same way.
test "other units give the same refinement" {
  options = Options { tolerance: 0.0, max_triangles: 6000 }
  var rescaled = elbow()
  rescaled.materials["a"].conductivity = 1.0 / 65_536.0
  rescaled.conditions["top"] = :fixed(1024.0)
  for edit point in rescaled.mesh.points { point = point.scale(1.0 / 4096.0) }

  (first, second) = (trifem.solve(elbow(), options), trifem.solve(rescaled, options))
  expect first.mesh.triangles == second.mesh.triangles
  expect first.history.last()?.relative_error == second.history.last()?.relative_error
  expect first.inflows["top"] == 64.0 * second.inflows["top"]
}

test "longest sides give the same mesh in any units" {
  var original = elbow()
  original.materials["a"].longest_side = each(0.5, 0.5 - 1e-13)
  units = Units { length: each(-490, -120, 120, 490), conductivity: 0, value: 0 }
  expect is_answered_alike(original, units)
}

test "a sweep of all units gives the same answer, or a refusal" {
  original = each(elbow(), random_problem(1))
  for length in -480..=480 by 80 {
    for conductivity in -1060..=1020 by 80 {
      for value in -1000..=1000 by 100 {
        _ = is_answered_alike(original, Units { length, conductivity, value })
      }
    }
  }
}

type LengthDoublings = Int where -490 <= it <= 490
type Doublings = Int where -1074 <= it <= 1023

test "random units give the same answer, or a refusal" (
  length: LengthDoublings,
  conductivity: Doublings,
  value: Doublings,
) {
  for original in [elbow(), random_problem(1)] {
    _ = is_answered_alike(original, Units { length, conductivity, value })
  }
}

test "a tiny plate that conducts very well has its energy counted" {
  units = Units { length: -480, conductivity: 200, value: -200 }
  expect is_answered_alike(random_problem(1), units)
}

test "a slope that's too small for a float still carries its flux" {
  units = Units { length: 400, conductivity: 600, value: -700 }
  expect is_answered_alike(random_problem(1), units)
}

test "fluxes that are too faint to tell their jumps are refused" {
  faint = converted(elbow(), Units { length: 480, conductivity: -590, value: 0 })
  expect trifem.solve(faint, Options { max_rounds: 4 }) fails OutOfRange {}
}

test "conductivities whose sum overflows don't hide the jump between them" {
  perfect = converted(elbow(), Units { length: 0, conductivity: 1023, value: 0 })
  expect trifem.solve(perfect, Options { max_rounds: 1 }) fails OutOfRange {}
}

test "a conductivity that has only a few bits left is refused" {
  faint = converted(elbow(), Units { length: 0, conductivity: -1064, value: 74 })
  expect trifem.solve(faint, Options { max_rounds: 1 }) fails OutOfRange {}
}

// A heated triangle, whose three fixed edges have to divide the flow at each corner.
fn cold_corners() -> Problem {
  var plate = plain([(0.0, 0.0), (4.1, 0.0), (0.0, 3.3)], [[0, 1, 2]])
  plate.edges = [[0, 1], [1, 2], [2, 0]].map(ends => NamedEdge { ends, name: "from {ends[0]}" })
  cold = plate.edges.map(edge => (edge.name, Condition.fixed(0.0)))
  posed(plate, cold, Material { conductivity: 1.0, source: 1.0 })
}

test "fixed edges that meet divide their flow alike on a tiny plate that conducts poorly" {
  _ = is_answered_alike(cold_corners(), Units { length: -470, conductivity: -603, value: 0 })
}

// A product goes wrong silently only in a narrow band at either end of the floats, which a sweep
// would miss. So this aims conductivity times each power of the other two units at those bands.
test "units that bring any product to the end of the floats give the same answer, or a refusal" {
  original = each(cold_corners(), random_problem(each(1..5)))
  (length, value) = (each(-470, -150, 150, 470), each(-300, 0, 300))
  for length_power in -2..=2 {
    for value_power in 0..=2 {
      for product in [-1072, -1060, -1050, 1021, 1022, 1023] {
        conductivity = product - length_power * length - value_power * value
        _ = is_answered_alike(original, Units { length, conductivity, value })
      }
    }
  }
}
