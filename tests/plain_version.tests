// Works out what a solution should hold from its own mesh and values, the slow and obvious way. It
// shares no code with the package, so keep it that way.

import math
import trifem { Condition, Material, NamedEdge, Options, Point, Problem, Solution }

import ../fixtures/measures { area }
import ../fixtures/samples { RoundCount, random_problem }

// A solution's triangle, with all that's known about it.
data Element { corners: [Int; 3], places: List<Point>, material: Material }

fn elements_of(problem: Problem, solution: Solution) -> List<Element> {
  solution.mesh.triangles.map(triangle => Element {
    corners: triangle.corners,
    places: triangle.corners.map(corner => solution.mesh.points[corner]),
    material: problem.materials[triangle.material],
  })
}

fn Element.area(self) -> F64 { area(@places[0], @places[1], @places[2]) }

// The side across from a corner.
fn Element.side(self, at: Int) -> [Int; 2] { [@corners[(at + 1) % 3], @corners[(at + 2) % 3]] }

fn Element.side_length(self, at: Int) -> F64 {
  (@places[(at + 1) % 3] - @places[(at + 2) % 3]).length()
}

// The shortest way to a corner from the line of the side across from it.
fn Element.height(self, at: Int) -> Point {
  from = @places[(at + 1) % 3]
  (along, up) = (@places[(at + 2) % 3] - from, @places[at] - from)
  up - along.scale(up.dot(along) / along.length_squared())
}

// The gradient of the field that's 1 at this corner and 0 at the others.
fn Element.slope(self, at: Int) -> Point { @height(at).scale(1.0 / @height(at).length_squared()) }

fn Element.flux(self, values: [F64]) -> Point {
  var gradient = Point.zero()
  for at, corner in @corners { gradient += @slope(at).scale(values[corner]) }
  gradient.scale(-@material.conductivity)
}

// Totals over the triangles that have a side. `carried` is the flow away from each unit of it.
data Sides { carried: F64 = 0.0, conductivity: F64 = 0.0 }

fn sides_of(elements: [Element], fluxes: [Point], ends: [Int; 2]) -> Sides {
  var sides = Sides {}
  for index, element in elements {
    at = [0, 1, 2].first_where(at => element.side(at).all(end => ends.has(end))) else continue
    sides.carried += fluxes[index].dot(element.height(at)) / element.height(at).length()
    sides.conductivity += element.material.conductivity
  }

  sides
}

fn condition_on(problem: Problem, solution: Solution, ends: [Int; 2]) -> Condition {
  edge = solution.mesh.edges.first_where(edge => edge.ends.all(end => ends.has(end)))
    else return :insulated
  problem.conditions[edge.name]
}

// Simpson's rule, which is exact for all that's averaged here. `f` gets the fraction of the way
// along an edge, and what the edge's condition lets in there.
fn mean_along(ends: [Int; 2], condition: Condition, values: [F64], f: fn(F64, F64) -> F64) -> F64 {
  math.sum_of([(0.0, 1.0), (0.5, 4.0), (1.0, 1.0)], ((fraction, weight)) => {
    value = (1.0 - fraction) * values[ends[0]] + fraction * values[ends[1]]
    inflow = match condition {
      :inflow(amount) => amount
      :exchange(coefficient, ambient) => coefficient * (ambient - value)
      :fixed(_) | :insulated => 0.0
    }

    weight / 6.0 * f(fraction, inflow)
  })
}

// Gaussian elimination, for a positive definite matrix. Each row ends with its right-hand side.
fn eliminated(take rows: List<List<F64>>) -> List<F64> {
  size = rows.size
  for pivot in 0..size {
    for row in 0..size {
      if row == pivot or rows[row][pivot] == 0.0 { continue }
      factor = rows[row][pivot] / rows[pivot][pivot]
      for column in pivot..=size { rows[row][column] -= factor * rows[pivot][column] }
    }
  }

  List.filled_by(size, at => rows[at][size] / rows[at][at])
}

fn Element.side_key(self, at: Int) -> List<Int> { @side(at).sorted() }

// Solves the problem afresh, for a value at the middle of each side (Crouzeix and Raviart).
fn values_at_sides(problem: Problem, solution: Solution) -> Map<List<Int>, F64> {
  elements = elements_of(problem, solution)
  var numbers = Map<List<Int>, Int>()
  for element in elements {
    for at in 0..3 {
      _ = numbers.get_or_insert(element.side_key(at), numbers.size)
    }
  }

  size = numbers.size
  var rows = List.filled(size, List.filled(size + 1, 0.0))
  for element in elements {
    for at in 0..3 {
      edit row = rows[numbers[element.side_key(at)]]
      row[size] += element.material.source * element.area() / 3.0
      for other in 0..3 {
        row[numbers[element.side_key(other)]] += 4.0 * element.material.conductivity
          * element.area() * element.slope(at).dot(element.slope(other))
      }
    }
  }

  for edge in solution.mesh.edges {
    (own, length) = (numbers[edge.ends.sorted()], length_of(solution, edge))
    match problem.conditions[edge.name] {
      :fixed(value) =>
        rows[own] = List.filled_by(size, at => if at == own { 1.0 } else { 0.0 }) + [value]
      :inflow(amount) => rows[own][size] += amount * length
      :exchange(coefficient, ambient) => {
        rows[own][own] += coefficient * length
        rows[own][size] += coefficient * length * ambient
      }
      :insulated => {}
    }
  }

  values = eliminated(rows)
  Map.of_pairs(numbers.map((side, number) => (side, values[number])))
}

// That second field's flow has no jumps at all. So this never looks at a jump, and takes the error
// as the energy of the difference between the two.
fn plain_squared_errors(problem: Problem, solution: Solution) -> List<F64> {
  (elements, second) = (elements_of(problem, solution), values_at_sides(problem, solution))
  List.filled_by(elements.size, index => {
    element = elements[index]
    Material { conductivity, source, .. } = element.material
    var flux = Point.zero(), center = Point.zero(), error = 0.0
    for at in 0..3 {
      flux += element.slope(at).scale(2.0 * conductivity * second[element.side_key(at)])
      center += element.places[at].scale(1.0 / 3.0)
    }

    for at in 0..3 {
      middle = (element.places[(at + 1) % 3] + element.places[(at + 2) % 3]).scale(0.5)
      difference = flux + (middle - center).scale(source / 2.0) - solution.fluxes[index]
      error += difference.length_squared() * element.area() / 3.0 / conductivity

      condition = condition_on(problem, solution, element.side(at))
      :exchange(coefficient, ambient) = condition else continue
      let_in = coefficient * (ambient - second[element.side_key(at)])
      squared = mean_along(
        element.side(at),
        condition,
        solution.values,
        (_, inflow) => (inflow - let_in).powi(2),
      )
      sharing = elements.count(other => element.side(at).all(end => other.corners.has(end)))
      error += squared * element.side_length(at) / coefficient / F64(sharing)
    }

    error
  })
}

fn length_of(solution: Solution, edge: NamedEdge) -> F64 {
  (solution.mesh.points[edge.ends[0]] - solution.mesh.points[edge.ends[1]]).length()
}

// What the sources, the fluxes and the edges that aren't fixed bring to a point.
fn gains_at(problem: Problem, solution: Solution, point: Int) -> List<F64> {
  var gains = List<F64>()
  for index, element in elements_of(problem, solution) {
    at = element.corners.find(point) else continue
    gains.push(element.material.source * element.area() / 3.0)
    gains.push(solution.fluxes[index].dot(element.slope(at)) * element.area())
  }

  for edge in solution.mesh.edges {
    at = edge.ends.find(point) else continue
    mean = mean_along(
      edge.ends,
      problem.conditions[edge.name],
      solution.values,
      (fraction, inflow) => {
        inflow * if at == 1 { fraction } else { 1.0 - fraction }
      },
    )

    gains.push(mean * length_of(solution, edge))
  }

  gains
}

fn fixed_edges_at(problem: Problem, solution: Solution, point: Int) -> List<NamedEdge> {
  solution.mesh.edges.filter(
    edge => edge.ends.has(point) and problem.conditions[edge.name] is :fixed(_)
  )
}

// At each of its ends, a fixed edge gets half of the flow that's seen beside it, and a part of what
// all those halves fail to explain.
fn plain_inflow(problem: Problem, solution: Solution, edge: NamedEdge) -> F64 {
  condition = problem.conditions[edge.name]
  if condition is not :fixed(_) {
    mean = mean_along(edge.ends, condition, solution.values, (_, inflow) => inflow)
    return mean * length_of(solution, edge)
  }

  math.sum_of(edge.ends, end => {
    meeting =
      fixed_edges_at(problem, solution, end).map(other => whole_side(problem, solution, other))
    own = whole_side(problem, solution, edge)
    unexplained = -math.sum(gains_at(problem, solution, end))
      - math.sum_of(meeting, other => other.carried / 2.0)
    own.carried / 2.0
      + unexplained * own.conductivity / math.sum_of(meeting, other => other.conductivity)
  })
}

// The same totals, over an edge's whole length.
fn whole_side(problem: Problem, solution: Solution, edge: NamedEdge) -> Sides {
  sides = sides_of(elements_of(problem, solution), solution.fluxes, edge.ends)
  length = length_of(solution, edge)
  Sides { ..sides, carried: sides.carried * length, conductivity: sides.conductivity * length }
}

fn solved(problem: Problem, rounds: RoundCount) -> Solution {
  trifem.solve(problem, Options { tolerance: 0.0, max_rounds: rounds })
}

test "each flux runs down the slope of the field" (seed: u32, rounds: RoundCount) {
  problem = random_problem(seed)
  solution = solved(problem, rounds)
  for at, element in elements_of(problem, solution) {
    // The values that a caller sees are rounded, which this has to allow for.
    largest = math.sum_of(element.corners, corner => solution.values[corner].abs())
    rounding = 1e-13 * largest * element.material.conductivity
    expect (solution.fluxes[at] - element.flux(solution.values)).length() <= rounding
  }
}

test "the estimate agrees with its formula in each triangle" (seed: u32, rounds: RoundCount) {
  var problem = random_problem(seed)
  if each(false, true) { problem.conditions["wire"] = problem.conditions["top"] }
  solution = solved(problem, rounds)
  squared_errors = plain_squared_errors(problem, solution)
  for at, expected in squared_errors {
    expect solution.squared_errors[at].is_near(expected, 1e-7 * expected)
  }

  var energy = 0.0
  for at, element in elements_of(problem, solution) {
    energy += solution.fluxes[at].length_squared() * element.area() / element.material.conductivity
  }

  (last, squared_error) = (solution.history[rounds - 1], math.sum(squared_errors))
  expect (last.error / squared_error.sqrt()).is_near(1.0, 1e-7)
  expect last.relative_error.is_near((squared_error / (energy + squared_error)).sqrt(), 1e-7)
}

// These are the finite element equations, which have only one solution.
test "what reaches a point that isn't fixed leaves it again" (seed: u32, rounds: RoundCount) {
  problem = random_problem(seed)
  solution = solved(problem, rounds)
  for point in 0..solution.mesh.points.size {
    if not fixed_edges_at(problem, solution, point).is_empty() { continue }
    gains = gains_at(problem, solution, point)
    expect math.sum(gains).abs() <= 1e-7 * math.sum_of(gains, gain => gain.abs())
  }
}

test "each name gets the flow through its own edges" (seed: u32, rounds: RoundCount) {
  problem = random_problem(seed)
  solution = solved(problem, rounds)
  whole = math.sum_of(solution.inflows.values(), flow => flow.abs())
  expect solution.inflows.keys().sorted() == problem.conditions.keys().sorted()
  for name, flow in solution.inflows {
    edges = solution.mesh.edges.filter(edge => edge.name == name)
    expect flow.is_near(
      math.sum_of(edges, edge => plain_inflow(problem, solution, edge)),
      1e-7 * whole,
    )
  }
}

test "the flows that a caller gets balance the sources" (seed: u32, rounds: RoundCount) {
  problem = random_problem(seed)
  solution = solved(problem, rounds)
  produced = elements_of(problem, solution).map(element => element.material.source * element.area())
  gains = solution.inflows.values() + produced
  expect math.sum(gains).abs() <= 1e-12 * math.sum_of(gains, gain => gain.abs())
}
