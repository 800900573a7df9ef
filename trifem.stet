// Solves steady field problems, such as heat, current and seepage, on a plate of any shape. It
// starts from a coarse triangle mesh, which it can make from a drawing, and bisects the triangles
// that carry the most error until a tolerance or a budget is reached.

pub module

import math
import vectors { Vec2 }

import ./src/drawing as drawings
import ./src/estimate { Estimate }
import ./src/field { Field }
import ./src/flows
import ./src/geometry
import ./src/marking
import ./src/mesh as meshes
import ./src/meshing
import ./src/problem as problems
import ./src/sizing
import ./src/triangulation { Triangulation }

part src/runs

pub type Point = geometry.Point
pub type Mesh = meshes.Mesh
pub type Triangle = meshes.Triangle
pub type NamedEdge = meshes.NamedEdge
pub type Material = problems.Material
pub type Condition = problems.Condition
pub type Problem = problems.Problem

pub type Drawing = drawings.Drawing
pub type Shape = drawings.Shape
pub type Fill = drawings.Fill
pub type NamedLine = drawings.NamedLine

pub type DrawingError = drawings.DrawingError
pub type MeshError = meshes.MeshError
pub type ProblemError = problems.ProblemError
pub type OutOfRange = field.OutOfRange

pub type Tolerance = F64 where it >= 0.0
pub type Share = marking.Share
pub type Budget = Int where it >= 1

pub data Options {
  // Refining stops once a round's `relative_error` is no more than this.
  tolerance: Tolerance = 0.01,
  // Each round marks the fewest triangles that hold this much of the squared error.
  share: Share = 0.5,
  max_triangles: Budget = 200_000,
  // The first solve counts as a round. Bisecting down to the longest sides before it doesn't.
  max_rounds: Budget? = none,
}

// One solve, on one mesh.
pub data Round {
  triangle_count: Int,
  // The estimated error in the energy norm, which is the root of the integral of flux^2 /
  // conductivity.
  error: F64,
  // That error as a fraction of the field's own norm, from 0 to 1.
  relative_error: F64,
  // How many triangles were marked to make the next mesh. It's 0 in the last round.
  marked_count: Int = 0,
}

pub type Stop =
  | tolerance_met
  | round_budget
  // The next mesh would have had more than `max_triangles`.
  | triangle_budget
  // The next mesh would have had a triangle, or a gap in a slit, too small for its coordinates to
  // resolve, or rounding would have made a hairline of a gap that was just wide enough, or a side
  // longer than its material allows.
  | precision_limit

// The last round's mesh and field. It may not meet the tolerance, so look at `stop`.
pub data Solution {
  mesh: Mesh,
  // The field at each of the mesh's points.
  values: List<F64>,
  // The flow in each of its triangles, for each unit of width.
  fluxes: List<Vec2<F64>>,
  // Each triangle's part of the squared error.
  squared_errors: List<F64>,
  // The flow into the plate through all the edges of each name. A flow out is negative.
  inflows: Map<Text, F64>,
  history: List<Round>,
  stop: Stop,
}

// Returns the field at any point of the plate, or none outside it. Each call searches the whole
// mesh, so to draw the field, go through the triangles instead.
pub fn Solution.value_at(self, point: Point) -> F64? {
  resolution = geometry.resolution(@mesh.points)
  for triangle in @mesh.triangles {
    [a, b, c] = triangle.corners
    corners = [@mesh.points[a], @mesh.points[b], @mesh.points[c]]
    weights = geometry.corner_weights(corners, point, resolution) else continue
    return math.dot(weights, [@values[a], @values[b], @values[c]])
  }

  none
}

// Cuts what shows of the drawing into well-shaped triangles, and makes its lines the named edges.
pub fn make_mesh(drawing: Drawing, max_triangles: Budget = 200_000) -> Mesh fails DrawingError {
  claim if succeeds { result.triangles.size <= max_triangles }

  // `solve` finds no fault in it.
  claim if succeeds { meshes.check(result) returns _ }

  meshing.mesh_of(drawing, max_triangles)
}

// Solves the problem on its own mesh, once that's bisected down to its materials' longest sides,
// and then on finer ones until `options` says to stop.
pub fn solve(problem: Problem, options: Options = Options {}) -> Solution
    fails MeshError | ProblemError | OutOfRange {
  // Refining stays within both budgets.
  claim if succeeds {
    result.mesh.triangles.size <= max(options.max_triangles, problem.mesh.triangles.size)
      and if options.max_rounds is some(limit) { result.history.size <= limit }
  }

  // It says that the tolerance was met exactly when the last round's estimate meets it.
  claim if succeeds {
    result.history.last() is some(last)
      and last.triangle_count == result.mesh.triangles.size
      and (result.stop == :tolerance_met) == (last.relative_error <= options.tolerance)
  }

  // The field has its given value at both ends of each fixed edge.
  claim if succeeds {
    every edge in result.mesh.edges {
      if problem.conditions.get(edge.name) is some(:fixed(value)) {
        result.values.get(edge.ends[0]) == value and result.values.get(edge.ends[1]) == value
      }
    }
  }

  // No triangle has a side that's longer than its material allows.
  claim if succeeds {
    every triangle in result.mesh.triangles {
      problem.materials.get(triangle.material) is some(material)
        and sizing.is_allowed(result.mesh.points, triangle.corners, material)
    }
  }

  // Each round refines by its own errors, and all that's returned comes from the last one.
  claim if succeeds {
    any stages: List<Triangulation> { is_run(problem, options, stages, result) }
  }

  coarse = Triangulation(problem.mesh)
  physics = problems.Physics(problem, coarse)
  var mesh = sizing.shorten_sides(coarse, physics, problem.mesh, options.max_triangles)
  var history = List<Round>()
  spec first = mesh
  spec var earlier = List<Triangulation>()
  loop {
    invariant identical((earlier + [mesh])[0], first)
    invariant problems.agree_on(physics.conditions, mesh.segments)
    invariant sizing.all_fit(mesh, physics)
    invariant are_rounds(physics, options, earlier + [mesh], history)

    solved = field.solve(mesh, physics)
    errors = Estimate(mesh, physics, solved)
    round = Round {
      triangle_count: mesh.cells.size,
      error: errors.error,
      relative_error: errors.relative_error,
    }

    match next_step(mesh, physics, errors, history.size + 1, options) {
      :refine(finer, marked_count) => {
        history.push(Round { ..round, marked_count })
        spec earlier += [mesh]
        mesh = finer
      }
      :stop(stop) => {
        solution = Solution {
          mesh: mesh.to_mesh(problem.mesh),
          values: solved.values(),
          fluxes: solved.fluxes(mesh, physics),
          squared_errors: errors.squared_errors,
          inflows: total_by_name(flows.inflows(mesh, physics, solved), mesh, problem.mesh),
          history: history + [round],
          stop,
        }

        prove is_run(problem, options, earlier + [mesh], solution)
        return solution
      }
    }
  }
}

type Step = refine(finer: Triangulation, marked_count: Int) | stop(Stop)

fn next_step(
  mesh: Triangulation,
  physics: problems.Physics,
  errors: Estimate,
  rounds_done: Int,
  options: Options,
) -> Step {
  claim (result is :stop(:tolerance_met)) == (errors.relative_error <= options.tolerance)
  claim if result is :refine(finer, _) {
    finer.cells.size <= options.max_triangles
      and sizing.all_fit(finer, physics)
      and if options.max_rounds is some(limit) { rounds_done < limit }
  }

  // The next mesh is this one, refined by the marks of these errors and no others.
  claim if result is :refine(finer, marked_count) {
    marks = marking.mark(errors.squared_errors, options.share)
    identical(finer, mesh.refined(marks)) and marked_count == marks.size and not finer.is_too_fine()
  }

  // It gives up only for a reason that's true.
  claim if result is :stop(:round_budget) {
    options.max_rounds is some(limit) and rounds_done >= limit
  }

  claim if result is :stop(:triangle_budget) {
    mesh.refined(marking.mark(errors.squared_errors, options.share)).cells.size
      > options.max_triangles
  }

  claim if result is :stop(:precision_limit) {
    next = mesh.refined(marking.mark(errors.squared_errors, options.share))
    next.is_too_fine() or not sizing.all_fit(next, physics)
  }

  if errors.relative_error <= options.tolerance { return :stop(:tolerance_met) }
  if options.max_rounds is some(limit) and rounds_done >= limit { return :stop(:round_budget) }

  marked = marking.mark(errors.squared_errors, options.share)
  finer = mesh.refined(marked)
  if finer.cells.size > options.max_triangles { return :stop(:triangle_budget) }
  if finer.is_too_fine() { return :stop(:precision_limit) }

  // A cut is shorter than its triangle's longest side, but in a sliver its rounding may not be.
  if not sizing.long_cells(finer, physics).is_empty() { return :stop(:precision_limit) }
  :refine(finer, marked.size)
}

fn total_by_name(segment_flows: [F64], mesh: Triangulation, coarse: Mesh) -> Map<Text, F64> {
  var totals = Map<Text, F64>()
  for at, segment in mesh.segments {
    totals.get_or_insert(coarse.edges[segment.origin].name, 0.0) += segment_flows[at]
  }

  totals
}
