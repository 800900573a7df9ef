// How a solution has to follow from its problem, round by round, for `solve` to claim.

part of trifem

// Whether solving the problem goes through these meshes, and ends with this solution.
spec fn is_run(
  problem: Problem,
  options: Options,
  stages: [Triangulation],
  solution: Solution,
) -> Bool {
  rounds = stages.size
  rounds == solution.history.size
    and rounds >= 1
    and Triangulation(problem.mesh) returns coarse
    and problems.Physics(problem, coarse) returns physics
    and sizing.shorten_sides(coarse, physics, problem.mesh, options.max_triangles) returns first
    and identical(stages[0], first)
    and are_rounds(physics, options, stages, solution.history[..rounds - 1])
    and is_last_round(problem, physics, options, stages[rounds - 1], solution)
}

// Whether each of these rounds was solved on its own mesh, and its errors gave the next one.
spec fn are_rounds(
  physics: problems.Physics,
  options: Options,
  stages: [Triangulation],
  history: [Round],
) -> Bool {
  stages.size == history.size + 1 and every at, round in history {
    is_round(physics, options, stages[at], stages[at + 1], at + 1, round)
  }
}

spec fn is_round(
  physics: problems.Physics,
  options: Options,
  mesh: Triangulation,
  next: Triangulation,
  number: Int,
  round: Round,
) -> Bool {
  0 <= number <= Int.max_value()
    and field.solve(mesh, physics) returns solved
    and Estimate(mesh, physics, solved) returns errors
    and round.reports(mesh, errors)
    and next_step(mesh, physics, errors, number, options) is :refine(finer, marked_count)
    and identical(next, finer)
    and round.marked_count == marked_count
}

spec fn is_last_round(
  problem: Problem,
  physics: problems.Physics,
  options: Options,
  mesh: Triangulation,
  solution: Solution,
) -> Bool {
  solution.history.last() is some(round)
    and field.solve(mesh, physics) returns solved
    and Estimate(mesh, physics, solved) returns errors
    and round.reports(mesh, errors)
    and round.marked_count == 0
    and next_step(mesh, physics, errors, solution.history.size, options) is :stop(stop)
    and solution.stop == stop
    and identical(solution.mesh, mesh.to_mesh(problem.mesh))
    and identical(solution.values, solved.values())
    and identical(solution.fluxes, solved.fluxes(mesh, physics))
    and identical(solution.squared_errors, errors.squared_errors)
    and flows.inflows(mesh, physics, solved) returns inflows
    and identical(solution.inflows, total_by_name(inflows, mesh, problem.mesh))
}

spec fn Round.reports(self, mesh: Triangulation, errors: Estimate) -> Bool {
  @triangle_count == mesh.cells.size
    and identical(@error, errors.error)
    and identical(@relative_error, errors.relative_error)
}
