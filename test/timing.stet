// How the scripts in this folder time the package, and report what's wrong.

import trifem { Options, Problem, Solution }

pub data Wrong { name: Text, reason: Text }

// Does the work, and prints what `summary` says of its result and how long it took.
pub fn timed<T: Owned, E>(
  name: Str,
  work: fn() -> T fails E,
  summary: fn(T) -> Text,
) -> (T, Duration) fails E {
  start = Clock.monotonic()
  outcome = work()
  took = Clock.monotonic() - start
  Console.print("{name}: {summary(outcome)}, {took}")
  _ = Stdout.flush()
  (outcome, took)
}

pub fn timed_solve(
  name: Str,
  problem: Problem,
  options: Options = Options {},
) -> (Solution, Duration) {
  timed(
    name,
    () => trifem.solve(problem, options),
    solution => {
      "{solution.mesh.triangles.size} triangles, {solution.history.size} rounds"
    },
  )
}

pub fn check_time(name: Str, took: Duration, limit: Duration) fails Wrong {
  if took > limit {
    fail Wrong { name, reason: "it took {took}, and the limit is {limit}" }
  }
}

pub fn check_near(name: Str, found: F64, expected: F64, tolerance: F64) fails Wrong {
  if not found.is_near(expected, tolerance) {
    fail Wrong { name, reason: "it gave {found}, not {expected}" }
  }
}
