# trifem

A Stet package that solves steady field problems on a plate of any shape: temperature, voltage, seepage, or anything else that follows `-div(conductivity * grad(u)) = source`. You give it a coarse triangle mesh, or have it make one from a drawing. It solves by linear finite elements, estimates the error from the jumps in flow between triangles, bisects the worst ones, and repeats until it meets your tolerance or your budget.

Add it with `stet add PATH/TO/THIS/FOLDER local/trifem`.

```stet
import local/trifem { Material, Mesh, NamedEdge, Options, Point, Problem, Triangle }

// A steel plate is held at 100 degrees along its foot, and air cools its right side and its top.
fn main() {
  mesh = Mesh {
    points: [(0.0, 0.0), (0.6, 0.0), (0.6, 1.0), (0.0, 1.0)].map(((x, y)) => Point { x, y }),
    triangles: [[0, 1, 2], [0, 2, 3]].map(corners => Triangle { corners, material: "steel" }),
    edges: [
      NamedEdge { ends: [0, 1], name: "foot" },
      NamedEdge { ends: [1, 2], name: "air" },
      NamedEdge { ends: [2, 3], name: "air" },
    ],
  }

  problem = Problem {
    mesh,
    materials: Map.of_pairs([("steel", Material { conductivity: 52.0, source: 0.0 })]),
    conditions: Map.of_pairs([
      ("foot", :fixed(100.0)),
      ("air", :exchange(coefficient: 750.0, ambient: 0.0)),
    ]),
  }

  solution = trifem.solve(problem, Options { tolerance: 0.01 })
  if solution.stop != :tolerance_met { Log.line("stopped early: {solution.stop.name}") }

  Console.print("{solution.inflows["foot"].round()} W/m")  // 10288 W/m
  if solution.value_at(Point { x: 0.6, y: 0.2 }) is some(degrees) {
    Console.print("{degrees.to_fixed(1)} degrees")  // 18.3 degrees
  }
}
```

demo/ has a larger example, of seepage under a dam, which starts from a drawing. `stet run demo/main.stet -- dam.svg` prints its error history and saves a picture of its refined mesh.

## From a drawing
`make_mesh` turns a drawing into an ordinary mesh. The same drawing always gives the same mesh.

```stet
import local/trifem { Drawing, Material, NamedLine, Options, Point, Problem, Shape }

fn points(places: [(F64, F64)]) -> List<Point> { places.map(((x, y)) => Point { x, y }) }

// Water stands 5 m deep against an earth dam, and seeps to a drain inside it.
fn main() {
  outline = points([(0.0, 0.0), (9.0, 0.0), (7.0, 6.0), (2.0, 6.0)])
  drawing = Drawing {
    shapes: [Shape { corners: outline, fill: :material("earth") }],
    lines: [
      NamedLine { name: "water", path: points([(0.0, 0.0), (1.666667, 5.0)]) },
      NamedLine { name: "drain", path: points([(5.0, 1.0), (7.0, 1.0)]) },
    ],
  }

  problem = Problem {
    mesh: trifem.make_mesh(drawing),
    materials: Map.of_pairs([("earth", Material { conductivity: 1.0 })]),
    conditions: Map.of_pairs([("water", :fixed(5.0)), ("drain", :fixed(1.0))]),
  }

  solution = trifem.solve(problem, Options { tolerance: 0.02 })
  Console.print(solution.inflows["water"].to_fixed(2))  // 3.77
}
```

- A **shape** is a polygon, with its corners in either direction. Its `fill` is `:material(name)` or `:hole`. Shapes may overlap, cross, nest and share parts of sides. A later shape covers the earlier ones, and a hole cuts them away. Only what still shows counts, so a covered side costs no triangles, and a hole may reach as far beyond the plate as you like.
- A **line** is a name and a path of two or more points, which may end where it began. It may follow any part of the outline, or run inside the plate, across materials and other lines. Many may share a name. They become the named edges.
- Your coordinates may be rounded. A line's point moves to the nearest corner that shows, or else to the nearest side, if that's within a millionth of the plate's size, which is the greater of its width and height.
- So may a shape's corners. Where one is within that millionth of another shape's side, and leaves a wedge of material that's under a thousandth as wide as it's long, that **needle** is closed, as if the corner were on that side. That moves nothing by more than the millionth. So give your coordinates to at least a millionth of the size: a corner that's farther off is taken as meant, and its needle can cost many triangles or the answer.
- Other thin material is kept: a layer of even thickness, a shape that's itself that thin, and a wider wedge. A corner that only points at a side leaves no wedge, so it stays where it is, and can be refused as too fine. A hairline gap is still refused, and a mesh that you give is never altered.

No triangle has an angle under 20 degrees, except near a corner where sides or lines meet at under 60 degrees inside the plate. That's within about a third of the shorter side's length, or all along a wedge that's under a thousandth as wide as it's long. The mesh is coarse, with small triangles only where the drawing is fine. It has at most 200,000, or the limit that you give, as in `make_mesh(drawing, max_triangles: 1000)`.

It fails with a `DrawingError`, which gives a shape or a line by its position in its list, or a place by its coordinates. Of several faults, it gives any one.

| Refusal | For |
|-|-|
| `:shape_out_of_range`, `:line_out_of_range` | A coordinate that isn't a finite number within 1e150 of 0. |
| `:no_plate` | A drawing in which no material shows. |
| `:too_few_corners`, `:flat_shape`, `:crossed_shape` | A shape that has under three corners or no area, or crosses or touches itself. A last corner that repeats the first is fine. |
| `:covered_shape` | A shape that later ones cover wholly, since it's most likely out of order. |
| `:empty_line`, `:stray_line`, `:shared_stretch` | A line that has no length, leaves the plate, or shares a stretch with itself or another. |
| `:pinch` | Parts of the plate that touch at just a point. |
| `:hairline_gap` | A hairline gap (see below), unless lines name both of its faces all along it. Each straight stretch of the outline is judged whole, however the shapes or the mesh divide it. |
| `:unclosed_needle` | A needle that can't be closed, as when it's all that shows of a shape, or when that would open or close a gap. It gives the corner. |
| `:too_many_triangles`, `:too_fine` | A drawing that needs more triangles than the limit, or has detail too fine for its coordinates. It gives the place where it's finest. |

A mesh of 200,000 triangles takes 1 to 3 seconds, and so do most refusals for the limit. Shapes' sides take about a second for each 70,000 times that they cross. Beyond 100,000 most covered crossings are skipped, so 3,000 large holes that cross millions of times take 5 seconds and 100 MB. But a few shapes whose own sides cross that often still cost time and memory for each crossing. Where millions of crossings show, the drawing is refused without finding them all, and the worst that was timed took 10 seconds.

## What you give
Triangles have to meet along whole sides, and share their points. Holes and separate parts are fine, if each part has a fixed or an exchange edge to set its level. A material's `source` is per unit of area. A named edge may also be inside the plate, as an electrode or a drain is.

Rounded coordinates can leave a crack where you meant none. Two sides of the outline, a hole's included, make a **hairline gap** if they face each other across the outside of the plate for some length, and along all of that length they're less than a thousandth of it apart. They may share an end, as at a slit's tip. A mesh with such a gap is refused with `:hairline_gap`, which gives the two sides by their points. Join them, or name both if a slit is meant: any condition will do. Thin material isn't a gap, and nor is a small step in the outline.

A wider gap is taken as meant. In a mesh that you give, the rule looks at two sides at a time, so that includes a long, narrow gap whose faces are cut into sides of under a thousand times its width.

| Condition | Along edges of that name |
|-|-|
| `:fixed(value)` | The field has this value. Two different values can't meet at a point, since the flow there would be infinite. |
| `:inflow(amount)` | This much enters per unit of length. |
| `:exchange(coefficient, ambient)` | `coefficient * (ambient - u)` enters per unit of length. |
| `:insulated` | Nothing crosses, as on any side of the outline that has no name. |

| Option | Default | Meaning |
|-|-|-|
| `tolerance` | 0.01 | The estimated error to reach, as a fraction of the field's energy norm. That's roughly the relative error of the fluxes, where most of the energy is. |
| `share` | 0.5 | The share of the squared error that each round marks, as a decimal of up to six places. |
| `max_triangles` | 200,000 | It stops before a round that would go over this. |
| `max_rounds` | none | The most solves, counting the first. |

## A longest side
To say how fine a material has to be, give it a length, as in `Material { conductivity: 0.000001, longest_side: 0.05 }`. By default it has none. No solution has a triangle with a longer side than its material allows, though a side of just that length, to within rounding, is fine.

Before the first solve, each triangle that's too long is bisected just as a marked one is, and so are its pieces, until none is. That splits some neighbors too, whatever their material. It isn't a round: the history begins with the solve on the resulting mesh. It's the same for a mesh that's made from a drawing, and `make_mesh` takes no part in it.

These triangles count toward `max_triangles`. Expect 4 to 8 for each square of that side in the material's area, or more if the coarse ones are thin. A million take roughly 4 to 10 seconds, most of it for their first solve. `solve` fails with a `ProblemError` that names the material if it can't keep to the length:

| Refusal | For |
|-|-|
| `:invalid_material` | A longest side that isn't a finite number over 0. A material that no triangle has is ignored. |
| `:side_over_budget` | Longest sides that need more than `max_triangles`. Raise the budget, or allow longer sides. |
| `:side_too_fine` | Longest sides that need a triangle, or a gap in a slit, too small for the coordinates. |

Of the materials that have a side that's too long in your mesh, `:side_over_budget` names the one whose area holds the most squares of its longest side, or any of equals. That's a guide to the cost, but thin triangles can make another material the costlier.

## What you get
A `Solution` has the refined `mesh`, `values` at its points, `fluxes` and `squared_errors` in its triangles, `inflows` by edge name (a flow out is negative), and a `history` with each round's size and error. `stop` is `:tolerance_met`, `:triangle_budget`, `:round_budget` or `:precision_limit`.

`solve` fails with a `MeshError` or a `ProblemError` that names what's at fault, or with `OutOfRange` if the numbers are too extreme for 64-bit floats. Triangles 100,000 times as long as they're wide can cause that too, and so can a level that's set only through a far poorer conductor or a very weak exchange.

The estimate is the energy of the least extra flow that would mend the jumps. In theory the true error is never more, whatever the shapes and the materials. On the tests' elbow and heated slab, the estimate is one to two times the true error. It can be far higher where the flow runs across thin triangles: about 80 times, on a heated wall that's 100 times as wide as it's thick.

The tolerance is for the whole plate, and not for each edge or part. A part that carries little of the energy may not be refined at all: in a trial, one that conducted a thousandth as well had its flow 12% off. If such a part matters to you, give its material [a longest side](#a-longest-side). The flow through a very short fixed edge that meets a long one can be worse. On slivers, at the default tolerance, it was 4% off where the edge was a hundredth as long, and 40% off at a thousandth. Where two very different materials meet crosswise, as on a checkerboard, no mesh gets near the true field, and `stop` says so.

Bisection doesn't mend a coarse triangle's shape, so slivers need many more triangles, and more time, for the same tolerance. With well-shaped ones, refining to a million triangles takes 20 to 30 seconds on one core, and under 1 GB of memory. A round costs about the same for any mesh of its size, however that lies or wherever it's fine. Checking your mesh takes time with the square of the number of long sides of the outline that lie abreast: 1 to 3 seconds for a comb of 4,000 long teeth.

## How sure it is
**Proved,** for calls that return:
- **The rounds.** The first round is on your own mesh, after any bisecting for longest sides. Each round marks by its own errors, and the next mesh is refined by just those marks. The history reports those rounds, and all the rest of a `Solution` comes from the last one.
- **Longest sides.** No triangle of a solution has a side that's longer than its material allows, plus an allowance for rounding. The bisecting before the first round marks just the triangles that are too long, and leaves your mesh as it is if none is. The rounds after it keep to the lengths because each new mesh is checked, and refining stops if one doesn't.
- **The marks.** The marked triangles hold your share of the squared error, and no fewer could. Larger errors are marked first, and of equal ones, the earlier in the mesh. That's proved of the errors once they're scaled to 62-bit whole numbers.
- **What's split.** Each marked triangle is split. Others are split only as far as this way of cutting (newest-vertex bisection) needs, to leave no vertex in the middle of a side.
- **No hanging vertex.** Each added vertex is the midpoint of two older ones, and no triangle of that mesh or a later one has those two as a side. Each named edge is always a whole side of a triangle.
- **The pieces.** Each triangle and each named edge is replaced by all of its own pieces, once each, and they have its material or name. If midpoints weren't rounded, a triangle's pieces would cover it exactly, with no overlap.
- **Fixed values.** The field has your value at both ends of each fixed edge of the refined mesh.
- **Stopping.** Refining stays within both budgets, even for longest sides. A mesh that you give may already be over `max_triangles`, and then so may its solution. `stop` names a budget only if the next round would go over it. `stop` is `:tolerance_met` exactly when the last round's estimate meets the tolerance.
- **Your problem.** It's solved only if each name in the mesh has a material or a condition with valid numbers, each condition is used, and no two different fixed values meet.

No proof says that a call returns, that a good problem or drawing is accepted, that a stop with `:precision_limit` was needed, or that the estimate is near the true error.

**Checked on every call,** by code that's only tested:
- That your mesh has no overlap, hanging vertex, pinch or unnamed hairline gap, and that each part of the plate has something to set its level.
- That a mesh made from a drawing is within your limit, and has no `MeshError`. It's proved that `make_mesh` returns only meshes that pass both checks. `solve` can still refuse one with `OutOfRange`, as where a shape is itself a very thin needle.
- That closing needles moves no part of a shape's outline by more than a millionth of the plate's size, loses no shape, and opens no void.
- That no refined triangle, or gap at the tip of a slit, is too small for its coordinates. Where a triangle or a gap is near its limit, each refined mesh gets the whole check that yours does.
- That rounding leaves no value in doubt by more than a millionth of the largest, as far as a last correction shows.
- That the flows and sources balance over the whole plate, to a millionth of all that goes in and out. So it says nothing of a flow that's smaller than that. Adding them up by name comes after that check.

**Only tested:**
- The coordinates: that midpoints are worked out rightly, and that after rounding the pieces still cover their parents, run counterclockwise and have no vertex on another's side.
- That a solution's mesh is accepted when you give it back. That's tried on slits, and on the narrowest gaps and triangles that are accepted. On random problems, its first round repeats the solution to the last bit. Rounds after that are new ones, and on very thin triangles any new round can fail with `OutOfRange`.
- The size of the allowance for rounding in a longest side, and that longest sides are refused only when bisecting can't meet them. The first mesh and the budget that it needs are compared with a plain version on random problems.
- Which material a refusal names.
- That making a mesh ends in modest time and memory, and that a solve's cost doesn't depend on how its mesh lies.
- The scaling of errors to whole numbers.
- The field away from fixed edges, the fluxes, the flows and the estimate. They're compared with calculations by hand, exact solutions, the NAFEMS T4 benchmark, and a plain version on random problems.
- That the estimate isn't under the true error. That's compared with exact solutions, and with finer meshes on random problems that have thin triangles and unlike materials.
- That a problem in extreme units, or with an extreme contrast, gets the same answer on a given mesh, or is refused.
- That a mesh is refused just when it has a fault, and for one that it has. That's compared with a brute-force check on damaged meshes, and for hairline gaps with drawn tapers, slits and rows of bars.
- That a made mesh is what you drew: each spot's material, and that the named edges are just your lines. That's compared with a plain version on random drawings, including ones whose corners all but meet.
- That just the needles are closed. Random drawings with rounded corners are compared with the exact ones, and the limits are tried on examples.
- A made mesh's angles and size, and that a drawing is refused just when it has a fault. Refusals are compared with a plain version on random boxes and lines at any angle, and the rest are tried on examples.
- `value_at`.
