# trifem

trifem is a Stet package that works out how heat, current or water flows through a flat plate of any shape, once the flow has settled. You draw the plate, say what it's made of, and say what happens along its edges. The package tells you the temperature, voltage or head of water at every point, and how much flows through each edge. It also estimates how far off that answer is.

The quantity that it solves for is called the **field**. The package covers the plate with a **mesh** of triangles, and finds the field at their corners. Then it cuts the triangles that have the most error in two, and solves again. Each solve is a **round**, and the rounds go on until the answer is as accurate as you asked for, or a limit that you set is reached.

This page begins with an example. After that come the [reference](#reference), the [limits](#limits), and [what's proved and what's only tested](#how-sure-it-is).

## From a drawing to an answer
Add the package to your project with `stet add PATH/TO/THIS/FOLDER local/trifem`. Then there are four steps.

1. Draw the plate as shapes, and name each shape's material. Draw a named line wherever something enters or leaves it.
2. Call `make_mesh`, which cuts the drawing into triangles.
3. Give each material its conductivity, which is how easily things flow through it. Give each line a **condition**, which says what happens along it. Nothing crosses the rest of the plate's outline.
4. Call `solve`, check why it stopped, and read the answer.

In this example, water stands 5 m deep against an earth dam, and seeps to a drain inside it.

```stet
import local/trifem { Drawing, Material, NamedLine, Options, Point, Problem, Shape }

fn points(places: [(F64, F64)]) -> List<Point> { places.map(((x, y)) => Point { x, y }) }

fn main() {
  outline = points([(0.0, 0.0), (9.0, 0.0), (7.0, 6.0), (2.0, 6.0)])
  drawing = Drawing {
    shapes: [Shape { corners: outline, fill: :material("earth") }],
    lines: [
      NamedLine { name: "water", path: points([(0.0, 0.0), (1.666667, 5.0)]) },
      NamedLine { name: "drain", path: points([(5.0, 1.0), (7.0, 1.0)]) },
    ],
  }

  // The field is the head of water, which is held at 5 m on the slope and 1 m at the drain.
  problem = Problem {
    mesh: trifem.make_mesh(drawing),
    materials: Map.of_pairs([("earth", Material { conductivity: 1.0 })]),  // In meters a day.
    conditions: Map.of_pairs([("water", :fixed(5.0)), ("drain", :fixed(1.0))]),
  }

  // This asks for an estimated error of no more than 2%.
  solution = trifem.solve(problem, Options { tolerance: 0.02 })
  Console.print("stopped: {solution.stop.name}")
  Console.print("seepage: {solution.inflows["water"].to_fixed(2)} m3 a day, per meter of dam")
  if solution.value_at(Point { x: 3.0, y: 2.0 }) is some(head) {
    Console.print("head at (3, 2): {head.to_fixed(1)} m")
  }
}
```

It prints:

```text
stopped: tolerance_met
seepage: 3.77 m3 a day, per meter of dam
head at (3, 2): 3.5 m
```

Always look at `stop`, because `solve` also returns an answer when it has run out of triangles before meeting your tolerance. If a drawing or a problem has no single answer, the call fails with a reason that you can print. You may use any units that agree with each other.

demo/ has a larger example, with two materials and a hole. `stet run demo/main.stet -- dam.svg` prints the error of each round, and saves a picture of the last mesh.

## Reference
The package solves `-div(conductivity * grad(u)) = source` for the field `u`, by linear finite elements.

### Drawings
`make_mesh` turns a `Drawing` into a `Mesh`. The same drawing always gives the same mesh.

A **shape** is a polygon, with its corners in either direction. Its `fill` is `:material(name)` or `:hole`. Shapes may overlap, cross, nest and share parts of sides. A later shape covers the earlier ones, and a hole cuts them away. Only what still shows counts, so a covered side costs no triangles, and a hole may reach as far beyond the plate as you like.

A **line** is a name and a path of two or more points, which may end where it began. It may follow any part of the outline, or run inside the plate, across materials and other lines. Many lines may share a name. The sides of triangles that run along a line are the mesh's **named edges**.

The mesh is coarse, with small triangles only where the drawing is fine. It has at most 200,000, or the limit that you give, as in `make_mesh(drawing, max_triangles: 1000)`. No triangle has an angle under 20 degrees, except near a corner where sides or lines meet at under 60 degrees inside the plate. That's within about a third of the shorter side's length. It's all along a **thin wedge**, which is one that's under a thousandth as wide as it's long.

### Rounded coordinates
Your coordinates may be rounded by up to the **snap distance**, which is a millionth of the plate's width or height, whichever is greater.

- A line's point moves to the nearest corner that shows, or else to the nearest side, if that's within the snap distance.
- A shape's corner that's within the snap distance of another shape's side can leave a thin wedge of material, which is called a **needle**. It's closed, as if the corner were on that side. That moves nothing by more than the snap distance.
- Other thin material is kept: a layer of even thickness, a shape that's itself that thin, and a wider wedge.

Rounding can also leave a crack where you meant none. Two sides of the outline, a hole's included, make a **hairline gap** if they face each other across the outside of the plate for some length, and along all of that length they're less than a thousandth of it apart. They may share an end, as at the tip of a slit. Such a gap is refused, in a drawing or in your own mesh. Join the two faces, or name both if you mean a slit, and any condition will do for them. A wider gap is taken as meant. Thin material isn't a gap, and nor is a small step in the outline.

### Your own mesh
You can also write a mesh yourself, or give back a solution's. It's never altered to mend it. Its triangles have to meet along whole sides, and share their points. Holes and separate parts are fine, but parts can't touch at just a point. Here a steel plate is held at 100 degrees along its foot, and air cools its right side and its top.

```stet
import local/trifem { Material, Mesh, NamedEdge, Point, Problem, Triangle }

fn main() {
  mesh = Mesh {
    points: [(0.0, 0.0), (0.6, 0.0), (0.6, 1.0), (0.0, 1.0)].map(((x, y)) => Point { x, y }),
    triangles: [[0, 1, 2], [0, 2, 3]].map(corners => Triangle { corners, material: "steel" }),
    edges: [
      NamedEdge { ends: [0, 1], name: "foot" },
      NamedEdge { ends: [1, 2], name: "air" },
      NamedEdge { ends: [2, 3], name: "air" },
    ],
  }

  solution = trifem.solve(Problem {
    mesh,
    materials: Map.of_pairs([("steel", Material { conductivity: 52.0 })]),
    conditions: Map.of_pairs([
      ("foot", :fixed(100.0)),
      ("air", :exchange(coefficient: 750.0, ambient: 0.0)),
    ]),
  })

  Console.print("{solution.stop.name}: {solution.inflows["foot"].round()} W/m")
}
```

It prints:

```text
tolerance_met: 10288 W/m
```

### Materials and conditions
A `Material` has a `conductivity`, and may have a `source`, which is what it produces per unit of area. Each material in the mesh needs an entry, and spare entries are ignored.

Each name of an edge needs a condition, and each condition needs an edge. A named edge may be inside the plate, as an electrode or a drain is. Each separate part of the plate needs a fixed or an exchange edge, to set the level of its field.

| Condition | Along edges of that name |
|-|-|
| `:fixed(value)` | The field has this value. Two different values can't meet at a point, since the flow there would be infinite. Leave an insulated stretch between them, or make one an exchange. |
| `:inflow(amount)` | This much enters per unit of length. |
| `:exchange(coefficient, ambient)` | `coefficient * (ambient - u)` enters per unit of length, as when air cools a surface. |
| `:insulated` | Nothing crosses, as on any side of the outline that has no name. An edge inside the plate can't be insulated. |

### Error and options
The **flux** is the flow per unit of width. Errors are measured by their **energy**, which is the flux squared over the conductivity, added up over the plate's area. The computed flux jumps from one triangle to the next. The estimated squared error is the energy of the least extra flow that would mend those jumps. In theory the true error is never more, whatever the shapes and the materials.

Each round **marks** the fewest triangles that hold a given share of the squared error. It then **bisects** them, which is to cut them in two, along with any neighbors that would be left with a vertex in the middle of a side.

| Option | Default | Meaning |
|-|-|-|
| `tolerance` | 0.01 | The estimated error to reach, as a fraction of the root of the field's energy. That's roughly the relative error of the fluxes, where most of the energy is. |
| `share` | 0.5 | The share of the squared error that each round marks, as a decimal of up to six places. |
| `max_triangles` | 200,000 | The **budget** of triangles. It stops before a round that would go over this. |
| `max_rounds` | none | The most solves, counting the first. |

### A longest side
To say how fine a material has to be, give it a length, as in `Material { conductivity: 0.000001, longest_side: 0.05 }`. By default it has none. No solution has a triangle with a longer side than its material allows, though a side of just that length, to within rounding, is fine.

Before the first solve, each triangle that's too long is bisected just as a marked one is, and so are its pieces, until none is too long. That splits some neighbors too, whatever their material. It isn't a round, and `make_mesh` takes no part in it. These triangles count toward the budget. Expect 4 to 8 for each square of that side in the material's area, or more if the coarse ones are thin.

### The solution
| Field | What it holds |
|-|-|
| `mesh` | The last round's mesh. |
| `values` | The field at each of its points. `value_at(point)` gives it anywhere on the plate. |
| `fluxes`, `squared_errors` | The flux and the squared error in each of its triangles. |
| `inflows` | The flow in through the edges of each name. A flow out is negative. |
| `history` | Each round's size and error. |
| `stop` | `:tolerance_met`, `:triangle_budget`, `:round_budget`, or `:precision_limit` if the coordinates can't hold a finer mesh. |

### Refusals
`make_mesh` fails with a `DrawingError`, which gives a shape or a line by its position in its list, or a place by its coordinates. Of several faults, it gives any one.

| Refusal | For |
|-|-|
| `:shape_out_of_range`, `:line_out_of_range` | A coordinate that isn't a finite number within 1e150 of 0. |
| `:no_plate` | A drawing in which no material shows. |
| `:too_few_corners`, `:flat_shape`, `:crossed_shape` | A shape that has under three corners or no area, or crosses or touches itself. A last corner that repeats the first is fine. |
| `:covered_shape` | A shape that later ones cover wholly, since it's most likely out of order. |
| `:empty_line`, `:stray_line`, `:shared_stretch` | A line that has no length, leaves the plate, or shares a stretch with itself or another. |
| `:pinch` | Parts of the plate that touch at just a point. |
| `:hairline_gap` | A hairline gap, unless lines name both of its faces all along it. Each straight stretch of the outline is judged whole, however the shapes or the mesh divide it. |
| `:unclosed_needle` | A needle that can't be closed, as when it's all that shows of a shape, or when that would open or close a gap, or move a corner too far. It gives the corner. |
| `:too_many_triangles`, `:too_fine` | A drawing that needs more triangles than the limit, or has detail too fine for its coordinates. It gives the place where it's finest. |

`solve` fails with a `MeshError` or a `ProblemError` that names what's at fault, or with `OutOfRange` if the numbers are too extreme for 64-bit floats. A mesh's `:hairline_gap` gives the two sides by their points. These refusals are for longest sides, and name the material:

| Refusal | For |
|-|-|
| `:invalid_material` | A longest side that isn't a finite number over 0. |
| `:side_over_budget` | Longest sides that need more than the budget. Raise it, or allow longer sides. |
| `:side_too_fine` | Longest sides that need a triangle, or a gap in a slit, too small for the coordinates. |

Of the materials that have a side that's too long in your mesh, `:side_over_budget` names the one whose area holds the most squares of its longest side, or any of equals. That's a guide to the cost, but thin triangles can make another material the costlier.

## Limits
A **sliver** is a triangle that's far longer than it's wide. A **contrast** is one conductivity divided by another.

### What can be modeled
- The plate is flat and the flow is steady. A material conducts equally in all directions, and each material, source and condition is the same all over its material or edge.

### Drawings
- **Zones that share a slanted side should overlap.** Otherwise rounded corners can leave a gap, which is refused as a hairline. Or two corners can miss the side by the same distance, and leave an even layer that's refused for needing too many triangles. Draw one zone so that it reaches well past that side, and then draw the other over it.
- **A corner that's off by more than the snap distance is taken as meant,** and its wedge can cost many triangles or the answer. A corner that only points at a side leaves no wedge, so it stays where it is, and can be refused as too fine. So give your coordinates to at least a millionth of the plate's size, and to more digits if you have them.
- **Three lines that cross at one point at shallow angles can be refused** for sharing a stretch. Add that point to each of their paths.
- **A straight line along a face that has a rounded corner can be refused** for leaving the plate. Or it can fall inside the plate, where it can't be insulated. Add that corner to the line's path.
- **A narrow curved gap is solved as a crack, once its sides are short.** The rule for hairline gaps looks at two straight stretches at a time, so it misses a gap whose sides are under a thousand times as long as it's wide. There's no warning. Where parts should touch, draw one over the other, and don't cut a hole to fit it. In your own mesh even a straight gap is missed if its faces are cut that short, so have the parts share their points.

### Accuracy
- **The tolerance is for the whole plate,** and not for each edge or part. A part that carries little of the energy may not be refined at all: in a trial, one that conducted a thousandth as well had its flow 12% off. If such a part matters to you, give its material [a longest side](#a-longest-side).
- **On slivers, the flow through a very short fixed edge can be far off,** where it meets a long one. At the default tolerance, it was 4% off where the edge was a hundredth as long, 40% off at a thousandth, and nine times too high at a ten-thousandth. A mesh that's made from a drawing gets that last one right.
- **The estimate can be far above the true error** where the flow runs across slivers. It was about 80 times that, on a heated wall that's 100 times as wide as it's thick. On the tests' elbow and heated slab, it's one to two times.
- **Where two very different materials meet crosswise,** as on a checkerboard, no mesh gets near the true field, and `stop` says so.

### Extreme numbers
- **`OutOfRange` can come from a level that's barely set.** That can happen to a conductor that's set in one about 1e26 times poorer, or where an exchange of about 1e-12 of the plate's conductance is all that sets the level. Triangles 100,000 times as long as they're wide can cause it too.
- **A longest side can give `OutOfRange` at a contrast of 1e24,** though the same problem is solved without one. Allow longer sides, or lower the contrast.

### Time and size
- **Bisection doesn't mend a triangle's shape,** so slivers need many more triangles, and more time, for the same tolerance. On slivers a longest side can exceed the budget where a drawing's mesh wouldn't: a fin of 10,000 by 1 with a longest side of 20 is refused as two triangles, and takes 6,144 from a drawing. So start from a drawing.
- **Solving** up to a million well-shaped triangles takes 20 to 30 seconds on one core, and under 1 GB of memory. A million that come from longest sides take roughly 4 to 10 seconds. A round costs about the same for any mesh of its size, however that lies or wherever it's fine.
- **Checking your mesh** takes time with the square of the number of long sides of the outline that lie abreast. That's 1 to 3 seconds for a comb of 4,000 long teeth.
- **Making a mesh** of 200,000 triangles takes 1 to 3 seconds, and so do most refusals for the limit. But one long line can make a finely drawn outline eight times as slow to mesh. Add points along that line's path: cutting it in ten was enough in a trial.
- **Shapes' sides** take about a second for each 70,000 times that they cross. Beyond 100,000 most covered crossings are skipped, so 3,000 large holes that cross millions of times take 5 seconds and 100 MB. But a few shapes whose own sides cross that often still cost time and memory for each crossing. Where millions of crossings show, the drawing is refused without finding them all, and the worst that was timed took 10 seconds.

## How sure it is
**Proved,** for calls that return:
- **The rounds.** The first round is on your own mesh, after any bisecting for longest sides. Each round marks by its own errors, and the next mesh is refined by just those marks. The history reports those rounds, and all the rest of a `Solution` comes from the last one.
- **Longest sides.** No triangle of a solution has a side that's longer than its material allows, plus an allowance for rounding. The bisecting before the first round marks just the triangles that are too long, and leaves your mesh as it is if none is. The rounds after it keep to the lengths because each new mesh is checked, and refining stops if one doesn't.
- **The marks.** The marked triangles hold your share of the squared error, and no fewer could. Larger errors are marked first, and of equal ones, the earlier in the mesh. That's proved of the errors once they're scaled to 62-bit whole numbers.
- **What's split.** Each marked triangle is split. Others are split only as far as this way of cutting (newest-vertex bisection) needs, to leave no vertex in the middle of a side.
- **No hanging vertex.** Each added vertex is the midpoint of two older ones, and no triangle of that mesh or a later one has those two as a side. Each named edge is always a whole side of a triangle.
- **The pieces.** Each triangle and each named edge is replaced by all of its own pieces, once each, and they have its material or name. If midpoints weren't rounded, a triangle's pieces would cover it exactly, with no overlap.
- **Fixed values.** The field has your value at both ends of each fixed edge of the refined mesh.
- **Stopping.** Refining stays within both budgets, even for longest sides. A mesh that you give may already be over `max_triangles`, and then so may its solution. `stop` names a budget only if the next round would go over it. `stop` is `:tolerance_met` exactly when the last round's estimate meets the tolerance.
- **Your problem.** It's solved only if each name in the mesh has a material or a condition with valid numbers, each condition is used, and no two different fixed values meet.

No proof says that a call returns, that a good problem or drawing is accepted, that a stop with `:precision_limit` was needed, or that the estimate is near the true error.

**Checked on every call,** by code that's only tested:
- That your mesh has no overlap, hanging vertex, pinch or unnamed hairline gap, and that each part of the plate has something to set its level.
- That a mesh made from a drawing is within your limit, and has no `MeshError`. It's proved that `make_mesh` returns only meshes that pass both checks. `solve` can still refuse one with `OutOfRange`, as where a shape is itself a very thin wedge.
- That closing needles moves no part of a shape's outline by more than the snap distance, loses no shape, and opens no empty speck in the plate.
- That no refined triangle, or gap at the tip of a slit, is too small for its coordinates. Where a triangle or a gap is near its limit, each refined mesh gets the whole check that yours does.
- That rounding leaves no value in doubt by more than a millionth of the largest, as far as a last correction shows.
- That the flows and sources balance over the whole plate, to a millionth of all that goes in and out. So it says nothing of a flow that's smaller than that. Adding them up by name comes after that check.

**Only tested,** often against a **plain version**, which is a slow and simple program that shares no code with the package:
- The coordinates: that midpoints are worked out rightly, and that after rounding the pieces still cover their parents, run counterclockwise and have no vertex on another's side.
- That a solution's mesh is accepted when you give it back. That's tried on slits, and on the narrowest gaps and triangles that are accepted. On random problems, its first round repeats the solution to the last bit. Rounds after that are new ones, and on very thin triangles any new round can fail with `OutOfRange`.
- The size of the allowance for rounding in a longest side, and that longest sides are refused only when bisecting can't meet them. The first mesh and the budget that it needs are compared with a plain version on random problems.
- Which material a refusal names.
- That making a mesh ends in modest time and memory, and that a solve's cost doesn't depend on how its mesh lies.
- The scaling of errors to whole numbers.
- The field away from fixed edges, the fluxes, the flows and the estimate. They're compared with calculations by hand, exact solutions, the NAFEMS T4 benchmark, and a plain version on random problems.
- That the estimate isn't under the true error. That's compared with exact solutions, and with finer meshes on random problems that have thin triangles and unlike materials.
- That a problem in extreme units, or with an extreme contrast, gets the same answer on a given mesh, or is refused.
- That a mesh is refused just when it has a fault, and for one that it has. That's compared with a brute-force check on damaged meshes, and for hairline gaps with drawn tapers, slits and rows of bars.
- That a made mesh is what you drew: each spot's material, and that the named edges are just your lines. That's compared with a plain version on random drawings, including ones whose corners all but meet.
- That just the needles are closed. Random drawings with rounded corners are compared with the exact ones, and the limits are tried on examples.
- A made mesh's angles and size, and that a drawing is refused just when it has a fault. Refusals are compared with a plain version on random boxes and lines at any angle, and the rest are tried on examples.
- `value_at`.

## Finding your way in the code
trifem.stet has the public names, and the loop of rounds. src/meshing.stet lists the stages from a drawing to a mesh. NOTES.md has the rules that must always hold, and the finer ones that this page leaves out.

A module's own tests are beside it, and tests/ has those that go through the whole package. test/ has scripts that time large inputs, and one that runs this page's examples. fixtures/ has the drawings, problems and measures that they share.
