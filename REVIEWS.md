# Reviews

## 2027-01-08, at ba5198b
I called the library from a program of my own. It ran about 8,000 random drawings, turned, moved to survey coordinates and rounded to 6 to 14 places, with and without longest sides. Their flows were compared with a known answer or with the unrounded drawing's, or their solutions were given back. I also tried extreme exchanges and longest sides, 10,000 tiles, 900 holes, a circle of 20,000 corners, fans, and the gaps that README.md names. Nothing panicked, and no flow that was compared was wrong where the tolerance was met, but for those under "For the owner to decide".

Below, a box is given by two opposite corners. There are no sources, and the options are the defaults, unless given.

### Bugs
**1. A small drawing with a rounded corner takes minutes to solve.** This is the README's dam, with a clay facing:
- Shapes: "earth" with corners (0, 0), (9, 0), (7, 6), (2, 6), and then "clay" with (0, 0), (3, 0), (3, 5), (x, 5). Their conductivities are 1 and 0.1.
- Lines: "water" from (0, 0) to (x, 5), fixed at 5, and "drain" from (5, 1) to (7, 1), fixed at 1.

With x = 1.667, `make_mesh` gives 18 triangles at once. `solve` should then take seconds, as it does for meshes of the same size with other values of x. README.md says that slivers need more triangles, and so more time, but here it's the same number of triangles that takes 30 times as long. It gives 30 seconds for a million well-shaped ones. Each of these runs ended with `:triangle_budget`:

| x | `max_triangles` | Triangles | Rounds | Time | Memory |
|-|-|-|-|-|-|
| 1.666667 | 200,000 | 147,818 | 30 | 3 s | 150 MB |
| 1.7 | 200,000 | 160,345 | 27 | 4 s | 170 MB |
| 1.67 | 200,000 | 157,554 | 34 | 51 s | 430 MB |
| 1.667 | 200,000 | 156,977 | 39 | **86 s** | 730 MB |
| 1.667 | 400,000 | 388,612 | 42 | **19 minutes** | over 1 GB |

**2. A solution's mesh is refused when it's given back.**
- Shapes: a box of "c" from (-2, 0) to (4, 6), then "a" with corners (0, 0), (4, 0), (4, 6), (2, 6), and then "b" with (0, 0), (4, 0), (4, 2), (0.6666667, 2).
- Conductivities: 1 for "c", 0.5 for "a" and 2 for "b". "a" has a longest side of 0.2.
- Lines: all of x = -2 is fixed at 1, and all of x = 4 at 0.

`solve` meets the tolerance on 20,801 triangles, with a flow of 0.997. Solving that mesh with the same materials, conditions and options should give the same flow in one round, by rule 11 in NOTES.md. It does if the corner is at 2.0 / 3.0. With 0.6666667 it fails with `OutOfRange`. It also happens with no longest side: with the corner at (1.6666667, 5), the one before it at (4, 5), conductivities of 1, 1 and 0.5, and `max_triangles` 40,000 for the first solve and one round for the second.

### For the owner to decide
README.md or NOTES.md allows each of these, but they could hurt a user.

1. **A shape's corner that's rounded onto another's slanted side can cost the whole answer.** It leaves a needle that the user can't see. Take the drawing of bug 2, with "b" as (0, 0), (4, 0), (4, 5), (x, 5), conductivities of 1, 0.1 and 10, and no longest side. The flow is 1.856.

   | x | `solve` |
   |-|-|
   | 5.0 / 3.0, or 1.666666 | meets the tolerance, on under 18,000 triangles |
   | 1.666667 | stops at the budget, with an estimate of 5% |
   | 1.6666667 | fails with `OutOfRange` after 22 good rounds or more, whose answers are lost |
   | 1.66666667, 1.666666667 or 1.6666666667 | fails with `OutOfRange`, which gives no place |
   | 1.666666666667 | stops with `:precision_limit`, on 21 triangles |

   Of 2,500 such drawings, rounded to 7 to 12 places, 40% got no solution: `OutOfRange`, `:side_too_fine` or `:too_fine`. On the dam of bug 1, x = 1.666667 stops at the budget with a flow of 1.46, where 5.0 / 3.0 gives 1.24. Should a shape's corner move to a side, as a line's point does, or should the refusal at least give the place?
2. **A narrow gap whose faces have short sides is solved as a crack, with no warning.** README.md says so of a given mesh, but it's true of a curved gap in a drawing too. In a box from (-2, -2) to (2, 2), cut a round hole of radius 1.0001, and put in a disc of radius 1, each with 256 corners. With the left end at 1 and a line in the disc at 0, the flow is 0 and the tolerance is met. With 32 corners, it's refused as a hairline gap. Two given unit squares that are 0.0001 apart do likewise, once each face is cut into 20 sides.
3. **The flow through a short fixed edge can be far worse than the README's 40%, with the tolerance met.** A unit square has a source of 1 and its two ends at 0. Give the lowest 0.0001 of the left end its own name, on a mesh of three triangles that meet at (0, 0.0001). Its flow is -4.5e-4, where the true one is -5e-5. From a drawing that's right, but if all four sides are at 0, its tiny flow has the wrong sign: +2e-8.
4. **A longest side on a given sliver is refused though a small mesh would meet it.** A fin of 10,000 by 1, as two triangles with a longest side of 20, gets `:side_over_budget`. From a drawing, it takes 6,144 triangles. The README's advice is only to raise the budget or allow longer sides.
5. **A straight line along a face that has a rounded corner is refused.** The shapes are (0, 0), (9, 0), (9, 5), (x, 5) and (x, 5), (9, 5), (9, 6), (2, 6), and the line runs from (0, 0) to (2, 6). With x = 1.666667 it "leaves the plate". With 1.666666 it's inside the plate, so it can't be `:insulated`.
