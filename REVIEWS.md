# Reviews

## 2027-01-08, at ba5198b
I called the library from a program of my own. It ran about 8,000 random drawings, turned, moved to survey coordinates and rounded to 6 to 14 places, with and without longest sides. Their flows were compared with a known answer or with the unrounded drawing's, or their solutions were given back. I also tried extreme exchanges and longest sides, 10,000 tiles, 900 holes, a circle of 20,000 corners, fans, and the gaps that README.md names. Nothing panicked, and no flow that was compared was wrong where the tolerance was met, but for those under "For the owner to decide".

Below, a box is given by two opposite corners. There are no sources, and the options are the defaults, unless given.

### Bugs
**1. A small drawing with a rounded corner takes minutes to solve.** This is the README's dam, with a clay facing:
- Shapes: "earth" with corners (0, 0), (9, 0), (7, 6), (2, 6), and then "clay" with (0, 0), (3, 0), (3, 5), (x, 5). Their conductivities are 1 and 0.1.
- Lines: "water" from (0, 0) to (x, 5), fixed at 5, and "drain" from (5, 1) to (7, 1), fixed at 1.

With x = 1.667, `make_mesh` gives 18 triangles at once. `solve` should then take seconds, as it does for meshes of the same size with other values of x. README.md says that slivers need more triangles, and so more time, but here it's the same number of triangles that takes 30 times as long. It gives 30 seconds for a million well-shaped ones. Each of these runs ended with `:triangle_budget`:

| x | `max_triangles` | Triangles | Rounds | Time | Memory |
|-|-|-|-|-|-|
| 1.666667 | 200,000 | 147,818 | 30 | 3 s | 150 MB |
| 1.7 | 200,000 | 160,345 | 27 | 4 s | 170 MB |
| 1.67 | 200,000 | 157,554 | 34 | 51 s | 430 MB |
| 1.667 | 200,000 | 156,977 | 39 | **86 s** | 730 MB |
| 1.667 | 400,000 | 388,612 | 42 | **19 minutes** | over 1 GB |

**2. A solution's mesh is refused when it's given back.**
- Shapes: a box of "c" from (-2, 0) to (4, 6), then "a" with corners (0, 0), (4, 0), (4, 6), (2, 6), and then "b" with (0, 0), (4, 0), (4, 2), (0.6666667, 2).
- Conductivities: 1 for "c", 0.5 for "a" and 2 for "b". "a" has a longest side of 0.2.
- Lines: all of x = -2 is fixed at 1, and all of x = 4 at 0.

`solve` meets the tolerance on 20,801 triangles, with a flow of 0.997. Solving that mesh with the same materials, conditions and options should give the same flow in one round, by rule 11 in NOTES.md. It does if the corner is at 2.0 / 3.0. With 0.6666667 it fails with `OutOfRange`. It also happens with no longest side: with the corner at (1.6666667, 5), the one before it at (4, 5), conductivities of 1, 1 and 0.5, and `max_triangles` 40,000 for the first solve and one round for the second.

### For the owner to decide
README.md or NOTES.md allows each of these, but they could hurt a user.

1. **A shape's corner that's rounded onto another's slanted side can cost the whole answer.** It leaves a needle that the user can't see. Take the drawing of bug 2, with "b" as (0, 0), (4, 0), (4, 5), (x, 5), conductivities of 1, 0.1 and 10, and no longest side. The flow is 1.856.

   | x | `solve` |
   |-|-|
   | 5.0 / 3.0, or 1.666666 | meets the tolerance, on under 18,000 triangles |
   | 1.666667 | stops at the budget, with an estimate of 5% |
   | 1.6666667 | fails with `OutOfRange` after 22 good rounds or more, whose answers are lost |
   | 1.66666667, 1.666666667 or 1.6666666667 | fails with `OutOfRange`, which gives no place |
   | 1.666666666667 | stops with `:precision_limit`, on 21 triangles |

   Of 2,500 such drawings, rounded to 7 to 12 places, 40% got no solution: `OutOfRange`, `:side_too_fine` or `:too_fine`. On the dam of bug 1, x = 1.666667 stops at the budget with a flow of 1.46, where 5.0 / 3.0 gives 1.24. Should a shape's corner move to a side, as a line's point does, or should the refusal at least give the place?
2. **A narrow gap whose faces have short sides is solved as a crack, with no warning.** README.md says so of a given mesh, but it's true of a curved gap in a drawing too. In a box from (-2, -2) to (2, 2), cut a round hole of radius 1.0001, and put in a disc of radius 1, each with 256 corners. With the left end at 1 and a line in the disc at 0, the flow is 0 and the tolerance is met. With 32 corners, it's refused as a hairline gap. Two given unit squares that are 0.0001 apart do likewise, once each face is cut into 20 sides.
3. **The flow through a short fixed edge can be far worse than the README's 40%, with the tolerance met.** A unit square has a source of 1 and its two ends at 0. Give the lowest 0.0001 of the left end its own name, on a mesh of three triangles that meet at (0, 0.0001). Its flow is -4.5e-4, where the true one is -5e-5. From a drawing that's right, but if all four sides are at 0, its tiny flow has the wrong sign: +2e-8.
4. **A longest side on a given sliver is refused though a small mesh would meet it.** A fin of 10,000 by 1, as two triangles with a longest side of 20, gets `:side_over_budget`. From a drawing, it takes 6,144 triangles. The README's advice is only to raise the budget or allow longer sides.
5. **A straight line along a face that has a rounded corner is refused.** The shapes are (0, 0), (9, 0), (9, 5), (x, 5) and (x, 5), (9, 5), (9, 6), (2, 6), and the line runs from (0, 0) to (2, 6). With x = 1.666667 it "leaves the plate". With 1.666666 it's inside the plate, so it can't be `:insulated`.

## 2027-01-08, at 374fe4e
This review looks where the one above didn't, and doesn't repeat what that found. I called the library from a program of my own, and tried:
- Holes that reach far beyond the plate, many lines through one point, thin films, and outlines of up to 60,000 corners.
- 30,000 random drawings with corners on a grid, each in whole numbers and again in tenths, moved or turned. Both versions were always meshed, or refused for the same kind of fault. Each triangle's material and each line's length were right.
- About 1,400 solves of layered meshes and drawings, with sources and with fixed, inflow and exchange edges. None was `OutOfRange`, and each solution's mesh was accepted when I gave it back.
- Copper beside an insulator, at contrasts of 1e9 to 1e30. Each flow that was returned agreed with a calculation by hand.

As above, a box is given by two opposite corners. There are no sources, and the options are the defaults.

### Bugs
**1. `make_mesh` takes all of the machine's memory, on a square with four large holes.** The first shape is a box of "a" from (-1, -1) to (1, 1), and there are no lines. Then come these holes, one to a row, which need all of their digits:

```
(-24.179936213581684, 43.771802392717625), (-67.62095778224088, 20.6738015036518), (-20.6738015036518, -67.62095778224088), (22.7672200650074, -44.522956893175056)
(-36.52271671329976, 34.15744668267894), (-70.69990853988241, -1.2340714939827038), (1.2340714939827038, -70.69990853988241), (35.41126332056537, -35.30839036322078)
(-43.77180239271764, -24.179936213581662), (-20.673801503651834, -67.62095778224088), (67.62095778224088, -20.673801503651834), (44.52295689317507, 22.76722006500738)
(-34.15744668267896, -36.52271671329974), (1.2340714939826611, -70.69990853988241), (70.69990853988241, 1.2340714939826611), (35.3083903632208, 35.41126332056535)
```

Each is the box from (0.8, -50) to (50, 50), turned about the origin by 208, 226, 298 or 316 degrees, so each trims the plate along a straight line. NOTES.md says that a huge hole costs the plate no detail. So it should give a few triangles at once, as it does (5) when the same cuts are made by boxes from (0.8, -2) to (2, 2).

Instead it had taken **6 GB after 3 seconds**, when I stopped it. These are four of the 20 holes that trim the square to a regular polygon. With all 20, and left alone, the process died with no message. Take care in running it.

**2. Two thin films that cross take minutes to solve, on well-shaped triangles.** These are sheets 0.1 mm thick in a block of 2 m:
- Shapes: a box of "a" from (-1, -1) to (1, 1), and then boxes of "f" from (-0.9, 0.3) to (0.9, 0.3001), and from (0.2, -0.9) to (0.2001, 0.9). The conductivities are 1 for "a" and 1,000 for "f".
- Lines: all of x = -1 is fixed at 1, and all of x = 1 at 0.

The made mesh has no angle under 20 degrees, so unlike bug 1 of the review above, it has no sliver. README.md gives 30 seconds for a million such triangles, so `solve` should take a few seconds. It does when the whole drawing is turned. Both runs meet the tolerance, with a flow of 1.0424:

| Drawing | Triangles | Rounds | Time | Memory |
|-|-|-|-|-|
| Turned by 30 degrees | 106,232 | 5 | 4 s | 100 MB |
| As given | 106,237 | 6 | **7 minutes** | 630 MB |

Films along the two axes took 97 s, and a T of them took over a minute. An L, a frame and two parallel films each took under 7 s.

**3. A good drawing is refused as `:too_fine`, for a place that's far from the plate.** Take the square of bug 1, with eight holes. Each is the box from (0.8, -60) to (60, 60), turned about the origin by 15, 60, 105, ... 330 degrees. What shows is a regular octagon, and boxes from (0.8, -2) to (2, 2) give it as 6 triangles. With the larger ones, "the detail at (-64.38793109825919, 8.476831943570986) is too fine for its coordinates", though no plate is there.

Short decimals do it too. Take a box from (0, 0) to (1, 1), and these three holes, which cut nothing, and so should be accepted by NOTES.md. It's refused for the detail at (31.6, 69.3).
- (29.6, 73.4), (33.6, 65.2), (39.1, 70.5)
- (28.8, 68.1), (34.4, 70.5), (33.2, 72.2)
- (23.4, 60.2), (39.8, 78.4), (38.8, 77.6)

I trimmed the square to 2,128 regular polygons, with 3 to 40 holes that reach 20 to 1,000 from it. Of those, 133 were refused, and I stopped 9 more after half a second, among them the 20 holes of bug 1.

**4. Lines that only cross are refused for sharing a stretch.** In a box from (0, 0) to (100, 40), draw lines from (10, 32.3) to (90, 32.9), from (10, 32.9) to (90, 32.3), and from (10, 32.2) to (90, 33). They meet only at (50, 32.6), and README.md lets lines cross, so it should be meshed. It is with any two of them, with that point added to each path, or with every coordinate ten times as large.

Instead, "lines 0 and 1 share a stretch", though their ends are 0.6 apart. About a tenth of such random drawings were refused so. It takes shallow angles: I saw none at over 1.4 degrees between neighbors, which was with 132 diameters of a circle.

### For the owner to decide
1. **One long line can make meshing eight times as slow.** A shape lies between y = 3 sin(0.033 x) and y = 50 + 3 sin(0.04 x), for x from 0 to 1,000, with 30,001 evenly spaced corners on each. Its 155,000 triangles take 2 s. With a line from (0, 25) to (1000, 26) they take 15 s, where README.md gives 1 to 3.
2. **A longest side can turn an answer into `OutOfRange`, at a contrast that real insulators have.** Three unit squares in a row have conductivities of 6e7, 6e-17 and 6e7, and the ends are fixed at 230 and 12. The flow is rightly 1.308e-14. With a longest side of 0.02 for the outer two, it fails. README.md allows that for extreme numbers, but the contrast is 1e24, and the only one that NOTES.md gives is about 1e26.
