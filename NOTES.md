# Notes

## Rules that must always hold
1. No refined mesh has a vertex in the middle of a neighbor's edge.
2. Split triangles and edges inherit their parent's material and boundary name.
3. Each round marks the fewest triangles that together hold the requested share of the estimated error.
4. Refining never takes the mesh past my budget, and I'm told that the tolerance was met only if it was.
5. What flows in through the edges and the sources flows out again.
6. The field keeps my fixed values, and approaches the true field as the estimate falls.
7. A mesh or a problem that has no single answer is refused, with the reason.
8. A round splits only its marked triangles, and the neighbors that rule 1 needs. No piece is lost or repeated.
9. The same problem in other units gets the same answer on the same mesh, or is refused.
10. No hairline gap is solved as a crack unless I've named both of its faces.
11. A solution's mesh is accepted when I give it back with the same materials and conditions.
12. The mesh is what I drew, to within rounding: each spot has the material of the last shape over it, or is empty, and the named edges cover just my lines. Closing a needle moves nothing by more than a millionth of the plate's size, loses no shape, and opens no gap.
13. A mesh that's made from a drawing is never refused for a fault in the mesh when I solve it.
14. No solution has a triangle with a side that's longer than its material allows.
15. Making a mesh always ends, with a mesh or a refusal, and never runs away with my memory.

## Other rules
Neither SPEC.md nor README.md gives these. README.md explains the terms.

### Rounding
- Lengths under about 1.4e-14 of the largest coordinate count as 0. That holds in checking a mesh, for `:precision_limit`, for how far under the thousandth a hairline gap has to be, and for whether a stretch of a drawing's outline is straight. In a drawing it's the largest coordinate of a material's shape, so a huge hole costs the plate no detail. But where the sides of such holes all but meet at a point, and can't otherwise be told apart, lengths under about 1.5e-11 of it count as 0.
- A side may be over its material's longest by about 1.8e-15 of the largest coordinate.
- Refining stops with `:precision_limit` before the gap beside a slit's tip is down to twice the length that counts as 0, and before rounding would get the next mesh refused or make a side too long. Those last two take a gap, a triangle or a side that's within rounding of its limit already.
- These are `OutOfRange` if they're under about 2.2e-308: a conductivity, a fixed edge's length times conductivity, and the largest of a field's fluxes, unless that's 0. So is a level that rounding leaves uncertain by a millionth of the largest value.

### A given mesh and its problem
- Every point has to be a corner, and no two can be in one place, so a slit needs some width.
- A gap's width is measured square to either of its sides. Where some of the plate lies between two sides they don't face each other, and each clear stretch is judged by its own length.
- `:hairline_gap` gives each side's lower point first, and the lower side first. Of several gaps, it gives any one.
- Refusals come in this order: a mesh's other faults, a hairline gap, the other `ProblemError`s, the longest sides, and `OutOfRange`.
- Longest sides that need more than the budget, or finer triangles than the coordinates hold, are refused even if the coarse mesh is already over the budget. Otherwise such a mesh is solved once.
- Of several materials, `:side_too_fine` names the one whose side is still the most times too long.

### A solution
- `error` also counts what's wrong along exchange edges, as the integral of `coefficient` times the value's error squared.
- `relative_error` is `error` over the root of `error` squared plus the computed field's energy, so it's never over 1.
- `marked_count` leaves out the neighbors that are split only for rule 1.
- The coarse mesh's points keep their positions in the list. Refined triangles run counterclockwise, and an edge's lower end comes first.
- The flow through an edge inside the plate is the total for both of its sides.
- Where fixed edges meet, each gets the flow that's seen beside it, and they divide the rest of that point's flow by length times conductivity.

### A drawing
- A shape's corner or a line's point that's given twice in a row counts as one.
- A side between two shapes of one material doesn't show, so it gets no edges and no line's point moves to it. The corners that show are where the sides that show turn or meet, and any uncovered corner of a shape that lies along one.
- The lines that name a hairline gap may stop short of each end by the snap distance, but not by over a quarter of the gap.
- A hole that cuts nothing is accepted, unless later shapes cover it wholly. One that reaches beyond the materials is accepted even then, if it and the later shapes cross over 100,000 times, meet over a million times, or are too tangled to tell.
- Where sides meet at under 60 degrees, a triangle may be thin only if its shortest side is within a third of the shorter side's length from the corner. A thin wedge may have thin triangles all along, even beyond a line that crosses it.
- The limit on triangles only refuses a drawing, and never changes its mesh.

### Needles
- A needle is closed whether its corner is rounded short of the side or past it, even between shapes of one material, and even if its corner is covered.
- A layer is of even thickness if its two ends differ by no more than a hundredth. One that tapers more is a wedge, though it has no tip.
- A shape is itself a thin wedge where its own far side is within the snap distance of the wedge.
- A needle's corner goes to an end of the side if that's within the snap distance. Otherwise it goes along its own other side if that's no farther, or else to the nearest point. That distance goes by the plate's size before any needle is closed.
- A wider wedge whose narrow end is a rounded corner is kept, and that corner is put on the side.
- Sides that meet a moved corner or its sides bend to stay joined. A line that passes within the snap distance of such a place goes through it.
