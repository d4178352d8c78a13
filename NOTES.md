# Notes

## Open questions
SPEC.md is a short brief. These are the readings that were chosen where it would matter most if the owner meant something else.

- **What does a cell get when it overlaps several zones, or hangs over the field's edge?** The mean of their rates, weighted by area, with ground outside every zone counted as zero. So an edge cell gets less than its zone's rate, and a cell that only grazes the field doesn't spread a full dose beyond it.
- **What if zones overlap each other?** The later one in the plan wins, so an island can be drawn on top of the zone around it. If the whole field is listed last, it hides every island, even one with a rate of zero, and there's no warning.
- **Does a cell that only touches a strip overlap it?** No. Sharing a side or a corner isn't an overlap, but any sliver is. No margin is added for drift, so that has to be drawn into the strip.
- **What if an outline goes around some ground and then back again?** The plan is refused. It could mean that the ground is in or that it's out, and a wrong guess would fertilize a strip.
- **What if an outline crosses itself exactly at one of its corners?** It's accepted, as two parts that touch. So the strip `[[0,0],[40,0],[20,15],[0,30],[40,30]]` protects two triangles, and the ground beside them is fertilized, though the same bow tie without its middle corner is refused. Refusing it would catch a few more corners in the wrong order, but also some outlines that were meant.
- **Does a strip's line with no width exclude anything?** Yes. A cell gets zero if a spike, or a link between two parts, passes through it, though they share no area. That errs toward spreading nothing. Parts that are listed as separate strips need no link.
- **Should a product that ends up with nothing anywhere get a warning?** It gets none, and its order is 0 kg. That happens if no zone gives it a rate, or if its `rate_step` is above its `max_rate`.
- **What is a "whole unit", and which way is it rounded?** A bag of the product, or a kilogram if the plan gives no bag size. It's rounded up, so that the farmer doesn't run short.
- **Is zero one of the spreader's handful of rates?** Yes, it always takes one place in the table.

## Rules that must always hold
1. A cell that overlaps an excluded strip gets nothing, of any product.
2. No cell gets more than my maximum rate for that product.
3. My spreader is never given more different rates than it accepts, or a rate that it can't be set to.
4. Every other cell gets the table's nearest rate to what my adviser asked for there.
5. The order is worked out from the cells in the file, and rounded once. It's never short, and never a whole unit too much.
6. The file reads back as the map that was made, and a damaged file is refused.
7. A run that fails never leaves me half a file, and no run overwrites a plan of mine.

## Other rules
- A plan is refused if it has an unknown field, names a product twice, gives a rate for a product that isn't listed, or has no zone or no product.
- An outline is refused if it has no area, or if two of its edges cross between their corners. It may touch itself, and then all the ground that it winds around is inside. So a keyhole's hole is left out only if it's drawn the opposite way around.
- An outline may go there and back along a line, to reach a hole or another part, or as a spike. It's refused if such a line closes a loop and has no inside ground on either hand.
- A coordinate has to be within 20,000 km of zero. A product's name is 1 to 255 bytes with no control characters, and a bag is 1 to 65,535 kg.
- `write` warns, and goes on, if a zone's advice is above the maximum, or if a strip is wholly to one side of the grid.
- Excluded cells have no say in the choice of the table. Of equally good tables, one with the fewest rates is chosen.
- `write` replaces a file that's already there only if it's empty or starts with `FRM1`. So a map that's damaged in those bytes has to be removed by hand. It prints the order after it has saved the map.
- `write` refuses to save the map to a file or a pipe that it also prints to, such as /dev/stdout. To see the order without keeping a map, name /dev/null.
- The text map shows an excluded cell like any other that gets zero, since the file doesn't tell them apart.
