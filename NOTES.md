# Notes

## Open questions
SPEC.md is a short brief. These are the readings that were chosen where it would matter most if the owner meant something else.

- **What does a cell get when it overlaps several zones, or hangs over the field's edge?** The mean of their rates, weighted by area, with ground outside every zone counted as zero. So an edge cell gets less than its zone's rate, and a cell that only grazes the field doesn't spread a full dose beyond it.
- **What if zones overlap each other?** The later one in the plan wins, so an island can be drawn on top of the zone around it.
- **Does a cell that only touches a strip overlap it?** No. Sharing a side or a corner isn't an overlap, but any sliver is. No margin is added for drift, so that has to be drawn into the strip.
- **What is a "whole unit", and which way is it rounded?** A bag of the product, or a kilogram if the plan gives no bag size. It's rounded up, so that the farmer doesn't run short.
- **Is zero one of the spreader's handful of rates?** Yes, it always takes one place in the table.

## Rules that must always hold
1. A cell that overlaps an excluded strip gets nothing, of any product.
2. No cell gets more than my maximum rate for that product.
3. My spreader is never given more different rates than it accepts, or a rate that it can't be set to.
4. Every other cell gets the table's nearest rate to what my adviser asked for there.
5. The order is worked out from the cells in the file, and rounded once. It's never short, and never a whole unit too much.
6. The file reads back as the map that was made, and a damaged file is refused.
7. A run that fails never leaves me half a file, and never overwrites my plan.
