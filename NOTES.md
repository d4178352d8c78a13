# Notes

## Open questions
None.

## Rules that must always hold
1. A cell that overlaps an excluded strip on the ground gets nothing, of any product, at any angle. That's the strip as I wrote it, with all of its decimals.
2. No cell gets more than my maximum rate for that product.
3. My spreader is never given more different rates than it accepts, or a rate that it can't be set to.
4. Every other cell gets the table's nearest rate to what my adviser asked for there.
5. The order is worked out from the cells in the file, and rounded once. It's never short, and never a whole unit too much.
6. The file reads back as the map that was made, and a damaged file is refused.
7. A run that fails never leaves me half a file, and `write` never replaces a plan that's at the map's path when it comes to save.
8. An outline that goes both ways around its inside ground, with its corners at the nearest centimetre, never gives a map.
9. I'm warned of every hidden zone and of every product that gets nothing, and of no others.
10. In the saved file, my tramline lies along the middle of a row, or would if the grid reached it, and every cell lies where its rate was worked out for.
11. A plan with no tramline gives the same file, order and warnings as it did before there were tramlines, and old maps show as before, if its coordinates are whole centimetres.
12. No plan is refused just for the number of decimals in an outline.
13. A plan whose coordinates are all whole centimetres, however they're written, gives the same file, order and warnings as it did before finer ones were accepted.
14. A strip with finer corners never costs me a cell that's more than 3 cm from it.
15. I'm warned of every strip that excludes no cell, and of no other.

## Other rules
- A cell gets the mean of its zones' rates, weighted by area, with ground outside every zone counted as zero. So a cell that hangs over the field's edge gets less than its zone's rate.
- Where zones overlap, the later one in the plan wins, so an island can be drawn on top of the zone around it.
- A cell that only shares a side or a corner with a strip doesn't overlap it, but any sliver does. No margin is added for drift, so that has to be drawn into the strip.
- If any coordinate of a strip isn't a whole centimetre, that strip gets a centimetre of margin all around, so a cell that it only touches gets zero. The plan's other strips, and its zones' decimals, make no difference to that.
- With a tramline that doesn't run due north, south, east or west, a cell that touches a strip gets zero too, and so may one that's up to 3 mm from it. For a strip in whole centimetres, a centimetre is the most that's allowed.
- At those angles, the advice and the grid's extent take each corner of a zone to the nearest centimetre, and then to the nearest millimetre along the rows and across them. So a corner that's 1 mm into a row adds that row to the grid. A zone that comes out with no width, on the line between two rows or columns, is given the one to the driver's left or ahead.
- A cell gets zero if a strip's spike, or a link between two of its parts, passes through it, though they share no area. Parts that are listed as separate strips need no link.
- A whole unit is a bag of the product, or a kilogram if the plan gives no bag size. The order is rounded up.
- Zero always takes one place in the table.
- A plan is refused if it has an unknown field, names a product twice, gives a rate for a product that isn't listed, or has no zone or no product.
- An outline is refused if it has no area, or if two of its edges cross between their corners. It may touch itself, and then all the ground that it winds around is inside. So a keyhole's hole is left out only if it's drawn the opposite way around.
- An outline is refused if it goes around some ground and then back again, since that could mean that the ground is in or that it's out.
- An outline that goes both ways around its inside ground is said to cross itself, even if it also goes around some ground and back again.
- An outline may go there and back along a line, to reach a hole or another part, or as a spike. It's refused if such a line closes a loop and has no inside ground on either hand.
- A `tramline` of `null` is refused, like anything else that isn't two different points.
- Which outlines are accepted, and which zones are hidden, never depend on the tramline.
- A coordinate may be in quotes, and is then read just as it would be without them. A tramline's can't then have an exponent.
- A coordinate has to be within 20,000 km of zero, once it's at the nearest centimetre. A product's name is 1 to 255 bytes with no control characters, and a bag is 1 to 65,535 kg.
- `write` warns, and goes on, if a zone's advice is above the maximum, and then if a strip excludes no cell. Warnings of hidden zones come next, and those of products that get nothing come last. `show` gives no warnings.
- A strip isn't warned of if it excludes a cell that gets nothing anyway, such as one that's outside every zone or under another strip.
- A zone is hidden for a product if later zones that rate that product cover more than 99% of its area. Within 0.0001 percentage points of that, it may go either way. The warnings are in the order of the zones, and then of each zone's `rates`.
- A product gets nothing if every one of its cells in the saved map is zero, whatever the cause. That's said once the map is saved, in the order of `products`.
- Excluded cells have no say in the choice of the table. Of equally good tables, one with the fewest rates is chosen.
- `write` replaces a file that's already there only if it's empty or starts with `FRM1` or `FRM2`. So a map that's damaged in those bytes has to be removed by hand. It checks the path at the start, and again when the map is ready, so a late refusal follows the plan's warnings. It prints the order after it has saved the map.
- `write` refuses to save the map to a file, a pipe or a terminal that it also prints to, such as /dev/stdout. If it prints to any terminal, that rules out /dev/tty, and the terminal that its input is on. To see the order without keeping a map, name /dev/null.
- The text map shows an excluded cell like any other that gets zero, since the file doesn't tell them apart.
