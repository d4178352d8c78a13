# Notes

## Open questions
None.

## Rules that must always hold
1. A cell that overlaps an excluded strip on the ground gets nothing, of any product, at any angle. That's the strip as I wrote it, with all of its decimals.
2. A strip never costs me a cell that's more than 3 cm from it, or more than 1 cm if its coordinates are whole centimetres.
3. Every cell that isn't excluded gets the table's nearest rate to what my adviser asked for there.
4. No cell gets more than my maximum rate for that product.
5. My spreader is never given more different rates than it accepts, or a rate that it can't be set to.
6. The order is worked out from the cells in the file, and rounded once. It's never short, and never a whole unit too much.
7. A file reads back as the map that was made, whichever version of the program made it, and a damaged file is refused.
8. In the saved file, my tramline lies along the middle of a row, or would if the grid reached it, and every cell lies where its rate was worked out for.
9. A run that fails never leaves me half a file, and `write` never replaces a plan that's at the map's path when it comes to save.
10. An outline that goes both ways around its inside ground, with its corners at the nearest centimetre, never gives a map.
11. No plan is refused just for the number of decimals in an outline, and whole centimetres give the same file, order and warnings however they're written.
12. I'm warned of every strip that excludes no cell, every hidden zone and every product that gets nothing, and of no others.

## Other rules
- A cell that hangs over the field's edge is advised less than its zone's rate. It may still get the full rate, if that's the nearest in the table.
- A strip excludes each cell that one of its spikes or links passes through, though they share no area. A cell that only shares a side or a corner is excluded just if the strip has a margin. That's a centimetre all around if any of the strip's own coordinates isn't a whole centimetre, and a millimetre more if the tramline slants. No margin is added for drift, so that has to be drawn into the strip.
- An outline may touch itself, and all the ground that it winds around is inside. It may go there and back along a line, as a spike or to reach a hole or another part. If such a line closes a loop and has no inside ground on either hand, the outline is refused for going around and back again, unless it also crosses itself, which is then the reason given.
- With a slanting tramline, a zone's corner that's 1 mm into a row adds that row to the grid. A zone that comes out with no width, on the line between two rows or columns, is given the one to the driver's left or ahead.
- Excluded cells have no say in the choice of the table. The text map shows them like any others that get zero, since the file doesn't tell them apart.
- A plan is refused if it has an unknown field, names a product twice, gives a rate for a product that isn't listed, has no zone or no product, or has `null` for its `tramline`.
- A coordinate has to be within 20,000 km of zero, once it's at the nearest centimetre. A product's name is 1 to 255 bytes with no control characters, and a bag is 1 to 65,535 kg.
- A coordinate may be in quotes, and is then read just as it would be without them. A tramline's can't then have an exponent.
- Warnings of one kind follow the plan's order: that of the zones and then of each zone's `rates`, or of the strips, or of the products. Those of products that get nothing are given once the map is saved, and the order is printed last.
- A strip isn't warned of if it excludes a cell that gets nothing anyway, such as one that's outside every zone or under another strip.
- A zone that's covered to within 0.0001 percentage points of 99% may or may not count as hidden.
- `write` checks the map's path at the start, and again when the map is ready, so a late refusal follows the plan's warnings. A map that's damaged in its first four bytes isn't replaced, and has to be removed by hand.
- `write` refuses to save the map to a file, a pipe or a terminal that it also prints to, such as /dev/stdout. If it prints to any terminal, that rules out /dev/tty, and the terminal that its input is on. To see the order without keeping a map, name /dev/null.
