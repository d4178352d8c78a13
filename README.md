# ratemap
ratemap is for a farmer who has an adviser's map of fertilizer rates, and a spreader that only accepts a coarse grid with a few different rates. It turns the adviser's zones into that grid, saves it as a file for the spreader, and says how much of each product to order. Any cell that overlaps an excluded strip, such as a brook, gets nothing.

## A first map
You describe the field in a *plan*. This one is [examples/paddock.json](examples/paddock.json). It has a paddock of 160 by 60 metres, with a patch of loam at its east end and a brook across it.

    {
      "cell_size": 20,
      "rate_count": 3,
      "products": [{"name": "urea", "max_rate": 180, "rate_step": 10, "bag_kg": 25}],
      "zones": [
        {"name": "paddock", "rates": {"urea": 120}, "outline": [[0, 0], [160, 0], [160, 60], [0, 60]]},
        {"name": "loam", "rates": {"urea": 200}, "outline": [[100, 0], [160, 0], [160, 60], [100, 60]]}
      ],
      "excluded": [{"name": "brook", "outline": [[45, 0], [49, 0], [69, 60], [65, 60]]}]
    }

Run `stet build` in this folder, which builds the program as tmp/main. Then `write` saves the map and prints the order. Here it also warns that the loam was advised more than the farmer allows.

    $ tmp/main write examples/paddock.json tmp/paddock.frm
    ratemap: warning: zones[1] "loam": 200 kg/ha of urea is capped at 180
    Order
      urea: 5 bags of 25 kg (125 kg)

`show` reads the saved file back, and draws it with a character for each cell. The dots are the cells that the brook runs through.

    $ tmp/main show tmp/paddock.frm
    8 x 3 cells of 20 m, north at the top, south-west corner at (0, 0)

    urea, at most 180 kg/ha
    11..1222
    11..1222
    11.11222
      . = 0 kg/ha on 5 cells
      1 = 120 kg/ha on 10 cells
      2 = 180 kg/ha on 9 cells

    Order
      urea: 5 bags of 25 kg (125 kg)

[examples/wheat.json](examples/wheat.json) is a larger plan with two products, and [examples/wheat.txt](examples/wheat.txt) is what `show` prints for it.

It's proved that a cell which overlaps a strip gets nothing, that no cell gets more than the maximum, and that the order covers the cells in the file. Averaging the zones' rates over each cell is only tested. [What's proved, and what's only tested](#whats-proved-and-whats-only-tested) has the whole list.

## The plan
A plan is a JSON file. Lengths are in metres, and rates are in whole kg/ha up to 65,535. An outline's coordinates may have any number of decimals, but `cell_size` and the tramline's points have to be whole centimetres.

| Field | Meaning |
|-|-|
| `cell_size` | This is the side of a square cell, up to 655.35. |
| `rate_count` | This is how many different rates the spreader accepts for a product, counting zero. It's from 2 to 16. |
| `tramline` | This may be left out. It gives two different `[east, north]` points, A and B, that the rows are to follow. |
| `products` | There may be up to 255. Each has a `name` and a `max_rate`. With `rate_step`, only its multiples are used. With `bag_kg`, the order is in whole bags. Both are 1 if left out. |
| `zones` | Each has an `outline`, `rates` by product name, and perhaps a `name`. Where zones overlap, the last one that gives a rate for the product wins. |
| `excluded` | Each strip has an `outline`, and perhaps a `name`. Write `[]` if there are none. |

An outline is a list of `[east, north]` corners on flat ground, such as UTM, and not degrees. It can be pasted in as a mapping program exports it. It has to have some area, and it mustn't cross itself, or go around some ground and then back again. [Fine points](#fine-points) says more about outlines.

## How a cell gets its rate
With no tramline, the grid's rows run east from the zones' south-west corner. Any grid is at most 4,096 cells each way. Each product is then worked out by itself:

1. A cell that overlaps a strip gets zero, however thin the sliver.
2. Every other cell has its *advice*, which is the mean of its zones' rates by area, to the nearest kg/ha. Each zone is first capped at `max_rate`, and ground outside the zones counts as zero.
3. The program chooses a *table* of at most `rate_count` rates, one of which is zero. It takes the table that misplaces the least fertilizer, and of equally good ones, one with the fewest rates.
4. Each cell gets the rate in the table that's nearest to its advice, or the lower of two.

The order adds up the written cells exactly, and rounds up once, to a whole bag or kilogram.

## A tramline
If the plan gives A and B from the tractor's guidance, each row of the map is one pass. This plan is [examples/tramline.json](examples/tramline.json) without its potash:

    {"cell_size": 20, "rate_count": 3, "tramline": [[100, 200], [140, 230]],
     "products": [{"name": "urea", "max_rate": 180, "rate_step": 10, "bag_kg": 25}],
     "zones": [
       {"rates": {"urea": 120}, "outline": [[93.04, 176.03], [172.96, 235.97], [133.99, 287.93], [54.07, 227.99]]},
       {"rates": {"urea": 220}, "outline": [[126, 232], [157.96, 255.97], [133.99, 287.93], [102.03, 263.96]]}],
     "excluded": [
       {"name": "brook", "outline": [[88, 166], [184, 238], [178.03, 245.96], [82.03, 173.96]]},
       {"name": "well", "outline": [[67.6, 223.2], [70.8, 225.6], [68.4, 228.8], [65.2, 226.4]]}]}

`show` draws it from above, with A to B running left to right, so the top row is the furthest to the driver's left. The corner is in the plan's coordinates, to the nearest centimetre.

    5 x 4 cells of 20 m, tramline from (100, 200) to (140, 230) running left to right, bottom left corner at (102, 164)

    urea, at most 180 kg/ha
    .1122
    11122
    11111
    .....
    …

The line through A and B runs down the middle of a row, and A is on the side between two columns. Of that endless pattern, the grid is the smallest block that covers the zones, so A and B may be far outside it.

## Warnings
`write` warns of four things, in the order below. The warnings go to standard error, and it still saves the map and exits with 0. `show` gives no warnings.

    ratemap: warning: zones[1] "loam": 200 kg/ha of urea is capped at 180
    ratemap: warning: excluded[0] "pond": it's outside the grid, so it protects nothing
    ratemap: warning: zones[0] "wet hollow": later zones hide its rate for urea
    ratemap: warning: potash gets nothing on any cell

1. A zone's rate is above the product's maximum.
2. A strip excludes no cell. Each strip is judged alone, with its margin and its spikes, so that includes one that bends around the grid or has it in a hole.
3. A zone is hidden, which means that later zones that rate the product cover more than 99% of its area, alone or together. Strips and cells play no part in that.
4. All of a product's cells in the saved map are zero, whatever the cause.

## Saving, and exit codes
`write` replaces a file that's already at the map's path if that file is empty, or starts with `FRM1` or `FRM2` as a map does. It doesn't look at the rest, so it would replace a text that starts that way too. It refuses to replace any other file, even one that's put there during the run.

The exit code is 0 for success, and 1 for a plan or a map that's refused. It's 2 for a wrong command line, or a file that can't be read, written or replaced.

## What's proved, and what's only tested
A rule that's proved holds for every input, and `stet prove` checks that. One that's only tested has held for the inputs that `stet test --scripts` tries.

**These are proved of every file that's saved:**
- A cell gets zero if a strip overlaps it on the ground, however thin the sliver. That holds at every angle, and of the strip as it's written, with all of its decimals. A strip's outline counts as part of it, but a hole in it doesn't.
- No other cell is excluded, unless it's less than 3 cm from a strip with a coordinate that isn't a whole centimetre, or less than 3 mm from any strip when the tramline slants.
- No cell is above its product's maximum, every cell's rate is a multiple of the step, and no table has more than `rate_count` rates.
- Every cell that isn't excluded gets the table's nearest rate to its advice, or the lower of two. No permitted table would misplace less over those cells. So a product gets something if any such cell is advised a whole step, and the maximum allows one. Working out each cell's advice is only tested.
- The map is made from all that the plan's text says: every strip, corner, rate and limit, with none lost or changed. Each coordinate of an outline is taken to its nearest centimetre, with a half going away from zero. With a tramline, each corner is then turned to the nearest millimetre.
- The grid covers every zone that gives a rate, once its corners are rounded. The file holds that same grid, and the plan's A and B if it has a tramline.
- Before saving, `write` has checked that the map's path doesn't lead to the plan, and that any file there is empty or starts as a rate map does. The save itself either takes a free name, or replaces only an empty file or a map that it finds unchanged. A path that can't be saved in either way, as in /dev, is written directly.

**These are proved of the file, the order and the warnings:**
- Every map is written in the layout that's given [below](#the-file), and reads back as the same map.
- A file is accepted exactly if it holds a map in that layout, with the right checksum, and decoding never panics. A checksum can't notice all possible damage.
- When `write` succeeds, it has printed just the order for the cells in the file that it saved. When `show` succeeds, its output ends with the order for the cells in the file that it read. When `show` refuses a file, it prints no order.
- When `write` succeeds, it has made a "gets nothing" warning for each product whose saved cells are all zero, and for no other. Printing those warnings is only tested.
- The "protects nothing" warnings that are made for a plan's strips are one for each strip that excludes no cell, in order, and no others. Putting them among the other warnings, and printing them, is only tested.
- Each product's number of bags covers its cells, and one bag fewer wouldn't.

**The proofs have limits.** Splitting a coordinate into its sign, digits and exponent is only tested. The proofs rely on Stet's own claims about JSON, CRC-32 and files. They don't say that a good plan is accepted, or that a run finishes without a panic or running out of memory.

**One thing is also checked on every run.** Before `write` saves a file, it decodes the bytes, and stops unless they give exactly the planned map.

**These are only tested:**
- Each cell's advice and its rounding are compared with plain polygon clipping, and for a turned grid with cells laid on the ground by sines and cosines. The advice uses floats.
- Plans are accepted or refused, and the other warnings are given, as this page says. Outlines that go over their own edges are compared with a flood fill, and those that go both ways with a sample of all of their ground.
- No plan is refused for its decimals, up to a million of them, and whole centimetres give the same plan however they're written.
- Large fields of small, long or nested zones don't take minutes, and a field gives the same map however it's cut up.
- Hidden zones are compared with plain polygon clipping, down to slivers of half a square centimetre that cross the largest grid.
- The grid is the smallest that starts at the zones' south-west corner, or the smallest block of a tramline's cells.
- A tramline changes neither which outlines are accepted nor which zones are hidden.
- Of equally good tables, one with the fewest rates is chosen. The test tries them all.
- The layout in the claims is the one below. It's compared with a file of each kind that was worked by hand, and any flipped bit or lost ending in those files is noticed.
- The text map with its first line and its legend, the command line and the exit codes are as this page shows them.
- A crash or a full disk leaves the old file or the new one. On a FAT or exFAT disk, as most memory sticks are, a power cut during the save can lose both.
- A file that arrives at any step of a run is kept, except in [the instant before a map is replaced](#the-instant-before-a-map-is-replaced), and the refusal is the same as at the start.
- The plan isn't overwritten through a link, and the map is never mixed with what's printed, in a file, in a pipe or on a terminal.

## Fine points
### Outlines that touch or cross themselves
An outline counts as crossing itself if two edges cross between their corners, or if it goes clockwise around some of its inside ground and anticlockwise around some other. So parts that touch or are linked have to be drawn the same way, or listed separately. Spikes are accepted, and so are keyholes, whose holes aren't inside ground.

A crossing that's exactly at a corner is still let through if all the inside ground goes one way. That can be a spike or a link that crosses an edge, or a loop within the outline's own ground. Such a loop is inside if it goes the same way as the outline, and is a hole if it goes the other way.

### Rounding
An exported corner may look like `[512040.318274, 1.42e-14]`. For the grid, the advice, hidden zones and whether the outline is accepted, each coordinate counts as the nearest centimetre. That goes by its digits, and a half goes away from zero, so `1.005` is 1.01 and `-0.005` is -0.01. Neighbouring corners that then fall together count as one.

**The limit:** an outline that was sound as written is refused if, once it's rounded, it has no area, crosses itself, or goes around some ground and back again. That can happen where it's narrower than about a centimetre and a half. For example, a ring that's 3 mm wide "goes around some ground and back again". Widen such a part, or leave it out.

A strip still protects every cell that it overlaps as it's written. So if any of its coordinates isn't a whole centimetre, it gets a margin. The cells that it only touches get zero too, and so may others within 3 cm of it, but none further off.

A tramline that runs due north, south, east or west is as exact as none. At any other angle, each corner goes from its centimetre to the nearest millimetre, along the rows and across them. To make up for that, a cell that touches a strip is excluded too, and so may one be that's within 3 mm of it, or within the same 3 cm of a strip that isn't in whole centimetres. Which outlines are accepted, and which zones are hidden, don't depend on the tramline.

A cell's advice is rounded up from a half. The areas are floats, so a mean that's short of a half by less than 0.0001 kg/ha may be rounded up too.

### The instant before a map is replaced
**The limit:** `write` looks at an old map or an empty file for the last time once the new map is on the disk, and then renames that over it. A file that's saved there in the instant between the two is lost. If nothing had the name, there's no such instant, except through a link, for a path in /dev, or on the odd shared folder that can't rename without replacing.

## The file
Numbers are big-endian, and unsigned unless it says otherwise.

| Bytes | Content |
|-|-|
| | *With no tramline:* |
| 4 | `FRM1` |
| 4, 4 | The grid's west and south sides, in signed centimetres |
| | *Or with one:* |
| 4 | `FRM2` |
| 4, 4, 4, 4 | A's east and north, and then B's, in signed centimetres. The two points differ. |
| 8, 8 | The first column and the first row, which are signed and within 6,000,000,000 of zero |
| | *Then, in both:* |
| 2, 2, 2 | The cell size in centimetres, and the numbers of columns and rows |
| 1 | The number of products |
| | *Then, for each product:* |
| 1, n | The size of its name, and the name in UTF-8 |
| 2, 2 | Its maximum rate, and its bag size in kg |
| 1, 2 each | The number of rates, and the rates, which rise from 0 |
| 4 × (rows + 1) | Each row's offset in bytes from this product's first run, and then the size of all its runs. The bottom row is first, which is the southern one or the one furthest to the driver's right. |
| 2 each | The runs, from left to right in each row, which is eastward or the way from A to B. The top 12 bits are the length less one, and the bottom 4 are a place in the table. |
| | *And last:* |
| 4 | The CRC-32 of all the bytes before it |

In an `FRM2` file with cells of size s, count columns c and rows r from 0. Facing from A to B, a cell reaches from (first column + c) × s ahead of A to s further on. Its middle is (first row + r) × s to the left of the line through A and B. Negative distances are behind A, or to the right.

## Time and memory
Where zones only meet their neighbours, the time grows about in step with their number, at any angle. Where they overlap, each crossing of two edges adds to it. These plans have three products, but for the last:

| Plan | Time |
|-|-|
| 400 ha in 6 m cells, with 200 zones of 200 corners, with a tramline or without | 0.1 s |
| 400 ha in 12 m cells, as 443,556 pixels of 3 m | 1.5 s |
| The same, with a slanting tramline | 4.5 s |
| 400 ha in 12 m cells, as 166,000 slanting patches of 2 × 12 m | 1 s |
| The same, with each coordinate up to 5 cm out | 2.5 s |
| 400 ha in 6 m cells, with 600 large zones that all overlap each other | 2 s |
| The largest grid, with 1,000 zones of 200 corners and 50 strips | 2 s |
| The largest grid, with 40 strips that each run its length | 15 s |

Long strips on a large grid are the slow kind of plan: 300 of those take nearly two minutes. Memory is about 32 MB for each product on the largest grid, and 650 MB for the pixels. It also grows with the square of how deep zones are piled on one spot, and is 360 MB for 3,900 that are each inside the last.
