# ratemap
Turns an adviser's zones into a fertilizer spreader's binary grid. It chooses a few permitted rates for each product, and gives nothing to any cell that overlaps an excluded strip. Reading the file back gives a text map and the amounts to order.

Build it with `stet build`, which writes tmp/main. Then:

    tmp/main write examples/wheat.json tmp/wheat.frm    # saves the map, and prints the order
    tmp/main show tmp/wheat.frm                         # prints the map and the order

The second prints [examples/wheat.txt](examples/wheat.txt), where the gap is a brook:

    urea, at most 200 kg/ha
    1111111111122222..222222222222
    1111111111222222..222222222223
    1111111112222222..222222223333
    111111111222222..2222222333333
    111111112222222..2222223333333
    222222222222222.22222233333333
    22222222222222..22222233333333
    22222222222222..22222333333333
      . = 0 kg/ha on 15 cells
      1 = 90 kg/ha on 47 cells
      2 = 150 kg/ha on 135 cells
      3 = 200 kg/ha on 43 cells
    …
    Order
      urea: 20 bags of 25 kg (500 kg)
      potash: 228 kg

The exit code is 1 for a plan or a map that's refused, and 2 for a wrong command line or a file that can't be read or written. `write` replaces an old map, but not a file that holds anything else, even one that's put there during the run.

**The limit:** `write` looks at an old map or an empty file for the last time once the new map is on the disk, and then renames that over it. A file that's saved there in the instant between the two is lost. If nothing had the name, there's no such instant, except through a link, for a path in /dev, or on the odd shared folder that can't rename without replacing.

## The plan
A plan is JSON, like [examples/wheat.json](examples/wheat.json). Lengths are metres. An outline's may have any number of decimals, but `cell_size` and the tramline's points have to be whole centimetres. Rates are whole kg/ha up to 65,535.

| Field | Meaning |
|-|-|
| `cell_size` | The side of a square cell, up to 655.35. |
| `rate_count` | How many different rates the spreader accepts for a product, counting zero: 2 to 16. |
| `tramline` | Optional. Two different `[east, north]` points, A and B, that the rows are to follow. |
| `products` | Up to 255. Each has a `name` and a `max_rate`. With `rate_step`, only its multiples are used. With `bag_kg`, the order is in whole bags. Both are 1 if left out. |
| `zones` | Each has an `outline`, `rates` by product name, and perhaps a `name`. Where zones overlap, the last one that gives a rate for the product wins. |
| `excluded` | Each has an `outline`, and perhaps a `name`. Write `[]` if there are none. |

An outline is a list of `[east, north]` corners on flat ground, such as UTM, and not degrees. It mustn't go around some ground and then back again, or cross itself. It counts as crossing itself if two edges cross between their corners, or if it goes clockwise around some of its inside ground and anticlockwise around some other. So parts that touch or are linked have to be drawn the same way, or listed separately. Spikes are accepted, and so are keyholes, whose holes aren't inside ground.

A crossing that's exactly at a corner is still let through if all the inside ground goes one way. That can be a spike or a link that crosses an edge, or a loop within the outline's own ground. Such a loop is inside if it goes the same way as the outline, and is a hole if it goes the other way.

An outline can be pasted in as a mapping program exports it, with corners like `[512040.318274, 1.42e-14]`. For the grid, the advice, hidden zones and whether the outline is accepted, each coordinate counts as the nearest centimetre. That goes by its digits, and a half goes away from zero, so `1.005` is 1.01 and `-0.005` is -0.01. Neighbouring corners that then fall together count as one.

**The limit:** an outline that then has no area, or crosses itself, is refused, even if it was sound as written. That can happen where it's narrower than about a centimetre and a half, so widen that part or leave it out.

A strip still protects every cell that it overlaps as it's written. So if any of its coordinates isn't a whole centimetre, it gets a margin. The cells that it only touches get zero too, and so may others within 3 cm of it, but none further off.

With no tramline, the grid's rows run east from the zones' south-west corner. Any grid is at most 4,096 cells each way.

A cell's advice is the mean of its zones' rates by area, to the nearest kg/ha, and a half is rounded up. (The areas are floats, so a mean that's short of a half by less than 0.0001 kg/ha may be rounded up too.) Each zone is first capped at `max_rate`, and ground outside the zones counts as zero. The table is the one that misplaces the least fertilizer, and each cell gets the rate in it that's nearest to its advice, or the lower of two. The order adds up the written cells exactly, and rounds up once.

## A tramline
With A and B from the tractor's guidance, each row of the map is one pass. This plan is [examples/tramline.json](examples/tramline.json) without its potash:

    {"cell_size": 20, "rate_count": 3, "tramline": [[100, 200], [140, 230]],
     "products": [{"name": "urea", "max_rate": 180, "rate_step": 10, "bag_kg": 25}],
     "zones": [
       {"rates": {"urea": 120}, "outline": [[93.04, 176.03], [172.96, 235.97], [133.99, 287.93], [54.07, 227.99]]},
       {"rates": {"urea": 220}, "outline": [[126, 232], [157.96, 255.97], [133.99, 287.93], [102.03, 263.96]]}],
     "excluded": [
       {"name": "brook", "outline": [[88, 166], [184, 238], [178.03, 245.96], [82.03, 173.96]]},
       {"name": "well", "outline": [[67.6, 223.2], [70.8, 225.6], [68.4, 228.8], [65.2, 226.4]]}]}

`show` draws it from above, with A to B running left to right, so the top row is the furthest to the driver's left. The corner is in the plan's coordinates, to the nearest centimetre.

    5 x 4 cells of 20 m, tramline from (100, 200) to (140, 230) running left to right, bottom left corner at (102, 164)

    urea, at most 180 kg/ha
    .1122
    11122
    11111
    .....
    …

The line through A and B runs down the middle of a row, and A is on the side between two columns. Of that endless pattern, the grid is the smallest block that covers the zones, so A and B may be far outside it.

A tramline that runs due north, south, east or west is as exact as none. At any other angle, each corner goes from its centimetre to the nearest millimetre, along the rows and across them. To make up for that, a cell that touches a strip is excluded too, and so may one be that's within 3 mm of it, or within the same 3 cm of a finer strip. Which outlines are accepted, and which zones are hidden, don't depend on the tramline.

## Warnings
`write` warns on standard error, and still saves the map and exits with 0:

    ratemap: warning: zones[0] "wet hollow": later zones hide its rate for urea
    ratemap: warning: potash gets nothing on any cell

A zone is hidden if later zones that rate the product cover more than 99% of its area, alone or together. Strips and cells play no part in that. A product gets nothing if all of its cells in the saved map are zero, whatever the cause. Before those lines come any for advice that's above the maximum, and then one for each strip that excludes no cell: "it's outside the grid, so it protects nothing". Each strip is judged alone, with its margin and its spikes, so that includes one that bends around the grid or has it in a hole. `show` gives no warnings.

## The file
Numbers are big-endian, and unsigned unless it says otherwise.

| Bytes | Content |
|-|-|
| | *With no tramline:* |
| 4 | `FRM1` |
| 4, 4 | The grid's west and south sides, in signed centimetres |
| | *Or with one:* |
| 4 | `FRM2` |
| 4, 4, 4, 4 | A's east and north, and then B's, in signed centimetres. The two points differ. |
| 8, 8 | The first column and the first row, which are signed and within 6,000,000,000 of zero |
| | *Then, in both:* |
| 2, 2, 2 | The cell size in centimetres, and the numbers of columns and rows |
| 1 | The number of products |
| | *Then, for each product:* |
| 1, n | The size of its name, and the name in UTF-8 |
| 2, 2 | Its maximum rate, and its bag size in kg |
| 1, 2 each | The number of rates, and the rates, which rise from 0 |
| 4 × (rows + 1) | Each row's offset in bytes from this product's first run, and then the size of all its runs. The bottom row is first, which is the southern one or the one furthest to the driver's right. |
| 2 each | The runs, from left to right in each row, which is eastward or the way from A to B. The top 12 bits are the length less one, and the bottom 4 are a place in the table. |
| | *And last:* |
| 4 | The CRC-32 of all the bytes before it |

In an `FRM2` file with cells of size s, count columns c and rows r from 0. Facing from A to B, a cell reaches from (first column + c) × s ahead of A to s further on. Its middle is (first row + r) × s to the left of the line through A and B. Negative distances are behind A, or to the right.

## What's proved, and what isn't
**Proved of every file that's saved:**
- A cell gets zero if a strip overlaps it on the ground, however thin the sliver. That holds at every angle, and of the strip as it's written, with all of its decimals. A strip's outline counts as part of it, but a hole in it doesn't.
- No other cell is excluded, unless it's less than 3 cm from a strip with a coordinate that isn't a whole centimetre, or less than 3 mm from any strip when the tramline slants.
- No cell is above its product's maximum, every cell's rate is a multiple of the step, and no table has more than `rate_count` rates.
- Every cell that isn't excluded gets the table's nearest rate to its advice, or the lower of two. No permitted table would misplace less over those cells. So a product gets something if any such cell is advised a whole step, and the maximum allows one. Working out each cell's advice is only tested.
- The map is made from all that the plan's text says: every strip, corner, rate and limit, with none lost or changed. Each coordinate of an outline is taken to its nearest centimetre, with a half going away from zero. With a tramline, each corner is then turned to the nearest millimetre.
- The grid covers every zone that gives a rate, once its corners are rounded. The file holds that same grid, and the plan's A and B if it has a tramline.
- Before saving, `write` has checked that the map's path doesn't lead to the plan, and that any file there is empty or starts as a rate map does. The save itself either takes a free name, or replaces only an empty file or a map that it finds unchanged. A path that can't be saved in either way, as in /dev, is written directly.

**Proved of the file and the order:**
- Every map is written in the layout above, and reads back as the same map.
- A file is accepted exactly if it holds a map in that layout, with the right checksum, and decoding never panics. A checksum can't notice all possible damage.
- When `write` succeeds, it has printed just the order for the cells in the file that it saved. When `show` succeeds, its output ends with the order for the cells in the file that it read. When `show` refuses a file, it prints no order.
- When `write` succeeds, it has made a "gets nothing" warning for each product whose saved cells are all zero, and for no other. Printing those warnings is only tested.
- The "protects nothing" warnings that are made for a plan's strips are one for each strip that excludes no cell, in order, and no others. Putting them among the other warnings, and printing them, is only tested.
- Each product's number of bags covers its cells, and one bag fewer wouldn't.

**Where the proofs stop:** splitting a coordinate into its sign, digits and exponent is only tested. The proofs rely on Stet's own claims about JSON, CRC-32 and files. They don't say that a good plan is accepted, or that a run finishes without a panic or running out of memory.

**Also checked on every run:** before `write` saves a file, it decodes the bytes, and stops unless they give exactly the planned map.

**Only tested:**
- Each cell's advice and its rounding, against plain polygon clipping, and for a turned grid against cells laid on the ground with sines and cosines. The advice uses floats.
- Which plans are accepted or refused, and the other warnings. Outlines that go over their own edges are tested against a flood fill, and those that go both ways against sampling all of their ground.
- That no plan is refused for its decimals, up to a million of them, and that whole centimetres give the same plan however they're written.
- That large fields of small, long or nested zones don't take minutes, and that a field gives the same map however it's cut up.
- Which zones are hidden, against plain polygon clipping, down to slivers of half a square centimetre that cross the largest grid.
- That the grid is the smallest that starts at the zones' south-west corner, or the smallest block of a tramline's cells.
- That a tramline changes neither which outlines are accepted nor which zones are hidden.
- That of equally good tables, one with the fewest rates is chosen, against trying them all.
- That the claims' layout is the one above, against a file of each kind that was worked by hand, and that any flipped bit or lost ending in those files is noticed.
- The text map with its first line and its legend, the command line and the exit codes.
- That a crash or a full disk leaves the old file or the new one. On a FAT or exFAT disk, as most memory sticks are, a power cut during the save can lose both.
- That a file which arrives at any step of a run is kept, but for the limit above, and that the refusal is the same as at the start.
- That the plan isn't overwritten through a link, and that the map is never mixed with what's printed, in a file, in a pipe or on a terminal.

## Time and memory
Where zones only meet their neighbours, the time grows about in step with their number, at any angle. Where they overlap, each crossing of two edges adds to it. These plans have three products, but for the last:

| Plan | Time |
|-|-|
| 400 ha in 6 m cells, with 200 zones of 200 corners, with a tramline or without | 0.1 s |
| 400 ha in 12 m cells, as 443,556 pixels of 3 m | 1.5 s |
| The same, with a slanting tramline | 4.5 s |
| 400 ha in 12 m cells, as 166,000 slanting patches of 2 × 12 m | 1 s |
| The same, with each coordinate up to 5 cm out | 2.5 s |
| 400 ha in 6 m cells, with 600 large zones that all overlap each other | 2 s |
| The largest grid, with 1,000 zones of 200 corners and 50 strips | 2 s |
| The largest grid, with 40 strips that each run its length | 15 s |

Long strips on a large grid are the slow kind of plan: 300 of those take nearly two minutes. Memory is about 32 MB for each product on the largest grid, and 650 MB for the pixels. It also grows with the square of how deep zones are piled on one spot, and is 360 MB for 3,900 that are each inside the last.
