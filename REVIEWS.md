# Reviews

## 2027-01-09, of 74be5bd
One bug, which takes a slip and bad timing. No map, order or warning was found to be wrong.

### Bug: a plan that's saved at the map's path during a run is overwritten
Any plan that takes a while will do. This one takes about 13 seconds:

    python3 -c 'import json; r = lambda x, w: [[x, 0], [x + w, 0], [x + w, 4096], [x, 4096]]
    print(json.dumps({"cell_size": 1, "rate_count": 2, "products": [{"name": "urea", "max_rate": 200}],
      "zones": [{"rates": {"urea": 100}, "outline": r(0, 4096)}],
      "excluded": [{"outline": r(100 * i, 2)} for i in range(40)]}))' > tmp/slow.json
    rm -f tmp/north.json
    tmp/main write tmp/slow.json tmp/north.json &
    sleep 1; cp examples/wheat.json tmp/north.json; wait

- **The right answer:** exit 2 with "this isn't a rate map, so it won't be replaced", and north.json is kept, just as when it's copied there before the run. Rule 7 in NOTES.md says that no run overwrites a plan, and README.md that `write` doesn't replace a file that holds anything else.
- **What it did:** it printed the order and exited with 0, with no warning. north.json starts with `FRM1`, and the plan that was in it is gone.

### Gaps for the owner to decide
Each of these is as README.md or NOTES.md describes it, but could hurt. None gives a warning.

1. **The full rate can go beyond the field's edge.** A 96 × 61 m field at 100 kg/ha, with 24 m cells and `rate_count` 2, gets 100 on all of its top row, 11 m of which is outside. The order is 70 kg, where the field needs 59. NOTES.md says that such a cell "gets less than its zone's rate", but that's only so of its advice. A zone rated 0 is no protection either: one that's 10 m wide in that size of cell got 100. Only a strip is.
2. **A cell can get about twice its advice.** With `rate_count` 2, and most of a field at 200 kg/ha, a zone advised 101 gets 200, and one advised 100 gets nothing.
3. **An export's noise can cost a whole row.** In a 40 × 30 m field of 10 m cells, the strip `[[0,0],[40,0],[40,10],[0,10]]` takes one row. With `1.42e-14` for its first 0 it takes two, and the order falls from 8 kg to 4. The ticket allows that.
4. **The way that an inner loop is drawn decides whether it's spread.** In `[[0,0],[50,0],[50,50],[0,50],[0,0],[10,10],[40,10],[40,40],[10,40],[10,10]]`, as a zone, the nine middle cells of 10 m get the full rate, though they look like a hole. With the inner loop reversed, as a strip, they're a hole, and are spread too.
5. **A misplaced strip isn't always reported.** `[[30,100],[100,20],[100,100]]` is far from a 40 × 30 m field at the origin, and protects nothing, but it isn't wholly to one side of the grid.

The limit in README.md also leaves out a third refusal. A ring-shaped strip that's 3 mm wide is refused because it "goes around some ground and back again", which it only does once it's rounded.

### What was tried
- **6,000 random plans against a separate model in exact fractions,** with its own reader of the file. They had fine and whole corners, halves, spikes, keyholes, repeated zones, cells of 1 cm to 655.35 m, and straight, slanting and distant tramlines. The 5,171 that were accepted agreed on the grid, the cells, the order, the text map and the warnings of hidden zones and unfed products. So did the best table, where there were few enough to try them all. Refusals for crossing or for no area agreed too. The model doesn't judge the 293 that were refused for going around and back again.
- **Odd text:** repeated keys, a byte order mark, two plans in one file, three coordinates, two million digits, huge exponents, quoted numbers and odd names. Every odd spelling that the program took before this ticket gave the same file. In 300 cells with jagged borders and a mean of exactly a half, it was always rounded up.
- **Files:** links, pipes, a folder, a full or closed output, 20 runs at once, each cut of both example maps, and 4,000 altered maps with a mended checksum. Nothing panicked.
- **Size,** with three runs at a time: an outline of 200,000 corners took under a second, 10,000 small strips 9 s, 435,600 square zones 16 s, and 148,000 zones that overlap their neighbours 36 s. The two slow kinds of plan in README.md took 72 s each.
