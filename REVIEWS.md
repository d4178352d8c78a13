# Reviews

## 2027-01-09, of 74be5bd
One bug, which takes a slip and bad timing. No map, order or warning was found to be wrong.

### Bug: a plan that's saved at the map's path during a run is overwritten
Any plan that takes a while will do. This one takes about 13 seconds:

    python3 -c 'import json; r = lambda x, w: [[x, 0], [x + w, 0], [x + w, 4096], [x, 4096]]
    print(json.dumps({"cell_size": 1, "rate_count": 2, "products": [{"name": "urea", "max_rate": 200}],
      "zones": [{"rates": {"urea": 100}, "outline": r(0, 4096)}],
      "excluded": [{"outline": r(100 * i, 2)} for i in range(40)]}))' > tmp/slow.json
    rm -f tmp/north.json
    tmp/main write tmp/slow.json tmp/north.json &
    sleep 1; cp examples/wheat.json tmp/north.json; wait

- **The right answer:** exit 2 with "this isn't a rate map, so it won't be replaced", and north.json is kept, just as when it's copied there before the run. Rule 7 in NOTES.md says that no run overwrites a plan, and README.md that `write` doesn't replace a file that holds anything else.
- **What it did:** it printed the order and exited with 0, with no warning. north.json starts with `FRM1`, and the plan that was in it is gone.

### Gaps for the owner to decide
Each of these is as README.md or NOTES.md describes it, but could hurt. None gives a warning.

1. **The full rate can go beyond the field's edge.** A 96 × 61 m field at 100 kg/ha, with 24 m cells and `rate_count` 2, gets 100 on all of its top row, 11 m of which is outside. The order is 70 kg, where the field needs 59. NOTES.md says that such a cell "gets less than its zone's rate", but that's only so of its advice. A zone rated 0 is no protection either: one that's 10 m wide in that size of cell got 100. Only a strip is.
2. **A cell can get about twice its advice.** With `rate_count` 2, and most of a field at 200 kg/ha, a zone advised 101 gets 200, and one advised 100 gets nothing.
3. **An export's noise can cost a whole row.** In a 40 × 30 m field of 10 m cells, the strip `[[0,0],[40,0],[40,10],[0,10]]` takes one row. With `1.42e-14` for its first 0 it takes two, and the order falls from 8 kg to 4. The ticket allows that.
4. **The way that an inner loop is drawn decides whether it's spread.** In `[[0,0],[50,0],[50,50],[0,50],[0,0],[10,10],[40,10],[40,40],[10,40],[10,10]]`, as a zone, the nine middle cells of 10 m get the full rate, though they look like a hole. With the inner loop reversed, as a strip, they're a hole, and are spread too.
5. **A misplaced strip isn't always reported.** `[[30,100],[100,20],[100,100]]` is far from a 40 × 30 m field at the origin, and protects nothing, but it isn't wholly to one side of the grid.

The limit in README.md also leaves out a third refusal. A ring-shaped strip that's 3 mm wide is refused because it "goes around some ground and back again", which it only does once it's rounded.

### What was tried
- **6,000 random plans against a separate model in exact fractions,** with its own reader of the file. They had fine and whole corners, halves, spikes, keyholes, repeated zones, cells of 1 cm to 655.35 m, and straight, slanting and distant tramlines. The 5,171 that were accepted agreed on the grid, the cells, the order, the text map and the warnings of hidden zones and unfed products. So did the best table, where there were few enough to try them all. Refusals for crossing or for no area agreed too. The model doesn't judge the 293 that were refused for going around and back again.
- **Odd text:** repeated keys, a byte order mark, two plans in one file, three coordinates, two million digits, huge exponents, quoted numbers and odd names. Every odd spelling that the program took before this ticket gave the same file. In 300 cells with jagged borders and a mean of exactly a half, it was always rounded up.
- **Files:** links, pipes, a folder, a full or closed output, 20 runs at once, each cut of both example maps, and 4,000 altered maps with a mended checksum. Nothing panicked.
- **Size,** with three runs at a time: an outline of 200,000 corners took under a second, 10,000 small strips 9 s, 435,600 square zones 16 s, and 148,000 zones that overlap their neighbours 36 s. The two slow kinds of plan in README.md took 72 s each.

## 2027-01-09, of 904391e
The code is as it was for the review above, so its bug is still open. This one looked elsewhere, and found two kinds of plan that take minutes, and one small bug. No map, order or warning was found to be wrong.

### Bug 1: a tramline makes a map of pixels take 80 times as long
This is a 400 ha field in 12 m cells, with a zone for each 3 m pixel of a satellite's picture:

    python3 -c 'import json; n = 666
    print(json.dumps({"cell_size": 12, "rate_count": 8, "tramline": [[0, 0], [371.13, 160.77]],
      "products": [{"name": p, "max_rate": 250} for p in "NPK"], "excluded": [],
      "zones": [{"rates": {p: 100 + (i + j) // 20 for p in "NPK"},
        "outline": [[3 * (i + a), 3 * (j + b)] for a, b in [(0, 0), (1, 0), (1, 1), (0, 1)]]}
        for j in range(n) for i in range(n)]}))' > tmp/pixels.json
    time tmp/main write tmp/pixels.json /dev/null

- **The right answer:** seconds. Without its `tramline`, the same plan takes 1.2 s. No zones overlap, and README.md says that a slanting tramline added up to a fifth to the long runs, and 0.2 seconds to a 400 ha field.
- **What it did:** it took 99 s. With random rates, 10 m pixels took 2.4 s against 0.2, and 5 m pixels 18 s against 0.7. Pixels that slant by themselves, with no tramline, were just as slow at those two sizes.

### Bug 2: small zones that overlap by a few centimetres take minutes
This is 400 ha as a yield monitor records it, in patches that are 12 m wide and 2 m long. Each coordinate is up to 5 cm out, and there's no tramline:

    python3 -c 'import json, random; random.seed(1); off = lambda: random.uniform(-0.05, 0.05)
    at = lambda x, y: [round(0.92 * x - 0.39 * y + off(), 6), round(0.39 * x + 0.92 * y + off(), 6)]
    print(json.dumps({"cell_size": 12, "rate_count": 8,
      "products": [{"name": p, "max_rate": 250} for p in "NPK"], "excluded": [],
      "zones": [{"rates": {p: 100 + (i + j) // 20 for p in "NPK"},
        "outline": [at(2 * (i + a), 12 * (j + b)) for a, b in [(0, 0), (1, 0), (1, 1), (0, 1)]]}
        for j in range(166) for i in range(1000)]}))' > tmp/passes.json
    time tmp/main write tmp/passes.json /dev/null

- **The right answer:** seconds. Each zone only meets its neighbours, so it's neither of the two slow kinds of plan in README.md. With `off` always 0 it takes 11 s.
- **What it did:** it took 143 s. A like plan whose passes overlap by 30 cm took 198 s, or 258 s with a tramline along them, with three runs at a time. On 100 ha, that one took 24 s.

### Bug 3: on a terminal, the map is mixed with what's printed
In a terminal, with nothing redirected, run `tmp/main write examples/wheat.json /dev/stdout`. It's the same with /dev/stderr, /dev/fd/1 and /dev/tty. Nothing is lost by it.

- **The right answer:** exit 2 with "the map would be mixed up with what's printed", as when the output is a file or a pipe. README.md says that the map is never mixed with what's printed, and NOTES.md gives /dev/stdout as a path that's refused.
- **What it did:** it sent the map's raw bytes to the terminal, control characters and all, between the warning and the order, and exited with 0.

### More gaps for the owner to decide
Both are as NOTES.md describes them, and neither gives a warning.

1. **A zone can lose all of its say and not count as hidden.** List `[[20,10],[40.25,10],[40.25,20],[20,20]]`, rated 0, before a 40 × 30 m field at the origin that's rated 100, in 10 m cells. Both of its cells in the field get 100. The 25 cm that hang over the field's edge are more than 1% of it, so the warning that comes with 40 for 40.25 is lost.
2. **Any file that starts with `FRM1` is replaced,** even a text such as "FRM1 is the old spreader's format; ask the dealer".

### What was tried
- **Which outlines are accepted,** against a separate model that also judges going around and back again, which the last one didn't. All 30,000 agreed: 26,550 were accepted, 1,467 crossed, 1,365 went back again and 618 had no area. They had spikes, links and loops, and were from 2 cm to 2,000 km across, as zones and as strips, with a tramline and without.
- **Rules 11 and 13, against builds of 51af7cb and 00c4b62,** from before tramlines and before fine outlines. 3,000 random plans gave the same file, order, warnings and text map, or for a third of them the same refusal.
- **Hidden zones at the 99% line:** 1,000 slanting slivers that are 10 km long, and 0.0001 or 0.0002 points to either side of it. All were judged rightly.
- **A large turned map:** all 48,400 cells of one product, from 40,000 pixels, got the nearest rate to the advice that plain clipping gives. The slow plans above were only timed.
- **Stopping it:** 300 runs that were sent a signal near their end, and a limit on a file's size. Each left the old map or the new one, and no stray file. No order was printed with the old map still there. A power cut on a FAT disk, which README.md warns of, wasn't tried.
- **Other ways to name a plan as the map:** a slash at the end, `..` after a link or a missing folder, links that dangle or loop, and open descriptors. No plan was lost.
- **Odd values:** exponents at the ends of 64 bits, half a surrogate pair, 5,000 nested lists, terminal codes in names, and outlines in degrees. Nothing panicked, and degrees were refused or warned of. A rate of `100.0` is refused, with a plain reason. A tramline's `1.42e-14` is refused as "out of range", which isn't the reason.
