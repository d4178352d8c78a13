#!/bin/sh
# Runs the largest grid, of the largest cells at the highest rate, through both commands.
set -eu

# The strip is a sliver along the diagonal, so it blocks that and the cells just above it.
side=2684313.6
cat > plan.json <<END
{"cell_size": 655.35, "rate_count": 16, "products": [{"name": "lime", "max_rate": 65535}],
 "zones": [{"rates": {"lime": 65535}, "outline": [[0, 0], [$side, 0], [$side, $side], [0, $side]]}],
 "excluded": [{"outline": [[0, 0], [$side, $side], [0, 0.01]]}]}
END

"$PROGRAM" write plan.json map > order
"$PROGRAM" show map > shown

# That leaves 4095² cells, so the order is 4095² × 65535³ / 10⁸ kg, rounded up.
grep -qxF '  . = 0 kg/ha on 8,191 cells' shown
grep -qxF '  lime: 47,198,448,573,905 kg' order
tail -n 2 shown | cmp - order
