#!/bin/sh
# Runs the largest turned grid through both commands, with A and a strip as far away as they can be.
set -eu

# The tramline goes 4 east for each 3 north. The zone is 4,096 cells of 655.3 m each way, from column
# 40,000 and row 0. The strip is a sliver that stays within row 0.
cat > plan.json <<'END'
{"cell_size": 655.3, "rate_count": 16, "products": [{"name": "lime", "max_rate": 65535}],
 "tramline": [[-20000000, -20000000], [-19999999.96, -19999999.97]],
 "zones": [{"rates": {"lime": 65535}, "outline": [[969796.59, -4273062.12], [3117083.63, -2662596.84],
                                                  [1506618.35, -515309.8], [-640668.69, -2125775.08]]}],
 "excluded": [{"outline": [[-20000000, -20000000], [20000000, 10000000], [20000000, 10000000.01]]}]}
END

"$PROGRAM" write plan.json map > order
"$PROGRAM" show map > shown

# That leaves 4095 × 4096 cells, so the order is that × 65535 × 65530² / 10⁸ kg, rounded up.
head -n 1 shown | grep -qx '4096 x 4096 cells of 655.3 m, .* corner at (969796.59, -4273062.12)'
grep -qxF '  . = 0 kg/ha on 4,096 cells' shown
grep -qxF '  lime: 47,202,770,941,041 kg' order
tail -n 2 shown | cmp - order
