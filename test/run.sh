#!/bin/sh
# Takes the example through each command of the built program, $PROGRAM, in an empty folder.
set -e
examples=$(dirname "$0")/../examples
costs=$examples/costs.txt

"$PROGRAM" asm "$examples/watch.s" -o watch.img
"$PROGRAM" gate watch.img -c "$costs" -o gated.img > report
grep -F 'Added 7 sleeps and 4 wakes' report
grep -E 'which saves .* \(25\.53%\)' report
"$PROGRAM" check gated.img -c "$costs"

"$PROGRAM" strip gated.img -o stripped.img
cmp watch.img stripped.img

"$PROGRAM" run watch.img -c "$costs" --steps 100000 > before
"$PROGRAM" run gated.img -c "$costs" --steps 100000 > after
test -s before
cmp before after

"$PROGRAM" list gated.img > listed.s
"$PROGRAM" asm listed.s -o listed.img
cmp gated.img listed.img

# The watch never halts, so each of its 49 instructions has a use of every unit ahead.
"$PROGRAM" list watch.img --distances > distances
grep -E '; 16  multiplier 6  divider 20  vector 6  checksum 943$' distances
test "$(grep -c 'multiplier .* divider .* vector .* checksum ' distances)" = 49

# With counted loops, the multiplier sleeps once for `gather`, and not in each of its eight passes.
"$PROGRAM" gate watch.img -c "$costs" -o counted.img --count-loops > report
grep -E '^multiplier +68 cycles +396,967 ' report
grep -E 'which saves .* \(25\.68%\)' report
"$PROGRAM" check counted.img -c "$costs" --count-loops
"$PROGRAM" run counted.img -c "$costs" --steps 100000 > after
cmp before after

# That takes a stall. Without one, it still has the sleep in each pass, and saves as much as before.
"$PROGRAM" gate watch.img -c "$costs" -o gated.img --max-stall 0 > before
"$PROGRAM" gate watch.img -c "$costs" -o counted.img --max-stall 0 --count-loops > after
cmp before after
grep -E 'which saves .* \(22\.13%\)' after

# With `send_packet` kept, its eight instructions are still side by side.
"$PROGRAM" gate watch.img -c "$costs" -o kept.img --keep 41-48 > report
grep -E 'which saves .* \(25\.52%\)' report
"$PROGRAM" check kept.img -c "$costs"
"$PROGRAM" list watch.img | tail -n 8 | sed 's/ *;.*//' > before
"$PROGRAM" list kept.img | tail -n 8 | sed 's/ *;.*//' > after
cmp before after
