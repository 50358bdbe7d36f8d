#!/bin/sh
# Runs the sample, a 24-megapixel scan and some very long recipes through the built program, $PROGRAM.
# The time limits are all in speed.py.
set -eu

examples=$(dirname "$0")/../examples
"$PROGRAM" compare "$examples/portrait.recipe" "$examples/portrait.ppm" > out
grep -q 'Shortened from 17 steps to 8' out
grep -q 'all work  *141,228  *60,524  *57%' out

# The sample's top row is all sky, and runs into both darkened corners. A seam would be a jump in it.
"$PROGRAM" apply "$examples/portrait.recipe" "$examples/portrait.ppm" --plain > out
tail -n +4 out | tr -s ' ' '\n' | awk '
  NR <= 74 * 3 { level[NR] = $1; if (NR > 3 && ($1 - level[NR - 3]) ^ 2 > 4 ^ 2) jumps++ }
  END { exit jumps || NR != 74 * 104 * 3 }'

{ printf 'P6\n6000 4000\n255\n'; seq 11000000 | head -c 72000000; } > scan.ppm
cat > recipe <<'END'
levels 5 70
gain 1.25 on blue
turn right
brightness 24 inside ellipse 500 900 1200 800
flip horizontal
crop 100 100 3800 5800
grayscale outside rect 600 600 2000 3000
curve 0:0 64:60 192:200 255:255
contrast 1.1
crop 100 100 3400 5000
END
"$PROGRAM" compare recipe scan.ppm > out
grep -q 'both recipes make the same 3400 x 5000 pixels' out
"$PROGRAM" apply recipe scan.ppm > repaired.ppm
[ "$(wc -c < repaired.ppm)" -eq $((17 + 3400 * 5000 * 3)) ]

for _ in $(seq 12500); do printf 'gain 1.01\nturn left\nbrightness -1\nflip vertical\n'; done > long
"$PROGRAM" shorten long 6000 4000 > out
grep -q 'Shortened from 50,000 steps to 1\.' out

# Prints a repair for each of $1 spots. They're on a grid, where only their frames overlap.
repairs() {
  awk -v count="$1" -v change="$2" 'BEGIN {
    for (i = 0; i < count; i++) {
      row = int(i / 200)
      print change, "inside ellipse", i % 200 * 26 + row % 2 * 13, row * 15, 18, 18
    }
  }'
}

{ repairs 2000 'gamma 1.2'; repairs 2000 'gain 1.1 on red'; } > dusty
"$PROGRAM" compare dusty scan.ppm > out
grep -q 'both recipes make the same 6000 x 4000 pixels' out
