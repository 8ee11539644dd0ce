#!/bin/sh
# Runs the built program, $PROGRAM, on the scroll with the most turns, and on a very long job.
set -eu

# The coils are 0.1 apart, so every one of them only just clears the next. Each spiral's face is
# 1000 turns at a mean radius of 60, and its axis is 0.04995 further out: 754,620 with the straight.
cat > coil.job <<END
bar square 0.0999
s-scroll
  count 1000000
  spiral archimedean from 10 to 110 turns 1000
  straight 10
END
"$PROGRAM" coil.job > out
grep -qxF 'Square 0.0999 mm: 1,000,000 blanks, 754620000000 mm total' out

# That's 950,702.3 32nds of an inch.
"$PROGRAM" --show in coil.job > out
grep -qxF 'Square 0.0999 mm: 1,000,000 blanks, 29709468750 in total' out

echo 'bar flat 20x6' > long.job
for number in $(seq 2000); do
  printf 'c-scroll %s\n spiral log from 8 to 40 turns 1.5\n straight 110\n taper 70 to 20x1\n' "$number"
done >> long.job
"$PROGRAM" long.job > out
grep -qxF 'Flat 20 x 6 mm: 2,000 blanks, 949000 mm total' out
test "$(grep -c c-scroll out)" = 2000
