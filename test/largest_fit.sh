#!/bin/sh
# Runs the built program, $PROGRAM, to fit the scroll with the most turns, and a long job.
set -eu

cat > coil.job <<END
bar square 0.0999
s-scroll
  spiral archimedean from 10 to 110 turns 1000
  fit length 1000
  fit height 250
END
"$PROGRAM" coil.job > out
grep -qF 'spiral archimedean from 11.4 to 124.9 turns 1000' out
grep -qF 'overall 1000x250' out

echo 'bar flat 20x6' > long.job
for number in $(seq 200); do
  printf 'c-scroll %s\n spiral log from 8 to 40 turns 1.5\n taper 70 to 20x1\n' "$number"
  printf ' fit length 300\n fit height 90\n'
done >> long.job
"$PROGRAM" long.job > out
grep -qxF 'Flat 20 x 6 mm: 200 blanks, 131400 mm total' out
test "$(grep -c 'overall 300x90$' out)" = 200

"$PROGRAM" --show in long.job > out
grep -qxF 'Flat 20 x 6 mm: 200 blanks, 5175 in total' out
test "$(grep -c 'straight 195.9  # 7.713 in$' out)" = 200
