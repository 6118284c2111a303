#!/bin/sh
# Runs the built program, $PROGRAM, on books far larger than any family's.
set -e

# 30,000 recipes share one paste. A third of a gram each comes to exactly 20 batches.
awk 'BEGIN {
  print "recipe paste\n makes 500 g\n peppers: 3 kg"
  for (i = 0; i < 30000; i++) print "recipe r" i "\n makes 1 jar\n paste: 1/3 g\nwant\n r" i ": 1 jar"
}' > wide
"$PROGRAM" wide > out
grep -qx '1. paste: 20 batches, making 10 kg' out
grep -qx 'peppers  60 kg' out

# A chain of 100,000 recipes, each of which calls for the next.
awk 'BEGIN {
  for (i = 0; i < 100000; i++) print "recipe r" i "\n makes 1 kg\n r" (i + 1) ": 1 kg"
  print "want\n r0: 2 kg"
}' > deep
"$PROGRAM" deep > out
grep -qx '100000. r0: 2 batches, making 2 kg' out
grep -qx 'r100000  2 kg' out

# 1,000 levels of indentation, each needing ten times as much as the last.
awk 'BEGIN {
  print "want\n r0: 1\nrecipe r0"
  for (i = 1; i <= 1000; i++) { indent = indent " "; print indent "makes 1\n" indent "r" i ": 10" }
}' > nested
"$PROGRAM" nested > out
grep -qxF "r1000  1$(printf '%01000d' 0)" out

# The next two take seconds. Comparing every pair of names, or writing out every slip of a long
# one, would take far more than this minute of processor time.
ulimit -t 60

# 100,000 recipes, each with its own purchase, which is one slip away from its name.
awk 'BEGIN {
  for (i = 0; i < 100000; i++) {
    print "recipe pepper paste " i "\n makes 1\n peper paste " i ": 1\nwant\n pepper paste " i ": 1"
  }
}' > misspelled
"$PROGRAM" misspelled > out
[ "$(grep -c 'is on the shopping list' out)" = 100000 ]
grep -q '^- peper paste 54321 is .* a recipe for pepper paste 54321\.' out

# Two names of half a million digits, with a swap in the middle.
half=$(printf '%0250000d' 0)
printf 'recipe %s\n makes 1\n %s: 1\nwant\n %s: 1\n' \
  "${half}12$half" "${half}21$half" "${half}12$half" > long
"$PROGRAM" long > out
[ "$(grep -c 'is on the shopping list' out)" = 1 ]

# Half a million headings are commented out, and only the line after them says if that's a mistake.
awk 'BEGIN { print "stock"; for (i = 0; i < 500000; i++) print "# packets" }' > comments
(cat comments; echo want) > allowed
"$PROGRAM" allowed > out
grep -qx 'Nothing to buy.' out
(cat comments; echo ' sugar: 5 kg') > refused
code=0
"$PROGRAM" refused 2> err || code=$?
[ "$code" = 1 ]
grep -q 'refused:2: this heading is commented out' err
