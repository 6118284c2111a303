#!/bin/sh
# Runs the built program, $PROGRAM, on books far larger than any family's.
set -e

# 30,000 recipes share one paste. A third of a gram each comes to exactly 20 batches.
awk 'BEGIN {
  print "recipe paste\n makes 500 g\n peppers: 3 kg"
  for (i = 0; i < 30000; i++) print "recipe r" i "\n makes 1 jar\n paste: 1/3 g\nwant\n r" i ": 1 jar"
}' > wide
"$PROGRAM" wide > out
grep -qx '1. paste: 20 batches, making 10 kg' out
grep -qx 'peppers  60 kg' out

# A chain of 100,000 recipes, each of which calls for the next.
awk 'BEGIN {
  for (i = 0; i < 100000; i++) print "recipe r" i "\n makes 1 kg\n r" (i + 1) ": 1 kg"
  print "want\n r0: 2 kg"
}' > deep
"$PROGRAM" deep > out
grep -qx '100000. r0: 2 batches, making 2 kg' out
grep -qx 'r100000  2 kg' out

# 1,000 levels of indentation, each needing ten times as much as the last.
awk 'BEGIN {
  print "want\n r0: 1\nrecipe r0"
  for (i = 1; i <= 1000; i++) { indent = indent " "; print indent "makes 1\n" indent "r" i ": 10" }
}' > nested
"$PROGRAM" nested > out
grep -qxF "r1000  1$(printf '%01000d' 0)" out
