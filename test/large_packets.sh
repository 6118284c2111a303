#!/bin/sh
# Runs the built program, $PROGRAM, on 100,000 recipes with packets. It takes seconds, and counting
# packets one by one, or going through them all for each name, would take far more than this minute.
set -e
ulimit -t 60

# A chain in which each step has a day to itself and a spice of its own. They all share the figs.
awk 'BEGIN {
  for (i = 0; i < 100000; i++) {
    print "recipe r" i "\n makes 1\n takes 1 day\n r" (i + 1) ": 1\n figs: 1/3 kg\n spice " i ": 30 g"
    print "packets\n spice " i ": 25 g"
  }
  print "want\n r0: 1\npackets\n figs: 1 kg\n r100000: 0.000000000001"
  print "calendar\n from 2027-09-04\nmarket\n figs: 2027-01-01 to 9999-12-31"
}' > deep
"$PROGRAM" deep > out
grep -qx 'figs  *33334 kg  (33334 x 1 kg, about 33333.334 kg needed)' out
grep -qx 'r100000  *1  *(1000000000000 x 0.000000000001, 1 needed)' out
[ "$(grep -cx 'spice [0-9]*  *50 g  *(2 x 25 g, 30 g needed)' out)" = 100000 ]
[ "$(grep -cx 'spice [0-9]*  *20 g' out)" = 100000 ]
[ "$(grep -cx '   buy figs: 1 kg' out)" = 33334 ]

# Each of 100,000 names has a packet that it doesn't convert to.
awk 'BEGIN {
  print "want\n a: 1\nrecipe a\n makes 1"
  for (i = 0; i < 100000; i++) print " spice " i ": 30 g\n spice " i ": 1 tsp"
  print "packets"
  for (i = 0; i < 100000; i++) print " spice " i ": 1 can"
}' > unconverted
"$PROGRAM" unconverted > out
[ "$(grep -c '^- The shopping list has a line for spice ' out)" = 100000 ]
