#!/bin/sh
# Runs the built program, $PROGRAM, on calendars of 100,000 recipes. Each takes seconds, and going
# through every step for each day or each purchase would take far more than this minute.
set -e
ulimit -t 60

# A chain in which each step has a Saturday to itself, and buys that day's figs.
awk 'BEGIN {
  for (i = 0; i < 100000; i++) {
    print "recipe r" i "\n makes 1\n takes 2 days\n r" (i + 1) ": 1\n figs: 1/3 kg\n salt: 1 g"
  }
  print "want\n r0: 1\nstock\n figs: 1/2 kg\n salt: 99999 g"
  print "calendar\n from 2027-09-04\n on Sat\nmarket\n figs: 2027-01-01 to 9999-12-31"
}' > deep
"$PROGRAM" deep > out
[ "$(grep -c '^Sat ' out)" = 100000 ]
[ "$(grep -cx '   buy figs: about 334 g' out)" = 99998 ]
[ "$(grep -A 3 '^Sat 3944-03-11' out)" = 'Sat 3944-03-11
   buy figs: about 334 g
   buy salt: 1 g
   start r0 (step 100000), ready Mon 3944-03-13' ]

# They all share one paste, and each waits thousands of years for a market of its own.
awk 'BEGIN {
  print "recipe paste\n makes 1 kg\n takes 7 days\n peppers: 3 kg\ncalendar\n from 2027-09-04"
  for (i = 0; i < 100000; i++) {
    print "recipe r" i "\n makes 1\n paste: 1 g\n fruit " i ": 1\nwant\n r" i ": 1"
    print "market\n fruit " i ": " (9999 - i % 1000) "-01-08 to 9999-12-31"
  }
}' > wide
"$PROGRAM" wide > out
[ "$(grep -c '^   buy fruit ' out)" = 100000 ]
grep -qx '   start paste (step 1), ready Wed 9000-01-08' out
