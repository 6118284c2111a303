#!/bin/sh
# Runs the built program, $PROGRAM, on the examples in README.md, just as they're shown there.
set -e
readme=$(dirname "$0")/../README.md

# Prints the block of text that has this number. Each file is followed by what it prints.
block() {
  awk -v wanted="$1" '/^```/ { fences++; next } fences == 2 * wanted - 1' "$readme"
}

block 1 > fall.txt
block 2 > expected
"$PROGRAM" fall.txt > out
diff expected out

block 3 > packets.txt
block 4 > expected
"$PROGRAM" fall.txt packets.txt > out
sed -n '/^SHOPPING LIST$/,$p' out | diff expected -

block 5 > calendar.txt
block 6 > expected
"$PROGRAM" fall.txt calendar.txt > out
sed -n '/^CALENDAR$/,$p' out | diff expected -
