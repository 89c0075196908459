#!/bin/sh
# Runs the built program on plans and scripts that are too long for the ordinary tests.
set -e

# `simulate` exits with 1 unless every press ends on the garments pressed, less those lost.
"$PROGRAM" simulate --presses 25 > large
grep -q '^Every press shows [1-9]' large
"$PROGRAM" simulate --shift 168h --loss 100 > long
grep -q '^Every press shows [1-9]' long

# Count the garments and losses in a trace, and compare both commands' totals with that.
options='--presses 5 --seed 7 --crashes 20 --loss 60 --repeat 50 --max-delay 10m'
"$PROGRAM" trace $options > events
total=$(awk '$1 == "garment" { n++ } $1 == "crash" { n -= $(NF - 1) } END { print n }' events)
"$PROGRAM" simulate $options > simulated
grep -Fqx "Every press shows $total." simulated
"$PROGRAM" play events --presses 5 > played
grep -Fqx "Every press shows $total." played

# With --shifts, it also exits with 1 unless every shift is final at every press.
"$PROGRAM" simulate --presses 12 --shifts 3 > day
"$PROGRAM" simulate --shifts 100000 --shift 10ms > many
grep -q '^100000  *[0-9]*  *[0-9]*  *[0-9][0-9]*$' many

# The final figures add up to what a trace counts, and playing the trace gives the same table.
"$PROGRAM" trace $options --shifts 12 --shift 1h > events
total=$(awk '$1 == "garment" { n++ } $1 == "crash" { n -= $(NF - 1) } END { print n }' events)
"$PROGRAM" simulate $options --shifts 12 --shift 1h | sed -n '/^shift/,/^$/p' > simulated
test "$(awk 'NR > 1 && NF { rows++; n += $4 } END { print rows, n }' simulated)" = "12 $total"
"$PROGRAM" play events --presses 5 | sed -n '/^shift/,/^$/p' > played
cmp simulated played

# Count two garments in each of many shifts, and take back all but the first two.
awk 'BEGIN {
  print "boot 1\nsave 1"
  for (shift = 1; shift <= 100000; shift++) print "garment 1\ngarment 1\nclose " shift " at 1"
  for (n = 2; n < 200000; n++) print "undo 1"
  print "tick 1\nundo 1\nsave 1"
}' > events
"$PROGRAM" play events --presses 1 > played
test "$(grep -c '# taken back$' played)" = 199998
test "$(grep -c '# nothing to take back$' played)" = 1
grep -q '^ *1  *2  *0  *2$' played
grep -Fqx 'Garments: 2 pressed, 0 lost in crashes.' played
