#!/bin/sh
# Runs the built program, $PROGRAM, to move rows and columns in workbooks that fill a sheet.
. "$(dirname "$0")/helpers.sh"

# Every row has a formula of its own, and one block fills the rest.
awk 'BEGIN {
  print "sheet S\nB1:XFD1048576 =$A1"
  for (row = 1; row <= 1048576; row++) printf "A%d =SUM(B$1:B%d)\n", row, row
}' > tall.txt
"$PROGRAM" build tall.txt -o tall

# The halves change places, which tears the sums that had the first and only some of the second.
"$PROGRAM" move-rows tall S 1:524288 --before 1048576 -o swapped > list
expect "$(wc -l < list)" 524286
expect "$(head -n 1 list)" 'S!A1 (moved from A524289) lost cells of B$1:B524289, now =SUM(B$1:B1)'

"$PROGRAM" move-columns tall S A --before XFD -o moved > list
expect "$(wc -c < list)" 0
"$PROGRAM" print moved > printed
expect "$(sed -n 2,4p printed)" 'A1:XFB1048576 =$XFC1
XFC1 =SUM(A$1:A1)
XFD1:XFD1048576 =$XFC1'
