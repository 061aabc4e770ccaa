#!/bin/sh
# Runs the built program, $PROGRAM, to insert and delete lines in a workbook that fills a sheet.
. "$(dirname "$0")/helpers.sh"

# Every row but the last has a string and a formula of its own, and one block fills the rest.
awk 'BEGIN {
  print "sheet S"
  for (row = 1; row < 1048576; row++) {
    printf "A%d \"item %d\"\nB%d =A%d&COUNTA(A$1:A%d)\n", row, row, row, row, row
    if (row == 1) print "C1:XFC1048575 =$A1"
  }
}' > tall.txt
"$PROGRAM" build tall.txt -o tall
"$PROGRAM" print tall > printed
cmp tall.txt printed

"$PROGRAM" insert-rows tall S 1 -o taller > list
expect "$(wc -c < list)" 0
"$PROGRAM" delete-rows taller S 1 -o back
cmp tall back

refused 1 'this would push cells of C2:XFC1048576 off the sheet' \
  'insert-rows taller S 1 -o too-tall'

"$PROGRAM" insert-columns tall S A -o wider
"$PROGRAM" delete-columns wider S B -o narrower > list
expect "$(wc -l < list)" 1048576
expect "$(sed -n 2p list)" 'S!C1:XFC1048575 (moved from D1) lost cells of $B1, now =#REF!'
