#!/bin/sh
# Runs the built program, $PROGRAM, on workbooks that reach the ends of a sheet.
set -eu

expect() {
  [ "$1" = "$2" ] || { echo "expected '$2', but got '$1'"; exit 1; }
}

# Every row but the last has a string and a formula of its own, and one block fills the rest.
awk 'BEGIN {
  print "sheet S"
  for (row = 1; row < 1048576; row++) {
    printf "A%d \"item %d\"\nB%d =A%d&COUNTA(A$1:A%d)\n", row, row, row, row, row
    if (row == 1) print "C1:XFC1048575 =$A1"
  }
}' > tall.txt
"$PROGRAM" build tall.txt -o tall
"$PROGRAM" print tall > printed
cmp tall.txt printed

"$PROGRAM" insert-rows tall S 1 -o taller > losses
expect "$(wc -c < losses)" 0
"$PROGRAM" delete-rows taller S 1 -o back
cmp tall back

code=0
"$PROGRAM" insert-rows taller S 1 -o too-tall 2> error || code=$?
expect "$code" 1
[ ! -e too-tall ]

"$PROGRAM" insert-columns tall S A -o wider
"$PROGRAM" delete-columns wider S B -o narrower > losses
expect "$(wc -l < losses)" 1048576
expect "$(sed -n 2p losses)" 'S!C1:XFC1048575 (moved from D1) lost cells of $B1, now =#REF!'

# One shared formula has to be split a million ways.
printf 'sheet S\nsheet T\nA1:A1048576 =SUM(S!A$1:A1)\n' > running.txt
"$PROGRAM" build running.txt -o running
"$PROGRAM" delete-rows running S 2:1000000 -o split > losses
expect "$(tail -n 1 losses)" \
  'T!A1000000:A1048576 lost cells of S!A$1:A1000000, now =SUM(S!A$1:A1)'
"$PROGRAM" print split > printed
expect "$(wc -l < printed)" 1000002

# Each of 100,000 sheets refers to the first.
awk 'BEGIN { for (n = 1; n <= 100000; n++) printf "sheet S%d\nB1 =S1!A1+S%d!A1\n", n, n }' > many.txt
"$PROGRAM" build many.txt -o many
"$PROGRAM" insert-sheet many New --before S2 -o more
"$PROGRAM" delete-sheet more S1 -o fewer > losses
expect "$(wc -l < losses)" 99999
expect "$(tail -n 1 losses)" 'S100000!B1 lost cells of S1!A1, now =#REF!+S100000!A1'
"$PROGRAM" move-sheet many S1 -o last > losses
expect "$(wc -c < losses)" 0
"$PROGRAM" print last > printed
{ tail -n +3 many.txt; head -n 2 many.txt; } | cmp - printed
