#!/bin/sh
# Runs the built program, $PROGRAM, to insert, delete and move one sheet among 100,000.
. "$(dirname "$0")/helpers.sh"

# Each sheet refers to the first.
awk 'BEGIN { for (n = 1; n <= 100000; n++) printf "sheet S%d\nB1 =S1!A1+S%d!A1\n", n, n }' > many.txt
"$PROGRAM" build many.txt -o many
"$PROGRAM" insert-sheet many New --before S2 -o more
"$PROGRAM" delete-sheet more S1 -o fewer > list
expect "$(wc -l < list)" 99999
expect "$(tail -n 1 list)" 'S100000!B1 lost cells of S1!A1, now =#REF!+S100000!A1'
"$PROGRAM" move-sheet many S1 -o last > list
expect "$(wc -c < list)" 0
"$PROGRAM" print last > printed
{ tail -n +3 many.txt; head -n 2 many.txt; } | cmp - printed
