#!/bin/sh
# Runs the built program, $PROGRAM, on one shared formula that has to be split a million ways.
. "$(dirname "$0")/helpers.sh"

printf 'sheet S\nsheet T\nA1:A1048576 =SUM(S!A$1:A1)\n' > running.txt
"$PROGRAM" build running.txt -o running

"$PROGRAM" delete-rows running S 2:1000000 -o split > list
expect "$(tail -n 1 list)" \
  'T!A1000000:A1048576 lost cells of S!A$1:A1000000, now =SUM(S!A$1:A1)'
"$PROGRAM" print split > printed
expect "$(wc -l < printed)" 1000002

"$PROGRAM" move-rows running S 2:1000000 --before 1048576 -o split > list
expect "$(wc -l < list)" 999999
expect "$(tail -n 1 list)" 'T!A1000000:A1048574 lost cells of S!A$1:A1000000, now =SUM(S!A$1:A1)'
