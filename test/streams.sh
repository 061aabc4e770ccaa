#!/bin/sh
# Runs the built program, $PROGRAM, with an output that is also where it prints.
set -eu

printf 'sheet S\nA1 1\nB2 =A1\nsheet T\nA1 =S!A1\n' > book.txt
"$PROGRAM" build book.txt -o book

# An edit that loses cells can be piped into another command.
"$PROGRAM" delete-rows book S 1 -o /dev/stdout 2> losses | "$PROGRAM" print /dev/stdin > printed
printf 'sheet S\nB1 =#REF!\nsheet T\nA1 =#REF!\n' | cmp - printed
