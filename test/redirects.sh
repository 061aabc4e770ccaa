#!/bin/sh
# Runs the built program, $PROGRAM, with its standard output or standard error sent to its input.
set -eu

printf 'sheet S\nA1 =A5\nA5 1\n' > original.txt
"$PROGRAM" build original.txt -o original

# Runs a command on `book`, a fresh copy of the file $1. It has to exit with 2, and write nothing
# there or to `new`.
refused() {
  cat "$1" > book
  code=0
  eval "\"\$PROGRAM\" $2" || code=$?
  cmp -s "$1" book || { echo "$2 changed its input"; exit 1; }
  [ "$code" = 2 ] || { echo "$2 exited with $code"; exit 1; }
  [ ! -e new ] || { echo "$2 wrote a workbook"; exit 1; }
}

refused original 'delete-rows book S 5 -o new >> book'
refused original 'print book >> book'
refused original 'delete-sheet book Missing -o new 2>> book'
