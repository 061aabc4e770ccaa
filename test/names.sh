#!/bin/sh
# Runs the built program, $PROGRAM, with sheets' names whose exact bytes matter.
set -eu

echo 'sheet S' > book.txt
"$PROGRAM" build book.txt -o book

refused() {
  code=0
  "$PROGRAM" "$@" -o refused 2> error || code=$?
  [ "$code" = 1 ] || { echo "$1 exited with $code"; exit 1; }
  echo "rebook: a sheet's name has to be UTF-8" | cmp - error
  [ ! -e refused ]
}

# Checks that `new` is the workbook that has the sheets with these names.
has_sheets() {
  printf "sheet '%s'\n" "$@" > expected.txt
  "$PROGRAM" build expected.txt -o expected
  cmp expected new
}

# This is Größe in Latin-1.
refused insert-sheet book "$(printf 'Gr\366\337e')"

# This is U+10FEF6, which is also what stands for the byte F6 in a Stet program's arguments.
name=$(printf '\364\217\273\266')
"$PROGRAM" insert-sheet book "$name" -o new
has_sheets S "$name"
