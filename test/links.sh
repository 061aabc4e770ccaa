#!/bin/sh
# Runs the built program, $PROGRAM, with an output that is its input under another name.
. "$(dirname "$0")/helpers.sh"

printf 'sheet S\nA1 1\nA2 =A1\n' > book.txt
"$PROGRAM" build book.txt -o book
ln -s book symbolic
ln book hard
ln -s . here

is_the_input='--out is the input, which is never changed'
for name in symbolic hard here/book; do
  refused 2 "$is_the_input" "delete-rows book S 1 -o $name"
  refused 2 "$is_the_input" "delete-rows $name S 1 -o book"
done
