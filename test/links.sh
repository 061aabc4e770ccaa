#!/bin/sh
# Runs the built program, $PROGRAM, with an output that is its input under another name.
set -eu

printf 'sheet S\nA1 1\nA2 =A1\n' > book.txt
"$PROGRAM" build book.txt -o book
cp book original
ln -s book symbolic
ln book hard
ln -s . here

refused() {
  code=0
  "$PROGRAM" delete-rows "$1" S 1 -o "$2" 2> error || code=$?
  [ "$code" = 2 ] || { echo "editing $1 into $2 exited with $code"; exit 1; }
  grep -q 'is the input' error
  cmp book original
}

for name in symbolic hard here/book; do
  refused book "$name"
  refused "$name" book
done
