#!/bin/sh
# Runs the built program, $PROGRAM, in pipelines, and with an output that is also where it prints.
set -eu

printf 'sheet S\nA1 1\nB2 =A1\nsheet T\nA1 =S!A1\n' > book.txt
"$PROGRAM" build book.txt -o book

# An edit that loses cells can be piped into another command.
"$PROGRAM" delete-rows book S 1 -o /dev/stdout 2> losses | "$PROGRAM" print /dev/stdin > printed
printf 'sheet S\nB1 =#REF!\nsheet T\nA1 =#REF!\n' | cmp - printed

# However its output is reached, an edit gives the workbook and the list that it gives for a plain
# file. Each way of running it leaves them in `new` and `losses`.
while read -r edit; do
  "$PROGRAM" $edit -o expected > expected-losses
  while read -r way; do
    rm -f new losses
    eval "\"\$PROGRAM\" $edit $way" && cmp expected new && cmp expected-losses losses ||
      { echo "wrong for $edit $way"; exit 1; }
  done <<'WAYS'
-o new > new 2> losses
-o /dev/stdout > new 2> losses
-o /dev/stdout 2> losses | cat > new
-o /dev/fd/1 2> losses | cat > new
-o /dev/fd/3 3>&1 2> losses | cat > new
-o /dev/stderr 2> new > losses
-o new 2> new > losses
WAYS
done <<'EDITS'
delete-rows book S 1
delete-columns book S A
delete-sheet book S
insert-rows book S 1
insert-columns book S A
insert-sheet book New
rename-sheet book S New
EDITS

# If the list has nowhere else to go, the edit is refused.
code=0
"$PROGRAM" delete-rows book S 1 -o /dev/stdout > both 2>&1 || code=$?
[ "$code" = 2 ]
echo 'rebook: --out is where both output and errors go, so losses could not be listed' | cmp - both

# A list that can't be written is reported as lost output.
code=0
"$PROGRAM" delete-rows book S 1 -o /dev/stdout > new 2> /dev/full || code=$?
[ "$code" = 3 ]

# However no text arrives, the output stays as it was.
cp book original
: > nothing.txt
while read -r way; do
  code=0
  eval "$way -o book" 2> error || code=$?
  [ "$code" = 1 ] && grep -q 'the text is empty' error && cmp original book ||
    { echo "wrong for $way"; exit 1; }
done <<'WAYS'
"$PROGRAM" print book | sed 's/S/T/U/' 2> /dev/null | "$PROGRAM" build /dev/stdin
echo | "$PROGRAM" build /dev/stdin
"$PROGRAM" build /dev/stdin < nothing.txt
"$PROGRAM" build /dev/null
WAYS

# A workbook with no sheets still gets through a pipeline.
"$PROGRAM" delete-sheet book T -o /dev/stdout | "$PROGRAM" delete-sheet /dev/stdin S -o none
"$PROGRAM" print none | "$PROGRAM" build /dev/stdin -o again
cmp none again

# /dev/null keeps nothing, so it can take both.
"$PROGRAM" delete-rows book S 1 -o /dev/null > /dev/null 2>&1
"$PROGRAM" delete-rows book S 1 -o /dev/null > /dev/null 2> errors
[ ! -s errors ]
