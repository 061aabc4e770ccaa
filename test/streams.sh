#!/bin/sh
# Runs the built program, $PROGRAM, in pipelines, and with an output that is also where it prints.
. "$(dirname "$0")/helpers.sh"

printf 'sheet S\nA1 1\nB2 =A1\nsheet T\nA1 =S!A1\n' > book.txt
"$PROGRAM" build book.txt -o book

# An edit that loses cells can be piped into another command.
"$PROGRAM" delete-rows book S 1 -o /dev/stdout 2> list | "$PROGRAM" print /dev/stdin > printed
printf 'sheet S\nB1 =#REF!\nsheet T\nA1 =#REF!\n' | cmp - printed

# However its output is reached, an edit gives the workbook and the list that it gives for a plain
# file. Each way of running it leaves them in `new` and `list`.
build_sample
edits sample S | while read -r edit; do
  "$PROGRAM" $edit -o expected > expected-list
  while read -r way; do
    rm -f new list
    rebook "$edit $way" && cmp expected new && cmp expected-list list ||
      fail "wrong for $edit $way"
  done <<'WAYS'
-o new > new 2> list
-o /dev/stdout > new 2> list
-o /dev/stdout 2> list | cat > new
-o /dev/fd/1 2> list | cat > new
-o /dev/fd/3 3>&1 2> list | cat > new
-o /dev/stderr 2> new > list
-o new 2> new > list
WAYS
done

# If the list has nowhere else to go, the edit is refused.
refused 2 '--out is where both output and errors go, so losses could not be listed' \
  'delete-rows book S 1 -o /dev/stdout >&2'

# A list that can't be written is reported as lost output.
code=0
"$PROGRAM" delete-rows book S 1 -o /dev/stdout > new 2> /dev/full || code=$?
expect "$code" 3

# However no text arrives, the output stays as it was.
is_empty='1:1: the text is empty'
: > nothing.txt
"$PROGRAM" print book | sed 's/S/T/U/' 2> /dev/null |
  refused 1 "/dev/stdin:$is_empty" 'build /dev/stdin -o book'
echo | refused 1 "/dev/stdin:$is_empty" 'build /dev/stdin -o book'
refused 1 "/dev/stdin:$is_empty" 'build /dev/stdin -o book < nothing.txt'
refused 1 "/dev/null:$is_empty" 'build /dev/null -o book'

# A workbook with no sheets still gets through a pipeline.
"$PROGRAM" delete-sheet book T -o /dev/stdout | "$PROGRAM" delete-sheet /dev/stdin S -o none
"$PROGRAM" print none | "$PROGRAM" build /dev/stdin -o again
cmp none again

# /dev/null keeps nothing, so it can take both.
"$PROGRAM" delete-rows book S 1 -o /dev/null > /dev/null 2>&1
"$PROGRAM" delete-rows book S 1 -o /dev/null > /dev/null 2> errors
[ ! -s errors ]
