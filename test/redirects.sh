#!/bin/sh
# Runs the built program, $PROGRAM, with its standard output or standard error sent to its input.
set -eu

printf 'name N = #REF!\nsheet S\nA1 =A5\nA5 1\n' > original.txt
"$PROGRAM" build original.txt -o original

# Runs a command on `book`, a fresh copy of the file $1. It has to exit with 2, and write nothing
# there or to `new`.
refused() {
  cat "$1" > book
  code=0
  eval "\"\$PROGRAM\" $2" || code=$?
  cmp -s "$1" book || { echo "$2 changed its input"; exit 1; }
  [ "$code" = 2 ] || { echo "$2 exited with $code"; exit 1; }
  [ ! -e new ] || { echo "$2 wrote a workbook"; exit 1; }
}

refused original 'delete-rows book S 5 -o new >> book'
refused original 'print book >> book'
refused original 'delete-sheet book Missing -o new 2>> book'

ln -s book symbolic
ln book hard
ln -s . here

# The reason goes to standard error, unless that's the input. Nothing goes to standard output.
refused_for_each_stream() {
  refused "$1" "$2 >> $3 2> error"
  echo 'rebook: standard output is the input, which is never changed' | cmp - error
  refused "$1" "$2 2>> $3 > printed"
  [ ! -s printed ]
  refused "$1" "$2 >> $3 2>&1"
  refused "$1" "$2 1<> $3 2> error"
}

# Every command is here: some that would print, some that wouldn't, and some that would fail.
for names in book,book book,symbolic symbolic,book book,hard here/book,hard '/dev/stdin < book,book'
do
  input=${names%,*}
  stream=${names#*,}
  refused_for_each_stream original.txt "build $input -o new" "$stream"
  refused_for_each_stream original.txt "print $input" "$stream"
  while read -r command; do
    refused_for_each_stream original "$command" "$stream"
  done <<COMMANDS
build $input -o new
print --cells $input
insert-rows $input S 1 -o new
delete-rows -o new $input S 5
insert-columns $input S A -o /dev/stdout
delete-columns $input S A -o /dev/stderr
insert-sheet --before S $input New -o new
delete-sheet $input S -o new
move-rows $input S 5 --before 1 -o new
move-rows $input S 5 --before 5 -o new
move-rows $input S 5 --before 1:2 -o new
move-rows $input S 5 --before -1 -o new
move-rows $input S 5 --before '' -o new
move-rows $input S 5 -o new
move-columns $input S A --before C -o new
move-columns $input S A --before C
move-columns $input S A -o new
move-sheet $input S -o new
move-sheet $input S --before S -o new
rename-sheet $input S T -o new
rename-sheet $input S '' -o new
rename-sheet $input S T
rename-area $input N M -o new
rename-area $input N Q1 -o new
rename-area $input N M
delete-sheet $input S -o book
delete-sheet $input S -o no/new
delete-rows $input S 0 -o new
delete-rows $input S 5
insert-sheet $input New
build $input
COMMANDS
done

# The name that the stream was opened by may be gone.
exec 3>> hard
rm hard
refused original 'print book >&3 2> error'
refused original 'print book 2>&3'
exec 3>&-

# Any other file can take both streams, even a copy of the input.
cp book log
"$PROGRAM" print book >> log 2>&1
cat original original.txt | cmp - log
refused original 'print book --cell 2> error'
grep -q 'unknown option --cell' error

# Only a regular file counts, so a device or a pipe may be both the input and a stream.
code=0
"$PROGRAM" build /dev/null -o empty > /dev/null 2>&1 || code=$?
[ "$code" = 1 ]  # It got as far as finding that the text is empty.
mkfifo pipe
exec 3<> pipe
refused original 'delete-rows pipe S 0 -o new >&3 2>&3'
echo 'nothing was said' >&3
head -n 1 <&3 | grep -q 'expected a row'
