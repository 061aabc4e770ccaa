#!/bin/sh
# Runs the built program, $PROGRAM, with its standard output or standard error sent to its input.
. "$(dirname "$0")/helpers.sh"

build_sample
cp sample book

ln -s book symbolic
ln book hard
ln -s . here

is_the_input='standard output is the input, which is never changed'

# Runs the command line $1 with its streams sent to $2. The reason goes to standard error, unless
# that's the input.
refused_for_each_stream() {
  refused 2 "$is_the_input" "$1 >> $2"
  refused 2 "$is_the_input" "$1 1<> $2"
  refused 2 '' "$1 2>> $2"
  refused 2 '' "$1 >> $2 2>&1"
}

# Every command is tried: some that would print, some that wouldn't, and some that would fail.
for names in book,book book,symbolic symbolic,book book,hard here/book,hard '/dev/stdin < book,book'
do
  input=${names%,*}
  stream=${names#*,}
  cat sample.txt > book
  refused_for_each_stream "build $input -o new" "$stream"
  refused_for_each_stream "print $input" "$stream"
  cat sample > book
  while read -r command; do
    refused_for_each_stream "$command" "$stream"
  done <<COMMANDS
$(edits "$input" S | sed 's/$/ -o new/')
$(edits "$input" S)
build $input -o new
build $input
print $input
print --cells $input
delete-rows -o new $input S 1
insert-sheet --before S $input New -o new
insert-columns $input S A -o /dev/stdout
delete-columns $input S A -o /dev/stderr
delete-sheet $input S -o book
delete-sheet $input S -o no/new
delete-sheet $input Missing -o new
delete-rows $input S 0 -o new
move-rows $input S 5 --before 5 -o new
move-rows $input S 5 --before 1:2 -o new
move-rows $input S 5 --before -1 -o new
move-rows $input S 5 --before '' -o new
move-rows $input S 5 -o new
move-columns $input S A -o new
move-sheet $input S --before S -o new
rename-sheet $input S '' -o new
rename-area $input N Q1 -o new
COMMANDS
done

# The name that the stream was opened by may be gone.
exec 3>> hard
rm hard
refused 2 "$is_the_input" 'print book >&3'
refused 2 '' 'print book 2>&3'
exec 3>&-

# Any other file can take both streams, even a copy of the input.
cp book log
"$PROGRAM" print book >> log 2>&1
cat sample sample.txt | cmp - log
refused 2 'unknown option --cell. Did you mean --cells? (see --help)' 'print book --cell'

# Only a regular file counts, so a device or a pipe may be both the input and a stream.
refused 1 '' 'build /dev/null -o empty > /dev/null 2>&1'  # It got as far as finding no text.
mkfifo pipe
exec 3<> pipe
refused 2 '' 'delete-rows pipe S 0 -o new >&3 2>&3'
echo 'nothing was said' >&3
head -n 1 <&3 | grep -q 'expected a row'
