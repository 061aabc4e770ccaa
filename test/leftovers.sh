#!/bin/sh
# Runs the built program, $PROGRAM, on inputs that are named like the hidden file of a save.
set -eu

hidden=.new.2138d5192571b731.saving~
printf 'name N = #REF!\nsheet S\nA1 =A5\nA5 1\n' > original.txt
"$PROGRAM" build original.txt -o original

# This is the name that a save to `new` really uses, and clears away.
cp original $hidden
"$PROGRAM" build original.txt -o new
[ ! -e $hidden ]

mkdir folder
ln -s $hidden symbolic
ln -s ../symbolic folder/twice
ln -s . here
ln -s new to-new

# Runs a command while the file $1 is a fresh copy of $2. It has to exit with 2, say to rename the
# file, and write nothing.
refused() {
  cat "$2" > "$1"
  echo older > new
  code=0
  eval "\"\$PROGRAM\" $3" > printed 2> error || code=$?
  cmp -s "$1" "$2" || { echo "$3 changed or removed its input"; exit 1; }
  [ "$code" = 2 ] && grep -q 'rename it first' error || { echo "$3 exited with $code"; exit 1; }
  [ "$(cat new)" = older ] && [ ! -e other ] && [ ! -s printed ] || { echo "$3 wrote"; exit 1; }
}

# Every command that writes a workbook is here, with some edits that would be refused anyway.
for input in $hidden "\"$PWD/$hidden\"" here/$hidden symbolic folder/twice "/dev/stdin < $hidden" \
  '/dev/stdin < symbolic' "/dev/fd/3 3< $hidden"
do
  for out in new to-new other /dev/stdout; do
    refused $hidden original.txt "build $input -o $out"
    while read -r command; do
      refused $hidden original "$command -o $out"
    done <<COMMANDS
build $input
insert-rows $input S 1
delete-rows $input S 5
insert-columns $input S A
delete-columns $input S A
move-rows $input S 5 --before 1
move-rows $input S 5 --before 5
move-columns $input S A --before C
insert-sheet $input New
delete-sheet $input S
delete-sheet $input Missing
move-sheet $input S
rename-sheet $input S T
rename-area $input N M
COMMANDS
  done

  eval "\"\$PROGRAM\" print $input" | cmp - original.txt
done

# A save takes the second name if the first is in use.
for name in .new.2138d5192571b731-2.saving~ .other.0123456789abcdef.saving~ folder/$hidden; do
  refused $name original "delete-sheet $name S -o new"
done

# A link that has such a name is refused too.
rm $hidden
cp original book
ln -s book $hidden
refused book original "delete-sheet $hidden S -o new"
rm $hidden

# No save deletes these, so they're inputs like any other.
mkdir .new.0123456789abcdef.saving~
"$PROGRAM" insert-rows original S 1 -o expected
for name in .book .book~ .new.saving~ ${hidden#.} $hidden.rbk .partial-tree-of-new \
  .new.0123456789abcdef.saving~/book
do
  cp original $name
  "$PROGRAM" insert-rows $name S 1 -o new 2> error
  cmp expected new
  cmp original $name
  [ ! -s error ]
done

# Nor does an input need a name at all.
cat original | "$PROGRAM" insert-rows /dev/stdin S 1 -o piped 2> error
{ rm book; "$PROGRAM" insert-rows /dev/stdin S 1 -o unnamed 2>> error; } < book
cmp expected piped
cmp expected unnamed
[ ! -s error ]
