#!/bin/sh
# Runs the built program, $PROGRAM, on inputs that are named like the hidden file of a save.
. "$(dirname "$0")/helpers.sh"

hidden=.new.2138d5192571b731.saving~
rename_it='the input is named like an unfinished save, which a save may delete; rename it first'
build_sample

# This is the name that a save to `new` really uses, and clears away.
cp sample $hidden
"$PROGRAM" build sample.txt -o new
[ ! -e $hidden ]

mkdir folder
ln -s $hidden symbolic
ln -s ../symbolic folder/twice
ln -s . here
ln -s new to-new

# Every command that writes a workbook is tried, with some edits that would be refused anyway.
echo older > new
for input in $hidden "\"$PWD/$hidden\"" here/$hidden symbolic folder/twice "/dev/stdin < $hidden" \
  '/dev/stdin < symbolic' "/dev/fd/3 3< $hidden"
do
  for out in new to-new other /dev/stdout; do
    cp sample.txt $hidden
    refused 2 "$rename_it" "build $input -o $out"
    cp sample $hidden
    while read -r command; do
      refused 2 "$rename_it" "$command -o $out"
    done <<COMMANDS
$(edits "$input" S)
build $input
move-rows $input S 5 --before 5
delete-sheet $input Missing
COMMANDS
  done

  rebook "print $input" | cmp - sample.txt
done

# A save takes the second name if the first is in use.
for name in .new.2138d5192571b731-2.saving~ .other.0123456789abcdef.saving~ folder/$hidden; do
  cp sample $name
  refused 2 "$rename_it" "delete-sheet $name S -o new"
done

# A link that has such a name is refused too.
rm $hidden
cp sample book
ln -s book $hidden
refused 2 "$rename_it" "delete-sheet $hidden S -o new"
rm $hidden

# No save deletes these, so they're inputs like any other.
mkdir .new.0123456789abcdef.saving~
"$PROGRAM" insert-rows sample S 1 -o expected
for name in .book .book~ .new.saving~ ${hidden#.} $hidden.rbk .partial-tree-of-new \
  .new.0123456789abcdef.saving~/book
do
  cp sample $name
  "$PROGRAM" insert-rows $name S 1 -o new 2> error
  cmp expected new
  cmp sample $name
  [ ! -s error ]
done

# Nor does an input need a name at all.
cat sample | "$PROGRAM" insert-rows /dev/stdin S 1 -o piped 2> error
{ rm book; "$PROGRAM" insert-rows /dev/stdin S 1 -o unnamed 2>> error; } < book
cmp expected piped
cmp expected unnamed
[ ! -s error ]
