#!/bin/sh
# Runs the built program, $PROGRAM, with names whose exact bytes matter.
. "$(dirname "$0")/helpers.sh"

echo 'sheet S' > book.txt
"$PROGRAM" build book.txt -o book

not_utf8="a sheet's name has to be UTF-8"

# Prints each edit that takes a sheet, on the workbook `named` and its sheet $name.
edits_of_the_named_sheet() {
  edits named '"$name"' | grep -F '$name'
}

# Checks that `new` is the workbook that has the sheets with these names.
has_sheets() {
  printf "sheet '%s'\n" "$@" > expected.txt
  "$PROGRAM" build expected.txt -o expected
  cmp expected new
}

# This is Größe in Latin-1.
latin1=$(printf 'Gr\366\337e')
refused 1 "$not_utf8" 'insert-sheet book "$latin1" -o refused'

# This is U+10FEF6, which is also what stands for the byte F6 in a Stet program's arguments.
name=$(printf '\364\217\273\266')
"$PROGRAM" insert-sheet book "$name" -o new
has_sheets S "$name"

# Every argument that names a sheet takes UTF-8 as it is. The last name here has all of U+10FE00 to
# U+10FEFF, which include the escapes for bytes.
escapes=$(for third in 270 271 272 273; do
  for fourth in $(seq 128 191); do printf "\\364\\217\\$third\\$(printf %o "$fourth")"; done
done)
for name in Größe "$(printf 'o\314\210')" कीमत 📈 "$(printf '\357\277\275')" "$escapes"; do
  printf "sheet S\nsheet '%s'\n" "$name" > named.txt
  "$PROGRAM" build named.txt -o named

  "$PROGRAM" delete-sheet named "$name" -o new
  has_sheets S
  "$PROGRAM" insert-sheet book "$name" -o new
  has_sheets S "$name"
  "$PROGRAM" insert-sheet named T --before "$name" -o new
  has_sheets S T "$name"
  "$PROGRAM" move-sheet named "$name" --before S -o new
  has_sheets "$name" S
  "$PROGRAM" move-sheet named S --before "$name" -o new
  has_sheets S "$name"
  "$PROGRAM" rename-sheet book S "$name" -o new
  has_sheets "$name"
  "$PROGRAM" rename-sheet named "$name" T -o new
  has_sheets S T
  edits_of_the_named_sheet | while read -r edit; do rebook "$edit -o new"; done
done

# None of them takes anything else: a stray byte, or a character that's cut short, overlong, a
# surrogate or too large. So the byte F6 can't find the sheet named U+10FEF6.
printf 'sheet \047\364\217\273\266\047\n' > named.txt
"$PROGRAM" build named.txt -o named
for bytes in '\366' 'a\200' 'a\303' '\300\257' '\355\240\200' '\364\220\200\200'; do
  name=$(printf "$bytes")
  while read -r command; do
    refused 1 "$not_utf8" "$command -o refused"
  done <<COMMANDS
$(edits_of_the_named_sheet)
insert-sheet named "\$name"
move-sheet book S --before "\$name"
rename-sheet book S "\$name"
COMMANDS
done

# An area is found however its accent is stored, and takes no name that isn't UTF-8.
printf 'name Größe = #REF!\n' > area.txt
"$PROGRAM" build area.txt -o area
"$PROGRAM" rename-area area "$(printf 'GRO\314\210SSE')" Maß -o new
[ "$("$PROGRAM" print new)" = 'name Maß = #REF!' ]
refused 1 "there's no area named 'Gr\\u{10fef6}\\u{10fedf}e'" \
  'rename-area area "$latin1" Size -o refused'
refused 1 "an area's name has to be one word that isn't a cell, TRUE or FALSE" \
  'rename-area area Größe "$latin1" -o refused'
