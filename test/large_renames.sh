#!/bin/sh
# Runs the built program, $PROGRAM, to rename sheets and areas in large workbooks.
. "$(dirname "$0")/helpers.sh"

# Renames the sheet Draft and the area Rate in the workbook that book.txt gives, and then back.
check() {
  "$PROGRAM" build book.txt -o book
  "$PROGRAM" rename-sheet book draft '2027 plan' -o one > list
  "$PROGRAM" rename-area one RATE Tax -o two >> list
  [ ! -s list ]
  "$PROGRAM" print two > printed
  sed "s/Draft/'2027 plan'/g; s/Rate/Tax/g" book.txt | cmp - printed

  "$PROGRAM" rename-sheet two '2027 plan' Draft -o three
  "$PROGRAM" rename-area three Tax Rate -o back
  cmp book back
}

# Every row has a formula of its own, and one block fills the rest.
awk 'BEGIN {
  print "name Rate = Draft!$A$1\nsheet Draft"
  for (row = 1; row <= 1048576; row++) {
    printf "A%d =Draft!B%d*Rate\n", row, row
    if (row == 1) print "B1:XFD1048576 =Rate"
  }
}' > book.txt
check

# These two come after 100,000 other areas and sheets.
awk 'BEGIN {
  for (n = 1; n <= 100000; n++) printf "name N_%d = Draft!$A$%d\n", n, n
  print "name Rate = #REF!"
  for (n = 1; n <= 100000; n++) printf "sheet S%d\nA1 =Draft!A1+Rate+N_%d\n", n, n
  print "sheet Draft"
}' > book.txt
check
