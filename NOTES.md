# Notes

## Rules that must always hold
1. A reference follows its cell. If the cell is deleted, it shows `#REF!`, and never another cell.
2. A range or a named area keeps all of its cells that survive, and gains only new, empty ones.
   The only exception is one that a move tears, by leaving its rows or columns no longer together.
3. Each cell of a shared formula ends up with the formula that it would have had on its own.
4. Every formula that lost something is listed, and no other is. An insertion lists just what it
   turned into `#REF!`, and the formulas that use such a name. After a move, a formula or named area
   is listed just when one of its references covers different cells than it did.
5. A printed formula means what the stored one does, so printing and building again changes nothing,
   whatever the areas are called, and even if there are no sheets.
6. I lose only the cells that I asked to delete. My input file is never changed or removed, even if I
   append a command's output or errors to it. The output is written whole or not at all, and a refused
   command leaves an existing one as it was.
7. A damaged workbook is refused, and is never read as some other workbook.
8. A move loses no cell and makes no `#REF!`.
9. If a move lists nothing, moving back gives every cell and named area what it had.
10. A rename changes only the one name. Every formula and named area refers to the cells that it did.
11. Renaming back gives the workbook that I started with.
12. An insertion never makes a range or a named area smaller, unless it ends at the sheet's edge or
    becomes `#REF!`.

## Other rules
- A sheet has 1,048,576 rows and the columns A to XFD.
- No reference spans sheets, as `Jan:Mar!A1` does elsewhere.
- `build` refuses, with 1, text that's empty or has only blank lines, from a file or a stream. A
  byte-order mark doesn't count as text, and a comment does.
- A range of columns that could be meant as names, as FORMAT.md defines it, is refused with its line,
  the range as written, and the advice to use capitals.
- `insert-columns`, `delete-columns` and `move-columns` refuse, with 1, a column that has a small
  letter and is also an area's name, in any case. That goes for a single column, either end of a range
  and `--before`, and for an area that's on any sheet or is `#REF!`. The message has the argument as
  typed, and the same advice. A bad command line is reported first, and the edit's other faults after.
- An area can't be called a cell, `TRUE` or `FALSE`, in any case, and its name is never quoted.
- A word has no combining marks, and no digits but 0 to 9. So most Hindi and Thai words, such as
  `कीमत`, can't name an area, and need quotes to name a sheet.
- Numbers and strings in a formula are never rewritten or listed. The offsets that an edit adjusts
  are those in relative references and in the sheet directory.
- A range or a named area that a deletion shrinks has lost something, and so has a formula that uses
  that name.
- Lines inserted strictly inside a range widen it. Those at its first line or after its last don't.
- New lines are empty, even in the middle of a block, which they part in two.
- The parts of one block are joined again if they touch and agree, even in a new order. Separate
  blocks never are, so a block that a move split stays split when it's moved back.
- An insertion that would push a stored cell off the sheet is refused.
- A range or a named area that an insertion pushes partly off the sheet ends at the sheet's edge,
  even if the new lines reach that edge, and has lost nothing. One that's pushed off whole becomes
  `#REF!`. A formula with both kinds is listed for the second alone.
- `A:A` stays as it is when rows change, and is listed when some are deleted. `1:1` is the same for
  columns.
- A range that's down to one cell prints as that cell, if both its ends have the same `$` signs. A
  range's ends keep the order that they were written in.
- A range whose rows are still together after a move, in any order, covers just those rows. A torn
  one runs from the first to the last of its rows that weren't asked to move. It has gained cells if
  the moved rows land inside that, and otherwise it has lost cells. Its top end stays its top end,
  and `A:A` is neither changed nor listed. The same goes for columns.
- A move of rows or columns exits with 2 unless `--before` is one row or column of the sheet, so not
  `9:9`. Nothing can be put after the last one, except by moving that one up or left.
- A move is refused, with 1, if `--before` names something that's being moved. A move to where things
  already are writes the same workbook.
- A line of the list gives losses before gains, and ranges before names. Blocks are listed in the
  order that they had before the edit, and the parts of each in their new order. "Moved from" is
  where the first cell of a part was.
- A named area whose cells are all deleted stays, as `#REF!`, and formulas keep using its name.
- A deleted formula isn't listed. Nor is one that merely depends on a listed formula.
- Spaces count in a sheet's name, even at its ends. `Größe` and `GRÖSSE` differ only in case, and
  an accented letter is the same whether it's stored as one character or two.
- A sheet's name on the command line is stored, and found, just as given. Every command refuses one
  that isn't UTF-8, with 1. A name that was once stored with private-use characters for such bytes is
  found by those characters, as `print` shows them.
- A sheet or an area is found in any case, keeps its place when it's renamed, and takes its new name
  just as typed. Text in cells, strings in formulas and the names of functions stay as they are. No
  block is split or joined, and nothing is listed.
- A sheet's new name is any that `insert-sheet` would take, and an area's is any that `build` would.
  A rename is refused, with 1, for any other name, if there's no such sheet or area, or if another of
  the same kind has the name in any case. A sheet and an area may share a name.
- A rename may change just the case of a name. One to exactly the same name writes the same workbook.
  An area that's `#REF!` can be renamed.
- The last sheet can be deleted, which leaves a workbook with none.
- An existing output file is replaced, unless it's the input. The losses are listed after it's saved.
- A command whose standard output or standard error is its input, by any path or link, exits with 2
  and writes no workbook. It says why on standard error, unless that's the input. Only a regular file
  counts.
- A command line that can't be parsed has no input, so it's exempt from that. That's one with an
  unknown command or option, too few or too many operands, an option with no value, or a file's name
  that's empty or looks like an option. So is `--help`. One that only lacks `-o`, or whose
  `--before` is missing or isn't a row or column, isn't.
- Every command but `print` refuses, with 2, an input that's named like a save's hidden file, such as
  `.new.2138d5192571b731.saving~`, whatever the output is, and says to rename it first. That's the name
  as typed, or the one that a symbolic link or `/dev/stdin` leads to. A hard link goes by its own name.
- If the output is standard output, as with `-o /dev/stdout`, the losses are listed on standard
  error. If it's both of those, the edit is refused, unless it's a terminal or `/dev/null`.
- A string that nothing uses any more is left out of the new file.
- A function's name is stored with a to z in capitals. Neither it nor its arguments are checked.
- There are no array constants, empty arguments, or union and intersection operators.
