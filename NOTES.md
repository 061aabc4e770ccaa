# Notes

## Rules that must always hold
1. A reference follows its cell. If the cell is deleted, it shows `#REF!`, and never another cell.
   A range or a named area keeps all of its cells that survive, and gains only new, empty ones.
   The only exception is one that a move tears, by leaving its rows or columns no longer together.
2. An insertion never makes a range or a named area smaller, unless it ends at the sheet's edge or
   becomes `#REF!`.
3. A move loses no cell and makes no `#REF!`.
4. Each cell of a shared formula ends up with the formula that it would have had on its own.
5. Every formula that lost something is listed, and no other is. An insertion lists just what it
   turned into `#REF!`, and the formulas that use such a name. After a move, a formula or named area
   is listed just when one of its references covers different cells than it did.
6. If a move lists nothing, moving back gives every cell and named area what it had.
7. A rename changes only the one name. Every formula and named area refers to the cells that it did,
   and renaming back gives the workbook that I started with.
8. A printed formula means what the stored one does, so printing and building again changes nothing,
   whatever the areas are called, and even if there are no sheets.
9. I lose only the cells that I asked to delete. My input file is never changed or removed, even if I
   append a command's output or errors to it. The output is written whole or not at all, and a refused
   command leaves an existing one as it was.
10. A damaged workbook is refused, and is never read as some other workbook.

## Other rules
SPEC.md, README.md and FORMAT.md give the rest.

### Edits
- The offsets that an edit adjusts are those in relative references and in the sheet directory.
- Lines inserted strictly inside a range widen it. Those at its first line or after its last don't.
- New lines in the middle of a block part it in two. The parts of one block are joined again if they
  touch and agree, even in a new order. Separate blocks never are, so a block that a move split stays
  split when it's moved back.
- A sheet's edges are row 1,048,576 and column XFD. A range or a named area that an insertion pushes
  partly off ends at the edge, even if the new lines reach it. One that's pushed off whole becomes
  `#REF!`, and a formula with both kinds is listed for that one alone.
- A move's `--before` has to be one row or column of the sheet, so not `9:9`, or it exits with 2.
  Nothing can be put after the last one, except by moving that one up or left. The move is refused,
  with 1, if `--before` names something that's being moved.
- The last sheet can be deleted, which leaves a workbook with none.

### The list
- `A:A` has lost cells when rows are deleted, and `1:1` when columns are. A deleted formula isn't
  listed, and nor is one that merely depends on a listed formula.
- A line gives losses before gains, and ranges before names. Blocks are listed in the order that they
  had before the edit, and the parts of each in their new order. "Moved from" is where the first cell
  of a part was.
- If the output is standard output, as with `-o /dev/stdout`, the list goes to standard error. If it's
  both of those, the edit is refused, unless it's a terminal or `/dev/null`.

### Names
- A sheet or an area is found in any case, and is stored just as it was typed. Spaces count, even at
  the ends. `Größe` and `GRÖSSE` differ only in case, and an accented letter is the same whether it's
  stored as one character or two.
- A new name is refused, with 1, if another of the same kind has it in any case. A sheet and an area
  may share a name, and a rename may change just a name's case.
- A sheet's name is any UTF-8 text that isn't empty, and every command refuses other bytes with 1. A
  name that was once stored with private-use characters for such bytes is found by those characters,
  as `print` shows them.
- An area's name is never quoted, and can't be a cell, `TRUE` or `FALSE` in any case. A word has no
  combining marks, and no digits but 0 to 9. So most Hindi and Thai words, such as `कीमत`, can't name
  an area, and need quotes to name a sheet.
- A named area that has become `#REF!` keeps its name, which formulas still use and which can be
  renamed.
- A column that has a small letter and is also an area's name, in any case, is refused with 1. In a
  command, that goes for a single column, either end of a range and `--before`, and for an area that's
  on any sheet or is `#REF!`. The message has the columns as typed, their line if they're in text, and
  the advice to use capitals. A bad command line is reported first, and the edit's other faults after.

### Text
- A byte-order mark doesn't keep text from being refused as empty, but a comment does.
- No reference spans sheets, as `Jan:Mar!A1` does elsewhere. There are no array constants, empty
  arguments, or union and intersection operators.
- A function's name is stored with a to z in capitals. Neither it nor its arguments are checked.
- A range that's down to one cell prints as that cell, if both its ends have the same `$` signs.

### Files
- An existing output file is replaced, unless it's the input. A string that nothing uses any more is
  left out of it.
- A command whose standard output or standard error is its input, by any path or link, writes no
  workbook. It says why on standard error, unless that's the input. Only a regular file counts.
- A command line that can't be parsed, and so is exempt from that, is one with an unknown command or
  option, too few or too many operands, an option with no value, or a file's name that's empty or
  looks like an option. One that only lacks `-o`, or whose `--before` is missing or isn't a row or
  column, is still checked.
- An input that's named like a save's hidden file is refused with 2, whatever the output is, and with
  the advice to rename it first. That's the name as typed, or the one that a symbolic link or
  `/dev/stdin` leads to. A hard link goes by its own name.
