# rebook

Inserts, deletes and moves rows, columns and sheets in a binary workbook, and rewrites the references
in its stored formulas. It also renames sheets and named areas, builds workbooks from text and prints
them. It never calculates a value. FORMAT.md describes the text and the binary file.

## Running it
`stet build` makes the program as tmp/main. With that on your path as `rebook`:

    $ rebook build examples/orders.txt -o orders.rbk
    $ rebook delete-rows orders.rbk Orders 3 -o shorter.rbk
    Orders!D3 (moved from D4) lost cells of D3, now =#REF!+C3
    Orders!C4 (moved from C5) lost cells of C2:C4, now =SUM(C2:C3)
    $ rebook print shorter.rbk | grep =
    name Rate = Setup!$B$1
    C2:C3 =B2*(1+Rate)
    D2 =D1+C2
    D3 =#REF!+C3
    C4 =SUM(C2:C3)

The block C2:C4 still shares one formula, and D2:D4 was split. An edit lists each formula and named
area that lost cells, and gives what it lost by the address that it had before the edit. A range
that an insertion pushes only partly off the sheet ends at the sheet's edge, and isn't listed.

**Numbers and strings in a formula are never rewritten or listed.** So the cell meant by
`INDIRECT("A5")` or `OFFSET(A1,4,0)` isn't followed, and nor is a lookup's column number, such as the
3 in `VLOOKUP(A1,B:E,3)`. After an edit they may mean another cell, so check them yourself.

A move keeps every cell, and references follow them. Here the first order goes to the end of its
list, and then below the total:

    $ rebook move-rows orders.rbk Orders 2 --before 5 -o sorted.rbk
    $ rebook print sorted.rbk | grep =
    name Rate = Setup!$B$1
    C2:C4 =B2*(1+Rate)
    D2 =D4+C2
    D3 =D2+C3
    D4 =D1+C4
    C5 =SUM(C2:C4)
    $ rebook move-rows orders.rbk Orders 2 --before 6 -o apart.rbk
    Orders!C4 (moved from C5) lost cells of C2:C4, now =SUM(C2:C3)

A range whose rows are still together, in any order, covers just those rows and isn't listed.
Otherwise it's torn, and runs from the first to the last of its rows that you didn't move. It's then
listed as having `gained cells in` it if the moved rows landed inside, or else as having lost them.

**A move doesn't list these, so check them yourself:**
- A lookup's table may be reordered. Its range has the same cells, but it may no longer be sorted, and
  a column number may mean another column.
- A running balance still follows its old cells. Above, D2 adds to D4, and not to the row over it.
- Rows that are put just outside a range don't join it. To add one to a total, put it between two of
  the total's rows.

A rename shows in every formula and named area that had the old name, and lists nothing:

    $ rebook rename-sheet orders.rbk setup '2027 rates' -o one.rbk
    $ rebook rename-area one.rbk Rate Tax -o two.rbk
    $ rebook print two.rbk | grep Tax
    name Tax = '2027 rates'!$B$1
    C2:C4 =B2*(1+Tax)
    A1 "Tax"

**A name inside a string isn't changed.** After the sheet Draft is renamed, `INDIRECT("Draft!B5")`
still says Draft, so check those yourself. Text in cells and the names of functions stay too.

An area's name is one word that isn't a cell, `TRUE` or `FALSE`. So `Sales2027` and `FY_2027` will do,
but `FY2027` and `Q1` are cells, and are refused.

**A command's columns are letters, and never an area.** With an area called Tax, `B:Tax` and
`--before Tax` are refused. Capitals always mean columns, so `B:TAX` is every column from B to TAX.

**Text that's cut off partway may still build,** as a workbook that lacks the rest. `build` refuses
empty text, but it can't tell that a command before it in a pipeline stopped early. So build to a new
file, and check that before you replace the old one:

    $ rebook print orders.rbk | sed 's/Setup/Rates/' | rebook build /dev/stdin -o new.rbk

| Command | What it does |
|-|-|
| `print orders.rbk --cells` | Prints each cell of a block on its own line |
| `insert-rows orders.rbk Orders 3:5 -o new.rbk` | Makes rows 3 to 5 new and empty, and moves the rest down |
| `delete-rows orders.rbk Orders 3:5 -o new.rbk` | Deletes rows 3 to 5 |
| `insert-columns orders.rbk Orders B -o new.rbk` | Makes column B new and empty |
| `delete-columns orders.rbk Orders B:C -o new.rbk` | Deletes columns B and C |
| `move-rows orders.rbk Orders 3:5 --before 9 -o new.rbk` | Puts rows 3 to 5 just above what is now row 9 |
| `move-columns orders.rbk Orders B:C --before F -o new.rbk` | Puts columns B and C just left of what is now F |
| `insert-sheet orders.rbk Notes --before Setup -o new.rbk` | Adds an empty sheet, at the end if there's no `--before` |
| `delete-sheet orders.rbk Setup -o new.rbk` | Deletes a sheet |
| `move-sheet orders.rbk Setup --before Orders -o new.rbk` | Moves a sheet, to the end if there's no `--before` |
| `rename-sheet orders.rbk Setup Rates -o new.rbk` | Renames a sheet |
| `rename-area orders.rbk Rate Tax -o new.rbk` | Renames a named area |

It exits with 0 if it did the job, even if formulas lost or gained cells, with 1 if the input or the
edit was refused, with 2 for a bad command line or a file that can't be read, and with 3 if output was
lost. It also exits with 2 if its output or errors are sent to its input, as by `>> orders.rbk`. That
isn't checked for `--help`, or for a command line that can't be parsed.

An interrupted save to `new` can leave a hidden file such as `.new.2138d5192571b731.saving~`, which the
next save to `new` deletes. `print` reads one, but every other command refuses it with 2, so rename it
first. Don't pipe it in with `cat`, since a pipe doesn't say where its contents came from.

## What's proved
The rules for edits and printing are proved for every workbook in memory. Reading your file, saving
the result and wording the list are only tested, and so is that a command never crashes.

**Row and column edits** (src/following.stet, src/move_rules.stet and src/edit_rules.stet)
- A reference or a named area keeps all of its cells that survive, and gains only new, empty ones,
  unless a move tears it. If all its cells are gone, it becomes `#REF!`.
- An insertion never makes it smaller, unless it ends at the sheet's edge or becomes `#REF!`. If it's
  pushed partly off the sheet, it ends at that edge.
- It keeps its sheet, its `$` signs and the order of its ends. A row edit never changes its columns,
  so `A:A` stays as it is, and a column edit never changes its rows.
- The new workbook has every cell that survives, in its new place, and no other. Each has its old
  constant, or the formula that it would have had on its own, however its block was split or joined.
  Blocks that didn't overlap still don't.
- A deletion lists each formula and named area that lost a cell. An insertion lists those where it
  made a `#REF!`. A move lists those that now cover different cells, and never a range whose rows or
  columns are still together.
- A formula that uses a listed name is listed too, and nothing else is. Each formula is listed with
  just what it lost and gained, and with its new formula.
- A move loses no cell and makes no `#REF!`.
- A torn range ends on rows or columns that weren't asked to move. It has lost just the moved ones
  that it had, or gained just those that it lacked, and the list says which.
- If a move doesn't list a cell or a reference, moving back gives it what it had. That's proved for
  each one alone, and only tested for a whole workbook.
- Apart from a problem with a file or the command line, an edit is refused just when it would push a
  stored cell off the sheet.

**Sheet edits** (src/sheet_rules.stet)
- Every other sheet keeps its name, its order and its cells. A reference or a named area keeps its
  cells and finds the same sheet, or is written as `#REF!` if that was deleted.
- A moved sheet keeps those too, and goes where it was asked to. That's refused just when it's to go
  before itself.
- Deleting a sheet lists just the formulas and named areas that referred to it, and the formulas
  that use such a name. Inserting or moving one lists nothing.

**Renames** (src/renames.stet)
- A rename changes only the one name, to exactly what was asked, and lists nothing. Every block and
  named area is stored as it was, and so refers to the same cells.
- A new name is refused just when it's empty, isn't allowed for an area, or is taken. So no two
  sheets, and no two areas, come to share a name. Which words an area may have, and which names
  count as the same, are only tested.
- Renaming back is never refused, and gives the workbook that you started with.

**Printing** (src/grammar.stet)
- A printed formula has every parenthesis that it needs to mean what the stored one does, by
  FORMAT.md's rules. How each of its parts is spelled, and that `build` follows those rules, are only
  tested.

**Files** (src/main.stet and src/file_reader.stet)
- No command starts until it has checked that neither standard output nor standard error is its
  input, and nothing is saved until `-o` has passed the same check. That these checks know the input
  by any path or link is only tested.
- Nothing is saved until a check has found that the input isn't a save's hidden file. That it looks at
  the right argument, and knows such a file by its name or through a link, is only tested.
- An edit's losses are only listed once the new workbook is saved.

## What's checked each time that a file is read
Its checksum, its directory, and its names, blocks and tokens. It's proved that no workbook gets
past a wrong checksum, and no sheet past a wrong offset or size in its entry. The other checks are
only tested, each with a file that's forged to fail it. The proofs of the edits rely on three of them:
that blocks don't overlap, that a named area is fixed and has a sheet, and that names are valid and
aren't used twice.

## What's only tested
- Turning a command line into an edit, which includes finding a sheet or an area by its name, and
  refusing a name that isn't UTF-8, or a `--before` that's missing, malformed or among the moved rows.
- Refusing empty text, and columns that could be meant as names, such as `Jan:Dec` in a formula or
  `B:Tax` in a command.
- Turning the list into text, and keeping that out of a workbook that's piped. Also that no cell is
  listed twice, that a block is split no more than it has to be, and that a move to where things
  already are, or a rename to the same name, writes the same file.
- An edit together with reading, writing and printing its workbook. Two models check it cell by
  cell: one on 5,000 single insertions and deletions and 5,000 moves, and one on 1,900 series of six
  edits of every kind, where it checks the printed report too.
- Printed text builds the same workbook again: for nestings of any three operators, every pair of
  kinds of operand, every character in a string, awkward names, generated formulas, and a workbook
  with no sheets. A formula has no spare parentheses.
- Both formats, files that are cut short or have a bit flipped, and an output that's a link to the
  input.
- A save is all or nothing, even through a crash or a failing disk, unless it's to a stream such as
  `/dev/stdout`.
- Workbooks that fill a sheet. They're held in memory: editing three million separate cells took
  about 2 seconds and 1.8 GB. A block costs the same whatever its size, unless it has to be split.
  Splitting a formula of ten ranges a million ways took 11 seconds and 5.6 GB. A move costs about
  the same as a deletion, and a rename the same as inserting a sheet.
