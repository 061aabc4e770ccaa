# rebook

rebook changes the layout of a spreadsheet workbook and keeps its formulas pointing at the right
cells. It inserts, deletes and moves rows, columns and sheets, and it renames sheets and named areas.
Each edit writes a new file, and lists the formulas that lost or gained cells so that you can look
them over.

A workbook is a binary file, which rebook builds from text and prints as text. FORMAT.md describes
both forms. rebook never calculates a value.

## An example
Run `stet build`, which makes the program as tmp/main, and put that on your path as `rebook`. Then run
these commands from the top of the project. The workbook starts as text:

    $ cat examples/orders.txt
    # Three orders, with tax and a running total.
    name Rate = Setup!B1

    sheet Orders
    A1 "Item"
    B1 "Price"
    A2 "bolts"
    B2 4
    A3 "nuts"
    B3 2.5
    A4 "washers"
    B4 10
    C2:C4 =B2*(1+Rate)
    D1 0
    D2:D4 =D1+C2
    C5 =SUM(C2:C4)

    sheet Setup
    A1 "Tax"
    B1 0.2

`C2:C4` is a block of cells that share one formula, which is written as its first cell shows it.
`Rate` is a named area. Build the workbook, and delete the order for nuts in row 3:

    $ rebook build examples/orders.txt -o orders.rbk
    $ rebook delete-rows orders.rbk Orders 3 -o shorter.rbk
    Orders!D3 (moved from D4) lost cells of D3, now =#REF!+C3
    Orders!C4 (moved from C5) lost cells of C2:C4, now =SUM(C2:C3)

Each line of the list gives a formula's new place, what it lost by its old address, and what the
formula is now. The running total lost the cell above it, and the sum lost one of its three cells.
Print the new workbook to see the result:

    $ rebook print shorter.rbk
    name Rate = Setup!$B$1
    sheet Orders
    A1 "Item"
    B1 "Price"
    D1 0
    A2 "bolts"
    B2 4
    C2:C3 =B2*(1+Rate)
    D2 =D1+C2
    A3 "washers"
    B3 10
    D3 =#REF!+C3
    C4 =SUM(C2:C3)
    sheet Setup
    A1 "Tax"
    B1 0.2

The block in column C still shares one formula. The one in column D was split, since its cells no
longer agree. orders.rbk hasn't changed.

## Commands
| Command | What it does |
|-|-|
| `build orders.txt -o orders.rbk` | Builds a workbook from text |
| `print orders.rbk` | Prints it as text. With `--cells`, each cell of a block gets its own line |
| `insert-rows orders.rbk Orders 3:5 -o new.rbk` | Makes rows 3 to 5 new and empty, and moves the rest down |
| `delete-rows orders.rbk Orders 3:5 -o new.rbk` | Deletes rows 3 to 5 |
| `insert-columns orders.rbk Orders B -o new.rbk` | Makes column B new and empty |
| `delete-columns orders.rbk Orders B:C -o new.rbk` | Deletes columns B and C |
| `move-rows orders.rbk Orders 3:5 --before 9 -o new.rbk` | Puts rows 3 to 5 just above what is now row 9 |
| `move-columns orders.rbk Orders B:C --before F -o new.rbk` | Puts columns B and C just left of what is now F |
| `insert-sheet orders.rbk Notes --before Setup -o new.rbk` | Adds an empty sheet, at the end if there's no `--before` |
| `delete-sheet orders.rbk Setup -o new.rbk` | Deletes a sheet |
| `move-sheet orders.rbk Setup --before Orders -o new.rbk` | Moves a sheet, to the end if there's no `--before` |
| `rename-sheet orders.rbk Setup Rates -o new.rbk` | Renames a sheet |
| `rename-area orders.rbk Rate Tax -o new.rbk` | Renames a named area |

A move keeps every cell, and references follow them. A range whose rows are still together, in any
order, covers just those rows and isn't listed. Otherwise it's torn, and runs from the first to the
last of its rows that you didn't move. It's then listed as having `gained cells in` it if the moved
rows landed inside, or else as having lost cells. The same goes for columns.

A rename shows in every formula and named area that had the old name, and lists nothing. An area's
name is one word that isn't a cell, `TRUE` or `FALSE`. So `Sales2027` and `FY_2027` will do, but
`FY2027` and `Q1` are cells, and are refused.

A command's columns are letters, and never an area. With an area called Tax, `B:Tax` and
`--before Tax` are refused. Capitals always mean columns, so `B:TAX` is every column from B to TAX.

| Exit code | Meaning |
|-|-|
| 0 | The job was done, even if formulas lost or gained cells. |
| 1 | The input or the edit was refused. |
| 2 | The command line is bad, a file can't be read, or the command could have harmed its input, as with `>> orders.rbk`. |
| 3 | Output was lost. |

## What to check by hand
rebook doesn't warn you of any of these.

**After an edit**
- Numbers and strings in a formula are never rewritten. So the cell meant by `INDIRECT("A5")` or
  `OFFSET(A1,4,0)` isn't followed, and nor is a lookup's column number, such as the 3 in
  `VLOOKUP(A1,B:E,3)`. They may now mean another cell.
- A name inside a string isn't renamed. After the sheet Draft is renamed, `INDIRECT("Draft!B5")` still
  says Draft, and so does any text in a cell.
- A range that an insertion pushes only partly off the sheet ends at the sheet's edge, so it may be
  shorter than it was.

**After a move**
- Reordering the rows inside a range lists nothing, but it unpairs that range from one elsewhere. If
  you reorder rows 2 to 4 of Costs, `SUMPRODUCT(Costs!B2:B4,Summary!C2:C4)` reads the same and
  multiplies different pairs. It also changes what `NPV` gives, since that depends on their order.
- A lookup's table may be reordered. Its range has the same cells, but it may no longer be sorted, and
  a column number may mean another column.
- A running total still follows its old cells. After `move-rows orders.rbk Orders 2 --before 5`, D2 is
  `=D4+C2`, and doesn't add to the row above it.
- Rows that are put just outside a range don't join it. To add one to a total, put it between two of
  the total's rows.

**With pipes and redirections**
- Text that's cut off partway may still build, as a workbook that lacks the rest. `build` refuses
  empty text, but it can't tell that a command before it stopped early. So build to a new file, as in
  `rebook print orders.rbk | sed 's/Setup/Rates/' | rebook build /dev/stdin -o new.rbk`, and check
  that before you replace the old one.
- An interrupted save to `new` can leave a hidden file such as `.new.2138d5192571b731.saving~`, which
  the next save to `new` deletes. `print` reads one, but every other command refuses it, so rename it
  first. Don't pipe it in with `cat`, since a pipe doesn't say where its contents came from.
- Don't send output or errors to a workbook. A command refuses to print to its own input, but that
  isn't checked for `--help`, or for a command line that can't be parsed.

## What's proved
The rules for edits and printing are proved for every workbook in memory. Reading your file, saving
the result and wording the list are only tested, and so is that a command never crashes.

**Row and column edits** (src/line_rules.stet and src/line_edits.stet)
- A reference or a named area keeps all of its cells that survive, and gains only new, empty ones,
  unless a move tears it. If all its cells are gone, it becomes `#REF!`.
- An insertion never makes it smaller, unless it ends at the sheet's edge or becomes `#REF!`. If it's
  pushed partly off the sheet, it ends at that edge.
- It keeps its sheet, its `$` signs and the order of its ends. A row edit never changes its columns,
  so `A:A` stays as it is, and a column edit never changes its rows.
- The new workbook has every cell that survives, in its new place, and no other. Each has its old
  constant, or the formula that it would have had on its own, however its block was split or joined.
  Blocks that didn't overlap still don't.
- A deletion lists each formula and named area that lost a cell. An insertion lists those where it
  made a `#REF!`. A move lists those that now cover different cells, and never a range whose rows or
  columns are still together.
- A formula that uses a listed name is listed too, and nothing else is. Each formula is listed with
  just what it lost and gained, and with its new formula.
- A move loses no cell and makes no `#REF!`.
- A torn range ends on rows or columns that weren't asked to move. It has lost just the moved ones
  that it had, or gained just those that it lacked, and the list says which.
- If a move doesn't list a cell or a reference, moving back gives it what it had. That's proved for
  each one alone, and only tested for a whole workbook.
- Apart from a problem with a file or the command line, an edit is refused just when it would push a
  stored cell off the sheet.

**Sheet edits** (src/sheet_rules.stet and src/sheet_edits.stet)
- Every other sheet keeps its name, its order and its cells. A reference or a named area keeps its
  cells and finds the same sheet, or is written as `#REF!` if that was deleted.
- A moved sheet keeps those too, and goes where it was asked to. That's refused just when it's to go
  before itself.
- Deleting a sheet lists just the formulas and named areas that referred to it, and the formulas
  that use such a name. Inserting or moving one lists nothing.

**Renames** (src/renames.stet)
- A rename changes only the one name, to exactly what was asked, and lists nothing. Every block and
  named area is stored as it was, and so refers to the same cells.
- A new name is refused just when it's empty, isn't allowed for an area, or is taken. So no two
  sheets, and no two areas, come to share a name. Which words an area may have, and which names
  count as the same, are only tested.
- Renaming back is never refused, and gives the workbook that you started with.

**Printing** (src/grammar.stet)
- A printed formula has every parenthesis that it needs to mean what the stored one does, by
  FORMAT.md's rules. How each of its parts is spelled, and that `build` follows those rules, are only
  tested.

**Files** (src/main.stet and src/file_access.stet)
- No command starts until it has checked that neither standard output nor standard error is its
  input, and nothing is saved until `-o` has passed the same check. That these checks know the input
  by any path or link is only tested.
- Nothing is saved until a check has found that the input isn't a save's hidden file. That it looks at
  the right argument, and knows such a file by its name or through a link, is only tested.
- An edit's list is only printed once the new workbook is saved.

## What's checked each time that a file is read
rebook checks a file's checksum, its directory, and its names, blocks and tokens. It's proved, in
src/file_reader.stet, that no workbook gets past a wrong checksum, and no sheet past a wrong offset or
size in its entry. The other checks are only tested, each with a file that's forged to fail it. The
proofs of the edits rely on three of them: that blocks don't overlap, that a named area is fixed and
has a sheet, and that names are valid and aren't used twice.

## What's only tested
- Tests check how a command line is turned into an edit. That includes finding a sheet or an area by
  its name, and refusing a name that isn't UTF-8, or a `--before` that's missing, malformed or among
  the moved rows.
- Empty text is refused, and so are columns that could be meant as names, such as `Jan:Dec` in a
  formula or `B:Tax` in a command.
- The list is worded as above, has no cell twice, and is kept out of a workbook that's piped.
- A block is split no more than it has to be. A move to where things already are, or a rename to the
  same name, writes the same file.
- Two slow models check an edit cell by cell, together with reading, writing and printing its
  workbook. src/one_edit_model.tests tries 5,000 single insertions and deletions and 5,000 moves.
  src/edit_series_model.tests tries 1,900 series of six edits of every kind, and checks the printed
  list too.
- Printed text builds the same workbook again, and a formula has no spare parentheses. That's tried
  for nestings of any three operators, every pair of kinds of operand, every character in a string,
  awkward names, generated formulas, and a workbook with no sheets.
- Both forms of a workbook are read and written as FORMAT.md says. A file that's cut short or has a
  bit flipped is refused, and so is an output that's a link to the input.
- A save is all or nothing, even through a crash or a failing disk, unless it's to a stream such as
  `/dev/stdout`.
- Workbooks that fill a sheet can be edited. They're held in memory: editing three million separate
  cells took about 2 seconds and 1.8 GB. A block costs the same whatever its size, unless it has to be
  split. Splitting a formula of ten ranges a million ways took 11 seconds and 5.6 GB. A move costs
  about the same as a deletion, and a rename the same as inserting a sheet.
