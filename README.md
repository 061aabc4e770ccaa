# rebook

Inserts and deletes rows, columns and sheets in a binary workbook, and rewrites the references in
its stored formulas. It also builds workbooks from text and prints them. It never calculates a value.
FORMAT.md describes the text and the binary file.

## Running it
`stet build` makes the program as tmp/main. With that on your path as `rebook`:

    $ rebook build examples/orders.txt -o orders.rbk
    $ rebook delete-rows orders.rbk Orders 3 -o shorter.rbk
    Orders!D3 (moved from D4) lost cells of D3, now =#REF!+C3
    Orders!C4 (moved from C5) lost cells of C2:C4, now =SUM(C2:C3)
    $ rebook print shorter.rbk | grep =
    name Rate = Setup!$B$1
    C2:C3 =B2*(1+Rate)
    D2 =D1+C2
    D3 =#REF!+C3
    C4 =SUM(C2:C3)

The block C2:C4 still shares one formula, and D2:D4 was split. An edit lists each formula and named
area that lost cells, and gives what it lost by the address that it had before the edit.

| Command | What it does |
|-|-|
| `print orders.rbk --cells` | Prints each cell of a block on its own line |
| `insert-rows orders.rbk Orders 3:5 -o new.rbk` | Makes rows 3 to 5 new and empty, and moves the rest down |
| `delete-rows orders.rbk Orders 3:5 -o new.rbk` | Deletes rows 3 to 5 |
| `insert-columns orders.rbk Orders B -o new.rbk` | Makes column B new and empty |
| `delete-columns orders.rbk Orders B:C -o new.rbk` | Deletes columns B and C |
| `insert-sheet orders.rbk Notes --before Setup -o new.rbk` | Adds an empty sheet, at the end if there's no `--before` |
| `delete-sheet orders.rbk Setup -o new.rbk` | Deletes a sheet |

It exits with 0 if it did the job, even if formulas lost cells, with 1 if the input or the edit was
refused, with 2 for a bad command line or a file that can't be read, and with 3 if output was lost.

## What's proved
- Rewriting a reference for a row or column edit keeps every cell that it covered and that survives,
  and takes in no other cell that existed before. If all its cells are gone, it's lost. Its sheet,
  its other axis and its `$` signs don't change.
- Such a reference counts as a loss exactly when one of its lines is gone. That leaves out whole
  columns in a row edit and whole rows in a column edit, which are only tested.
- Cutting a block into stretches drops no surviving row or column, and gives each its right place,
  and the formula and the lost references that it would have had alone.
- Renumbering a reference for a sheet edit finds the same sheet, or loses it if that was deleted.
- The function that saves a workbook does so only after finding that the output isn't the input.

## What's only tested
- Applying those steps to a whole workbook: writing `#REF!` for a lost reference, joining the
  stretches that agree, named areas and the list of losses. Row and column edits are compared with a
  cell-by-cell model on 5,000 workbooks.
- Printed formulas read back the same, and have no spare parentheses: for nestings of any three
  operators, and for generated formulas.
- Both formats, files that are damaged or forged, and saving through a crash or a failing disk.
- Workbooks that fill a sheet. They're held in memory: editing three million separate cells took
  about 2 seconds and 1.8 GB. A block costs the same whatever its size, unless it has to be split.

Each time a workbook is read, its checksum, offsets, blocks and tokens are checked.
