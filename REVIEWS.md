# Reviews

## 2027-01-07, at 82276fb
This review looked where the one below didn't. It found one bug, which few users will meet, and no
wrong formula. The program hasn't changed, so the bug below is still open too.

### Bug: an edit deletes its input, if that's what an interrupted save left behind
Ctrl-C during a save to `new` can leave a whole workbook in the hidden file
`.new.2138d5192571b731.saving~`. Someone who finds it may carry on from there. That was seen after a
real interrupt, and `cp` sets up the same case:

    rebook build examples/orders.txt -o book
    cp book .new.2138d5192571b731.saving~
    rebook delete-sheet .new.2138d5192571b731.saving~ Setup -o new

The input should still be there afterward, whether the edit is made or refused, since rule 6 in
NOTES.md says "My input file is never changed". The program exits with 0, and the input is gone. If
the disk is full, it exits with 3, and there's then neither the input nor `new`. With another
output, such as `-o other`, the input stays.

The harm is small while the user still has the workbook that the interrupted edit began with.

### For the owner to decide
Each of these was seen. None is counted as a bug.
- **A pipeline that fails can empty a workbook.** In
  `rebook print book | sed 's/Setup/2027/plan/' | rebook build /dev/stdin -o book`, sed refuses its
  argument and prints nothing. `build` takes that as a workbook with no sheets, replaces `book` with
  it, and exits with 0. It can't know that the pipe came from `book`, but it could refuse empty text.
- **On the command line, a short name is taken for a column.** With areas called Jan, Mar and Tax in
  columns B, D and E, `delete-columns book S Jan:Mar` deletes the far columns JAN to MAR, and leaves
  those areas. `delete-columns book S B:Tax` deletes every column from B to TAX, and not just B to E.
  `move-columns book S B --before Tax` sends B to column TAW. Each exits with 0, and only the second
  lists anything. `build` refuses `Jan:Mar` in the same workbook.
- **A move can change a result that depends on order, and list nothing.** With 1, 2, 3 in A2:A4 and
  10, 20, 30 in T!A2:A4, `SUMPRODUCT(A2:A4,T!A2:A4)` is 140. After `move-rows book S 2 --before 5` it
  reads the same, but is 110. `NPV(0.1,A2:A4)` changes too. That follows the rules, but README.md's
  warning about order names only lookups and running balances.
- **An option that's given twice takes its last value without a warning,** as in
  `--before 5 --before 6`, or `-o a -o b`, which writes only `b`.

### What was tried
- The bytes that `build` writes, read by a new decoder written from FORMAT.md. 100,000 formulas with
  spare spaces and parentheses, and 4,000 with a symbol added or dropped, agreed with a second parser.
  200,000 numbers, many of them halfway between two floats, agreed with Python's.
- Every Unicode character in a sheet's name, and some 130,000 letters in an area's. These, the numbers
  and the 100,000 formulas all printed as text that built the same bytes.
- Every insertion, deletion and move of the first eight rows or columns, on 784 blocks with each mix of
  `$` signs and order of ends. A block gave the same cells, and had the same ones listed, as its
  cells stored one by one. None was split more than it had to be.
- Some 60 command lines, with names that look like options and roundabout paths to the input. Also
  files' names that are very long or aren't UTF-8, and slow, non-blocking and socket streams. A socket
  as `/dev/stdin` is refused, and so is an output that's a link to `/dev/stdout`.
- A save whose write, sync, lock or rename fails, or that's interrupted. The output was always the old
  file or the whole new one. If only the last sync fails, the exit is 3, and the new workbook is in
  place with its losses not listed.
- Shapes that could be slow: 16,000 columns, a million cells given in reverse or shuffled, 200,000 long
  strings that are nearly alike, and running totals a million rows long. None took two seconds.

## 2027-01-07, at 20d29ce
One small bug was found. It loses no stored cell.

### Bug: an insertion that reaches the sheet's last line cuts a range short, and says nothing
Build this as `book`:

    name Tail = S!A2:A1048576
    sheet S
    A2:A4 1
    B1 =SUM(A2:A1048576)
    B2 =SUM(E2:XFD2)

| Command, with `-o new` | Right answer | What `print new` shows |
|-|-|-|
| `insert-rows book S 100:1048576` | `SUM(A2:A1048576)`, and Tail as it was | `SUM(A2:A99)`, and Tail is `S!$A$2:$A$99` |
| `insert-rows book S 1048576` | The same | `SUM(A2:A1048575)`, and Tail is cut alike |
| `insert-columns book S H:XFD` | `SUM(E2:XFD2)` | `SUM(E2:G2)` |

Each exits with 0 and lists nothing. NOTES.md says that a range or a named area that an insertion
pushes partly off the sheet "ends at the sheet's edge, and has lost nothing", and that lines inserted
strictly inside a range widen it. After the first command, a number that's put in A100 is left out
of the total. With one line fewer, `100:1048575` or `H:XFC`, the answer is right.

The ticket that brought in that rule also said that every edit writes the same workbook as before.
So the owner may prefer to change the rule, and have such a range listed.

### For the owner to decide
Each of these was seen. None is counted as a bug, and the first two were settled in earlier tickets.
- **A slip in the command line can still ruin the input.** With the quotes forgotten,
  `rename-sheet book Orders 2027 plan -o new 2>> book` adds its complaint to `book`, which is then
  refused as damaged. NOTES.md exempts a line that can't be parsed.
- **Some formulas change their meaning and aren't listed.** `INDIRECT("A5")` and `OFFSET(A1,4,0)`
  stay as they are after `insert-rows S 4`, and `VLOOKUP(A1,C:F,3)` becomes `VLOOKUP(A1,C:G,3)` after
  `insert-columns S D`. README.md warns of it, but the command doesn't.
- **Long numbers are rounded without a warning.** `A1 4111111111111111123`, which could be an account
  number, comes back as 4111111111111111000. FORMAT.md says that numbers are 64-bit floats.
- **A Windows path can be misread.** `A1 "C:\new\table"` is stored with a line break and a tab, and
  prints just as it was typed, so nothing shows it. `"C:\Users"` is refused.
- **`-o` replaces any file but the input without asking,** even the text that the workbook was built
  from. And a new output has the usual mode, 644 here, even if the input was private, with 600.
- **Turkish names aren't found in every case.** `SATIŞ` doesn't find the sheet `Satış`, nor `izmir`
  the sheet `İzmir`, nor `KAPI` the area `Kapı`. Each is refused with 1. A sheet can also be renamed
  to `SATIŞ` beside `Satış`. That's how Unicode compares case when it doesn't know the language.
- **`Q1` and `FY2027` can't name an area,** which is still the open question in NOTES.md.

### What was tried
- 27,000 edits of every kind, in series of six, against a new cell-by-cell model written from
  NOTES.md. They had awkward names, and ranges at both edges of the sheet. Each compared the exit
  code, every cell and the list, and each series was printed and built again to the same bytes. The
  bug above was the only difference.
- Some 90 odd lines of text, numbers and names, and moves and renames that should change nothing.
- 8,700 files that were cut short, doubled, or changed and given a right checksum. None caused a
  panic, and each that was accepted printed as text that built again.
- Outputs that are links, folders, streams or the input, closed and full streams, and the program
  piped into itself. Also a kill at 23 moments, a write that fails, two runs with one output, and an
  input that's overwritten in use. An output file was always whole. A named pipe, or `>(…)`, is
  refused as an output.
- 100,000 sheets and areas, a formula nested 900,000 deep, one with 500,000 references, a 30 MB
  string and a block that fills a sheet. Each command took under a second. Only splitting was slow:
  a move that made 16 million blocks took 33 seconds and 11 GB.
