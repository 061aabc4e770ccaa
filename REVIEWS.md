# Reviews

## 2027-01-07, at 20d29ce
One small bug was found. It loses no stored cell.

### Bug: an insertion that reaches the sheet's last line cuts a range short, and says nothing
Build this as `book`:

    name Tail = S!A2:A1048576
    sheet S
    A2:A4 1
    B1 =SUM(A2:A1048576)
    B2 =SUM(E2:XFD2)

| Command, with `-o new` | Right answer | What `print new` shows |
|-|-|-|
| `insert-rows book S 100:1048576` | `SUM(A2:A1048576)`, and Tail as it was | `SUM(A2:A99)`, and Tail is `S!$A$2:$A$99` |
| `insert-rows book S 1048576` | The same | `SUM(A2:A1048575)`, and Tail is cut alike |
| `insert-columns book S H:XFD` | `SUM(E2:XFD2)` | `SUM(E2:G2)` |

Each exits with 0 and lists nothing. NOTES.md says that a range or a named area that an insertion
pushes partly off the sheet "ends at the sheet's edge, and has lost nothing", and that lines inserted
strictly inside a range widen it. After the first command, a number that's put in A100 is left out
of the total. With one line fewer, `100:1048575` or `H:XFC`, the answer is right.

The ticket that brought in that rule also said that every edit writes the same workbook as before.
So the owner may prefer to change the rule, and have such a range listed.

### For the owner to decide
Each of these was seen. None is counted as a bug, and the first two were settled in earlier tickets.
- **A slip in the command line can still ruin the input.** With the quotes forgotten,
  `rename-sheet book Orders 2027 plan -o new 2>> book` adds its complaint to `book`, which is then
  refused as damaged. NOTES.md exempts a line that can't be parsed.
- **Some formulas change their meaning and aren't listed.** `INDIRECT("A5")` and `OFFSET(A1,4,0)`
  stay as they are after `insert-rows S 4`, and `VLOOKUP(A1,C:F,3)` becomes `VLOOKUP(A1,C:G,3)` after
  `insert-columns S D`. README.md warns of it, but the command doesn't.
- **Long numbers are rounded without a warning.** `A1 4111111111111111123`, which could be an account
  number, comes back as 4111111111111111000. FORMAT.md says that numbers are 64-bit floats.
- **A Windows path can be misread.** `A1 "C:\new\table"` is stored with a line break and a tab, and
  prints just as it was typed, so nothing shows it. `"C:\Users"` is refused.
- **`-o` replaces any file but the input without asking,** even the text that the workbook was built
  from. And a new output has the usual mode, 644 here, even if the input was private, with 600.
- **Turkish names aren't found in every case.** `SATIŞ` doesn't find the sheet `Satış`, nor `izmir`
  the sheet `İzmir`, nor `KAPI` the area `Kapı`. Each is refused with 1. A sheet can also be renamed
  to `SATIŞ` beside `Satış`. That's how Unicode compares case when it doesn't know the language.
- **`Q1` and `FY2027` can't name an area,** which is still the open question in NOTES.md.

### What was tried
- 27,000 edits of every kind, in series of six, against a new cell-by-cell model written from
  NOTES.md. They had awkward names, and ranges at both edges of the sheet. Each compared the exit
  code, every cell and the list, and each series was printed and built again to the same bytes. The
  bug above was the only difference.
- Some 90 odd lines of text, numbers and names, and moves and renames that should change nothing.
- 8,700 files that were cut short, doubled, or changed and given a right checksum. None caused a
  panic, and each that was accepted printed as text that built again.
- Outputs that are links, folders, streams or the input, closed and full streams, and the program
  piped into itself. Also a kill at 23 moments, a write that fails, two runs with one output, and an
  input that's overwritten in use. An output file was always whole. A named pipe, or `>(…)`, is
  refused as an output.
- 100,000 sheets and areas, a formula nested 900,000 deep, one with 500,000 references, a 30 MB
  string and a block that fills a sheet. Each command took under a second. Only splitting was slow:
  a move that made 16 million blocks took 33 seconds and 11 GB.
