# Notes

## Open questions about the spec
- **How large is a sheet?** The spec doesn't say, but `Sales2027` can only be told from a cell if
  the columns end somewhere. A sheet has the usual 1,048,576 rows and the columns A to XFD.
- **Has a range that only got smaller "lost something"?** Taken as yes, since its total may change.
  So has a formula that uses a named area which was deleted or got smaller.
- **Which "offsets" are adjusted?** Taken as both the sheets' byte offsets in the directory and the
  offsets in relative references. The arguments of a function such as `OFFSET` or `INDIRECT` are
  values, and values are never calculated, so numbers and strings there stay as they are.
- **May a reference span sheets, as `Jan:Mar!A1` does elsewhere?** Taken as no. After a row is
  inserted in just one of those sheets, no such reference could follow all of its cells.

## Rules that must always hold
1. A reference follows its cell. If the cell is deleted, it shows `#REF!`, and never another cell.
2. A range or a named area keeps all of its cells that survive, and gains only new, empty ones.
3. Each cell of a shared formula ends up with the formula that it would have had on its own.
4. Every formula that lost something is listed, and no other is.
5. A printed formula means what the stored one does, so printing and building again changes nothing.
6. I lose only the cells that I asked to delete. My input file is never changed, and the output is
   written whole or not at all.
7. A damaged workbook is refused, and is never read as some other workbook.
