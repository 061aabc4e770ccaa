# The two forms of a workbook

## Text
UTF-8, with one statement on each line. Lines end with LF or CR LF. Blank lines, and lines that
begin with `#`, are ignored. Text that's empty, or has only blank lines, is refused. So a workbook
with no sheets and no areas prints as the comment `# no sheets`.

| Statement | Meaning |
|-|-|
| `sheet Sales`, `sheet '2027 plan'` | Starts a sheet. A name that isn't one word goes in single quotes. |
| `name Rate = Setup!B1` | Names a cell or a range for the whole workbook, or `#REF!`. It's stored as `$B$1`. |
| `B2 -12.5`, `B2 "bolts"`, `B2 TRUE`, `B2 #N/A` | Puts a constant in a cell. With a range, it fills every cell. |
| `D2 =B2*C2` | Puts a formula in a cell. |
| `D2:D9 =B2*C2` | Shares a formula over a block. It's written as the top left cell shows it. |

No cell may be given twice. Sheets and names may be used before they're declared, and their case
doesn't matter. A word has letters, digits, `_` and `.`, and starts with a letter or `_`. An area's
name is a word that isn't a cell, `TRUE` or `FALSE`. Inside quotes, the quote mark is doubled, and
`\\`, `\n`, `\t` and `\u{HEX}` are escapes. Numbers are rounded to 64-bit floats.

A formula's operands are constants, names, calls such as `SUM(A1, 2)`, and references: `A1`, `$A$1`,
`A$1:B9`, `A:C` or `2:5`, each with an optional `Sheet!` before it. Any word can be a function. The
operators are these, from the tightest to the loosest. The binary ones all group from the left.

| Operators | |
|-|-|
| `-` `+` | signs, so `-2^2` means `(-2)^2` |
| `%` | percent, after its operand |
| `^` | power |
| `*` `/` | |
| `+` `-` | |
| `&` | joining text |
| `=` `<>` `<` `<=` `>` `>=` | comparisons |

A range can't be made from names. So a range of whole columns is refused, in a formula or a `name`
statement, if either end has no `$`, has a small letter and is also an area's name. With an area
called Jan, `Jan:Dec` and `S!$B:jan` are refused, while `JAN:DEC`, `$Jan:$Dec` and `a:c` are columns.

## Binary
Fixed-size numbers are little-endian, and all others are unsigned LEB128. A *string* is its size and
then UTF-8. A *list* is a count and then its items. Lines count from 1, and positions in lists from 0.

| Part | Contents |
|-|-|
| Header | `RBK`, the byte 1A, and the version, which is 1, as a u16 |
| Sheet directory | A list. Each entry has a name (a string), and the offset in the file and the size of its sheet, as two u64s |
| Shared strings | A list of strings: the text in cells and formulas, and the names of functions |
| Named areas | A list. Each has a name (a string), and a token: a fixed reference with a sheet, or `#REF!` |
| Sheets | One after another, in the directory's order, with no gaps. Each is a list of blocks |
| Checksum | The CRC-32 of everything before it, as a u32 |

A block has its first row, last row, first column and last column, and then either a constant's
token, or the byte 20 and a list of tokens in postfix order. Blocks are sorted by their top left
cells, row by row, and don't overlap.

| Token (hex) | Is followed by |
|-|-|
| 01 number | A finite f64. In a formula it isn't negative |
| 02 text | A position in the shared strings |
| 03 boolean | 0 or 1 |
| 04 error | A number, from 0: `#NULL!` `#DIV/0!` `#VALUE!` `#REF!` `#NAME?` `#NUM!` `#N/A` |
| 10 reference | A byte of flags that say what follows: 1 for a position in the directory, 2 for two row coordinates, and 4 for two column coordinates. It has 2, 4 or both |
| 11 name | A position in the named areas |
| 12 sign | A number, from 0: `+` `-` |
| 13 percent | Nothing |
| 14 binary operator | A number, from 0: `<>` `<=` `>=` `=` `<` `>` `&` `+` `-` `*` `/` `^` |
| 15 call | The position of the function's name in the shared strings, and the number of arguments |

A coordinate is the byte 0 and a line, or the byte 1 and a zigzag-encoded distance from the cell that
holds the formula. It has to be on the sheet for every cell of the block.
