// Declares the commands and their options. The comments on them are the text of --help.
import cli
import ./failure { Failure }

// Builds, prints and restructures binary workbooks.
pub type Command =
  | build(text: cli.File, Output)                                 // make a workbook from text
  | print(book: cli.File, PrintOptions)                           // print a workbook as text
  | insert_rows(book: cli.File, sheet: Text, rows: Text, Output)  // make empty rows at 3 or 3:5
  | delete_rows(book: cli.File, sheet: Text, rows: Text, Output)  // delete rows, such as 3 or 3:5
  // make empty ones at B or B:D
  | insert_columns(book: cli.File, sheet: Text, columns: Text, Output)
  | delete_columns(book: cli.File, sheet: Text, columns: Text, Output)  // delete B or B:D
  | move_rows(book: cli.File, sheet: Text, rows: Text, MoveOptions)  // move rows, such as 3 or 3:5
  | move_columns(book: cli.File, sheet: Text, columns: Text, MoveOptions)  // move B or B:D
  | insert_sheet(book: cli.File, name: Text, SheetOptions)  // add an empty sheet
  | delete_sheet(book: cli.File, sheet: Text, Output)  // delete a sheet
  | move_sheet(book: cli.File, sheet: Text, SheetOptions)  // reorder the sheets
  | rename_sheet(book: cli.File, sheet: Text, name: Text, Output)  // give a sheet a new name
  | rename_area(book: cli.File, area: Text, name: Text, Output)  // give a named area a new name

pub data Output {
  out: cli.File?,  // where to write the new workbook (required)
}

pub data MoveOptions {
  before: Text?,   // the row or column that's to come after them, by its place now (required)
  out: cli.File?,  // where to write the new workbook (required)
}

pub data SheetOptions {
  before: Text?,   // the sheet that comes after it, if it's not to be the last
  out: cli.File?,  // where to write the new workbook (required)
}

pub data PrintOptions {
  cells: Bool,  // give each cell of a block its own line
}

pub Command is cli.Cli
Output is cli.Cli { out as "-o --out FILE" }
MoveOptions is cli.Cli { before as "--before PLACE", out as "-o --out FILE" }
SheetOptions is cli.Cli { before as "--before SHEET", out as "-o --out FILE" }

pub fn Command.input(self) -> cli.File {
  match self {
    :build(file, _) | :print(file, _) => file
    :insert_rows(file, _, _, _) | :delete_rows(file, _, _, _) => file
    :insert_columns(file, _, _, _) | :delete_columns(file, _, _, _) => file
    :move_rows(file, _, _, _) | :move_columns(file, _, _, _) => file
    :insert_sheet(file, _, _) | :delete_sheet(file, _, _) | :move_sheet(file, _, _) => file
    :rename_sheet(file, _, _, _) | :rename_area(file, _, _, _) => file
  }
}

// If cli required --out, it would complain before main could check where errors go.
pub fn required(out: cli.File?) -> Path {
  out?.path() else fail Failure { stage: :cannot_start, message: "--out is needed (see --help)" }
}
