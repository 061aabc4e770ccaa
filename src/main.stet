// The command line.
import cli
import io
import system
import ./failure { Failure, Stage }
import ./file_access { is_sent_to, load, print_lines, save }
import ./following { LineEdit }
import ./grid { Axis, Interval }
import ./renames
import ./report
import ./restructure { NoRoom, Outcome }
import ./sheet_edits { BeforeItself, Refusal }
import ./shift { Action, Shift }
import ./text_printer
import ./words
import ./workbook { Workbook }

// Builds, prints and restructures binary workbooks.
type Command =
  | build(text: cli.File, Output)                                 // make a workbook from text
  | print(book: cli.File, PrintOptions)                           // print a workbook as text
  | insert_rows(book: cli.File, sheet: Text, rows: Text, Output)  // make empty rows at 3 or 3:5
  | delete_rows(book: cli.File, sheet: Text, rows: Text, Output)  // delete rows, such as 3 or 3:5
  // make empty ones at B or B:D
  | insert_columns(book: cli.File, sheet: Text, columns: Text, Output)
  | delete_columns(book: cli.File, sheet: Text, columns: Text, Output)  // delete B or B:D
  | move_rows(book: cli.File, sheet: Text, rows: Text, MoveOptions)  // move rows, such as 3 or 3:5
  | move_columns(book: cli.File, sheet: Text, columns: Text, MoveOptions)  // move B or B:D
  | insert_sheet(book: cli.File, name: Text, SheetOptions)  // add an empty sheet
  | delete_sheet(book: cli.File, sheet: Text, Output)  // delete a sheet
  | move_sheet(book: cli.File, sheet: Text, SheetOptions)  // reorder the sheets
  | rename_sheet(book: cli.File, sheet: Text, name: Text, Output)  // give a sheet a new name
  | rename_area(book: cli.File, area: Text, name: Text, Output)  // give a named area a new name

data Output {
  out: cli.File?,  // where to write the new workbook (required)
}

data MoveOptions {
  before: Text?,   // the row or column that's to come after them, by its place now (required)
  out: cli.File?,  // where to write the new workbook (required)
}

data SheetOptions {
  before: Text?,   // the sheet that comes after it, if it's not to be the last
  out: cli.File?,  // where to write the new workbook (required)
}

data PrintOptions {
  cells: Bool,  // give each cell of a block its own line
}

Command is cli.Cli
Output is cli.Cli { out as "-o --out FILE" }
MoveOptions is cli.Cli { before as "--before PLACE", out as "-o --out FILE" }
SheetOptions is cli.Cli { before as "--before SHEET", out as "-o --out FILE" }

// No command changes its input. A file is only ever written whole, and only after finding that it's
// not the one that was read.
claim never uses files except [files.read, io.save]

claim before io.save(out, _, _) {
  last file_access.read_bytes(input) returned _
    and io.is_same_file(input.path(), out) returned false
}

fn main() -> u8 {
  // No command starts until each stream has been found not to be its input.
  claim before run(command) {
    is_sent_to(:stdout, command.input()) returned false
      and is_sent_to(:stderr, command.input()) returned false
  }

  command = cli.read<Command>("rebook") catch e { return cli.report(e) }

  // Even saying why would change the input.
  if is_sent_to(:stderr, command.input()) { return Stage.cannot_start.exit_code }

  {
    file_access.refuse_if_stdout(command.input())
    run(command)
  } catch e {
    return io.report(e.stage.exit_code, "rebook: {system.unquoted_line(e.message)}")
  }

  0
}

fn Command.input(self) -> cli.File {
  match self {
    :build(file, _) | :print(file, _) => file
    :insert_rows(file, _, _, _) | :delete_rows(file, _, _, _) => file
    :insert_columns(file, _, _, _) | :delete_columns(file, _, _, _) => file
    :move_rows(file, _, _, _) | :move_columns(file, _, _, _) => file
    :insert_sheet(file, _, _) | :delete_sheet(file, _, _) | :move_sheet(file, _, _) => file
    :rename_sheet(file, _, _, _) | :rename_area(file, _, _, _) => file
  }
}

fn run(command: Command) {
  // Nothing is saved until the input has been found not to be a file that a save may delete.
  claim before io.save(_, _, _) {
    file_access.is_unfinished_save(command.input()) returned false
  }

  if command is not :print(_, _) { file_access.refuse_if_unfinished_save(command.input()) }

  match command {
    :build(text, output) => {
      out = required(output.out)
      save(file_access.read_text(text), out, text.path())
    }
    :print(file, options) => {
      book = load(file)
      print_lines(
        :stdout,
        line => text_printer.print(book, if options.cells { :cells } else { :blocks }, line),
      )
    }
    :insert_rows(file, sheet, rows, output) =>
      shift_lines(file, sheet, :insert, :rows, rows, output)
    :delete_rows(file, sheet, rows, output) =>
      shift_lines(file, sheet, :delete, :rows, rows, output)
    :insert_columns(file, sheet, columns, output) =>
      shift_lines(file, sheet, :insert, :columns, columns, output)
    :delete_columns(file, sheet, columns, output) =>
      shift_lines(file, sheet, :delete, :columns, columns, output)
    :move_rows(file, sheet, rows, options) => move_lines(file, sheet, :rows, rows, options)
    :move_columns(file, sheet, columns, options) =>
      move_lines(file, sheet, :columns, columns, options)
    :insert_sheet(file, name, options) =>
      edit_file(file, required(options.out), book => insert_sheet(book, name, options.before))
    :delete_sheet(file, sheet, output) => edit_file(
      file,
      required(output.out),
      book => sheet_edits.delete_sheet(book, find_sheet(book, sheet)),
    )
    :move_sheet(file, sheet, options) =>
      edit_file(file, required(options.out), book => move_sheet(book, sheet, options.before))
    :rename_sheet(file, sheet, name, output) =>
      edit_file(file, required(output.out), book => rename_sheet(book, sheet, name))
    :rename_area(file, area, name, output) =>
      edit_file(file, required(output.out), book => rename_area(book, area, name))
  }
}

// If cli required --out, it would complain before main could check where errors go.
fn required(out: cli.File?) -> Path {
  out?.path() else fail Failure { stage: :cannot_start, message: "--out is needed (see --help)" }
}

fn shift_lines(file: cli.File, sheet: Str, action: Action, axis: Axis, text: Str, output: Output) {
  shift = Shift { action, axis, lines: parse_lines(axis, text) }
  edit_lines(file, sheet, shift, [text], required(output.out))
}

fn parse_lines(axis: Axis, text: Str) -> Interval {
  axis.parse_interval(text) else {
    message = "expected a {axis.noun} or a range of them, within {all_lines(axis)}"
    fail Failure { stage: :cannot_start, message }
  }
}

fn all_lines(axis: Axis) -> Text { "{axis.label(1)}:{axis.label(axis.size)}" }

// Like --out, --before is checked here and not by cli.
fn move_lines(file: cli.File, sheet: Str, axis: Axis, text: Str, options: MoveOptions) {
  lines = parse_lines(axis, text)
  label = options.before
    else fail Failure { stage: :cannot_start, message: "--before is needed (see --help)" }
  before = axis.parse_label(label) else {
    message = "--before has to be one {axis.noun}, within {all_lines(axis)}"
    fail Failure { stage: :cannot_start, message }
  }

  out = required(options.out)
  typed: [Str] = [text, label]
  if lines.has(before) {
    // In `B:Tax --before F`, the mistake may be the name.
    if typed.any(words.has_small_letter) { refuse_area_names(load(file), typed) }
    fail Failure { stage: :refused, message: "--before is a {axis.noun} that's being moved" }
  }

  edit_lines(file, sheet, Shift { action: :move(before), axis, lines }, typed, out)
}

// `typed` has the arguments that the shift was read from.
fn edit_lines(file: cli.File, sheet: Str, shift: Shift, typed: [Str], out: Path) {
  edit_file(file, out, book => {
    refuse_area_names(book, typed)
    restructure.edit_lines(book, LineEdit {
      sheet: find_sheet(book, sheet),
      shift,
    }) catch NoRoom(e) {
      fail Failure { stage: :refused, message: "this would push cells of {e.block} off the sheet" }
    }
  })
}

// As in a formula, a column that's in capitals is always a column. A row has no letters.
fn refuse_area_names(book: Workbook, typed: [Str]) {
  for argument in typed {
    if argument.split(':')
        .any(end => words.has_small_letter(end) and book.find_area(end) is not none) {
      message = "{argument} has an area's name; use capitals if you mean columns"
      fail Failure { stage: :refused, message }
    }
  }
}

fn insert_sheet(book: Workbook, name: Str, before: Text?) -> Outcome {
  position = position_before(book, before)
  exact_name = as_given(name)
  sheet_edits.insert_sheet(book, position, exact_name) catch e { fail bad_sheet_name(e, name) }
}

fn rename_sheet(book: Workbook, sheet: Str, name: Str) -> Outcome {
  position = find_sheet(book, sheet)
  exact_name = as_given(name)
  renames.rename_sheet(book, position, exact_name) catch e { fail bad_sheet_name(e, name) }
}

fn bad_sheet_name(refusal: Refusal, name: Str) -> Failure {
  message: Text = match refusal {
    :empty_name => "a sheet's name can't be empty"
    :name_taken => "there's already a sheet named {words.sheet_label(name)}"
  }

  Failure { stage: :refused, message }
}

// These names needn't go through as_given, since no word has a private-use character.
fn rename_area(book: Workbook, area: Str, name: Str) -> Outcome {
  position = book.find_area(area) else fail Failure {
    stage: :refused,
    message: "there's no area named {words.sheet_label(area)}",
  }

  renames.rename_area(book, position, name) catch e {
    message: Text = match e {
      :bad_name => "an area's name has to be one word that isn't a cell, TRUE or FALSE"
      :name_taken => "there's already an area named {name}"
    }

    fail Failure { stage: :refused, message }
  }
}

fn move_sheet(book: Workbook, name: Str, before: Text?) -> Outcome {
  from = find_sheet(book, name)
  sheet_edits.move_sheet(book, from, position_before(book, before)) catch BeforeItself(_) {
    fail Failure { stage: :refused, message: "--before is the sheet that's being moved" }
  }
}

// With no sheet to go before, it's the end.
fn position_before(book: Workbook, next: Text?) -> Size {
  if next is some(name) { find_sheet(book, name) } else { book.sheets.size }
}

fn find_sheet(book: Workbook, name: Str) -> Size {
  book.find_sheet(as_given(name)) else fail Failure {
    stage: :refused,
    message: "there's no sheet named {words.sheet_label(name)}",
  }
}

// An argument arrives with private-use characters as escapes for any bytes that aren't UTF-8, and
// for those characters' own bytes. A workbook needs the name that was typed.
fn as_given(name: Str) -> Text {
  system.raw_name_bytes(name).into_text()
    else fail Failure { stage: :refused, message: "a sheet's name has to be UTF-8" }
}

fn edit_file(file: cli.File, out: Path, change: fn(Workbook) -> Outcome fails Failure) {
  // The list is only printed for a workbook that was saved, and no edit succeeds without that step.
  claim before print_lines(_, _) { save returned _ }
  claim if succeeds { print_lines returned _ }

  book = load(file)
  outcome = change(book)
  stream = file_access.stream_for_list(out)  // This comes first, since a save replaces the file.
  save(outcome.book, out, file.path())
  print_lines(stream, line => report.print(book, outcome, line))
}
