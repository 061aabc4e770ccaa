// Reads the rows or columns that a command was given, makes its edit, and words each refusal.
import ./failure { Failure }
import ./following { LineEdit }
import ./grid { Axis, Interval }
import ./line_edits { NoRoom }
import ./outcome { Outcome }
import ./sheet_commands { find_sheet }
import ./shift { Action, Shift }
import ./workbook { Workbook }

// What a command asks for. Unlike a Shift, it may be a move to a place among the moved lines.
// `possible_names` has the arguments that may turn out to name an area, once the workbook is read.
pub type LineRequest { action: Action, axis: Axis, lines: Interval, possible_names: List<Text> }

pub fn read_insertion(axis: Axis, text: Str) -> LineRequest { read_lines(:insert, axis, text) }

pub fn read_deletion(axis: Axis, text: Str) -> LineRequest { read_lines(:delete, axis, text) }

fn read_lines(action: Action, axis: Axis, text: Str) -> LineRequest {
  LineRequest {
    action,
    axis,
    lines: parse_lines(axis, text),
    possible_names: possible_names([text]),
  }
}

// Like --out, --before is checked here and not by cli.
pub fn read_move(axis: Axis, text: Str, before: Text?) -> LineRequest {
  lines = parse_lines(axis, text)
  label = before
    else fail Failure { stage: :cannot_start, message: "--before is needed (see --help)" }
  place = axis.parse_label(label) else {
    message = "--before has to be one {axis.noun}, within {all_lines(axis)}"
    fail Failure { stage: :cannot_start, message }
  }

  LineRequest { action: :move(place), axis, lines, possible_names: possible_names([text, label]) }
}

fn parse_lines(axis: Axis, text: Str) -> Interval {
  axis.parse_interval(text) else {
    message = "expected a {axis.noun} or a range of them, within {all_lines(axis)}"
    fail Failure { stage: :cannot_start, message }
  }
}

fn all_lines(axis: Axis) -> Text { "{axis.label(1)}:{axis.label(axis.size)}" }

// Returns the arguments that could mean an area in some workbook. Rows never could.
fn possible_names(arguments: [Str]) -> List<Text> {
  arguments.filter(text => workbook.could_mean_an_area(text, _ => true)).map(text => Text(text))
}

// Refuses what no workbook would allow, so that none has to be read. A request with a possible name
// has to wait, since in `B:Tax --before F` the mistake may be the name.
pub fn LineRequest.check_before_loading(self) {
  if @possible_names.is_empty() { _ = @shift() }
}

pub fn LineRequest.apply(self, book: Workbook, sheet: Str) -> Outcome {
  for argument in @possible_names {
    if workbook.could_mean_an_area(argument, name => book.find_area(name) is not none) {
      message = "{argument} has an area's name; use capitals if you mean columns"
      fail Failure { stage: :refused, message }
    }
  }

  shift = @shift()
  line_edits.edit_lines(book, LineEdit { sheet: find_sheet(book, sheet), shift }) catch NoRoom(e) {
    fail Failure { stage: :refused, message: "this would push cells of {e.block} off the sheet" }
  }
}

fn LineRequest.shift(self) -> Shift {
  if @action is :move(before) and @lines.has(before) {
    fail Failure { stage: :refused, message: "--before is a {@axis.noun} that's being moved" }
  }

  Shift { action: @action, axis: @axis, lines: @lines }
}
