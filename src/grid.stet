// Places on a sheet, and how they're spelled. A "line" is a row or a column, counted from 1.

pub const max_rows = 1_048_576
pub const max_columns = 16_384

pub type Line = Int where 1 <= it <= max_rows

pub table Axis | size: Line  | noun: Str {
  rows         | max_rows    | "row"
  columns      | max_columns | "column"
}

// Consecutive lines, including both ends.
pub data Interval { first: Line, last: Line } where first <= last

// A rectangle of cells.
pub data Area { rows: Interval, columns: Interval }

pub fn Interval.between(one: Line, other: Line) -> Interval {
  Interval { first: min(one, other), last: max(one, other) }
}

pub fn Interval.size(self) -> Line { @last - @first + 1 }

pub fn Interval.has(self, line: Int) -> Bool { @first <= line <= @last }

pub fn Interval.includes(self, other: Interval) -> Bool {
  @first <= other.first and other.last <= @last
}

pub fn Interval.overlaps(self, other: Interval) -> Bool {
  @first <= other.last and other.first <= @last
}

pub fn Area.cell(row: Line, column: Line) -> Area {
  Area { rows: Interval.between(row, row), columns: Interval.between(column, column) }
}

pub fn Area.top_left(self) -> Area { Area.cell(@rows.first, @columns.first) }

pub fn Area.along(self, axis: Axis) -> Interval {
  match axis {
    :rows => @rows
    :columns => @columns
  }
}

pub fn Area.replacing(self, axis: Axis, lines: Interval) -> Area {
  match axis {
    :rows => Area { ..self, rows: lines }
    :columns => Area { ..self, columns: lines }
  }
}

pub fn Axis.line(self, number: Int) -> Line? {
  if 1 <= number <= @size { number } else { none }
}

// Rows are numbered, and columns are lettered A to Z, then AA, AB and so on.
pub fn Axis.label(self, line: Line) -> Text {
  if self is :rows { return "{line}" }

  var letters = "", rest: Int = line
  while rest > 0 {
    letters = "{Char('A' + u8((rest - 1) % 26))}{letters}"
    rest = (rest - 1) / 26
  }

  letters
}

pub fn Axis.parse_label(self, label: Str) -> Line? {
  if self is :rows { return @line(try Int.of(try label.parse_digits(10))) }

  var number = 0
  for letter in label.bytes {
    if not letter.is_letter() or number > @size { return none }
    number = number * 26 + Int(letter.lower_ascii() - 'a') + 1
  }

  @line(number)
}

// Reads one line, or several, as in "3", "3:5" or "B:D".
pub fn Axis.parse_interval(self, text: Str) -> Interval? {
  (first, last) = text.cut(':')
  Interval.between(try @parse_label(first), try @parse_label(last else first))
}

pub fn parse_cell(text: Str) -> Area? {
  digits_at = try text.bytes.find_where(byte => byte.is_digit())
  column = try Axis.columns.parse_label(text[..digits_at])
  Area.cell(try Axis.rows.parse_label(text[digits_at..]), column)
}

// Reads a cell, or two opposite corners, as in "B2" or "B2:D9".
pub fn parse_area(text: Str) -> Area? {
  (first, last) = text.cut(':')
  one = try parse_cell(first)
  other = try parse_cell(last else first)
  Area {
    rows: Interval.between(one.rows.first, other.rows.first),
    columns: Interval.between(one.columns.first, other.columns.first),
  }
}

pub Area is Shown {
  fn text(self) -> Text {
    first = "{Axis.columns.label(@columns.first)}{@rows.first}"
    if self == @top_left() {
      first
    } else {
      "{first}:{Axis.columns.label(@columns.last)}{@rows.last}"
    }
  }
}
