// References as they're stored. The "host" is the cell that holds the formula, or the first cell of
// the block that shares it.
import ./grid { Area, Axis, Interval, Line, max_rows }

pub type Offset = Int where -max_rows < it < max_rows

// A fixed coordinate is spelled with a $. A relative one is a distance from the host, which is what
// lets a block of cells share one formula.
pub type Coordinate = fixed(Line) | relative(Offset)

// A reference's two ends along one axis. They may be in either order, since the ends of A$5:A1
// cross on the way down a block.
pub data Span { first: Coordinate, last: Coordinate }

// With no `sheet`, it's to the host's own. With no `rows` it's to whole columns, as A:C is, and
// with no `columns` it's to whole rows. It's to a single cell if both spans have equal ends.
pub data Reference { sheet: Size?, rows: Span?, columns: Span? }
  where rows is not none or columns is not none

// The result may be off the sheet.
pub fn Coordinate.target(self, host: Line) -> Int {
  match self {
    :fixed(line) => line
    :relative(offset) => host + offset
  }
}

// Returns a coordinate of the same kind that means `line` in `host`.
pub fn Coordinate.aimed_at(self, line: Line, host: Line) -> Coordinate {
  match self {
    :fixed(_) => :fixed(line)
    :relative(_) => :relative(line - host)
  }
}

pub fn Span.fits(self, host: Line, axis: Axis) -> Bool {
  1 <= @first.target(host) <= axis.size and 1 <= @last.target(host) <= axis.size
}

pub fn Reference.along(self, axis: Axis) -> Span? {
  match axis {
    :rows => @rows
    :columns => @columns
  }
}

pub fn Reference.replacing(self, axis: Axis, span: Span) -> Reference {
  match axis {
    :rows => Reference { ..self, rows: span }
    :columns => Reference { ..self, columns: span }
  }
}

// Returns true if the reference stays on the sheet from every cell of the block.
pub fn Reference.fits(self, block: Area) -> Bool {
  Axis.all.all(axis => {
    span = @along(axis) else return true
    hosts = block.along(axis)
    span.fits(hosts.first, axis) and span.fits(hosts.last, axis)
  })
}

// Returns the same cells as `self` means in `host`, with a $ on every coordinate.
pub fn Reference.pinned(self, host: Area) -> Reference {
  Reference {
    sheet: @sheet,
    rows: @rows.map(span => span.pinned(host.rows.first)),
    columns: @columns.map(span => span.pinned(host.columns.first)),
  }
}

fn Span.pinned(self, host: Line) -> Span {
  Span { first: :fixed(@first.target(host)), last: :fixed(@last.target(host)) }
}

// Spells the reference without its sheet, as in "B$2", "B2:D9", "$B:$D" or "2:9".
pub fn Reference.address(self, host: Area) -> Text {
  var first = "", last = ""
  for axis in [Axis.columns, Axis.rows] {
    span = @along(axis) else continue
    first += span.first.label(host, axis)
    last += span.last.label(host, axis)
  }

  is_cell = first == last and @rows is not none and @columns is not none
  if is_cell { first } else { "{first}:{last}" }
}

fn Coordinate.label(self, host: Area, axis: Axis) -> Text {
  label = axis.label(@target(host.along(axis).first))
  if self is :fixed(_) { "${label}" } else { label }
}

// Reads what `address` writes.
pub fn parse_address(text: Str, host: Area) -> Reference? {
  (before, after) = text.cut(':')
  first = try parse_corner(before, host)
  last = try parse_corner(after else before, host)
  if (first.row is none) != (last.row is none) { return none }
  if (first.column is none) != (last.column is none) { return none }

  rows = span_between(first.row, last.row)
  columns = span_between(first.column, last.column)
  if rows is none and columns is none { return none }
  if after is none and (rows is none or columns is none) { return none }

  Reference { sheet: none, rows, columns }
}

data Corner { row: Coordinate?, column: Coordinate? }

fn span_between(first: Coordinate?, last: Coordinate?) -> Span? {
  Span { first: try first, last: try last }
}

fn parse_corner(text: Str, host: Area) -> Corner? {
  row_at = if text.bytes.find_last_where(byte => byte.is_letter()) is some(at) { at + 1 } else { 0 }
  var corner = Corner { row: none, column: none }
  if row_at > 0 {
    corner.column = try parse_coordinate(text[..row_at], host, :columns)
  }

  if row_at < text.size {
    corner.row = try parse_coordinate(text[row_at..], host, :rows)
  }

  corner
}

fn parse_coordinate(text: Str, host: Area, axis: Axis) -> Coordinate? {
  if text.strip_prefix("$") is some(label) { return :fixed(try axis.parse_label(label)) }
  line = try axis.parse_label(text)
  :relative(line - host.along(axis).first)
}
