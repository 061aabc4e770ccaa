// Where lines and ranges go when rows or columns are inserted or deleted.
import ./effects { Effect }
import ./grid { Axis, Interval, Line }

pub type Action = insert | delete

// For an insertion, `lines` are the new, empty ones.
pub data Shift { action: Action, axis: Axis, lines: Interval } where lines.last <= axis.size

// Returns the lines that no longer exist afterward. A sheet keeps its size, so an insertion pushes
// some off the end.
pub fn Shift.gone(self) -> Interval {
  match @action {
    :delete => @lines
    :insert => Interval { first: @axis.size - @lines.size() + 1, last: @axis.size }
  }
}

// Returns where a line goes, or none if it's gone.
pub fn Shift.moved(self, line: Line) -> Line? {
  require line <= @axis.size

  // Lines before the edit stay, and those after it move by the number that were inserted or
  // deleted.
  spec count = @lines.last - @lines.first + 1
  claim if line < @lines.first { result == line }
  claim if line >= @lines.first and @action is :insert {
    if line + count <= @axis.size {
      result is some(to) and to == line + count
    } else {
      result is none
    }
  }

  claim if line >= @lines.first and @action is :delete {
    if line > @lines.last { result is some(to) and to == line - count } else { result is none }
  }

  if @gone().has(line) { return none }
  if line < @lines.first { return line }
  match @action {
    :insert => line + @lines.size()
    :delete => line - @lines.size()
  }
}

// Two lines never end up as one or change places, so a reference can't land on another's cell.
pub proof fn lines_keep_their_order(shift: Shift, earlier: Line, later: Line) {
  require earlier < later <= shift.axis.size

  claim if shift.moved(earlier) is some(one) and shift.moved(later) is some(other) {
    one < other <= shift.axis.size
  }
}

// Returns where one end of a range goes, or none if the whole range is gone. An end whose own line
// is gone draws in to the nearest line of the range that's left.
pub fn Shift.moved_end(self, end: Line, other_end: Line) -> Line? {
  require end <= @axis.size, other_end <= @axis.size

  gone = @gone()
  if not gone.has(end) { return @moved(end) }
  if other_end < gone.first { return @moved(gone.first - 1) }
  if other_end > gone.last { return @moved(gone.last + 1) }
  none
}

// A range has lost cells if any of its lines are deleted, or all of them are pushed off the sheet.
pub fn Shift.effect_on(self, range: Interval) -> Effect? {
  match @action {
    :delete if range.overlaps(@gone()) => :lost
    :insert if @gone().includes(range) => :lost
    :delete | :insert => none
  }
}

// Returns how many of the lines after this one are treated just as it is: they're all gone, or they
// all move by the same distance.
pub fn Shift.alike_after(self, line: Line) -> Size {
  require line <= @axis.size

  gone = @gone()
  if line < @lines.first { return @lines.first - 1 - line }
  if line < gone.first { return gone.first - 1 - line }
  if line <= gone.last { return gone.last - line }
  @axis.size - line
}
