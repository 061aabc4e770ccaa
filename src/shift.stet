// Where lines and ranges go when rows or columns are inserted, deleted or moved.
import ./effects { Effect }
import ./grid { Axis, Interval, Line }

pub type Action = insert | delete | move(before: Line)

// For an insertion, `lines` are the new, empty ones.
pub data Shift { action: Action, axis: Axis, lines: Interval }
  where lines.last <= axis.size,
    if action is :move(before) { before <= axis.size and not lines.has(before) }

// Returns the lines that are taken out of their place. They no longer exist afterward, unless it's
// a move. A sheet keeps its size, so an insertion pushes some off the end.
pub fn Shift.taken(self) -> Interval {
  match @action {
    :delete | :move(_) => @lines
    :insert => Interval { first: @axis.size - @lines.size() + 1, last: @axis.size }
  }
}

// Returns the lines that a move reorders, which are the moved ones and those that they pass.
fn reordered(lines: Interval, before: Line) -> Interval {
  Interval { first: min(lines.first, before), last: max(lines.last, before - 1) }
}

// Returns where a line goes, or none if it's gone.
pub fn Shift.moved(self, line: Line) -> Line? {
  require line <= @axis.size

  // Lines before the edit stay, and those after it move by the number that were inserted or
  // deleted.
  spec count = @lines.last - @lines.first + 1
  claim if line < @lines.first and @action is :insert | :delete { result == line }
  claim if line >= @lines.first and @action is :insert {
    if line + count <= @axis.size {
      result is some(to) and to == line + count
    } else {
      result is none
    }
  }

  claim if line >= @lines.first and @action is :delete {
    if line > @lines.last { result is some(to) and to == line - count } else { result is none }
  }

  // A move takes its lines out, so that the rest close up, and puts them back above `before`.
  claim if @action is :move(before) {
    gap = if before > @lines.last { before - count } else { before }
    closed_up = if line > @lines.last { line - count } else { line }
    result is some(to)
      and to
        == if @lines.first <= line <= @lines.last {
          gap + line - @lines.first
        } else if line >= before {
          closed_up + count
        } else {
          closed_up
        }
  }

  match @action {
    :insert | :delete if @taken().has(line) => none
    :insert | :delete if line < @lines.first => line
    :insert => line + @lines.size()
    :delete => line - @lines.size()
    :move(before) if not reordered(@lines, before).has(line) => line
    :move(before) if @lines.has(line) and before < line => before + (line - @lines.first)
    :move(before) if @lines.has(line) => before - 1 - (@lines.last - line)
    :move(_) => if line < @lines.first { line + @lines.size() } else { line - @lines.size() }
  }
}

// Two lines never end up as one, so a reference can't land on another's cell. They only change
// places if a move takes one of them and not the other.
pub proof fn lines_keep_their_order(shift: Shift, earlier: Line, later: Line) {
  require earlier < later <= shift.axis.size

  claim if shift.moved(earlier) is some(one) and shift.moved(later) is some(other) {
    if shift.action is :move(_) and shift.lines.has(earlier) != shift.lines.has(later) {
      one != other and max(one, other) <= shift.axis.size
    } else {
      one < other <= shift.axis.size
    }
  }
}

// Returns true for a move that only reorders lines inside the range, or changes nothing at all.
fn Shift.stays_within(self, range: Interval) -> Bool {
  :move(before) = @action else return false
  before == @lines.last + 1 or range.includes(reordered(@lines, before))
}

// Returns true if an end's own line is taken away from the rest of its range.
pub fn Shift.draws_in(self, end: Line, other_end: Line) -> Bool {
  @taken().has(end)
    and not @taken().has(other_end)
    and not @stays_within(Interval.between(end, other_end))
}

// Returns where one end of a range goes, or none if the whole range is gone. An end that draws in
// goes to the nearest line of the range that's left, or to the sheet's edge if it was pushed off.
pub fn Shift.moved_end(self, end: Line, other_end: Line) -> Line? {
  require end <= @axis.size, other_end <= @axis.size

  if @stays_within(Interval.between(end, other_end)) { return end }
  if not @draws_in(end, other_end) { return @moved(end) }
  if @action is :insert { return @axis.size }
  taken = @taken()
  @moved(if other_end < taken.first { taken.first - 1 } else { taken.last + 1 })
}

// A range has lost cells if any of its lines are deleted, or all of them are pushed off the sheet.
// A move affects only a range that it tears, by putting lines into it or taking some away.
pub fn Shift.effect_on(self, range: Interval) -> Effect? {
  taken = @taken()
  match @action {
    :delete if range.overlaps(taken) => :lost
    :insert if taken.includes(range) => :lost
    :move(_) if @stays_within(range) or taken.includes(range) => none
    :move(before) if range.first < before <= range.last => :gained
    :move(_) if range.overlaps(taken) => :lost
    :delete | :insert | :move(_) => none
  }
}

// Returns how many of the lines after this one are treated just as it is, alone or as a range's
// end: they're all gone, or they all move by the same distance.
pub fn Shift.alike_after(self, line: Line) -> Size {
  require line <= @axis.size

  // The first and last lines that a move reorders each stand alone, since a range that ends on one
  // may have them all.
  if @action is :move(before) {
    all = reordered(@lines, before)
    if line == all.first or line == all.last { return 0 }
    if line < all.first { return all.first - 1 - line }
    if line < @lines.first { return @lines.first - 1 - line }
    if line <= @lines.last < all.last { return @lines.last - line }
    return if line < all.last { all.last - 1 - line } else { @axis.size - line }
  }

  gone = @taken()
  if line < @lines.first { return @lines.first - 1 - line }
  if line < gone.first { return gone.first - 1 - line }
  if line <= gone.last { return gone.last - line }
  @axis.size - line
}
