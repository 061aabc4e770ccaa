// The terms that the rules for rows and columns are stated in. Only claims use them.
part of line_rules

// The lines that a reference covers.

spec fn meant(end: Coordinate, host: Line) -> Int {
  match end {
    :fixed(line) => line
    :relative(offset) => host + offset
  }
}

// Returns the line that each end of a span means in a host, lowest first.
spec fn ends(span: Span, host: Line) -> (Int, Int) {
  (
    min(meant(span.first, host), meant(span.last, host)),
    max(meant(span.first, host), meant(span.last, host)),
  )
}

spec fn covers(target: Reference, axis: Axis, host: Line, line: Int) -> Bool {
  span = (if axis is :rows { target.rows } else { target.columns }) else return true
  ends(span, host).0 <= line <= ends(span, host).1
}

// An insertion pushes some of the reference's lines off the sheet.
spec fn is_pushed_off(change: LineEdit, target: Reference, host: Host) -> Bool {
  axis = change.shift.axis
  change.shift.action is :insert and any line: Line {
    line <= axis.size
      and covers(target, axis, host.line, line)
      and change.moved(target.sheet else host.sheet, line) is none
  }
}

// The reference covered `line`, and after the edit it doesn't cover that line's new place, or the
// other way around.
spec fn differs_at(change: LineEdit, target: Reference, host: Host, line: Line) -> Bool {
  axis = change.shift.axis
  line <= axis.size
    and change.applies_to(target, host)
    and change.moved(target.sheet else host.sheet, line) is some(new_line)
    and change.moved(host.sheet, host.line) is some(new_host)
    and change.follow(target, host) is some(after)
    and covers(target, axis, host.line, line) != covers(after, axis, new_host, new_line)
}

// Moves.

// A move swaps two neighboring runs of lines, which are `first..middle` and `middle..end`. One is
// empty if nothing moves.
spec data Swap { first: Int, middle: Int, end: Int }

spec fn swap_of(shift: Shift) -> Swap {
  (first, end) = (shift.lines.first, shift.lines.last + 1)
  match shift.action {
    :move(before) if before < first => Swap { first: before, middle: first, end }
    :move(before) => Swap { first, middle: end, end: before }
    :insert | :delete => Swap { first, middle: first, end: first }
  }
}

// Returns the line that a move brings to `place`.
spec fn origin(shift: Shift, place: Int) -> Int {
  Swap { first, middle, end } = swap_of(shift)
  if not (first <= place < end) { return place }
  if place - first < end - middle { middle + place - first } else { place - (end - middle) }
}

// `back` swaps the same two runs again, by moving either of them.
pub spec fn undoes(back: LineEdit, change: LineEdit) -> Bool {
  (there, again) = (swap_of(change.shift), swap_of(back.shift))
  back.sheet == change.sheet
    and back.shift.axis == change.shift.axis
    and change.shift.action is :move(_)
    and back.shift.action is :move(_)
    and again.first == there.first
    and again.end == there.end
    and if there.middle == there.end {
      again.middle == again.end
    } else {
      again.middle - again.first == there.end - there.middle
    }
}
