// What a move of rows or columns has to do to a reference. Only claims use these terms.
part of following

// A move swaps two neighboring runs of lines, which are `first..middle` and `middle..end`. One is
// empty if nothing moves.
spec data Swap { first: Int, middle: Int, end: Int }

spec fn swap_of(shift: Shift) -> Swap {
  (first, end) = (shift.lines.first, shift.lines.last + 1)
  match shift.action {
    :move(before) if before < first => Swap { first: before, middle: first, end }
    :move(before) => Swap { first, middle: end, end: before }
    :insert | :delete => Swap { first, middle: first, end: first }
  }
}

// Returns the line that a move brings to `place`.
spec fn origin(shift: Shift, place: Int) -> Int {
  Swap { first, middle, end } = swap_of(shift)
  if not (first <= place < end) { return place }
  if place - first < end - middle { middle + place - first } else { place - (end - middle) }
}

// A move loses no line and breaks no reference.
pub proof fn a_move_loses_nothing(change: LineEdit, target: Reference, host: Host) {
  require change.shift.action is :move(_), host.line <= change.shift.axis.size

  claim change.moved(host.sheet, host.line) is some(new_line) and new_line <= change.shift.axis.size
  claim if change.applies_to(target, host) { change.follow(target, host) is not none }
}

// The reference covered `line`, and after the edit it doesn't cover that line's new place, or the
// other way around.
spec fn differs_at(change: LineEdit, target: Reference, host: Host, line: Line) -> Bool {
  axis = change.shift.axis
  line <= axis.size
    and change.applies_to(target, host)
    and change.moved(target.sheet else host.sheet, line) is some(new_line)
    and change.moved(host.sheet, host.line) is some(new_host)
    and change.follow(target, host) is some(after)
    and covers(target, axis, host.line, line) != covers(after, axis, new_host, new_line)
}

// A reference is listed just when it covers different cells than it did. It differs only in lines
// that were asked to move. If it has lost cells, it has none of those left, and if it has gained
// cells, it has them all.
pub proof fn a_move_lists_just_what_differs(change: LineEdit, target: Reference, host: Host) {
  require change.shift.action is :move(_), change.applies_to(target, host)

  spec axis = change.shift.axis
  spec chosen = change.shift.lines
  spec effect = change.effect_on(target, host)
  claim (effect is not none) == any line: Line { differs_at(change, target, host, line) }
  claim every line: Line {
    differs_at(change, target, host, line) == match effect {
      some(:lost) => chosen.has(line) and covers(target, axis, host.line, line)
      some(:gained) => chosen.has(line) and not covers(target, axis, host.line, line)
      none => false
    }
  }
}

// Neither end of a torn range is on a line that was asked to move. So it takes those lines in only
// if they land strictly inside it.
pub proof fn a_torn_range_ends_on_lines_that_stay(
  change: LineEdit,
  target: Reference,
  host: Host,
  line: Line,
) {
  require change.shift.action is :move(_), change.applies_to(target, host)
  require change.effect_on(target, host) is not none, change.shift.lines.has(line)

  claim change.follow(target, host) is some(after)
    and after.along(change.shift.axis) is some(span)
    and change.moved(host.sheet, host.line) is some(new_host)
    and change.shift.moved(line) is some(new_line)
    and meant(span.first, new_host) != new_line
    and meant(span.last, new_host) != new_line
}

// If a reference's lines are still together, on the lines `place` and in any order, it isn't torn.
pub proof fn lines_that_stay_together_are_not_listed(
  change: LineEdit,
  target: Reference,
  host: Host,
  place: Interval,
) {
  spec axis = change.shift.axis

  require change.shift.action is :move(_), change.applies_to(target, host)
  require every line: Line {
    if line <= axis.size and change.moved(target.sheet else host.sheet, line) is some(new_line) {
      covers(target, axis, host.line, line) == place.has(new_line)
    }
  }

  claim change.effect_on(target, host) is none
}

// `back` swaps the same two runs again, by moving either of them.
pub spec fn undoes(back: LineEdit, change: LineEdit) -> Bool {
  (there, again) = (swap_of(change.shift), swap_of(back.shift))
  back.sheet == change.sheet
    and back.shift.axis == change.shift.axis
    and change.shift.action is :move(_)
    and back.shift.action is :move(_)
    and again.first == there.first
    and again.end == there.end
    and if there.middle == there.end {
      again.middle == again.end
    } else {
      again.middle - again.first == there.end - there.middle
    }
}

// Putting the moved lines before the one that used to follow them is such a move.
pub proof fn moving_back_undoes_a_move(change: LineEdit, back: LineEdit) {
  spec (shift, lines) = (change.shift, change.shift.lines)

  require shift.action is :move(_), lines.last < shift.axis.size
  require back.sheet == change.sheet, back.shift.axis == shift.axis
  require shift.moved(lines.first) == back.shift.lines.first
  require shift.moved(lines.last) == back.shift.lines.last
  require back.shift.action is :move(before) and shift.moved(lines.last + 1) == before

  claim undoes(back, change)
}

// If a reference isn't listed, moving back restores it, and doesn't list it either.
pub proof fn moving_back_restores_a_reference(
  change: LineEdit,
  back: LineEdit,
  target: Reference,
  host: Host,
) {
  require undoes(back, change), change.applies_to(target, host)
  require change.effect_on(target, host) is none

  claim change.follow(target, host) is some(after)
    and change.moved(host.sheet, host.line) is some(line)
    and back.moved(host.sheet, line) == host.line
    and back.applies_to(after, Host { ..host, line })
    and back.follow(after, Host { ..host, line }) == target
    and back.effect_on(after, Host { ..host, line }) is none
}
