// The rules that must always hold when rows or columns are inserted, deleted or moved. They're
// stated in the terms that line_terms.stet defines.
part line_terms

import ./following { Host, LineEdit }
import ./grid { Axis, Interval, Line }
import ./reference { Coordinate, Reference, Span }
import ./shift { Shift }

// 1. A reference follows its cells.

// Take any line that survives. If the reference covered it, the reference is still there and covers
// its new place. If not, it doesn't. So a single cell is followed, and a range keeps what it had.
// The one exception is a range that a move tears, which comes under rule 3.
pub proof fn covers_the_same_cells(change: LineEdit, target: Reference, host: Host, line: Line) {
  require change.applies_to(target, host), line <= change.shift.axis.size
  require change.shift.action is :insert | :delete or change.effect_on(target, host) is none

  spec axis = change.shift.axis
  claim if change.moved(target.sheet else host.sheet, line) is some(new_line)
      and change.moved(host.sheet, host.line) is some(new_host) {
    covers(target, axis, host.line, line)
      == (change.follow(target, host) is some(after) and covers(after, axis, new_host, new_line))
  }
}

// Each end of a reference that's left is on a line that it covered before. So a reference whose
// cells are all gone can't be left pointing anywhere, and a range doesn't grow at its edges. The
// one exception is an end that's pushed off by new lines that reach the sheet's edge, and stops
// there.
pub proof fn ends_on_its_own_cells(change: LineEdit, target: Reference, host: Host) {
  require change.applies_to(target, host)

  spec axis = change.shift.axis
  spec sheet = target.sheet else host.sheet
  claim if change.follow(target, host) is some(after)
      and after.along(axis) is some(span)
      and change.moved(host.sheet, host.line) is some(new_host) {
    every end in [span.first, span.last] {
      (is_pushed_off(change, target, host)
          and change.shift.lines.last == axis.size
          and ends(span, new_host).0 < meant(end, new_host) == axis.size)
        or any line: Line {
          line <= axis.size
            and covers(target, axis, host.line, line)
            and change.moved(sheet, line) is some(new_line)
            and new_line == meant(end, new_host)
        }
    }
  }

  // Otherwise an insertion brings one of the old lines to the edge.
  if change.shift.action is :insert and change.shift.lines.last < axis.size {
    prove change.shift.moved(axis.size - change.shift.lines.size()) == axis.size
  }

  // A move that reorders a range may have brought another of its lines to each end.
  if change.shift.action is :move(_) and target.along(axis) is some(span) {
    prove change.shift.moved(origin(change.shift, ends(span, host.line).0))
      == ends(span, host.line).0
    prove change.shift.moved(origin(change.shift, ends(span, host.line).1))
      == ends(span, host.line).1
  }
}

// A whole column is never rewritten by a row edit, and loses cells just when rows of its sheet are
// deleted. The same goes for a whole row in a column edit.
pub proof fn whole_lines_stay(change: LineEdit, target: Reference, host: Host) {
  require change.applies_to(target, host), target.along(change.shift.axis) is none

  claim change.follow(target, host) == target
  claim if change.shift.action is :delete and (target.sheet else host.sheet) == change.sheet {
    change.effect_on(target, host) == :lost
  } else {
    change.effect_on(target, host) is none
  }
}

// Nothing else about a reference changes: its sheet, its other axis, or where it has a $.
pub proof fn keeps_its_form(change: LineEdit, target: Reference, host: Host, axis: Axis) {
  require change.applies_to(target, host)

  claim if change.follow(target, host) is some(after) {
    after.sheet == target.sheet and match (target.along(axis), after.along(axis)) {
      (some(was), some(now)) if axis == change.shift.axis => (was.first is :fixed(_))
          == (now.first is :fixed(_))
        and (was.last is :fixed(_)) == (now.last is :fixed(_))
      (was, now) => was == now
    }
  }
}

// The end that was written first is still first, whether it's the top or the bottom one.
pub proof fn keeps_its_direction(change: LineEdit, target: Reference, host: Host) {
  require change.applies_to(target, host)

  spec axis = change.shift.axis
  claim if target.along(axis) is some(was)
      and change.follow(target, host) is some(after)
      and after.along(axis) is some(now)
      and change.moved(host.sheet, host.line) is some(new_host) {
    if meant(was.first, host.line) <= meant(was.last, host.line) {
      meant(now.first, new_host) <= meant(now.last, new_host)
    } else {
      meant(now.first, new_host) >= meant(now.last, new_host)
    }
  }
}

// 2. An insertion shrinks a reference only at the sheet's edge.

// An insertion never makes a reference smaller, unless it then ends at the sheet's edge or is gone.
pub proof fn an_insertion_shrinks_nothing(change: LineEdit, target: Reference, host: Host) {
  require change.shift.action is :insert, change.applies_to(target, host)

  spec axis = change.shift.axis
  claim if target.along(axis) is some(was)
      and change.follow(target, host) is some(after)
      and after.along(axis) is some(now)
      and change.moved(host.sheet, host.line) is some(new_host) {
    (first, last) = ends(was, host.line)
    (new_first, new_last) = ends(now, new_host)
    new_last - new_first >= last - first or new_last == axis.size
  }
}

// If a reference is pushed partly off the sheet, what's left ends at the sheet's edge, even if the
// new lines reach that edge.
pub proof fn ends_at_the_edge_if_pushed_off(change: LineEdit, target: Reference, host: Host) {
  require change.applies_to(target, host), is_pushed_off(change, target, host)

  claim if change.follow(target, host) is some(after)
      and after.along(change.shift.axis) is some(span)
      and change.moved(host.sheet, host.line) is some(new_host) {
    ends(span, new_host).1 == change.shift.axis.size
  }
}

// 3. A move loses no cell, though it may tear a range.

// A move loses no line and breaks no reference.
pub proof fn a_move_loses_nothing(change: LineEdit, target: Reference, host: Host) {
  require change.shift.action is :move(_), host.line <= change.shift.axis.size

  claim change.moved(host.sheet, host.line) is some(new_line) and new_line <= change.shift.axis.size
  claim if change.applies_to(target, host) { change.follow(target, host) is not none }
}

// Neither end of a torn range is on a line that was asked to move. So it takes those lines in only
// if they land strictly inside it.
pub proof fn a_torn_range_ends_on_lines_that_stay(
  change: LineEdit,
  target: Reference,
  host: Host,
  line: Line,
) {
  require change.shift.action is :move(_), change.applies_to(target, host)
  require change.effect_on(target, host) is not none, change.shift.lines.has(line)

  claim change.follow(target, host) is some(after)
    and after.along(change.shift.axis) is some(span)
    and change.moved(host.sheet, host.line) is some(new_host)
    and change.shift.moved(line) is some(new_line)
    and meant(span.first, new_host) != new_line
    and meant(span.last, new_host) != new_line
}

// 4. Whatever lost or gained cells is listed, and nothing else is.

// A reference that has ends along the edit's axis has lost cells just when a line of it is
// deleted, or every line of it is pushed off the sheet.
pub proof fn loses_what_is_gone(change: LineEdit, target: Reference, host: Host) {
  require change.applies_to(target, host), target.along(change.shift.axis) is not none

  spec axis = change.shift.axis
  spec sheet = target.sheet else host.sheet
  spec effect = change.effect_on(target, host)
  claim if effect == :gained { change.shift.action is :move(_) }
  claim if change.shift.action is :delete {
    (effect == :lost) == any line: Line {
      line <= axis.size
        and covers(target, axis, host.line, line)
        and change.moved(sheet, line) is none
    }
  }

  claim if change.shift.action is :insert {
    (effect == :lost) == every line: Line {
      if line <= axis.size and covers(target, axis, host.line, line) {
        change.moved(sheet, line) is none
      }
    }
  }
}

// A reference is listed just when it covers different cells than it did. It differs only in lines
// that were asked to move. If it has lost cells, it has none of those left, and if it has gained
// cells, it has them all.
pub proof fn a_move_lists_just_what_differs(change: LineEdit, target: Reference, host: Host) {
  require change.shift.action is :move(_), change.applies_to(target, host)

  spec axis = change.shift.axis
  spec chosen = change.shift.lines
  spec effect = change.effect_on(target, host)
  claim (effect is not none) == any line: Line { differs_at(change, target, host, line) }
  claim every line: Line {
    differs_at(change, target, host, line) == match effect {
      some(:lost) => chosen.has(line) and covers(target, axis, host.line, line)
      some(:gained) => chosen.has(line) and not covers(target, axis, host.line, line)
      none => false
    }
  }
}

// If a reference's lines are still together, on the lines `place` and in any order, it isn't torn.
pub proof fn lines_that_stay_together_are_not_listed(
  change: LineEdit,
  target: Reference,
  host: Host,
  place: Interval,
) {
  spec axis = change.shift.axis

  require change.shift.action is :move(_), change.applies_to(target, host)
  require every line: Line {
    if line <= axis.size and change.moved(target.sheet else host.sheet, line) is some(new_line) {
      covers(target, axis, host.line, line) == place.has(new_line)
    }
  }

  claim change.effect_on(target, host) is none
}

// 5. If a move lists nothing, moving back restores everything.

// Putting the moved lines before the one that used to follow them undoes a move.
pub proof fn moving_back_undoes_a_move(change: LineEdit, back: LineEdit) {
  spec (shift, lines) = (change.shift, change.shift.lines)

  require shift.action is :move(_), lines.last < shift.axis.size
  require back.sheet == change.sheet, back.shift.axis == shift.axis
  require shift.moved(lines.first) == back.shift.lines.first
  require shift.moved(lines.last) == back.shift.lines.last
  require back.shift.action is :move(before) and shift.moved(lines.last + 1) == before

  claim undoes(back, change)
}

// If a reference isn't listed, moving back restores it, and doesn't list it either.
pub proof fn moving_back_restores_a_reference(
  change: LineEdit,
  back: LineEdit,
  target: Reference,
  host: Host,
) {
  require undoes(back, change), change.applies_to(target, host)
  require change.effect_on(target, host) is none

  claim change.follow(target, host) is some(after)
    and change.moved(host.sheet, host.line) is some(line)
    and back.moved(host.sheet, line) == host.line
    and back.applies_to(after, Host { ..host, line })
    and back.follow(after, Host { ..host, line }) == target
    and back.effect_on(after, Host { ..host, line }) is none
}
