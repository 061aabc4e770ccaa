// Rewrites a reference so that it follows its cells when rows or columns are inserted, deleted
// or moved.
part move_rules

import ./effects { Effect }
import ./grid { Axis, Interval, Line }
import ./reference { Coordinate, Reference, Span }
import ./shift { Shift }

pub data LineEdit { sheet: Size, shift: Shift }

// Where a formula is: its sheet, and its line along the edit's axis.
pub data Host { sheet: Size, line: Line }

// Returns where a line of any sheet goes, or none if it's gone.
pub fn LineEdit.moved(self, sheet: Size, line: Line) -> Line? {
  if sheet == @sheet { @shift.moved(line) } else { line }
}

// Returns true if the host survives the edit, and the reference is on the sheet from there.
pub fn LineEdit.applies_to(self, target: Reference, host: Host) -> Bool {
  if host.line > @shift.axis.size or @moved(host.sheet, host.line) is none { return false }
  span = target.along(@shift.axis) else return true
  span.fits(host.line, @shift.axis)
}

// Returns the reference as the host needs it after the edit, or none if all of its cells are gone.
// Even a reference to another sheet may change, since the host may have moved away from its target.
pub fn LineEdit.follow(self, target: Reference, host: Host) -> Reference? {
  require @applies_to(target, host)

  span = target.along(@shift.axis) else return target
  new_host = @moved(host.sheet, host.line) else panic("the host survives")
  var first: Line = span.first.target(host.line), last: Line = span.last.target(host.line)
  if @reaches(target, host) {
    (first, last) = (try @shift.moved_end(first, last), try @shift.moved_end(last, first))
  }

  target.replacing(@shift.axis, Span {
    first: span.first.aimed_at(first, new_host),
    last: span.last.aimed_at(last, new_host),
  })
}

// Returns why the reference is listed, or none if it isn't.
pub fn LineEdit.effect_on(self, target: Reference, host: Host) -> Effect? {
  require @applies_to(target, host)

  if not @reaches(target, host) { return none }

  // A whole column has all that it had after rows are inserted or moved, and a whole row after
  // columns are.
  span = target.along(@shift.axis) else return if @shift.action is :delete { :lost } else { none }
  @shift.effect_on(Interval.between(span.first.target(host.line), span.last.target(host.line)))
}

// Returns how many of a sheet's lines after this one share its fate.
pub fn LineEdit.alike_after(self, host: Host) -> Size {
  if host.sheet == @sheet { @shift.alike_after(host.line) } else { @shift.axis.size - host.line }
}

// Returns how many hosts on the following lines are sure to get the same answers from `follow` and
// `effect_on`. With this a block is rewritten a stretch at a time, however many cells it has.
pub fn LineEdit.agreeing_after(self, target: Reference, host: Host) -> Size {
  require @applies_to(target, host)

  hosts = @alike_after(host)
  span = target.along(@shift.axis) else return hosts
  if not @reaches(target, host) { return hosts }

  first = @end_agreeing_after(span.first, span.last, host)
  last = @end_agreeing_after(span.last, span.first, host)
  min(hosts, min(first else hosts, last else hosts))
}

// Returns none for a fixed end, which is the same for every host.
fn LineEdit.end_agreeing_after(self, end: Coordinate, other: Coordinate, host: Host) -> Size? {
  if end is :fixed(_) { return none }

  // An end that draws in stops at one line for every host, so each needs a different offset.
  line = end.target(host.line)
  if @shift.draws_in(line, other.target(host.line)) { return 0 }
  @shift.alike_after(line)
}

fn LineEdit.reaches(self, target: Reference, host: Host) -> Bool {
  (target.sheet else host.sheet) == @sheet
}

// Returns the line that each end of a span means in a host, lowest first.
spec fn ends(span: Span, host: Line) -> (Int, Int) {
  (
    min(meant(span.first, host), meant(span.last, host)),
    max(meant(span.first, host), meant(span.last, host)),
  )
}

spec fn meant(end: Coordinate, host: Line) -> Int {
  match end {
    :fixed(line) => line
    :relative(offset) => host + offset
  }
}

spec fn covers(target: Reference, axis: Axis, host: Line, line: Int) -> Bool {
  span = (if axis is :rows { target.rows } else { target.columns }) else return true
  ends(span, host).0 <= line <= ends(span, host).1
}

// Take any line that survives. If the reference covered it, the reference is still there and covers
// its new place. If not, it doesn't. So a single cell is followed, and a range keeps what it had.
// The one exception is a range that a move tears, which move_rules.stet covers.
pub proof fn covers_the_same_cells(change: LineEdit, target: Reference, host: Host, line: Line) {
  require change.applies_to(target, host), line <= change.shift.axis.size
  require change.shift.action is :insert | :delete or change.effect_on(target, host) is none

  spec axis = change.shift.axis
  claim if change.moved(target.sheet else host.sheet, line) is some(new_line)
      and change.moved(host.sheet, host.line) is some(new_host) {
    covers(target, axis, host.line, line)
      == (change.follow(target, host) is some(after) and covers(after, axis, new_host, new_line))
  }
}

// Each end of a reference that's left is on a line that it covered before. So a reference whose
// cells are all gone can't be left pointing anywhere, and a range doesn't grow at its edges. The
// one exception is an end that's pushed off by new lines that reach the sheet's edge, and stops
// there.
pub proof fn ends_on_its_own_cells(change: LineEdit, target: Reference, host: Host) {
  require change.applies_to(target, host)

  spec axis = change.shift.axis
  spec sheet = target.sheet else host.sheet
  claim if change.follow(target, host) is some(after)
      and after.along(axis) is some(span)
      and change.moved(host.sheet, host.line) is some(new_host) {
    every end in [span.first, span.last] {
      (is_pushed_off(change, target, host)
          and change.shift.lines.last == axis.size
          and ends(span, new_host).0 < meant(end, new_host) == axis.size)
        or any line: Line {
          line <= axis.size
            and covers(target, axis, host.line, line)
            and change.moved(sheet, line) is some(new_line)
            and new_line == meant(end, new_host)
        }
    }
  }

  // Otherwise an insertion brings one of the old lines to the edge.
  if change.shift.action is :insert and change.shift.lines.last < axis.size {
    prove change.shift.moved(axis.size - change.shift.lines.size()) == axis.size
  }

  // A move that reorders a range may have brought another of its lines to each end.
  if change.shift.action is :move(_) and target.along(axis) is some(span) {
    prove change.shift.moved(origin(change.shift, ends(span, host.line).0))
      == ends(span, host.line).0
    prove change.shift.moved(origin(change.shift, ends(span, host.line).1))
      == ends(span, host.line).1
  }
}

// An insertion never makes a reference smaller, unless it then ends at the sheet's edge or is gone.
pub proof fn an_insertion_shrinks_nothing(change: LineEdit, target: Reference, host: Host) {
  require change.shift.action is :insert, change.applies_to(target, host)

  spec axis = change.shift.axis
  claim if target.along(axis) is some(was)
      and change.follow(target, host) is some(after)
      and after.along(axis) is some(now)
      and change.moved(host.sheet, host.line) is some(new_host) {
    (first, last) = ends(was, host.line)
    (new_first, new_last) = ends(now, new_host)
    new_last - new_first >= last - first or new_last == axis.size
  }
}

// An insertion pushes some of the reference's lines off the sheet.
spec fn is_pushed_off(change: LineEdit, target: Reference, host: Host) -> Bool {
  axis = change.shift.axis
  change.shift.action is :insert and any line: Line {
    line <= axis.size
      and covers(target, axis, host.line, line)
      and change.moved(target.sheet else host.sheet, line) is none
  }
}

// What's left of such a reference ends at the sheet's edge, even if the new lines reach that edge.
pub proof fn ends_at_the_edge_if_pushed_off(change: LineEdit, target: Reference, host: Host) {
  require change.applies_to(target, host), is_pushed_off(change, target, host)

  claim if change.follow(target, host) is some(after)
      and after.along(change.shift.axis) is some(span)
      and change.moved(host.sheet, host.line) is some(new_host) {
    ends(span, new_host).1 == change.shift.axis.size
  }
}

// A reference that has ends along the edit's axis counts as a loss just when a line of it is
// deleted, or every line of it is pushed off the sheet.
pub proof fn loses_what_is_gone(change: LineEdit, target: Reference, host: Host) {
  require change.applies_to(target, host), target.along(change.shift.axis) is not none

  spec axis = change.shift.axis
  spec sheet = target.sheet else host.sheet
  spec effect = change.effect_on(target, host)
  claim if effect == :gained { change.shift.action is :move(_) }
  claim if change.shift.action is :delete {
    (effect == :lost) == any line: Line {
      line <= axis.size
        and covers(target, axis, host.line, line)
        and change.moved(sheet, line) is none
    }
  }

  claim if change.shift.action is :insert {
    (effect == :lost) == every line: Line {
      if line <= axis.size and covers(target, axis, host.line, line) {
        change.moved(sheet, line) is none
      }
    }
  }
}

// A whole column is never rewritten by a row edit, and loses cells just when rows of its sheet are
// deleted. The same goes for a whole row in a column edit.
pub proof fn whole_lines_stay(change: LineEdit, target: Reference, host: Host) {
  require change.applies_to(target, host), target.along(change.shift.axis) is none

  claim change.follow(target, host) == target
  claim if change.shift.action is :delete and (target.sheet else host.sheet) == change.sheet {
    change.effect_on(target, host) == :lost
  } else {
    change.effect_on(target, host) is none
  }
}

// Nothing else about a reference changes: its sheet, its other axis, or where it has a $.
pub proof fn keeps_its_form(change: LineEdit, target: Reference, host: Host, axis: Axis) {
  require change.applies_to(target, host)

  claim if change.follow(target, host) is some(after) {
    after.sheet == target.sheet and match (target.along(axis), after.along(axis)) {
      (some(was), some(now)) if axis == change.shift.axis => (was.first is :fixed(_))
          == (now.first is :fixed(_))
        and (was.last is :fixed(_)) == (now.last is :fixed(_))
      (was, now) => was == now
    }
  }
}

// The end that was written first is still first, whether it's the top or the bottom one.
pub proof fn keeps_its_direction(change: LineEdit, target: Reference, host: Host) {
  require change.applies_to(target, host)

  spec axis = change.shift.axis
  claim if target.along(axis) is some(was)
      and change.follow(target, host) is some(after)
      and after.along(axis) is some(now)
      and change.moved(host.sheet, host.line) is some(new_host) {
    if meant(was.first, host.line) <= meant(was.last, host.line) {
      meant(now.first, new_host) <= meant(now.last, new_host)
    } else {
      meant(now.first, new_host) >= meant(now.last, new_host)
    }
  }
}

// The hosts that `agreeing_after` counts do agree.
pub proof fn a_stretch_agrees(change: LineEdit, target: Reference, host: Host, later: Host) {
  require change.applies_to(target, host), change.applies_to(target, later)
  require later.sheet == host.sheet
  require host.line <= later.line <= host.line + change.agreeing_after(target, host)

  claim change.follow(target, later) == change.follow(target, host)
  claim change.effect_on(target, later) == change.effect_on(target, host)
}
