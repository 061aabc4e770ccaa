// Rewrites a reference so that it follows its cells when rows or columns are inserted, deleted
// or moved. line_rules.stet has the rules that it keeps.
import ./effects { Effect }
import ./grid { Axis, Interval, Line }
import ./reference { Coordinate, Reference, Span }
import ./shift { Shift }

pub data LineEdit { sheet: Size, shift: Shift }

// Where a formula is: its sheet, and its line along the edit's axis.
pub data Host { sheet: Size, line: Line }

// Returns where a line of any sheet goes, or none if it's gone.
pub fn LineEdit.moved(self, sheet: Size, line: Line) -> Line? {
  if sheet == @sheet { @shift.moved(line) } else { line }
}

// Returns true if the host survives the edit, and the reference is on the sheet from there.
pub fn LineEdit.applies_to(self, target: Reference, host: Host) -> Bool {
  if host.line > @shift.axis.size or @moved(host.sheet, host.line) is none { return false }
  span = target.along(@shift.axis) else return true
  span.fits(host.line, @shift.axis)
}

// Returns the reference as the host needs it after the edit, or none if all of its cells are gone.
// Even a reference to another sheet may change, since the host may have moved away from its target.
pub fn LineEdit.follow(self, target: Reference, host: Host) -> Reference? {
  require @applies_to(target, host)

  span = target.along(@shift.axis) else return target
  new_host = @moved(host.sheet, host.line) else panic("the host survives")
  var first: Line = span.first.target(host.line), last: Line = span.last.target(host.line)
  if @reaches(target, host) {
    (first, last) = (try @shift.moved_end(first, last), try @shift.moved_end(last, first))
  }

  target.replacing(@shift.axis, Span {
    first: span.first.aimed_at(first, new_host),
    last: span.last.aimed_at(last, new_host),
  })
}

// Returns why the reference is listed, or none if it isn't.
pub fn LineEdit.effect_on(self, target: Reference, host: Host) -> Effect? {
  require @applies_to(target, host)

  if not @reaches(target, host) { return none }

  // A whole column has all that it had after rows are inserted or moved, and a whole row after
  // columns are.
  span = target.along(@shift.axis) else return if @shift.action is :delete { :lost } else { none }
  @shift.effect_on(Interval.between(span.first.target(host.line), span.last.target(host.line)))
}

// Returns how many of a sheet's lines after this one share its fate.
pub fn LineEdit.alike_after(self, host: Host) -> Size {
  if host.sheet == @sheet { @shift.alike_after(host.line) } else { @shift.axis.size - host.line }
}

// Returns how many hosts on the following lines are sure to get the same answers from `follow` and
// `effect_on`. With this a block is rewritten a stretch at a time, however many cells it has.
pub fn LineEdit.agreeing_after(self, target: Reference, host: Host) -> Size {
  require @applies_to(target, host)

  hosts = @alike_after(host)
  span = target.along(@shift.axis) else return hosts
  if not @reaches(target, host) { return hosts }

  first = @end_agreeing_after(span.first, span.last, host)
  last = @end_agreeing_after(span.last, span.first, host)
  min(hosts, min(first else hosts, last else hosts))
}

// Returns none for a fixed end, which is the same for every host.
fn LineEdit.end_agreeing_after(self, end: Coordinate, other: Coordinate, host: Host) -> Size? {
  if end is :fixed(_) { return none }

  // An end that draws in stops at one line for every host, so each needs a different offset.
  line = end.target(host.line)
  if @shift.draws_in(line, other.target(host.line)) { return 0 }
  @shift.alike_after(line)
}

fn LineEdit.reaches(self, target: Reference, host: Host) -> Bool {
  (target.sheet else host.sheet) == @sheet
}

// The hosts that `agreeing_after` counts do agree.
pub proof fn a_stretch_agrees(change: LineEdit, target: Reference, host: Host, later: Host) {
  require change.applies_to(target, host), change.applies_to(target, later)
  require later.sheet == host.sheet
  require host.line <= later.line <= host.line + change.agreeing_after(target, host)

  claim change.follow(target, later) == change.follow(target, host)
  claim change.effect_on(target, later) == change.effect_on(target, host)
}
