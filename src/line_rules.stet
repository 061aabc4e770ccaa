// The rules that must always hold when rows or columns are inserted, deleted or moved:
// 1. A reference or a named area follows its cells.
// 2. An insertion shrinks a reference only at the sheet's edge.
// 3. A move loses no cell, though it may tear a range.
// 4. Each cell that survives has the content that it would have had on its own.
// 5. Whatever lost or gained cells is listed, and nothing else is.
// 6. If a move lists nothing, moving back restores everything.
//
// They're stated in the terms that line_terms.stet defines. The spec functions here are the rules
// for a whole workbook, which `line_edits.edit_lines` claims of its result.
part line_terms

import ./effects { Affected, Effect }
import ./following { Host, LineEdit }
import ./formula { Token }
import ./grid { Area, Axis, Interval, Line }
import ./outcome { Entry }
import ./reference { Coordinate, Reference, Span }
import ./shift { Shift }
import ./workbook { Block, Content, NamedArea, Sheet, tokens_of }

// 1. A reference or a named area follows its cells.

// Take any line that survives. If the reference covered it, the reference is still there and covers
// its new place. If not, it doesn't. So a single cell is followed, and a range keeps what it had.
// The one exception is a range that a move tears, which comes under rule 3.
pub proof fn covers_the_same_cells(change: LineEdit, target: Reference, host: Host, line: Line) {
  require change.applies_to(target, host), line <= change.shift.axis.size
  require change.shift.action is :insert | :delete or change.effect_on(target, host) is none

  spec axis = change.shift.axis
  claim if change.moved(target.sheet else host.sheet, line) is some(new_line)
      and change.moved(host.sheet, host.line) is some(new_host) {
    covers(target, axis, host.line, line)
      == (change.follow(target, host) is some(after) and covers(after, axis, new_host, new_line))
  }
}

// Each end of a reference that's left is on a line that it covered before. So a reference whose
// cells are all gone can't be left pointing anywhere, and a range doesn't grow at its edges. The
// one exception is an end that's pushed off by new lines that reach the sheet's edge, and stops
// there.
pub proof fn ends_on_its_own_cells(change: LineEdit, target: Reference, host: Host) {
  require change.applies_to(target, host)

  spec axis = change.shift.axis
  spec sheet = target.sheet else host.sheet
  claim if change.follow(target, host) is some(after)
      and after.along(axis) is some(span)
      and change.moved(host.sheet, host.line) is some(new_host) {
    every end in [span.first, span.last] {
      (is_pushed_off(change, target, host)
          and change.shift.lines.last == axis.size
          and ends(span, new_host).0 < meant(end, new_host) == axis.size)
        or any line: Line {
          line <= axis.size
            and covers(target, axis, host.line, line)
            and change.moved(sheet, line) is some(new_line)
            and new_line == meant(end, new_host)
        }
    }
  }

  // Otherwise an insertion brings one of the old lines to the edge.
  if change.shift.action is :insert and change.shift.lines.last < axis.size {
    prove change.shift.moved(axis.size - change.shift.lines.size()) == axis.size
  }

  // A move that reorders a range may have brought another of its lines to each end.
  if change.shift.action is :move(_) and target.along(axis) is some(span) {
    prove change.shift.moved(origin(change.shift, ends(span, host.line).0))
      == ends(span, host.line).0
    prove change.shift.moved(origin(change.shift, ends(span, host.line).1))
      == ends(span, host.line).1
  }
}

// A whole column is never rewritten by a row edit, and loses cells just when rows of its sheet are
// deleted. The same goes for a whole row in a column edit.
pub proof fn whole_lines_stay(change: LineEdit, target: Reference, host: Host) {
  require change.applies_to(target, host), target.along(change.shift.axis) is none

  claim change.follow(target, host) == target
  claim if change.shift.action is :delete and (target.sheet else host.sheet) == change.sheet {
    change.effect_on(target, host) == :lost
  } else {
    change.effect_on(target, host) is none
  }
}

// Nothing else about a reference changes: its sheet, its other axis, or where it has a $.
pub proof fn keeps_its_form(change: LineEdit, target: Reference, host: Host, axis: Axis) {
  require change.applies_to(target, host)

  claim if change.follow(target, host) is some(after) {
    after.sheet == target.sheet and match (target.along(axis), after.along(axis)) {
      (some(was), some(now)) if axis == change.shift.axis => (was.first is :fixed(_))
          == (now.first is :fixed(_))
        and (was.last is :fixed(_)) == (now.last is :fixed(_))
      (was, now) => was == now
    }
  }
}

// The end that was written first is still first, whether it's the top or the bottom one.
pub proof fn keeps_its_direction(change: LineEdit, target: Reference, host: Host) {
  require change.applies_to(target, host)

  spec axis = change.shift.axis
  claim if target.along(axis) is some(was)
      and change.follow(target, host) is some(after)
      and after.along(axis) is some(now)
      and change.moved(host.sheet, host.line) is some(new_host) {
    if meant(was.first, host.line) <= meant(was.last, host.line) {
      meant(now.first, new_host) <= meant(now.last, new_host)
    } else {
      meant(now.first, new_host) >= meant(now.last, new_host)
    }
  }
}

// A named area changes just as a fixed reference to its cells would, in a formula anywhere. It's
// listed if that would be, and so never once it's #REF!.
spec fn name_follows(change: LineEdit, was: NamedArea, now: NamedArea, effect: Effect?) -> Bool {
  if now.name != was.name { return false }
  target = was.target else return now.target is none and effect is none
  every host: Host {
    if is_pinned(target, change.shift.axis) and change.applies_to(target, host) {
      now.target == change.follow(target, host) and effect == change.effect_on(target, host)
    }
  }
}

pub spec fn names_follow(
  change: LineEdit,
  was: [NamedArea],
  now: [NamedArea],
  name_effects: [Effect?],
) -> Bool {
  now.size == was.size
    and name_effects.size == was.size
    and every at in 0..was.size { name_follows(change, was[at], now[at], name_effects[at]) }
}

// 2. An insertion shrinks a reference only at the sheet's edge.

// An insertion never makes a reference smaller, unless it then ends at the sheet's edge or is gone.
pub proof fn an_insertion_shrinks_nothing(change: LineEdit, target: Reference, host: Host) {
  require change.shift.action is :insert, change.applies_to(target, host)

  spec axis = change.shift.axis
  claim if target.along(axis) is some(was)
      and change.follow(target, host) is some(after)
      and after.along(axis) is some(now)
      and change.moved(host.sheet, host.line) is some(new_host) {
    (first, last) = ends(was, host.line)
    (new_first, new_last) = ends(now, new_host)
    new_last - new_first >= last - first or new_last == axis.size
  }
}

// If a reference is pushed partly off the sheet, what's left ends at the sheet's edge, even if the
// new lines reach that edge.
pub proof fn ends_at_the_edge_if_pushed_off(change: LineEdit, target: Reference, host: Host) {
  require change.applies_to(target, host), is_pushed_off(change, target, host)

  claim if change.follow(target, host) is some(after)
      and after.along(change.shift.axis) is some(span)
      and change.moved(host.sheet, host.line) is some(new_host) {
    ends(span, new_host).1 == change.shift.axis.size
  }
}

// 3. A move loses no cell, though it may tear a range.

// A move loses no line and breaks no reference.
pub proof fn a_move_loses_nothing(change: LineEdit, target: Reference, host: Host) {
  require change.shift.action is :move(_), host.line <= change.shift.axis.size

  claim change.moved(host.sheet, host.line) is some(new_line) and new_line <= change.shift.axis.size
  claim if change.applies_to(target, host) { change.follow(target, host) is not none }
}

// Neither end of a torn range is on a line that was asked to move. So it takes those lines in only
// if they land strictly inside it.
pub proof fn a_torn_range_ends_on_lines_that_stay(
  change: LineEdit,
  target: Reference,
  host: Host,
  line: Line,
) {
  require change.shift.action is :move(_), change.applies_to(target, host)
  require change.effect_on(target, host) is not none, change.shift.lines.has(line)

  claim change.follow(target, host) is some(after)
    and after.along(change.shift.axis) is some(span)
    and change.moved(host.sheet, host.line) is some(new_host)
    and change.shift.moved(line) is some(new_line)
    and meant(span.first, new_host) != new_line
    and meant(span.last, new_host) != new_line
}

// 4. Each cell that survives has the content that it would have had on its own.

// A sheet has all of its cells that survive, each with the right content, and no others. Its blocks
// are in order and apart, as the file needs them to be.
pub spec fn sheet_follows(change: LineEdit, sheet: Size, was: [Block], now: [Block]) -> Bool {
  (every block in was { is_kept(change, sheet, block, now) })
    and (every piece in now {
      any block in was { is_piece(change, sheet, block, piece) }
    })
    and workbook.are_in_order(now)
    and if workbook.have_no_overlap(was) { workbook.have_no_overlap(now) }
}

// Whichever block has a surviving cell's new place, it has that cell's content and nobody else's.
pub proof fn no_cell_is_overwritten(
  change: LineEdit,
  host: Host,
  was: [Block],
  now: [Block],
  old_block: Size,
  new_block: Size,
) {
  require sheet_follows(change, host.sheet, was, now), workbook.have_no_overlap(was)
  require old_block < was.size, new_block < now.size

  spec axis = change.shift.axis
  spec block = was[old_block]
  spec piece = now[new_block]
  claim if along(block.area, axis).has(host.line)
      and destination(change, host.sheet, host.line) is some(new_line)
      and along(piece.area, axis).has(new_line)
      and across(piece.area, axis).overlaps(across(block.area, axis)) {
    content_follows(change, host, block.content, piece.content)
  }
}

// 5. Whatever lost or gained cells is listed, and nothing else is.

// Each cell that was affected is in an entry, and each entry is true.
pub spec fn lists_exactly(
  change: LineEdit,
  sheets: [Sheet],
  name_effects: [Effect?],
  entries: [Entry],
) -> Bool {
  (every at, sheet in sheets {
    every block in sheet.blocks { is_listed(change, at, name_effects, block, entries) }
  })
    and every entry in entries {
      entry.sheet < sheets.size and any block in sheets[entry.sheet].blocks {
        is_true_of(change, name_effects, block, entry)
      }
    }
}

// A reference that has ends along the edit's axis has lost cells just when a line of it is
// deleted, or every line of it is pushed off the sheet.
pub proof fn loses_what_is_gone(change: LineEdit, target: Reference, host: Host) {
  require change.applies_to(target, host), target.along(change.shift.axis) is not none

  spec axis = change.shift.axis
  spec sheet = target.sheet else host.sheet
  spec effect = change.effect_on(target, host)
  claim if effect == :gained { change.shift.action is :move(_) }
  claim if change.shift.action is :delete {
    (effect == :lost) == any line: Line {
      line <= axis.size
        and covers(target, axis, host.line, line)
        and change.moved(sheet, line) is none
    }
  }

  claim if change.shift.action is :insert {
    (effect == :lost) == every line: Line {
      if line <= axis.size and covers(target, axis, host.line, line) {
        change.moved(sheet, line) is none
      }
    }
  }
}

// An insertion lists a named area just when it has turned it into #REF!.
pub proof fn an_insertion_lists_just_the_broken_names(
  change: LineEdit,
  was: NamedArea,
  now: NamedArea,
  effect: Effect?,
  host: Host,
) {
  require change.shift.action is :insert, name_follows(change, was, now, effect)
  require if was.target is some(target) {
    is_pinned(target, change.shift.axis) and change.applies_to(target, host)
  }

  claim if was.target is not none and now.target is none { effect == :lost } else { effect is none }
}

// An insertion lists a formula's token just when it has turned it into #REF!, or it's a listed
// name.
pub proof fn an_insertion_lists_just_the_broken_tokens(
  change: LineEdit,
  host: Host,
  name_effects: [Effect?],
  was: Token,
  now: Token,
) {
  require change.shift.action is :insert, token_follows(change, host, was, now)

  spec effect = effect_on(change, host, name_effects, was)
  claim match was {
    :reference(_) if now is :constant(:error(:lost_reference)) => effect == :lost
    :name(name) if name < name_effects.size => effect == name_effects[name]
    else => effect is none
  }
}

// After a move, a reference is listed just when it covers different cells than it did. It differs
// only in lines that were asked to move. If it has lost cells, it has none of those left, and if it
// has gained cells, it has them all.
pub proof fn a_move_lists_just_what_differs(change: LineEdit, target: Reference, host: Host) {
  require change.shift.action is :move(_), change.applies_to(target, host)

  spec axis = change.shift.axis
  spec chosen = change.shift.lines
  spec effect = change.effect_on(target, host)
  claim (effect is not none) == any line: Line { differs_at(change, target, host, line) }
  claim every line: Line {
    differs_at(change, target, host, line) == match effect {
      some(:lost) => chosen.has(line) and covers(target, axis, host.line, line)
      some(:gained) => chosen.has(line) and not covers(target, axis, host.line, line)
      none => false
    }
  }
}

// If a reference's lines are still together, on the lines `place` and in any order, it isn't torn.
pub proof fn lines_that_stay_together_are_not_listed(
  change: LineEdit,
  target: Reference,
  host: Host,
  place: Interval,
) {
  spec axis = change.shift.axis

  require change.shift.action is :move(_), change.applies_to(target, host)
  require every line: Line {
    if line <= axis.size and change.moved(target.sheet else host.sheet, line) is some(new_line) {
      covers(target, axis, host.line, line) == place.has(new_line)
    }
  }

  claim change.effect_on(target, host) is none
}

// 6. If a move lists nothing, moving back restores everything.

// Putting the moved lines before the one that used to follow them undoes a move.
pub proof fn moving_back_undoes_a_move(change: LineEdit, back: LineEdit) {
  spec (shift, lines) = (change.shift, change.shift.lines)

  require shift.action is :move(_), lines.last < shift.axis.size
  require back.sheet == change.sheet, back.shift.axis == shift.axis
  require shift.moved(lines.first) == back.shift.lines.first
  require shift.moved(lines.last) == back.shift.lines.last
  require back.shift.action is :move(before) and shift.moved(lines.last + 1) == before

  claim undoes(back, change)
}

// If a reference isn't listed, moving back restores it, and doesn't list it either.
pub proof fn moving_back_restores_a_reference(
  change: LineEdit,
  back: LineEdit,
  target: Reference,
  host: Host,
) {
  require undoes(back, change), change.applies_to(target, host)
  require change.effect_on(target, host) is none

  claim change.follow(target, host) is some(after)
    and change.moved(host.sheet, host.line) is some(line)
    and back.moved(host.sheet, line) == host.line
    and back.applies_to(after, Host { ..host, line })
    and back.follow(after, Host { ..host, line }) == target
    and back.effect_on(after, Host { ..host, line }) is none
}

// If a move doesn't list a cell, moving back gives it the content that it had.
pub proof fn moving_back_restores_a_cell(
  change: LineEdit,
  back: LineEdit,
  host: Host,
  new_host: Host,
  was: Content,
  moved: Content,
  now: Content,
) {
  require undoes(back, change), new_host.sheet == host.sheet
  require destination(change, host.sheet, host.line) == new_host.line
  require content_follows(change, host, was, moved), content_follows(back, new_host, moved, now)
  require every token in tokens_of(was) { effect_on(change, host, [], token) is none }

  claim destination(back, host.sheet, new_host.line) == host.line
  claim now == was

  prove every at in 0..tokens_of(was).size { tokens_of(now)[at] == tokens_of(was)[at] } by {
    if tokens_of(was)[at] is :reference(target) {
      moving_back_restores_a_reference(change, back, target, host)
    }
  }
}
