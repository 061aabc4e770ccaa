// The terms that the rules for rows and columns are stated in. Only claims use them.
part of line_rules

// Where lines go.

// Returns where a line goes, or none if it's gone or was never on the sheet.
pub spec fn destination(change: LineEdit, sheet: Size, line: Line) -> Line? {
  if line > change.shift.axis.size { return none }
  if sheet != change.sheet { line } else { change.shift.moved(line) }
}

// A move swaps two neighboring runs of lines, which are `first..middle` and `middle..end`. One is
// empty if nothing moves.
spec data Swap { first: Int, middle: Int, end: Int }

spec fn swap_of(shift: Shift) -> Swap {
  (first, end) = (shift.lines.first, shift.lines.last + 1)
  match shift.action {
    :move(before) if before < first => Swap { first: before, middle: first, end }
    :move(before) => Swap { first, middle: end, end: before }
    :insert | :delete => Swap { first, middle: first, end: first }
  }
}

// Returns the line that a move brings to `place`.
spec fn origin(shift: Shift, place: Int) -> Int {
  Swap { first, middle, end } = swap_of(shift)
  if not (first <= place < end) { return place }
  if place - first < end - middle { middle + place - first } else { place - (end - middle) }
}

// `back` swaps the same two runs again, by moving either of them.
spec fn undoes(back: LineEdit, change: LineEdit) -> Bool {
  (there, again) = (swap_of(change.shift), swap_of(back.shift))
  back.sheet == change.sheet
    and back.shift.axis == change.shift.axis
    and change.shift.action is :move(_)
    and back.shift.action is :move(_)
    and again.first == there.first
    and again.end == there.end
    and if there.middle == there.end {
      again.middle == again.end
    } else {
      again.middle - again.first == there.end - there.middle
    }
}

// The lines that a reference covers.

spec fn meant(end: Coordinate, host: Line) -> Int {
  match end {
    :fixed(line) => line
    :relative(offset) => host + offset
  }
}

// Returns the line that each end of a span means in a host, lowest first.
spec fn ends(span: Span, host: Line) -> (Int, Int) {
  (
    min(meant(span.first, host), meant(span.last, host)),
    max(meant(span.first, host), meant(span.last, host)),
  )
}

spec fn covers(target: Reference, axis: Axis, host: Line, line: Int) -> Bool {
  span = (if axis is :rows { target.rows } else { target.columns }) else return true
  ends(span, host).0 <= line <= ends(span, host).1
}

// An insertion pushes some of the reference's lines off the sheet.
spec fn is_pushed_off(change: LineEdit, target: Reference, host: Host) -> Bool {
  axis = change.shift.axis
  change.shift.action is :insert and any line: Line {
    line <= axis.size
      and covers(target, axis, host.line, line)
      and change.moved(target.sheet else host.sheet, line) is none
  }
}

// The reference covered `line`, and after the edit it doesn't cover that line's new place, or the
// other way around.
spec fn differs_at(change: LineEdit, target: Reference, host: Host, line: Line) -> Bool {
  axis = change.shift.axis
  line <= axis.size
    and change.applies_to(target, host)
    and change.moved(target.sheet else host.sheet, line) is some(new_line)
    and change.moved(host.sheet, host.line) is some(new_host)
    and change.follow(target, host) is some(after)
    and covers(target, axis, host.line, line) != covers(after, axis, new_host, new_line)
}

spec fn is_pinned(target: Reference, axis: Axis) -> Bool {
  target.sheet is not none
    and if target.along(axis) is some(span) { span.first is :fixed(_) and span.last is :fixed(_) }
}

// What cells and blocks become.

// A reference follows its cells, or is written as #REF! if they're all gone. No other token
// changes.
pub spec fn token_follows(change: LineEdit, host: Host, was: Token, now: Token) -> Bool {
  :reference(target) = was else return identical(now, was)
  if not change.applies_to(target, host) { return false }
  match change.follow(target, host) {
    some(followed) => now is :reference(written) and written == followed
    none => now is :constant(:error(:lost_reference))
  }
}

pub spec fn tokens_follow(change: LineEdit, host: Host, was: [Token], now: [Token]) -> Bool {
  now.size == was.size and every at in 0..was.size { token_follows(change, host, was[at], now[at]) }
}

// A cell has the constant that it had, or the formula that it would have had on its own.
pub spec fn content_follows(change: LineEdit, host: Host, was: Content, now: Content) -> Bool {
  :formula(tokens) = was else return identical(now, was)
  now is :formula(written) and tokens_follow(change, host, tokens, written)
}

// Returns an area's columns in a row edit, and its rows in a column edit.
pub spec fn across(area: Area, axis: Axis) -> Interval {
  if axis is :rows { area.columns } else { area.rows }
}

pub spec fn along(area: Area, axis: Axis) -> Interval {
  if axis is :rows { area.rows } else { area.columns }
}

// Each cell of the piece was a cell of the block, and has the right content.
pub spec fn is_piece(change: LineEdit, sheet: Size, block: Block, piece: Block) -> Bool {
  opaque

  axis = change.shift.axis
  (was, now) = (along(block.area, axis), along(piece.area, axis))
  across(piece.area, axis) == across(block.area, axis) and every new_line in now.first..=now.last {
    any line in was.first..=was.last {
      destination(change, sheet, line) == new_line
        and content_follows(change, Host { sheet, line }, block.content, piece.content)
    }
  }
}

// Each cell of the block that survives is in a piece of it.
pub spec fn is_kept(change: LineEdit, sheet: Size, block: Block, pieces: [Block]) -> Bool {
  was = along(block.area, change.shift.axis)
  every line in was.first..=was.last {
    if destination(change, sheet, line) is some(new_line) {
      any piece in pieces {
        along(piece.area, change.shift.axis).has(new_line) and is_piece(change, sheet, block, piece)
      }
    }
  }
}

// What the list says.

// Returns how a token is affected, itself or through a named area.
pub spec fn effect_on(
  change: LineEdit,
  host: Host,
  name_effects: [Effect?],
  token: Token,
) -> Effect? {
  match token {
    :reference(target) if change.applies_to(target, host) => change.effect_on(target, host)
    :name(name) if name < name_effects.size => name_effects[name]
    else => none
  }
}

// `affected` has each token of a cell's formula that's affected, with its effect, and nothing else.
pub spec fn are_its_effects(
  change: LineEdit,
  host: Host,
  name_effects: [Effect?],
  tokens: [Token],
  affected: [Affected],
) -> Bool {
  (every item in affected {
    tokens.has(item.token) and effect_on(change, host, name_effects, item.token) == item.effect
  })
    and every token in tokens {
      if effect_on(change, host, name_effects, token) is some(effect) {
        affected.has(Affected { token, effect })
      }
    }
}

// Each cell that's listed was a cell of the block, was affected just as the entry says, and now has
// the formula that it gives. The first of them was at `old_host`.
pub spec fn is_true_of(
  change: LineEdit,
  name_effects: [Effect?],
  block: Block,
  entry: Entry,
) -> Bool {
  opaque

  axis = change.shift.axis
  (was, now) = (along(block.area, axis), along(entry.area, axis))
  tokens = tokens_of(block.content)
  not entry.affected.is_empty()
    and across(entry.area, axis) == across(block.area, axis)
    and across(entry.old_host, axis).first == across(block.area, axis).first
    and destination(change, entry.sheet, along(entry.old_host, axis).first) == now.first
    and every new_line in now.first..=now.last {
      any line in was.first..=was.last {
        destination(change, entry.sheet, line) == new_line
          and tokens_follow(change, Host { sheet: entry.sheet, line }, tokens, entry.tokens)
          and are_its_effects(
            change,
            Host { sheet: entry.sheet, line },
            name_effects,
            tokens,
            entry.affected,
          )
      }
    }
}

// Each cell of the block that survives and was affected is in one of the entries.
pub spec fn is_listed(
  change: LineEdit,
  sheet: Size,
  name_effects: [Effect?],
  block: Block,
  entries: [Entry],
) -> Bool {
  was = along(block.area, change.shift.axis)
  every line in was.first..=was.last {
    if destination(change, sheet, line) is some(new_line)
        and any token in tokens_of(block.content) {
          effect_on(change, Host { sheet, line }, name_effects, token) is not none
        } {
      any entry in entries {
        entry.sheet == sheet
          and along(entry.area, change.shift.axis).has(new_line)
          and is_true_of(change, name_effects, block, entry)
      }
    }
  }
}
