// What a row or column edit has to do to the cells of a workbook. Only claims use these terms. They
// build on the rules for one reference, which line_rules.stet proves.
import ./effects { Affected, Effect }
import ./following { Host, LineEdit }
import ./formula { Token }
import ./grid { Area, Axis, Interval, Line }
import ./line_rules
import ./outcome { Entry }
import ./reference { Reference }
import ./workbook { Block, Content, NamedArea, Sheet, tokens_of }

// Returns where a line goes, or none if it's gone or was never on the sheet.
pub spec fn destination(change: LineEdit, sheet: Size, line: Line) -> Line? {
  if line > change.shift.axis.size { return none }
  if sheet != change.sheet { line } else { change.shift.moved(line) }
}

// A reference follows its cells, or is written as #REF! if they're all gone. No other token
// changes.
pub spec fn token_follows(change: LineEdit, host: Host, was: Token, now: Token) -> Bool {
  :reference(target) = was else return identical(now, was)
  if not change.applies_to(target, host) { return false }
  match change.follow(target, host) {
    some(followed) => now is :reference(written) and written == followed
    none => now is :constant(:error(:lost_reference))
  }
}

pub spec fn tokens_follow(change: LineEdit, host: Host, was: [Token], now: [Token]) -> Bool {
  now.size == was.size and every at in 0..was.size { token_follows(change, host, was[at], now[at]) }
}

// A cell has the constant that it had, or the formula that it would have had on its own.
pub spec fn content_follows(change: LineEdit, host: Host, was: Content, now: Content) -> Bool {
  :formula(tokens) = was else return identical(now, was)
  now is :formula(written) and tokens_follow(change, host, tokens, written)
}

// Returns an area's columns in a row edit, and its rows in a column edit.
pub spec fn across(area: Area, axis: Axis) -> Interval {
  if axis is :rows { area.columns } else { area.rows }
}

pub spec fn along(area: Area, axis: Axis) -> Interval {
  if axis is :rows { area.rows } else { area.columns }
}

// Each cell of the piece was a cell of the block, and has the right content.
pub spec fn is_piece(change: LineEdit, sheet: Size, block: Block, piece: Block) -> Bool {
  opaque

  axis = change.shift.axis
  (was, now) = (along(block.area, axis), along(piece.area, axis))
  across(piece.area, axis) == across(block.area, axis) and every new_line in now.first..=now.last {
    any line in was.first..=was.last {
      destination(change, sheet, line) == new_line
        and content_follows(change, Host { sheet, line }, block.content, piece.content)
    }
  }
}

// Each cell of the block that survives is in a piece of it.
pub spec fn is_kept(change: LineEdit, sheet: Size, block: Block, pieces: [Block]) -> Bool {
  was = along(block.area, change.shift.axis)
  every line in was.first..=was.last {
    if destination(change, sheet, line) is some(new_line) {
      any piece in pieces {
        along(piece.area, change.shift.axis).has(new_line) and is_piece(change, sheet, block, piece)
      }
    }
  }
}

// A sheet has all of its cells that survive, each with the right content, and no others. Its blocks
// are in order and apart, as the file needs them to be.
pub spec fn sheet_follows(change: LineEdit, sheet: Size, was: [Block], now: [Block]) -> Bool {
  (every block in was { is_kept(change, sheet, block, now) })
    and (every piece in now {
      any block in was { is_piece(change, sheet, block, piece) }
    })
    and workbook.are_in_order(now)
    and if workbook.have_no_overlap(was) { workbook.have_no_overlap(now) }
}

// Whichever block has a surviving cell's new place, it has that cell's content and nobody else's.
pub proof fn no_cell_is_overwritten(
  change: LineEdit,
  host: Host,
  was: [Block],
  now: [Block],
  old_block: Size,
  new_block: Size,
) {
  require sheet_follows(change, host.sheet, was, now), workbook.have_no_overlap(was)
  require old_block < was.size, new_block < now.size

  spec axis = change.shift.axis
  spec block = was[old_block]
  spec piece = now[new_block]
  claim if along(block.area, axis).has(host.line)
      and destination(change, host.sheet, host.line) is some(new_line)
      and along(piece.area, axis).has(new_line)
      and across(piece.area, axis).overlaps(across(block.area, axis)) {
    content_follows(change, host, block.content, piece.content)
  }
}

// A named area changes just as a fixed reference to its cells would, in a formula anywhere. It's
// listed if that would be, and so never once it's #REF!.
spec fn name_follows(change: LineEdit, was: NamedArea, now: NamedArea, effect: Effect?) -> Bool {
  if now.name != was.name { return false }
  target = was.target else return now.target is none and effect is none
  every host: Host {
    if is_pinned(target, change.shift.axis) and change.applies_to(target, host) {
      now.target == change.follow(target, host) and effect == change.effect_on(target, host)
    }
  }
}

pub spec fn names_follow(
  change: LineEdit,
  was: [NamedArea],
  now: [NamedArea],
  name_effects: [Effect?],
) -> Bool {
  now.size == was.size
    and name_effects.size == was.size
    and every at in 0..was.size { name_follows(change, was[at], now[at], name_effects[at]) }
}

spec fn is_pinned(target: Reference, axis: Axis) -> Bool {
  target.sheet is not none
    and if target.along(axis) is some(span) { span.first is :fixed(_) and span.last is :fixed(_) }
}

// Returns how a token is affected, itself or through a named area.
pub spec fn effect_on(
  change: LineEdit,
  host: Host,
  name_effects: [Effect?],
  token: Token,
) -> Effect? {
  match token {
    :reference(target) if change.applies_to(target, host) => change.effect_on(target, host)
    :name(name) if name < name_effects.size => name_effects[name]
    else => none
  }
}

// An insertion lists a named area just when it has turned it into #REF!.
pub proof fn an_insertion_lists_just_the_broken_names(
  change: LineEdit,
  was: NamedArea,
  now: NamedArea,
  effect: Effect?,
  host: Host,
) {
  require change.shift.action is :insert, name_follows(change, was, now, effect)
  require if was.target is some(target) {
    is_pinned(target, change.shift.axis) and change.applies_to(target, host)
  }

  claim if was.target is not none and now.target is none { effect == :lost } else { effect is none }
}

// An insertion lists a formula's token just when it has turned it into #REF!, or it's a listed
// name.
pub proof fn an_insertion_lists_just_the_broken_tokens(
  change: LineEdit,
  host: Host,
  name_effects: [Effect?],
  was: Token,
  now: Token,
) {
  require change.shift.action is :insert, token_follows(change, host, was, now)

  spec effect = effect_on(change, host, name_effects, was)
  claim match was {
    :reference(_) if now is :constant(:error(:lost_reference)) => effect == :lost
    :name(name) if name < name_effects.size => effect == name_effects[name]
    else => effect is none
  }
}

// If a move doesn't list a cell, moving back gives it the content that it had.
pub proof fn moving_back_restores_a_cell(
  change: LineEdit,
  back: LineEdit,
  host: Host,
  new_host: Host,
  was: Content,
  moved: Content,
  now: Content,
) {
  require line_rules.undoes(back, change), new_host.sheet == host.sheet
  require destination(change, host.sheet, host.line) == new_host.line
  require content_follows(change, host, was, moved), content_follows(back, new_host, moved, now)
  require every token in tokens_of(was) { effect_on(change, host, [], token) is none }

  claim destination(back, host.sheet, new_host.line) == host.line
  claim now == was

  prove every at in 0..tokens_of(was).size { tokens_of(now)[at] == tokens_of(was)[at] } by {
    if tokens_of(was)[at] is :reference(target) {
      line_rules.moving_back_restores_a_reference(change, back, target, host)
    }
  }
}

// `affected` has each token of a cell's formula that's affected, with its effect, and nothing else.
pub spec fn are_its_effects(
  change: LineEdit,
  host: Host,
  name_effects: [Effect?],
  tokens: [Token],
  affected: [Affected],
) -> Bool {
  (every item in affected {
    tokens.has(item.token) and effect_on(change, host, name_effects, item.token) == item.effect
  })
    and every token in tokens {
      if effect_on(change, host, name_effects, token) is some(effect) {
        affected.has(Affected { token, effect })
      }
    }
}

// Each cell that's listed was a cell of the block, was affected just as the entry says, and now has
// the formula that it gives. The first of them was at `old_host`.
pub spec fn is_true_of(
  change: LineEdit,
  name_effects: [Effect?],
  block: Block,
  entry: Entry,
) -> Bool {
  opaque

  axis = change.shift.axis
  (was, now) = (along(block.area, axis), along(entry.area, axis))
  tokens = tokens_of(block.content)
  not entry.affected.is_empty()
    and across(entry.area, axis) == across(block.area, axis)
    and across(entry.old_host, axis).first == across(block.area, axis).first
    and destination(change, entry.sheet, along(entry.old_host, axis).first) == now.first
    and every new_line in now.first..=now.last {
      any line in was.first..=was.last {
        destination(change, entry.sheet, line) == new_line
          and tokens_follow(change, Host { sheet: entry.sheet, line }, tokens, entry.tokens)
          and are_its_effects(
            change,
            Host { sheet: entry.sheet, line },
            name_effects,
            tokens,
            entry.affected,
          )
      }
    }
}

// Each cell of the block that survives and was affected is in one of the entries.
pub spec fn is_listed(
  change: LineEdit,
  sheet: Size,
  name_effects: [Effect?],
  block: Block,
  entries: [Entry],
) -> Bool {
  was = along(block.area, change.shift.axis)
  every line in was.first..=was.last {
    if destination(change, sheet, line) is some(new_line)
        and any token in tokens_of(block.content) {
          effect_on(change, Host { sheet, line }, name_effects, token) is not none
        } {
      any entry in entries {
        entry.sheet == sheet
          and along(entry.area, change.shift.axis).has(new_line)
          and is_true_of(change, name_effects, block, entry)
      }
    }
  }
}

pub spec fn lists_exactly(
  change: LineEdit,
  sheets: [Sheet],
  name_effects: [Effect?],
  entries: [Entry],
) -> Bool {
  (every at, sheet in sheets {
    every block in sheet.blocks { is_listed(change, at, name_effects, block, entries) }
  })
    and every entry in entries {
      entry.sheet < sheets.size and any block in sheets[entry.sheet].blocks {
        is_true_of(change, name_effects, block, entry)
      }
    }
}
