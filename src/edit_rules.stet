// What a row or column edit has to do to the cells of a workbook. Only claims use these terms. They
// build on the rules for one reference, which following.stet proves.
import ./following { Host, LineEdit }
import ./formula { Token }
import ./grid { Area, Axis, Interval, Line }
import ./reference { Reference }
import ./restructure { Loss }
import ./workbook { Block, Content, NamedArea, Sheet, tokens_of }

// Returns where a line goes, or none if it's gone or was never on the sheet.
pub spec fn destination(change: LineEdit, sheet: Size, line: Line) -> Line? {
  if line > change.shift.axis.size { return none }
  if sheet != change.sheet { line } else { change.shift.moved(line) }
}

// A reference follows its cells, or is written as #REF! if they're all gone. No other token
// changes.
pub spec fn token_follows(change: LineEdit, host: Host, was: Token, now: Token) -> Bool {
  :reference(target) = was else return identical(now, was)
  if not change.applies_to(target, host) { return false }
  match change.follow(target, host) {
    some(followed) => now is :reference(written) and written == followed
    none => now is :constant(:error(:lost_reference))
  }
}

pub spec fn tokens_follow(change: LineEdit, host: Host, was: [Token], now: [Token]) -> Bool {
  now.size == was.size and every at in 0..was.size { token_follows(change, host, was[at], now[at]) }
}

// A cell has the constant that it had, or the formula that it would have had on its own.
pub spec fn content_follows(change: LineEdit, host: Host, was: Content, now: Content) -> Bool {
  :formula(tokens) = was else return identical(now, was)
  now is :formula(written) and tokens_follow(change, host, tokens, written)
}

// The token is a reference, and some of its cells are deleted, or all are pushed off the sheet.
pub spec fn loses_cells(change: LineEdit, host: Host, token: Token) -> Bool {
  token is :reference(target)
    and change.applies_to(target, host)
    and change.takes_from(target, host)
}

// Returns an area's columns in a row edit, and its rows in a column edit.
pub spec fn across(area: Area, axis: Axis) -> Interval {
  if axis is :rows { area.columns } else { area.rows }
}

pub spec fn along(area: Area, axis: Axis) -> Interval {
  if axis is :rows { area.rows } else { area.columns }
}

// Each cell of the piece was a cell of the block, and has the right content.
pub spec fn is_piece(change: LineEdit, sheet: Size, block: Block, piece: Block) -> Bool {
  opaque

  axis = change.shift.axis
  (was, now) = (along(block.area, axis), along(piece.area, axis))
  across(piece.area, axis) == across(block.area, axis) and every new_line in now.first..=now.last {
    any line in was.first..=was.last {
      destination(change, sheet, line) == new_line
        and content_follows(change, Host { sheet, line }, block.content, piece.content)
    }
  }
}

// Each cell of the block that survives is in a piece of it.
pub spec fn is_kept(change: LineEdit, sheet: Size, block: Block, pieces: [Block]) -> Bool {
  was = along(block.area, change.shift.axis)
  every line in was.first..=was.last {
    if destination(change, sheet, line) is some(new_line) {
      any piece in pieces {
        along(piece.area, change.shift.axis).has(new_line) and is_piece(change, sheet, block, piece)
      }
    }
  }
}

// A sheet has all of its cells that survive, each with the right content, and no others. Its blocks
// are in order and apart, as the file needs them to be.
pub spec fn sheet_follows(change: LineEdit, sheet: Size, was: [Block], now: [Block]) -> Bool {
  (every block in was { is_kept(change, sheet, block, now) })
    and (every piece in now {
      any block in was { is_piece(change, sheet, block, piece) }
    })
    and workbook.are_in_order(now)
    and if workbook.have_no_overlap(was) { workbook.have_no_overlap(now) }
}

// Whichever block has a surviving cell's new place, it has that cell's content and nobody else's.
pub proof fn no_cell_is_overwritten(
  change: LineEdit,
  host: Host,
  was: [Block],
  now: [Block],
  old_block: Size,
  new_block: Size,
) {
  require sheet_follows(change, host.sheet, was, now), workbook.have_no_overlap(was)
  require old_block < was.size, new_block < now.size

  spec axis = change.shift.axis
  spec block = was[old_block]
  spec piece = now[new_block]
  claim if along(block.area, axis).has(host.line)
      and destination(change, host.sheet, host.line) is some(new_line)
      and along(piece.area, axis).has(new_line)
      and across(piece.area, axis).overlaps(across(block.area, axis)) {
    content_follows(change, host, block.content, piece.content)
  }
}

// A named area changes just as a fixed reference to its cells would, in a formula anywhere. It's
// listed if that would be, and so never once it's #REF!.
spec fn name_follows(change: LineEdit, was: NamedArea, now: NamedArea, is_in_list: Bool) -> Bool {
  if now.name != was.name { return false }
  target = was.target else return now.target is none and not is_in_list
  every host: Host {
    if is_pinned(target, change.shift.axis) and change.applies_to(target, host) {
      now.target == change.follow(target, host) and is_in_list == change.takes_from(target, host)
    }
  }
}

pub spec fn names_follow(
  change: LineEdit,
  was: [NamedArea],
  now: [NamedArea],
  names_lost: [Bool],
) -> Bool {
  now.size == was.size
    and names_lost.size == was.size
    and every at in 0..was.size { name_follows(change, was[at], now[at], names_lost[at]) }
}

spec fn is_pinned(target: Reference, axis: Axis) -> Bool {
  target.sheet is not none
    and if target.along(axis) is some(span) { span.first is :fixed(_) and span.last is :fixed(_) }
}

// The token loses cells, itself or through a named area.
pub spec fn is_lost(change: LineEdit, host: Host, names_lost: [Bool], token: Token) -> Bool {
  loses_cells(change, host, token) or (token is :name(name) and names_lost.get(name) == true)
}

// An insertion lists a named area just when it has turned it into #REF!.
pub proof fn an_insertion_lists_just_the_broken_names(
  change: LineEdit,
  was: NamedArea,
  now: NamedArea,
  is_in_list: Bool,
  host: Host,
) {
  require change.shift.action is :insert, name_follows(change, was, now, is_in_list)
  require if was.target is some(target) {
    is_pinned(target, change.shift.axis) and change.applies_to(target, host)
  }

  claim is_in_list == (was.target is not none and now.target is none)
}

// An insertion lists a formula's token just when it has turned it into #REF!, or it's a listed
// name.
pub proof fn an_insertion_lists_just_the_broken_tokens(
  change: LineEdit,
  host: Host,
  names_lost: [Bool],
  was: Token,
  now: Token,
) {
  require change.shift.action is :insert, token_follows(change, host, was, now)

  claim is_lost(change, host, names_lost, was) == match was {
    :reference(_) => now is :constant(:error(:lost_reference))
    :name(name) => name < names_lost.size and names_lost[name]
    else => false
  }
}

// `lost` has all that a cell's formula lost, and nothing else.
pub spec fn are_its_losses(
  change: LineEdit,
  host: Host,
  names_lost: [Bool],
  tokens: [Token],
  lost: [Token],
) -> Bool {
  (every token in lost {
    tokens.has(token) and is_lost(change, host, names_lost, token)
  })
    and every token in tokens {
      if is_lost(change, host, names_lost, token) { lost.has(token) }
    }
}

// Each cell that's listed was a cell of the block, lost just what the entry says, and now has the
// formula that it gives. The first of them was at `old_host`.
pub spec fn is_true_of(change: LineEdit, names_lost: [Bool], block: Block, loss: Loss) -> Bool {
  opaque

  axis = change.shift.axis
  (was, now) = (along(block.area, axis), along(loss.area, axis))
  tokens = tokens_of(block.content)
  not loss.lost.is_empty()
    and across(loss.area, axis) == across(block.area, axis)
    and across(loss.old_host, axis).first == across(block.area, axis).first
    and destination(change, loss.sheet, along(loss.old_host, axis).first) == now.first
    and every new_line in now.first..=now.last {
      any line in was.first..=was.last {
        destination(change, loss.sheet, line) == new_line
          and tokens_follow(change, Host { sheet: loss.sheet, line }, tokens, loss.tokens)
          and are_its_losses(
            change,
            Host { sheet: loss.sheet, line },
            names_lost,
            tokens,
            loss.lost,
          )
      }
    }
}

// Each cell of the block that survives and lost something is in one of the entries.
pub spec fn is_listed(
  change: LineEdit,
  sheet: Size,
  names_lost: [Bool],
  block: Block,
  losses: [Loss],
) -> Bool {
  was = along(block.area, change.shift.axis)
  every line in was.first..=was.last {
    if destination(change, sheet, line) is some(new_line)
        and any token in tokens_of(block.content) {
          is_lost(change, Host { sheet, line }, names_lost, token)
        } {
      any loss in losses {
        loss.sheet == sheet
          and along(loss.area, change.shift.axis).has(new_line)
          and is_true_of(change, names_lost, block, loss)
      }
    }
  }
}

pub spec fn lists_exactly(
  change: LineEdit,
  sheets: [Sheet],
  names_lost: [Bool],
  losses: [Loss],
) -> Bool {
  (every at, sheet in sheets {
    every block in sheet.blocks { is_listed(change, at, names_lost, block, losses) }
  })
    and every loss in losses {
      loss.sheet < sheets.size
        and any block in sheets[loss.sheet].blocks { is_true_of(change, names_lost, block, loss) }
    }
}
