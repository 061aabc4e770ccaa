// What a row or column edit has to do to the cells of a workbook. Only claims use these terms. They
// build on the rules for one reference, which following.stet proves.
import ./following { Host, LineEdit }
import ./formula { Token }
import ./grid { Area, Axis, Interval, Line }
import ./workbook { Block, Content }

// Returns where a line goes, or none if it's gone or was never on the sheet.
pub spec fn destination(change: LineEdit, sheet: Size, line: Line) -> Line? {
  if line <= change.shift.axis.size { change.moved(sheet, line) } else { none }
}

// A reference follows its cells, or is written as #REF! if they're all gone. No other token
// changes.
pub spec fn token_follows(change: LineEdit, host: Host, was: Token, now: Token) -> Bool {
  :reference(target) = was else return identical(now, was)
  if not change.applies_to(target, host) { return false }
  match change.follow(target, host) {
    some(followed) => now is :reference(written) and written == followed
    none => now is :constant(:error(:lost_reference))
  }
}

pub spec fn tokens_follow(change: LineEdit, host: Host, was: [Token], now: [Token]) -> Bool {
  now.size == was.size and every at in 0..was.size { token_follows(change, host, was[at], now[at]) }
}

// A cell has the constant that it had, or the formula that it would have had on its own.
pub spec fn content_follows(change: LineEdit, host: Host, was: Content, now: Content) -> Bool {
  :formula(tokens) = was else return identical(now, was)
  now is :formula(written) and tokens_follow(change, host, tokens, written)
}

// The token is a reference, and some of its cells are gone.
pub spec fn loses_cells(change: LineEdit, host: Host, token: Token) -> Bool {
  token is :reference(target)
    and change.applies_to(target, host)
    and change.takes_from(target, host)
}

// Returns an area's columns in a row edit, and its rows in a column edit.
pub spec fn across(area: Area, axis: Axis) -> Interval {
  if axis is :rows { area.columns } else { area.rows }
}

pub spec fn along(area: Area, axis: Axis) -> Interval {
  if axis is :rows { area.rows } else { area.columns }
}

// Each cell of the piece was a cell of the block, and has the right content.
pub spec fn is_piece(change: LineEdit, sheet: Size, block: Block, piece: Block) -> Bool {
  opaque

  axis = change.shift.axis
  (was, now) = (along(block.area, axis), along(piece.area, axis))
  across(piece.area, axis) == across(block.area, axis) and every new_line in now.first..=now.last {
    any line in was.first..=was.last {
      destination(change, sheet, line) == new_line
        and content_follows(change, Host { sheet, line }, block.content, piece.content)
    }
  }
}

// Each cell of the block that survives is in a piece of it.
pub spec fn is_kept(change: LineEdit, sheet: Size, block: Block, pieces: [Block]) -> Bool {
  was = along(block.area, change.shift.axis)
  every line in was.first..=was.last {
    if destination(change, sheet, line) is some(new_line) {
      any piece in pieces {
        along(piece.area, change.shift.axis).has(new_line) and is_piece(change, sheet, block, piece)
      }
    }
  }
}

// A sheet has all of its cells that survive, each with the right content, and no others. Its blocks
// are in order and apart, as the file needs them to be.
pub spec fn sheet_follows(change: LineEdit, sheet: Size, was: [Block], now: [Block]) -> Bool {
  (every block in was { is_kept(change, sheet, block, now) })
    and (every piece in now {
      any block in was { is_piece(change, sheet, block, piece) }
    })
    and workbook.are_in_order(now)
    and if workbook.have_no_overlap(was) { workbook.have_no_overlap(now) }
}

// Whichever block has a surviving cell's new place, it has that cell's content and nobody else's.
pub proof fn no_cell_is_overwritten(
  change: LineEdit,
  host: Host,
  was: [Block],
  now: [Block],
  old_block: Size,
  new_block: Size,
) {
  require sheet_follows(change, host.sheet, was, now), workbook.have_no_overlap(was)
  require old_block < was.size, new_block < now.size

  spec axis = change.shift.axis
  spec block = was[old_block]
  spec piece = now[new_block]
  claim if along(block.area, axis).has(host.line)
      and destination(change, host.sheet, host.line) is some(new_line)
      and along(piece.area, axis).has(new_line)
      and across(piece.area, axis).overlaps(across(block.area, axis)) {
    content_follows(change, host, block.content, piece.content)
  }
}
