// Inserts and deletes rows and columns, and keeps track of what each formula lost.
part restructure_lemmas

import ./edit_rules {
  across, along, content_follows, destination, is_kept, is_piece, sheet_follows,
}
import ./following { Host, LineEdit }
import ./formula { Token }
import ./grid { Area, Axis, Interval }
import ./splitting { Stretch }
import ./workbook { Block, NamedArea, Sheet, Workbook, are_apart, have_no_overlap }

// Cells that share a formula and lost the same things. The `lost` tokens are from the workbook
// before the edit, where the first of these cells was `old_host`. The rest is from after it.
pub data Loss { sheet: Size, area: Area, tokens: List<Token>, old_host: Area, lost: List<Token> }

// `names_lost` says of each named area whether it lost any cells.
pub data Outcome { book: Workbook, names_lost: List<Bool> = [], losses: List<Loss> = [] }

// An insertion was refused, since it would push some of this block off the sheet.
pub data NoRoom { block: Area }

pub fn edit_lines(book: Workbook, change: LineEdit) -> Outcome {
  require change.sheet < book.sheets.size

  // It's refused just when an insertion would push a stored cell off the sheet.
  spec size = change.shift.axis.size
  claim fails
    == (change.shift.action is :insert and any block in book.sheets[change.sheet].blocks {
      along(block.area, change.shift.axis).first <= size
        and along(block.area, change.shift.axis).last + change.shift.lines.size() > size
    })

  claim if succeeds {
    result.book.strings == book.strings
      and result.book.sheets.size == book.sheets.size
      and every at, sheet in result.book.sheets {
        sheet.name == book.sheets[at].name
          and sheet_follows(change, at, book.sheets[at].blocks, sheet.blocks)
      }
  }

  shift = change.shift
  if shift.action is :insert {
    for block in book.sheets[change.sheet].blocks {
      if block.area.along(shift.axis).overlaps(shift.gone()) { fail NoRoom { block: block.area } }
    }
  }

  var outcome = Outcome { book: Workbook { strings: book.strings, names: [], sheets: [] } }
  for named in book.names { outcome.add_name(change, named) }
  for position, sheet in book.sheets {
    invariant outcome.book.strings == book.strings and outcome.book.sheets.size == position
    invariant every at, done in outcome.book.sheets {
      done.name == book.sheets[at].name
        and sheet_follows(change, at, book.sheets[at].blocks, done.blocks)
    }

    blocks = edited_blocks(change, position, sheet.blocks, outcome.names_lost, edit outcome.losses)
    outcome.book.sheets.push(Sheet { name: sheet.name, blocks })
  }

  outcome
}

fn edited_blocks(
  change: LineEdit,
  sheet: Size,
  before: [Block],
  names_lost: [Bool],
  edit losses: List<Loss>,
) -> List<Block> {
  claim sheet_follows(change, sheet, before, result)

  axis = change.shift.axis
  var blocks = List<Block>()
  for done, block in before {
    invariant every at in 0..done { is_kept(change, sheet, before[at], blocks) }
    invariant every piece in blocks {
      any at in 0..done { is_piece(change, sheet, before[at], piece) }
    }

    invariant if have_no_overlap(before) { have_no_overlap(blocks) }

    stretches = splitting.stretches(change, sheet, block.area.along(axis), block.content.tokens())
    add_losses(edit losses, sheet, block, stretches, axis, names_lost)
    spec earlier = blocks
    add_pieces(edit blocks, change, sheet, block, stretches)
    proof pieces_stay_apart(change, sheet, before, done, earlier, blocks)
  }

  spec unsorted = blocks
  blocks.sort_by_int(block => workbook.reading_order(block.area))
  proof permutation_all_pairs(blocks, unsorted, (one, other) => are_apart(one.area, other.area))
  blocks
}

fn Outcome.add_name(edit self, change: LineEdit, named: NamedArea) {
  // The target is fixed and names its sheet, so any host will do that's not on the edited sheet.
  host = Host { sheet: change.sheet + 1, line: 1 }
  target = if named.target is some(before) { change.follow(before, host) } else { none }
  @book.names.push(NamedArea { name: named.name, target })
  @names_lost.push(named.target is some(was) and change.takes_from(was, host))
}

// Adds what becomes of a block. It's split only where its cells disagree, or new lines part them.
fn add_pieces(
  edit blocks: List<Block>,
  change: LineEdit,
  sheet: Size,
  block: Block,
  take stretches: List<Stretch>,
) {
  spec lines = along(block.area, change.shift.axis)
  proved require splitting.cover(change, sheet, lines, stretches), splitting.are_in_order(stretches)
  proved require every stretch in stretches {
    splitting.is_right(change, sheet, lines, block.content.tokens(), stretch)
  }

  claim (old blocks).is_prefix_of(blocks)
  claim every at in (old blocks).size..blocks.size { is_piece(change, sheet, block, blocks[at]) }
  claim is_kept(change, sheet, block, blocks)
  claim ascend(blocks, (old blocks).size, change.shift.axis)

  axis = change.shift.axis
  first_piece = blocks.size
  for done, stretch in take stretches {
    invariant (old blocks).is_prefix_of(blocks)
    invariant every at in first_piece..blocks.size { is_piece(change, sheet, block, blocks[at]) }
    invariant ascend(blocks, first_piece, axis)
    invariant if done < (old stretches).size {
      every at in first_piece..blocks.size {
        along(blocks[at].area, axis).last < (old stretches)[done].now.first
      }
    }

    invariant every earlier in (old stretches)[..done] {
      any at in first_piece..blocks.size { includes(along(blocks[at].area, axis), earlier.now) }
    }

    area = block.area.replacing(axis, stretch.now)
    piece = Block { area, content: block.content.with_tokens(stretch.tokens) }
    proof stretches_stay_in_order(change, sheet, block, old stretches, done)
    proof a_stretch_is_a_piece(change, sheet, block, (old stretches)[done], piece)
    if edit blocks[first_piece..].last() is some(last)
        and last.content == piece.content
        and joined(last.area, area, axis) is some(both) {
      proof joining_makes_a_piece(change, sheet, block, last, piece, Block { ..last, area: both })
      last.area = both
    } else {
      blocks.push(piece)
    }
  }
}

fn add_losses(
  edit losses: List<Loss>,
  sheet: Size,
  block: Block,
  stretches: [Stretch],
  axis: Axis,
  names_lost: [Bool],
) {
  first_loss = losses.size
  before = block.content.tokens()
  for stretch in stretches {
    lost = stretch.lost.map(at => before[at]) + lost_names_in(before, names_lost)
    if lost.is_empty() { continue }

    area = block.area.replacing(axis, stretch.now)
    if edit losses[first_loss..].last() is some(last)
        and last.tokens == stretch.tokens
        and last.lost == lost
        and joined(last.area, area, axis) is some(both) {
      last.area = both
    } else {
      old_host = block.area.replacing(axis, stretch.was).top_left()
      losses.push(Loss { sheet, area, tokens: stretch.tokens, old_host, lost })
    }
  }
}

// Returns the tokens that use a named area which lost cells.
pub fn lost_names_in(tokens: [Token], names_lost: [Bool]) -> List<Token> {
  tokens.filter(token => token is :name(name) and names_lost[name])
}

// Returns two pieces of one block as a single area, if the second begins where the first ends.
fn joined(first: Area, second: Area, axis: Axis) -> Area? {
  (before, after) = (first.along(axis), second.along(axis))
  if before.last + 1 != after.first { return none }
  first.replacing(axis, Interval { first: before.first, last: after.last })
}
