// Inserts and deletes rows and columns, and keeps track of what each formula lost.
import ./following { Host, LineEdit }
import ./formula { Token }
import ./grid { Area, Axis, Interval }
import ./splitting { Stretch }
import ./workbook { Block, NamedArea, Sheet, Workbook }

// Cells that share a formula and lost the same things. The `lost` tokens are from the workbook
// before the edit, where the first of these cells was `old_host`. The rest is from after it.
pub data Loss { sheet: Size, area: Area, tokens: List<Token>, old_host: Area, lost: List<Token> }

// `names_lost` says of each named area whether it lost any cells.
pub data Outcome { book: Workbook, names_lost: List<Bool> = [], losses: List<Loss> = [] }

// An insertion was refused, since it would push some of this block off the sheet.
pub data NoRoom { block: Area }

pub fn edit_lines(book: Workbook, change: LineEdit) -> Outcome {
  require change.sheet < book.sheets.size

  shift = change.shift
  if shift.action is :insert {
    for block in book.sheets[change.sheet].blocks {
      if block.area.along(shift.axis).overlaps(shift.gone()) { fail NoRoom { block: block.area } }
    }
  }

  var outcome = Outcome { book: Workbook { strings: book.strings, names: [], sheets: [] } }
  for named in book.names { outcome.add_name(change, named) }
  for position, sheet in book.sheets {
    var blocks = List<Block>()
    for block in sheet.blocks {
      lines = block.area.along(shift.axis)
      stretches = splitting.stretches(change, position, lines, block.content.tokens())
      outcome.add_losses(position, block, stretches, shift.axis)
      add_pieces(edit blocks, block, stretches, shift.axis)
    }

    blocks.sort_by_int(block => workbook.reading_order(block.area))
    outcome.book.sheets.push(Sheet { name: sheet.name, blocks })
  }

  outcome
}

fn Outcome.add_name(edit self, change: LineEdit, named: NamedArea) {
  // The target is fixed and names its sheet, so any host will do that's not on the edited sheet.
  host = Host { sheet: change.sheet + 1, line: 1 }
  target = if named.target is some(before) { change.follow(before, host) } else { none }
  @book.names.push(NamedArea { name: named.name, target })
  @names_lost.push(named.target is some(was) and change.takes_from(was, host))
}

// Adds what becomes of a block. It's split only where its cells disagree, or new lines part them.
fn add_pieces(edit blocks: List<Block>, block: Block, take stretches: List<Stretch>, axis: Axis) {
  first_piece = blocks.size
  for stretch in take stretches {
    area = block.area.replacing(axis, stretch.now)
    piece = Block { area, content: block.content.with_tokens(stretch.tokens) }
    if edit blocks[first_piece..].last() is some(last)
        and last.content == piece.content
        and joined(last.area, area, axis) is some(both) {
      last.area = both
    } else {
      blocks.push(piece)
    }
  }
}

fn Outcome.add_losses(edit self, sheet: Size, block: Block, stretches: [Stretch], axis: Axis) {
  first_loss = @losses.size
  before = block.content.tokens()
  for stretch in stretches {
    lost = stretch.lost.map(at => before[at]) + @lost_names_in(before)
    if lost.is_empty() { continue }

    area = block.area.replacing(axis, stretch.now)
    if edit @losses[first_loss..].last() is some(last)
        and last.tokens == stretch.tokens
        and last.lost == lost
        and joined(last.area, area, axis) is some(both) {
      last.area = both
    } else {
      old_host = block.area.replacing(axis, stretch.was).top_left()
      @losses.push(Loss { sheet, area, tokens: stretch.tokens, old_host, lost })
    }
  }
}

// Returns the tokens that use a named area which lost cells.
pub fn Outcome.lost_names_in(self, tokens: [Token]) -> List<Token> {
  tokens.filter(token => token is :name(name) and @names_lost[name])
}

// Returns two pieces of one block as a single area, if the second begins where the first ends.
fn joined(first: Area, second: Area, axis: Axis) -> Area? {
  (before, after) = (first.along(axis), second.along(axis))
  if before.last + 1 != after.first { return none }
  first.replacing(axis, Interval { first: before.first, last: after.last })
}
