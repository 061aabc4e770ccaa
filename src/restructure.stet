// Structural edits of a whole workbook.
import ./following { Host, LineEdit }
import ./grid { Area, Axis }
import ./splitting
import ./workbook { Block, Content, NamedArea, Sheet, Workbook }

// An insertion was refused, since it would push some of this block off the sheet.
pub data NoRoom { block: Area }

pub fn edit_lines(book: Workbook, change: LineEdit) -> Workbook {
  require change.sheet < book.sheets.size

  shift = change.shift
  if shift.action is :insert {
    for block in book.sheets[change.sheet].blocks {
      if block.area.along(shift.axis).overlaps(shift.gone()) { fail NoRoom { block: block.area } }
    }
  }

  var edited = Workbook { strings: book.strings, names: [], sheets: [] }
  for named in book.names { edited.names.push(follow_name(change, named)) }
  for position, sheet in book.sheets {
    var blocks = List<Block>()
    for block in sheet.blocks { add_pieces(edit blocks, change, position, block) }
    blocks.sort_by_int(block => workbook.reading_order(block.area))
    edited.sheets.push(Sheet { name: sheet.name, blocks })
  }

  edited
}

// A named area is fixed and names its sheet, so any host that survives the edit gives the same
// result.
fn name_host(change: LineEdit) -> Host { Host { sheet: change.sheet + 1, line: 1 } }

fn follow_name(change: LineEdit, named: NamedArea) -> NamedArea {
  target = named.target else return named
  NamedArea { name: named.name, target: change.follow(target, name_host(change)) }
}

// Adds what becomes of a block. It's split only where its cells disagree, or new lines part them.
fn add_pieces(edit blocks: List<Block>, change: LineEdit, sheet: Size, block: Block) {
  axis = change.shift.axis
  first_piece = blocks.size
  for stretch in take splitting.stretches(
    change,
    sheet,
    block.area.along(axis),
    block.content.tokens(),
  ) {
    area = block.area.replacing(axis, stretch.now)
    piece = Block { area, content: block.content.with_tokens(stretch.tokens) }
    if edit blocks[first_piece..].last() is some(last)
        and last.content == piece.content
        and joined(last.area, area, axis) is some(both) {
      last.area = both
    } else {
      blocks.push(piece)
    }
  }
}

// Returns two pieces of one block as a single area, if the second begins where the first ends.
fn joined(first: Area, second: Area, axis: Axis) -> Area? {
  (before, after) = (first.along(axis), second.along(axis))
  if before.last + 1 != after.first { return none }
  first.replacing(axis, grid.Interval { first: before.first, last: after.last })
}
