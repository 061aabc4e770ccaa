// Inserts and deletes sheets. Tokens refer to a sheet by its position, so they're all renumbered.
import ./formula { Token }
import ./reference { Reference }
import ./restructure { Loss, Outcome }
import ./workbook { Block, NamedArea, Sheet, Workbook }

pub type Refusal = empty_name | name_taken

type SheetEdit = insert(position: Size) | delete(position: Size)

pub fn insert_sheet(book: Workbook, position: Size, name: Str) -> Outcome {
  require position <= book.sheets.size

  if name.is_empty() { fail Refusal.empty_name }
  if book.find_sheet(name) is not none { fail Refusal.name_taken }

  var outcome = renumbered(book, :insert(position))
  outcome.book.sheets.insert(position, Sheet { name, blocks: [] })
  outcome
}

pub fn delete_sheet(book: Workbook, position: Size) -> Outcome {
  require position < book.sheets.size

  renumbered(book, :delete(position))
}

// Returns a sheet's new position, or none if it's the deleted one.
fn SheetEdit.moved(self, sheet: Size) -> Size? {
  match self {
    :insert(position) => if sheet < position { sheet } else { sheet + 1 }
    :delete(position) if sheet == position => none
    :delete(position) => if sheet < position { sheet } else { sheet - 1 }
  }
}

fn SheetEdit.follow(self, target: Reference) -> Reference? {
  sheet = target.sheet else return target
  Reference { ..target, sheet: try @moved(sheet) }
}

// In any list of sheets, a renumbered reference finds the sheet that it found before. It's lost
// only if that's the deleted one, and its cells never change.
pub proof fn finds_the_same_sheet(sheets: [Int], at: Size, added: Int, target: Reference) {
  require at <= sheets.size
  require target.sheet is some(named) and named < sheets.size

  spec sheet = target.sheet else 0
  claim SheetEdit.insert(at).follow(target) is some(after)
    and after.sheet is some(now)
    and (sheets[..at] + [added] + sheets[at..])[now] == sheets[sheet]
    and after.rows == target.rows
    and after.columns == target.columns
  claim (SheetEdit.delete(at).follow(target) is none) == (sheet == at)
  claim if at < sheets.size and SheetEdit.delete(at).follow(target) is some(after) {
    after.sheet is some(now)
      and (sheets[..at] + sheets[at + 1..])[now] == sheets[sheet]
      and after.rows == target.rows
      and after.columns == target.columns
  }
}

fn SheetEdit.follow_token(self, token: Token) -> Token {
  :reference(target) = token else return token
  :reference(@follow(target) else return formula.lost_reference)
}

// Returns the sheets that survive, with their references renumbered. No cell moves within its
// sheet, so the cells of a block still agree.
fn renumbered(book: Workbook, change: SheetEdit) -> Outcome {
  var outcome = Outcome { book: Workbook { strings: book.strings, names: [], sheets: [] } }
  for named in book.names {
    target = if named.target is some(before) { change.follow(before) } else { none }
    outcome.book.names.push(NamedArea { name: named.name, target })
    outcome.names_lost.push(named.target is not none and target is none)
  }

  for old_position, sheet in book.sheets {
    position = change.moved(old_position) else continue
    blocks = sheet.blocks.map(block => renumbered_block(block, change, position, edit outcome))
    outcome.book.sheets.push(Sheet { name: sheet.name, blocks })
  }

  outcome
}

fn renumbered_block(block: Block, change: SheetEdit, sheet: Size, edit outcome: Outcome) -> Block {
  before = block.content.tokens()
  tokens = before.map(token => change.follow_token(token))
  lost = before.filter(token => token is :reference(target) and change.follow(target) is none)
    + restructure.lost_names_in(before, outcome.names_lost)
  if not lost.is_empty() {
    outcome.losses.push(Loss {
      sheet,
      area: block.area,
      tokens,
      old_host: block.area.top_left(),
      lost,
    })
  }

  Block { area: block.area, content: block.content.with_tokens(tokens) }
}
