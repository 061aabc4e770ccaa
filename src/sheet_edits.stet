// Inserts, deletes and moves sheets. Tokens refer to a sheet by its position, so they're all
// renumbered.
part sheet_rules

import ./effects { Affected, Effect }
import ./formula { Token }
import ./outcome { Entry, NameRefusal, Outcome }
import ./reference { Reference }
import ./workbook { Block, NamedArea, Sheet, Workbook }

// A move was refused, since it would put a sheet before itself.
pub data BeforeItself {}

type SheetEdit = insert(position: Size) | delete(position: Size) | move(from: Size, to: Size)

pub fn insert_sheet(book: Workbook, position: Size, name: Str) -> Outcome {
  require position <= book.sheets.size

  claim fails == (name.is_empty() or book.find_sheet(name) is not none)

  // There's one new sheet, which is empty. The rest keep their cells, and nothing is lost.
  claim if succeeds {
    result.book.sheets.size == book.sheets.size + 1
      and result.book.sheets[position].name == name
      and result.book.sheets[position].blocks.is_empty()
      and sheets_follow(:insert(position), book.sheets, result.book.sheets)
      and names_follow(:insert(position), book.names, result.book.names, result.name_effects)
      and result.book.strings == book.strings
      and result.entries.is_empty()
  }

  if name.is_empty() { fail NameRefusal.bad_name }
  if book.find_sheet(name) is not none { fail NameRefusal.name_taken }

  var outcome = renumbered(book, :insert(position))
  outcome.book.sheets.insert(position, Sheet { name, blocks: [] })
  outcome
}

pub fn delete_sheet(book: Workbook, position: Size) -> Outcome {
  require position < book.sheets.size

  claim result.book.sheets.size == book.sheets.size - 1 and result.book.strings == book.strings
  claim sheets_follow(:delete(position), book.sheets, result.book.sheets)
  claim names_follow(:delete(position), book.names, result.book.names, result.name_effects)

  // Every formula that lost something is listed, and no other is.
  claim lists_exactly(:delete(position), book.sheets, result.name_effects, result.entries)

  renumbered(book, :delete(position))
}

// Puts a sheet just before the one that's now at `before`, or last if that's the number of sheets.
pub fn move_sheet(book: Workbook, from: Size, before: Size) -> Outcome {
  require from < book.sheets.size, before <= book.sheets.size

  claim fails == (before == from)

  // Every sheet keeps its cells, and nothing is listed.
  spec change = SheetEdit.move(from, if before > from { before - 1 } else { before })
  claim if succeeds {
    result.book.sheets.size == book.sheets.size
      and sheets_follow(change, book.sheets, result.book.sheets)
      and names_follow(change, book.names, result.book.names, result.name_effects)
      and result.book.strings == book.strings
      and result.entries.is_empty()
  }

  if before == from { fail BeforeItself {} }

  to = if before > from { before - 1 } else { before }
  var outcome = renumbered(book, :move(from, to))
  sheet = outcome.book.sheets.remove(from)
  outcome.book.sheets.insert(to, sheet)
  outcome
}

// Returns a sheet's new position, or none if it's the deleted one.
fn SheetEdit.moved(self, sheet: Size) -> Size? {
  match self {
    :insert(position) => if sheet < position { sheet } else { sheet + 1 }
    :delete(position) if sheet == position => none
    :delete(position) => if sheet < position { sheet } else { sheet - 1 }
    :move(from, to) if sheet == from => to
    :move(from, to) if from < sheet <= to => sheet - 1
    :move(from, to) => if to <= sheet < from { sheet + 1 } else { sheet }
  }
}

fn SheetEdit.follow(self, target: Reference) -> Reference? {
  sheet = target.sheet else return target
  Reference { ..target, sheet: try @moved(sheet) }
}

fn SheetEdit.effect_on(self, target: Reference) -> Effect? {
  if @follow(target) is none { :lost } else { none }
}

// In any list of sheets, a renumbered reference finds the sheet that it found before. It's lost
// only if that's the deleted one, and its cells never change.
pub proof fn finds_the_same_sheet(sheets: [Int], at: Size, added: Int, target: Reference) {
  require at <= sheets.size
  require target.sheet is some(named) and named < sheets.size

  spec sheet = target.sheet else 0
  claim SheetEdit.insert(at).follow(target) is some(after)
    and after.sheet is some(now)
    and (sheets[..at] + [added] + sheets[at..])[now] == sheets[sheet]
    and after.rows == target.rows
    and after.columns == target.columns
  claim (SheetEdit.delete(at).follow(target) is none) == (sheet == at)
  claim if at < sheets.size and SheetEdit.delete(at).follow(target) is some(after) {
    after.sheet is some(now)
      and (sheets[..at] + sheets[at + 1..])[now] == sheets[sheet]
      and after.rows == target.rows
      and after.columns == target.columns
  }
}

fn SheetEdit.follow_token(self, token: Token) -> Token {
  claim token_follows(self, token, result)

  :reference(target) = token else return token
  :reference(@follow(target) else return formula.lost_reference)
}

// Returns the sheets that survive, in their old order, with their references renumbered. No cell
// moves within its sheet, so the cells of a block still agree.
fn renumbered(book: Workbook, change: SheetEdit) -> Outcome {
  claim result.book.strings == book.strings
  claim names_follow(change, book.names, result.book.names, result.name_effects)
  claim has_the_survivors(change, book.sheets, result.book.sheets)
  claim lists_exactly(change, book.sheets, result.name_effects, result.entries)

  names = book.names.map(named => renumbered_name(named, change))
  name_effects = book.names.map(named => change.effect_on(try named.target))
  var sheets = List<Sheet>(), entries = List<Entry>()
  for old_position, sheet in book.sheets {
    // Each sheet so far has been added, unless it's the deleted one.
    invariant has_the_survivors(change, book.sheets[..old_position], sheets)

    position = change.moved(old_position) else continue
    sheets.push(renumbered_sheet(sheet, change, position, name_effects, edit entries))
  }

  Outcome { book: Workbook { strings: book.strings, names, sheets }, name_effects, entries }
}

// `now` has the sheets that survive, in order, and doesn't yet have any new one.
spec fn has_the_survivors(change: SheetEdit, was: [Sheet], now: [Sheet]) -> Bool {
  deleted = if change is :delete(position) { min(position, was.size) } else { was.size }
  now.size == (if deleted < was.size { was.size - 1 } else { was.size })
    and every at, sheet in was {
      at == deleted or sheet_follows(change, sheet, now[if at < deleted { at } else { at - 1 }])
    }
}

fn renumbered_name(named: NamedArea, change: SheetEdit) -> NamedArea {
  target = named.target else return named
  NamedArea { name: named.name, target: change.follow(target) }
}

// `position` is the sheet's new one.
fn renumbered_sheet(
  sheet: Sheet,
  change: SheetEdit,
  position: Size,
  name_effects: [Effect?],
  edit entries: List<Entry>,
) -> Sheet {
  claim sheet_follows(change, sheet, result)
  claim (old entries).is_prefix_of(entries)
  claim every block in sheet.blocks { is_listed(change, position, name_effects, block, entries) }
  claim every at in (old entries).size..entries.size {
    entries[at].sheet == position
      and any block in sheet.blocks { is_true_of(change, name_effects, block, entries[at]) }
  }

  blocks =
    sheet.blocks.map(block => renumbered_block(block, change, position, name_effects, edit entries))
  Sheet { name: sheet.name, blocks }
}

fn renumbered_block(
  block: Block,
  change: SheetEdit,
  sheet: Size,
  name_effects: [Effect?],
  edit entries: List<Entry>,
) -> Block {
  claim block_follows(change, block, result)
  claim (old entries).is_prefix_of(entries)
  claim is_listed(change, sheet, name_effects, block, entries)
  claim every at in (old entries).size..entries.size {
    entries[at].sheet == sheet and is_true_of(change, name_effects, block, entries[at])
  }

  before = block.content.tokens()
  tokens = before.map(token => change.follow_token(token))
  affected = effects.affected_in(before, token => {
    :reference(target) = token else return none
    change.effect_on(target)
  }) + effects.affected_names(before, name_effects)

  if not affected.is_empty() {
    entries.push(Entry {
      sheet,
      area: block.area,
      tokens,
      old_host: block.area.top_left(),
      affected,
    })
  }

  Block { area: block.area, content: block.content.with_tokens(tokens) }
}
