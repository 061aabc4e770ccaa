// Inserts, deletes and moves rows and columns, and keeps track of what each formula lost or gained.
part line_edit_lemmas

import ./effects { Effect }
import ./following { Host, LineEdit }
import ./grid { Area, Axis, Interval }
import ./line_rules {
  across, along, are_its_effects, destination, is_kept, is_listed, is_piece, is_true_of,
  lists_exactly, names_follow, sheet_follows,
}
import ./outcome { Entry, Outcome }
import ./splitting { Stretch }
import ./workbook { Block, NamedArea, Sheet, Workbook, are_apart, have_no_overlap }

// An insertion was refused, since it would push some of this block off the sheet.
pub data NoRoom { block: Area }

pub fn edit_lines(book: Workbook, change: LineEdit) -> Outcome {
  require change.sheet < book.sheets.size

  // It's refused just when an insertion would push a stored cell off the sheet.
  spec size = change.shift.axis.size
  claim fails
    == (change.shift.action is :insert and any block in book.sheets[change.sheet].blocks {
      along(block.area, change.shift.axis).first <= size
        and along(block.area, change.shift.axis).last + change.shift.lines.size() > size
    })

  claim if succeeds {
    result.book.strings == book.strings
      and result.book.sheets.size == book.sheets.size
      and every at, sheet in result.book.sheets {
        sheet.name == book.sheets[at].name
          and sheet_follows(change, at, book.sheets[at].blocks, sheet.blocks)
      }
  }

  claim if succeeds {
    names_follow(change, book.names, result.book.names, result.name_effects)
  }

  // Every formula that lost or gained something is listed, and no other is.
  claim if succeeds {
    lists_exactly(change, book.sheets, result.name_effects, result.entries)
  }

  shift = change.shift
  if shift.action is :insert {
    for block in book.sheets[change.sheet].blocks {
      if block.area.along(shift.axis).overlaps(shift.taken()) { fail NoRoom { block: block.area } }
    }
  }

  names = book.names.map(named => edited_name(change, named))
  name_effects = book.names.map(named => effect_on_name(change, named))
  var sheets = List<Sheet>(), entries = List<Entry>()
  for position, sheet in book.sheets {
    // The sheets so far are edited, and listed, as the claims say.
    invariant sheets.size == position
    invariant every at, done in sheets {
      done.name == book.sheets[at].name
        and sheet_follows(change, at, book.sheets[at].blocks, done.blocks)
    }

    invariant lists_exactly(change, book.sheets[..position], name_effects, entries)

    blocks = edited_blocks(change, position, sheet.blocks, name_effects, edit entries)
    sheets.push(Sheet { name: sheet.name, blocks })
  }

  Outcome { book: Workbook { strings: book.strings, names, sheets }, name_effects, entries }
}

fn edited_blocks(
  change: LineEdit,
  sheet: Size,
  before: [Block],
  name_effects: [Effect?],
  edit entries: List<Entry>,
) -> List<Block> {
  claim sheet_follows(change, sheet, before, result)
  claim (old entries).is_prefix_of(entries)
  claim every block in before { is_listed(change, sheet, name_effects, block, entries) }
  claim every at in (old entries).size..entries.size {
    entries[at].sheet == sheet
      and any block in before { is_true_of(change, name_effects, block, entries[at]) }
  }

  axis = change.shift.axis
  var blocks = List<Block>()
  for done, block in before {
    invariant every at in 0..done { is_kept(change, sheet, before[at], blocks) }
    invariant every piece in blocks {
      any at in 0..done { is_piece(change, sheet, before[at], piece) }
    }

    invariant if have_no_overlap(before) { have_no_overlap(blocks) }

    stretches = splitting.stretches(change, sheet, block.area.along(axis), block.content.tokens())
    add_entries(edit entries, change, sheet, block, stretches, name_effects)
    spec earlier = blocks
    add_pieces(edit blocks, change, sheet, block, stretches)
    proof pieces_stay_apart(change, sheet, before, done, earlier, blocks)
  }

  spec unsorted = blocks
  blocks.sort_by_int(block => workbook.reading_order(block.area))
  proof permutation_all_pairs(blocks, unsorted, (one, other) => are_apart(one.area, other.area))
  blocks
}

// A named area's target is fixed and names its sheet, so any host will do that's not on the edited
// sheet.
fn name_host(change: LineEdit) -> Host { Host { sheet: change.sheet + 1, line: 1 } }

fn edited_name(change: LineEdit, named: NamedArea) -> NamedArea {
  target = named.target else return named
  NamedArea { name: named.name, target: change.follow(target, name_host(change)) }
}

fn effect_on_name(change: LineEdit, named: NamedArea) -> Effect? {
  change.effect_on(try named.target, name_host(change))
}

// Adds what becomes of a block. It's split only where its cells disagree, or the edit parts them.
fn add_pieces(
  edit blocks: List<Block>,
  change: LineEdit,
  sheet: Size,
  block: Block,
  take stretches: List<Stretch>,
) {
  spec lines = along(block.area, change.shift.axis)
  proved require splitting.cover(change, sheet, lines, stretches), splitting.are_in_order(stretches)
  proved require every stretch in stretches {
    splitting.is_right(change, sheet, lines, block.content.tokens(), stretch)
  }

  claim (old blocks).is_prefix_of(blocks)
  claim every at in (old blocks).size..blocks.size { is_piece(change, sheet, block, blocks[at]) }
  claim is_kept(change, sheet, block, blocks)
  claim ascend(blocks, (old blocks).size, change.shift.axis)

  axis = change.shift.axis
  first_piece = blocks.size
  for done, stretch in take stretches {
    // What's been added is pieces of the block, which take in every stretch so far.
    invariant every at in first_piece..blocks.size { is_piece(change, sheet, block, blocks[at]) }
    invariant if done < (old stretches).size {
      every at in first_piece..blocks.size {
        along(blocks[at].area, axis).last < (old stretches)[done].now.first
      }
    }

    invariant every earlier in (old stretches)[..done] {
      any at in first_piece..blocks.size { includes(along(blocks[at].area, axis), earlier.now) }
    }

    area = block.area.replacing(axis, stretch.now)
    piece = Block { area, content: block.content.with_tokens(stretch.tokens) }
    proof a_stretch_is_a_piece(change, sheet, block, (old stretches)[done], piece)
    if edit blocks[first_piece..].last() is some(last)
        and last.content == piece.content
        and joined(last.area, area, axis) is some(both) {
      proof joining_makes_a_piece(change, sheet, block, last, piece, Block { ..last, area: both })
      last.area = both
    } else {
      blocks.push(piece)
    }
  }
}

fn add_entries(
  edit entries: List<Entry>,
  change: LineEdit,
  sheet: Size,
  block: Block,
  stretches: [Stretch],
  name_effects: [Effect?],
) {
  spec lines = along(block.area, change.shift.axis)
  proved require splitting.cover(change, sheet, lines, stretches)
  proved require every stretch in stretches {
    splitting.is_right(change, sheet, lines, block.content.tokens(), stretch)
  }

  claim (old entries).is_prefix_of(entries)
  claim every at in (old entries).size..entries.size {
    entries[at].sheet == sheet and is_true_of(change, name_effects, block, entries[at])
  }

  claim is_listed(change, sheet, name_effects, block, entries)

  axis = change.shift.axis
  first_entry = entries.size
  names = effects.affected_names(block.content.tokens(), name_effects)
  for done, stretch in stretches {
    invariant (old entries).is_prefix_of(entries)
    invariant every at in first_entry..entries.size {
      entries[at].sheet == sheet and is_true_of(change, name_effects, block, entries[at])
    }

    invariant every earlier in stretches[..done] {
      (earlier.affected.is_empty() and names.is_empty()) or any at in first_entry..entries.size {
        includes(along(entries[at].area, axis), earlier.now)
      }
    }

    if stretch.affected.is_empty() and names.is_empty() { continue }
    entry = Entry {
      sheet,
      area: block.area.replacing(axis, stretch.now),
      tokens: stretch.tokens,
      old_host: block.area.replacing(axis, stretch.was).top_left(),
      affected: stretch.affected + names,
    }

    proof a_stretch_is_an_entry(change, name_effects, block, stretch, entry)
    if edit entries[first_entry..].last() is some(last)
        and last.tokens == entry.tokens
        and last.affected == entry.affected
        and joined(last.area, entry.area, axis) is some(both) {
      proof joining_makes_an_entry(change, name_effects, block, last, entry, both)
      last.area = both
    } else {
      entries.push(entry)
    }
  }
}

// Returns two pieces of one block as a single area, if the second begins where the first ends.
fn joined(first: Area, second: Area, axis: Axis) -> Area? {
  (before, after) = (first.along(axis), second.along(axis))
  if before.last + 1 != after.first { return none }
  first.replacing(axis, Interval { first: before.first, last: after.last })
}
