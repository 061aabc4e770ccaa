// Renames sheets and named areas. Tokens refer to both by position, so no formula is rewritten.
import ./outcome { NameRefusal, Outcome }
import ./words
import ./workbook { NamedArea, Sheet, Workbook }

pub fn rename_sheet(book: Workbook, position: Size, name: Str) -> Outcome {
  require position < book.sheets.size

  // It's refused just when the name is empty or another sheet has it, so no two come to share one.
  claim if sheets_differ(book.sheets) {
    fails
      == (name.is_empty() or any at, sheet in book.sheets {
        at != position and words.key(sheet.name) == words.key(name)
      })
  }

  claim if succeeds and sheets_differ(book.sheets) { sheets_differ(result.book.sheets) }

  // Only that name changes, and nothing is listed.
  claim if succeeds {
    identical(result.book, Workbook { ..book, sheets: result.book.sheets })
      and result.book.sheets.size == book.sheets.size
      and every at, sheet in book.sheets {
        identical(
          result.book.sheets[at],
          if at == position { Sheet { ..sheet, name } } else { sheet },
        )
      }
  }

  claim if succeeds { lists_nothing(result) }

  if name.is_empty() { fail NameRefusal.bad_name }
  if book.find_sheet(name) is some(holder) and holder != position { fail NameRefusal.name_taken }

  var renamed = book
  renamed.sheets[position].name = name
  with_nothing_listed(renamed)
}

// A word such as Q1 or TRUE is a bad name, since a formula that showed it would mean something
// else.
pub fn rename_area(book: Workbook, position: Size, name: Str) -> Outcome {
  require position < book.names.size

  // It's refused just when the name is bad or another area has it, so no two come to share one.
  claim if areas_differ(book.names) {
    fails
      == (not workbook.is_area_name(name) or any at, named in book.names {
        at != position and words.key(named.name) == words.key(name)
      })
  }

  claim if succeeds and areas_differ(book.names) { areas_differ(result.book.names) }

  // Only that name changes, and nothing is listed.
  claim if succeeds {
    identical(result.book, Workbook { ..book, names: result.book.names })
      and result.book.names.size == book.names.size
      and every at, named in book.names {
        result.book.names[at] == if at == position { NamedArea { ..named, name } } else { named }
      }
  }

  claim if succeeds { lists_nothing(result) }

  if not workbook.is_area_name(name) { fail NameRefusal.bad_name }
  if book.find_area(name) is some(holder) and holder != position { fail NameRefusal.name_taken }

  var renamed = book
  renamed.names[position].name = name
  with_nothing_listed(renamed)
}

fn with_nothing_listed(take book: Workbook) -> Outcome {
  Outcome { name_effects: List.filled(book.names.size, none), book }
}

// After any rename, the new name finds the sheet, and renaming that back restores the workbook.
pub fn renaming_a_sheet_back_restores(
  book: Workbook,
  position: Size,
  name: Str,
) -> ProofOnly<Bool> {
  require position < book.sheets.size, not book.sheets[position].name.is_empty()
  proved require sheets_differ(book.sheets)

  claim succeeds and result

  there = rename_sheet(book, position, name) catch _ { return proof_only(true) }
  found = there.book.find_sheet(name) else return proof_only(false)
  back = rename_sheet(there.book, found, book.sheets[position].name)
  proof_only(identical(back.book, book))
}

pub fn renaming_an_area_back_restores(
  book: Workbook,
  position: Size,
  name: Str,
) -> ProofOnly<Bool> {
  require position < book.names.size, workbook.is_area_name(book.names[position].name)
  proved require areas_differ(book.names)

  claim succeeds and result

  there = rename_area(book, position, name) catch _ { return proof_only(true) }
  found = there.book.find_area(name) else return proof_only(false)
  back = rename_area(there.book, found, book.names[position].name)
  proof_only(identical(back.book, book))
}

spec fn lists_nothing(outcome: Outcome) -> Bool {
  outcome.entries.is_empty()
    and outcome.name_effects.size == outcome.book.names.size
    and every effect in outcome.name_effects { effect is none }
}

// No two have the same name, in any case. That's checked when a workbook is read.
spec fn sheets_differ(sheets: [Sheet]) -> Bool {
  every later in 0..sheets.size {
    every earlier in 0..later {
      words.key(sheets[earlier].name) != words.key(sheets[later].name)
    }
  }
}

spec fn areas_differ(names: [NamedArea]) -> Bool {
  every later in 0..names.size {
    every earlier in 0..later {
      words.key(names[earlier].name) != words.key(names[later].name)
    }
  }
}
