// Renames sheets and named areas. Tokens refer to both by position, so no formula is rewritten.
import ./restructure { Outcome }
import ./sheet_edits { Refusal }
import ./workbook { Workbook }

pub type AreaRefusal = bad_name | name_taken

pub fn rename_sheet(book: Workbook, position: Size, name: Str) -> Outcome {
  require position < book.sheets.size

  if name.is_empty() { fail Refusal.empty_name }
  if book.find_sheet(name) is some(holder) and holder != position { fail Refusal.name_taken }

  var renamed = book
  renamed.sheets[position].name = name
  with_nothing_listed(renamed)
}

// A word such as Q1 or TRUE is a bad name, since a formula that showed it would mean something
// else.
pub fn rename_area(book: Workbook, position: Size, name: Str) -> Outcome {
  require position < book.names.size

  if not workbook.is_area_name(name) { fail AreaRefusal.bad_name }
  if book.find_area(name) is some(holder) and holder != position { fail AreaRefusal.name_taken }

  var renamed = book
  renamed.names[position].name = name
  with_nothing_listed(renamed)
}

fn with_nothing_listed(take book: Workbook) -> Outcome {
  Outcome { name_effects: List.filled(book.names.size, none), book }
}
