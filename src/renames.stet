// Renames sheets. Tokens refer to a sheet by its position, so no formula is rewritten.
import ./restructure { Outcome }
import ./sheet_edits { Refusal }
import ./workbook { Workbook }

pub fn rename_sheet(book: Workbook, position: Size, name: Str) -> Outcome {
  require position < book.sheets.size

  if name.is_empty() { fail Refusal.empty_name }
  if book.find_sheet(name) is some(holder) and holder != position { fail Refusal.name_taken }

  var renamed = book
  renamed.sheets[position].name = name
  with_nothing_listed(renamed)
}

fn with_nothing_listed(take book: Workbook) -> Outcome {
  Outcome { name_effects: List.filled(book.names.size, none), book }
}
