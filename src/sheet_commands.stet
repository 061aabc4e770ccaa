// Inserts, deletes and moves a sheet by the names that were typed, and words each refusal.
import system
import ./failure { Failure }
import ./outcome { NameRefusal, Outcome }
import ./sheet_edits { BeforeItself }
import ./words
import ./workbook { Workbook }

pub fn insert_sheet(book: Workbook, name: Str, before: Text?) -> Outcome {
  position = position_before(book, before)
  exact_name = as_given(name)
  sheet_edits.insert_sheet(book, position, exact_name) catch e { fail bad_sheet_name(e, name) }
}

pub fn delete_sheet(book: Workbook, name: Str) -> Outcome {
  sheet_edits.delete_sheet(book, find_sheet(book, name))
}

pub fn move_sheet(book: Workbook, name: Str, before: Text?) -> Outcome {
  from = find_sheet(book, name)
  sheet_edits.move_sheet(book, from, position_before(book, before)) catch BeforeItself(_) {
    fail Failure { stage: :refused, message: "--before is the sheet that's being moved" }
  }
}

// With no sheet to go before, it's the end.
fn position_before(book: Workbook, next: Text?) -> Size {
  if next is some(name) { find_sheet(book, name) } else { book.sheets.size }
}

pub fn find_sheet(book: Workbook, name: Str) -> Size {
  book.find_sheet(as_given(name)) else fail Failure {
    stage: :refused,
    message: "there's no sheet named {words.sheet_label(name)}",
  }
}

// An argument arrives with private-use characters as escapes for any bytes that aren't UTF-8, and
// for those characters' own bytes. A workbook needs the name that was typed.
pub fn as_given(name: Str) -> Text {
  system.raw_name_bytes(name).into_text()
    else fail Failure { stage: :refused, message: "a sheet's name has to be UTF-8" }
}

pub fn bad_sheet_name(refusal: NameRefusal, name: Str) -> Failure {
  message: Text = match refusal {
    :bad_name => "a sheet's name can't be empty"
    :name_taken => "there's already a sheet named {words.sheet_label(name)}"
  }

  Failure { stage: :refused, message }
}
