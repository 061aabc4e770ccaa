// Renames a sheet or a named area by the names that were typed, and words each refusal.
import ./failure { Failure }
import ./outcome { Outcome }
import ./renames
import ./sheet_commands { as_given, bad_sheet_name, find_sheet }
import ./words
import ./workbook { Workbook }

pub fn rename_sheet(book: Workbook, sheet: Str, name: Str) -> Outcome {
  position = find_sheet(book, sheet)
  exact_name = as_given(name)
  renames.rename_sheet(book, position, exact_name) catch e { fail bad_sheet_name(e, name) }
}

// These names needn't go through as_given, since no word has a private-use character.
pub fn rename_area(book: Workbook, area: Str, name: Str) -> Outcome {
  position = book.find_area(area) else fail Failure {
    stage: :refused,
    message: "there's no area named {words.sheet_label(area)}",
  }

  renames.rename_area(book, position, name) catch e {
    message: Text = match e {
      :bad_name => "an area's name has to be one word that isn't a cell, TRUE or FALSE"
      :name_taken => "there's already an area named {name}"
    }

    fail Failure { stage: :refused, message }
  }
}
