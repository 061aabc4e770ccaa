import ./helpers { printed }
import ./text_reader

// The sheet Rate shares its name with an area, a function and some text. A1 and A2 could be joined.
const namesakes = """
  name Rate = Rate!$B$1
  name Old = #REF!
  sheet Plan
  A1 =Rate!B1*Rate
  A2 =Rate!B2*Rate
  B2:B9 =RATE(Old,"Rate!B1",Rate!A:A)
  sheet Rate
  A1 "Rate"
  B1 =A1&Rate!A1&Plan!A1
  sheet Notes
  """

test "a sheet's new name shows wherever the sheet was named, and nowhere else" {
  outcome = rename_sheet(text_reader.read(namesakes), 1, "2027 plan")
  expect printed(outcome.book) == """
    name Rate = '2027 plan'!$B$1
    name Old = #REF!
    sheet Plan
    A1 ='2027 plan'!B1*Rate
    A2 ='2027 plan'!B2*Rate
    B2:B9 =RATE(Old,"Rate!B1",'2027 plan'!A:A)
    sheet '2027 plan'
    A1 "Rate"
    B1 =A1&'2027 plan'!A1&Plan!A1
    sheet Notes
    """
  expect outcome.entries.is_empty() and outcome.name_effects == [none, none]
}

test "a sheet can take its own name in any case, an area's, or one that only looks taken" {
  name = each("Rate", "RATE", "Old", "Plan ", "A1", "TRUE")
  expect rename_sheet(text_reader.read(namesakes), 1, name).book.sheets[1].name == name
}

expect rename_sheet(text_reader.read(namesakes), 1, each("PLAN", "notes")) fails :name_taken
expect rename_sheet(text_reader.read("sheet S\nsheet Größe"), 0, "GRO\u{308}SSE") fails :name_taken
expect rename_sheet(text_reader.read(namesakes), 1, "") fails :empty_name
