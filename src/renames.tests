import ./file_reader
import ./file_writer
import ./helpers { printed }
import ./text_reader

// The sheet Rate shares its name with an area, a function and some text. A1 and A2 could be joined.
const namesakes = """
  name Rate = Rate!$B$1
  name Old = #REF!
  sheet Plan
  A1 =Rate!B1*Rate
  A2 =Rate!B2*Rate
  B2:B9 =RATE(Old,"Rate!B1",Rate!A:A)
  sheet Rate
  A1 "Rate"
  B1 =A1&Rate!A1&Plan!A1
  sheet Notes
  """

test "a sheet's new name shows wherever the sheet was named, and nowhere else" {
  outcome = rename_sheet(text_reader.read(namesakes), 1, "2027 plan")
  expect printed(outcome.book) == """
    name Rate = '2027 plan'!$B$1
    name Old = #REF!
    sheet Plan
    A1 ='2027 plan'!B1*Rate
    A2 ='2027 plan'!B2*Rate
    B2:B9 =RATE(Old,"Rate!B1",'2027 plan'!A:A)
    sheet '2027 plan'
    A1 "Rate"
    B1 =A1&'2027 plan'!A1&Plan!A1
    sheet Notes
    """
  expect outcome.entries.is_empty() and outcome.name_effects == [none, none]
}

test "a sheet can take its own name in any case, an area's, or one that only looks taken" {
  name = each("Rate", "RATE", "Old", "Plan ", "A1", "TRUE")
  expect rename_sheet(text_reader.read(namesakes), 1, name).book.sheets[1].name == name
}

expect rename_sheet(text_reader.read(namesakes), 1, each("PLAN", "notes")) fails :name_taken
expect rename_sheet(text_reader.read("sheet S\nsheet Größe"), 0, "GRO\u{308}SSE") fails :name_taken
expect rename_sheet(text_reader.read(namesakes), 1, "") fails :bad_name

test "an area's new name shows wherever the area was used, and nowhere else" {
  outcome = rename_area(text_reader.read(namesakes), 0, "Plan")
  expect printed(outcome.book)
    == namesakes.replace("name Rate", "name Plan").replace("*Rate", "*Plan")
  expect outcome.entries.is_empty() and outcome.name_effects == [none, none]
}

test "an area that's #REF! can take any word that reads back as a name" {
  name =
    each("OLD", "_", "x.1", "Größe", "Sales2027", "A", "XFE1", "A0", "A1048577", "TRUE_", "name")
  file = file_writer.encode(rename_area(text_reader.read(namesakes), 1, name).book)
  text = printed(file_reader.decode(file))
  expect text == namesakes.replace("Old", name)
  expect file_writer.encode(text_reader.read(text)) == file
}

test "an area can't take a name that isn't a word, or that a formula would misread" {
  name = each(
    "",
    " x",
    "x ",
    "a-b",
    "2x",
    ".x",
    "A:A",
    "S!x",
    "o\u{308}",
    "#REF!",
    "Q1",
    "fy2027",
    "A01",
    "XFD1048576",
    "TRUE",
    "false",
  )
  expect rename_area(text_reader.read(namesakes), 0, name) fails :bad_name
}

test "an area can't take the name of an earlier or a later one, in any case" {
  (position, name) = each((0, "GRÖSSE"), (1, "a"))
  book = text_reader.read("name A = #REF!\nname Größe = #REF!")
  expect rename_area(book, position, name) fails :name_taken
}
