import ./helpers { PrintedSheet, printed, printed_sections, report_lines }
import ./text_reader

const linked = """
  name First = A!$A$1
  name Second = B!$A:$B
  sheet A
  A1 =B!A1+C!A1+A2
  sheet B
  A1 =A!A1+B!A2
  sheet C
  A1:B9 =SUM(B!B2:C3,Second,First,C!$D$1)
  """

test "a sheet can be inserted anywhere, and no formula changes" {
  position = each(0..=3)
  outcome = insert_sheet(text_reader.read(linked), position, "New")
  expect outcome.book.sheets[position].name == "New"
  expect printed(outcome.book).replace("\nsheet New", "") == linked
  expect outcome.entries.is_empty() and outcome.name_effects == [none, none]
}

test "a sheet can be moved anywhere but before itself, and everything prints as it did" {
  (from, before) = (each(0..3), each(0..=3))
  book = text_reader.read(linked)
  if before == from {
    expect move_sheet(book, from, before) fails BeforeItself {}
    return
  }

  var expected = printed_sections(book)
  moved = replace(edit expected.sheets[from], PrintedSheet { label: "" })
  expected.sheets.insert(before, moved)
  expected.sheets.retain(sheet => not sheet.label.is_empty())

  outcome = move_sheet(book, from, before)
  expect printed_sections(outcome.book) == expected
  expect outcome.entries.is_empty() and outcome.name_effects == [none, none]
}

test "references to a deleted sheet become errors, and the rest keep their sheets" {
  book = text_reader.read(linked)
  outcome = delete_sheet(book, 1)
  expect printed(outcome.book) == """
    name First = A!$A$1
    name Second = #REF!
    sheet A
    A1 =#REF!+C!A1+A2
    sheet C
    A1:B9 =SUM(#REF!,Second,First,C!$D$1)
    """

  expect report_lines(book, outcome) == [
    "name Second lost cells of B!$A:$B, now #REF!",
    "A!A1 lost cells of B!A1, now =#REF!+C!A1+A2",
    "C!A1:B9 lost cells of B!B2:C3 and Second, now =SUM(#REF!,Second,First,C!$D$1)",
  ]
}

test "a named area that was already lost isn't listed again, and nor is a formula that uses it" {
  book = text_reader.read("name Old = #REF!\nsheet S\nA1 =Old+#REF!\nsheet T")
  outcome = if each(true, false) { delete_sheet(book, 1) } else { insert_sheet(book, 0, "New") }
  expect outcome.name_effects == [none] and outcome.entries.is_empty()
}

expect printed(delete_sheet(text_reader.read("name N = S!A1\nsheet S"), 0).book) == "name N = #REF!"
expect insert_sheet(text_reader.read(linked), 0, "b") fails :name_taken
expect insert_sheet(text_reader.read(linked), 0, "") fails :bad_name
