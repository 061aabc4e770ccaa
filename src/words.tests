test "any text reads back, and is safe to print" (text: Text) {
  label = sheet_label(text)
  var input = scan.new(label)
  expect read_sheet_label(edit input) == text and input.is_at_end()
  expect not label.chars.any(c => c.is_unsafe_to_print())
}

test "a bad escape or an open quote is refused" {
  var input = scan.new(each(`'a`, `'a''`, `'\x'`, `'\u{d800}'`, `'\u{}'`, `'\u{41'`))
  expect read_sheet_label(edit input) fails scan.ParseError { .. }
}

expect quoted("say \"hi\"\n\\\u{1b}", '"') == `"say ""hi""\n\\\u{1b}"`
expect sheet_label("Übersicht_2.0") == "Übersicht_2.0"
expect sheet_label("Ann's Q1") == "'Ann''s Q1'"
expect sheet_label("2027") == "'2027'"
