test "any text reads back, and is safe to print" (text: Text) {
  label = sheet_label(text)
  var input = scan.new(label)
  expect read_sheet_label(edit input) == text and input.is_at_end()
  expect not label.chars.any(c => c.is_unsafe_to_print())
}

test "a bad escape or an open quote is refused" {
  var input = scan.new(each(`'a`, `'a''`, `'\x'`, `'\u{d800}'`, `'\u{}'`, `'\u{41'`))
  expect read_sheet_label(edit input) fails scan.ParseError { .. }
}

expect quoted("say \"hi\"\n\\\u{1b}", '"') == `"say ""hi""\n\\\u{1b}"`
expect sheet_label("Übersicht_2.0") == "Übersicht_2.0"
expect sheet_label("Ann's Q1") == "'Ann''s Q1'"
expect sheet_label("2027") == "'2027'"

test "a name with any one character more is another name" {
  plane = each(0..17)
  for code in plane * 0x10000..(plane + 1) * 0x10000 {
    c = Char.of(u32(code)) else continue
    for name in ["{c}Q1", "Q{c}1", "Q1{c}"] { expect key(name) != key("Q1") }
  }
}

test "case doesn't matter in a name, and nor does how an accent is stored" (name: Text) {
  expect key(unicode.lower(name)) == key(name)
  expect key(unicode.nfd(name)) == key(name) and key(unicode.nfc(name)) == key(name)
}

expect key("Größe") == key(each("GRÖSSE", "gro\u{308}ße"))
expect key("resume") != key("résumé")
