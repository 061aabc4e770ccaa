// How words and quoted text are spelled, for both the reader and the printer.
import scan { Scanner }
import unicode

fn starts_word(c: Char) -> Bool { c == '_' or unicode.is_letter(c) }

pub fn continues_word(c: Char) -> Bool { starts_word(c) or c.is_digit() or c == '.' }

pub fn is_word(text: Str) -> Bool {
  text.chars.first() is some(c) and starts_word(c) and text.chars.all(each => continues_word(each))
}

// Only a to z count, as in a column's label.
pub fn has_small_letter(text: Str) -> Bool { text != text.upper_ascii() }

// Returns an empty text if no word comes next.
pub fn read_word(edit input: Scanner) -> Text {
  if input.peek() is some(c) and starts_word(c) {
    input.eat_chars_while(each => continues_word(each))
  } else {
    ""
  }
}

// The quote mark is doubled, as in any spreadsheet. Backslash escapes keep the text on one line,
// and keep a workbook from sending control characters to the terminal.
pub fn quoted(text: Str, mark: Char) -> Text {
  var out = "{mark}"
  for c in text.chars {
    match c {
      '\\' => out += `\\`
      '\n' => out += `\n`
      '\t' => out += `\t`
      _ if c == mark => out += "{mark}{mark}"
      _ if c.is_unsafe_to_print() => out += "\\u\{{Int(c).hex(1)}}"
      else => out.push_char(c)
    }
  }

  out.push_char(mark)
  out
}

// Reads what `quoted` writes, or returns none if the mark doesn't come next.
pub fn read_quoted(edit input: Scanner, mark: Str) -> Text? {
  start = input.offset()
  if not input.eat(mark) { return none }

  var text = ""
  loop {
    if input.eat(mark) {
      if not input.eat(mark) { return text }
      text += mark
    } else if input.eat(`\`) {
      text.push_char(read_escape(edit input) else fail input.error(unknown_escape))
    } else {
      text.push_char(input.next() else fail input.error_at(start, "this quote isn't closed"))
    }
  }
}

const unknown_escape = `expected \\, \n, \t or \u{HEX}`

fn read_escape(edit input: Scanner) -> Char? {
  if input.eat(`\`) { return '\\' }
  if input.eat("n") { return '\n' }
  if input.eat("t") { return '\t' }
  if not input.eat(`u{`) { return none }

  code = try input.eat_until('}').parse_digits(16)
  if not input.eat("}") { return none }
  Char.of(try u32.of(code))
}

pub fn sheet_label(name: Str) -> Text {
  if is_word(name) { name } else { quoted(name, '\'') }
}

// Reads what `sheet_label` writes. Returns an empty text if that doesn't come next.
pub fn read_sheet_label(edit input: Scanner) -> Text {
  read_quoted(edit input, "'") else read_word(edit input)
}

// Names are the same if they differ only in case, or in how an accent is stored. Spaces count, even
// at the ends, where unicode.name_key would drop them.
pub fn key(name: Str) -> Text { unicode.nfc(unicode.fold_full(unicode.nfd(name))) }
