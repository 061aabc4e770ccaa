// The parentheses are proved, but the spelling of each symbol isn't. These tests make workbooks
// without the text reader, and check that building what's printed gives the very same file.
import ./file_reader
import ./file_writer
import ./formula { Binary, Prefix, Token }
import ./helpers { printed }
import ./reference { Reference, Span }
import ./text_reader
import ./value { ErrorValue }
import ./workbook { NamedArea, Sheet }

const second = Span { first: :relative(1), last: :relative(1) }
const first_two = Span { first: :fixed(1), last: :relative(1) }
const pinned = Span { first: :fixed(5), last: :fixed(1) }

// Every kind of operand. They use the first sheet and named area, and the first two strings.
fn operands() -> List<Token> {
  var tokens: List<Token> = [:name(0), :call(0, 0), :constant(:text(1))]
  for number in [0.0, 0.1, 1e5, 1e21, 5e-324] { tokens.push(:constant(:number(number))) }
  for is_true in [false, true] { tokens.push(:constant(:boolean(is_true))) }
  for error in ErrorValue.all { tokens.push(:constant(:error(error))) }

  sheets: List<Size?> = [none, 0]
  for sheet in sheets {
    tokens.push(:reference(Reference { sheet, rows: second, columns: second }))
    tokens.push(:reference(Reference { sheet, rows: first_two, columns: pinned }))
    tokens.push(:reference(Reference { sheet, rows: second, columns: none }))
    tokens.push(:reference(Reference { sheet, rows: none, columns: second }))
  }

  tokens
}

// The words are a sheet's name, an area's, a function's and a string.
data Words { sheet: Text = "S", area: Text = "N", function: Text = "F", string: Text = "" }

fn check_round_trip(names: Words, formulas: [List<Token>]) {
  var blocks = List<Block>()
  for at, tokens in formulas {
    blocks.push(Block { area: Area.cell(at + 1, 1), content: :formula(tokens) })
  }

  target = Reference { sheet: 0, rows: pinned, columns: pinned }
  file = file_writer.encode(Workbook {
    strings: [names.function, names.string],
    names: [NamedArea { name: names.area, target }],
    sheets: [Sheet { name: names.sheet, blocks }],
  })

  expect file_writer.encode(text_reader.read(printed(file_reader.decode(file)))) == file
}

fn check_words(names: Words) {
  // A workbook keeps each string once.
  string = if names.string == names.function { "" } else { names.string }
  check_round_trip(Words { ..names, string }, operands().map(operand => List<Token>() + [operand]))
}

test "no operand runs into the symbol beside it" {
  var formulas = List<List<Token>>()
  for left in operands() {
    formulas.push([left, :percent])
    for sign in Prefix.all { formulas.push([left, :prefix(sign)]) }
    for right in operands() {
      formulas.push([left, right, :call(0, 2)])
      for operator in Binary.all { formulas.push([left, right, :binary(operator)]) }
    }
  }

  check_round_trip(Words {}, formulas)
}

test "a name that looks like something else reads back" {
  check_words(Words {
    sheet: each(
      "A1",
      "B",
      "2",
      "1:2",
      "TRUE",
      "#REF!",
      "sheet",
      "name",
      " ",
      "'",
      "a!b",
      "F(",
      "\r\n",
    ),
    area: each("A", "E", "XFE1", "A0", "A1048577", "A1.", "A_1", "TRUE_", "name", "sheet", "é"),
    function: each("A1", "TRUE", "E", "É"),
  })
}

test "any sheet's name and any string read back" (sheet: Text, string: Text) {
  check_words(Words { sheet: if sheet.is_empty() { "S" } else { sheet }, string })
}

test "every character reads back, in a string and in a sheet's name" {
  plane = each(0..17)
  var text = ""
  for code in plane * 0x10000..(plane + 1) * 0x10000 {
    if Char.of(u32(code)) is some(c) { text.push_char(c) }
  }

  check_round_trip(Words { sheet: text, string: text }, [[:constant(:text(1))]])
}

test "every column reads back, even if an area has its name" {
  is_small = each(false, true)
  var names = List<NamedArea>(), blocks = List<Block>()
  for at in 0..grid.max_columns {
    label = grid.Axis.columns.label(at + 1)
    names.push(NamedArea { name: if is_small { label.lower_ascii() } else { label }, target: none })

    columns = Span { first: :relative(at), last: :relative(at) }
    whole = Reference { sheet: none, rows: none, columns }
    content = Content.formula([:reference(whole), :name(at), :binary(:add)])
    blocks.push(Block { area: Area.cell(at + 1, 1), content })
  }

  book = Workbook { strings: [], names, sheets: [Sheet { name: "S", blocks }] }
  expect text_reader.read(printed(book)) == book
}

test "a workbook reads back however little it has, and only one with nothing gets a comment" {
  (areas, sheets, layout) = (each(0..3), each(0..3), each(Layout.all))
  book = Workbook {
    strings: [],
    names: List.filled_by(areas, at => NamedArea { name: "N_{at}", target: none }),
    sheets: List.filled_by(sheets, at => Sheet { name: "S{at}", blocks: [] }),
  }

  text = printed(book, layout)
  expect text_reader.read(text) == book
  if areas + sheets == 0 {
    expect text == "# no sheets"
  } else {
    expect text.lines().size == areas + sheets
  }
}
