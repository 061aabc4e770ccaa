import ./helpers { printed }

fn error_in(text: Str) -> Text {
  _ = read(text) catch e { return "{e.line}:{e.column}: {e.message}" }
  "no error"
}

test "cells are put in reading order, and comments are dropped" {
  text = """
    \u{feff}# Prices
    sheet 'Price list'
      b2   -1.50\r
      A2:A4 "bolt"

      C1 #N/A
    sheet Empty
    """
  expect printed(read(text)) == """
    sheet 'Price list'
    C1 #N/A
    A2:A4 "bolt"
    B2 -1.5
    sheet Empty
    """
}

expect printed(read("# nothing yet\n")) == "# no sheets"
expect printed(read("sheet S\nA2 2\nXFD1 1")) == "sheet S\nXFD1 1\nA2 2"
expect printed(read("sheet S\nA1 -0")) == "sheet S\nA1 0"

expect error_in("A1 1") == "1:1: expected a sheet before its cells"
expect error_in("sheet ''") == "1:9: expected a sheet's name, as in Sales or '2027 plan'"
expect error_in("sheet Sales\nsheet SALES") == "2:12: another sheet has this name"
expect error_in("sheet S\nXFE1 1") == "2:1: expected a cell or a range, from A1 to XFD1048576"
expect error_in("sheet S\nA1 \"open") == "2:4: this quote isn't closed"
expect error_in("sheet S\nB2 1\nA1:C3 2") == "3:1: A1:C3 overlaps B2, from line 2"
expect error_in("sheet S\nA1:C3 2\nB2 1") == "3:1: B2 overlaps A1:C3, from line 2"

expect error_in("sheet S\nA1 " + each(`"\41}"`, `"\u{41`))
  .contains(`expected \\, \n, \t or \u{HEX}`)

expect error_in("sheet S\nA1 -TRUE") == "2:5: expected a number"
expect error_in("sheet S\nA1 bolts").starts_with("2:4: expected a number, quoted text")
expect error_in("sheet S\nA1 =A1:2") == "2:5: A1 isn't a cell or a named area"
expect error_in("sheet S\nA1 1 2").starts_with("2:6: ")
expect error_in("sheet S\n\nA1 =1+*2") == "3:7: expected a value"

test "a block's formula is written for its first cell, and may use a later sheet" {
  book = read("sheet S\nC2:D3 = ($A2 * 'the rates'!B$1)\nsheet 'The rates'")
  expect printed(book) == "sheet S\nC2:D3 =$A2*'The rates'!B$1\nsheet 'The rates'"
  expect printed(book, :cells) == """
    sheet S
    C2 =$A2*'The rates'!B$1
    D2 =$A2*'The rates'!C$1
    C3 =$A3*'The rates'!B$1
    D3 =$A3*'The rates'!C$1
    sheet 'The rates'
    """
}

test "named areas are pinned, and can be declared anywhere" {
  book = read("sheet S\nA1 =SUM(größe)+gone\nname Größe = s!B2:C$9\nname Gone=#REF!")
  expect printed(book) == """
    name Größe = S!$B$2:$C$9
    name Gone = #REF!
    sheet S
    A1 =SUM(Größe)+Gone
    """
}

expect error_in(each("name Tax2027 = #REF!", "name true = #REF!", "name = #REF!"))
  == "1:6: expected a word that isn't a cell, TRUE or FALSE"

expect error_in("name a = #REF!\nname A = #REF!") == "2:7: another area has this name"
expect error_in("name a = B2") == "1:10: expected a sheet and a range, as in Sales!B2:B9"

expect error_in("sheet S\nA12.5") == "2:1: expected a cell or a range, from A1 to XFD1048576"
expect error_in("sheet_1") == "1:1: expected a sheet before its cells"

test "no character of a word can stand for the space after a statement's first" {
  (first, rest) = each(("sheet", "x"), ("name", "x = #REF!"), ("A1", "5"), ("A1:B2", "5"))
  for code in 0..0x110000 {
    if Char.of(u32(code)) is some(c) and words.continues_word(c) {
      expect read("sheet S\n{first}{c}{rest}") fails ParseError { .. }
    }
  }
}

// A symbol ends the first word, so it needs no space before it.
expect printed(read("sheet'S'\nA1=B1\nA2-5\nA3\"x\"")) == "sheet S\nA1 =B1\nA2 -5\nA3 \"x\""

expect error_in("# Prices\rsheet S\rA1 1\r") == "1:9: expected a line to end with LF or CR LF"

test "whatever its lines end with, a text is refused or has all of its statements" {
  var text = "", has_lone_return = false
  for line in ["# Prices", "sheet S", "A1 =B1", "  # Tax", "A2 2"] {
    ending = each("\n", "\r\n", "\r\r\n", "\r")
    if ending == "\r" { has_lone_return = true }
    text += "{line}{ending}"
  }

  book = read(text) catch _ {
    expect has_lone_return
    return
  }

  expect printed(book) == "sheet S\nA1 =B1\nA2 2"
}

// Ways to spell one end of a range of columns, and whether each could be meant as one of the areas
// Jan, TAX and x.
const column_ends: List<(Text, Bool)> = [
  ("Jan", true),
  ("jan", true),
  ("jAN", true),
  ("TAx", true),
  ("x", true),
  ("JAN", false),
  ("TAX", false),
  ("X", false),
  ("$Jan", false),
  ("$x", false),
  ("Feb", false),
  ("ja", false),
  ("$B", false),
]

test "a range of columns is refused just when an end could be meant as an area" {
  (opening, closing) = each(
    ("A1 =", ""),
    ("A1:B2 =1+SUM(2,", ")"),
    ("A1 =S!", ""),
    ("A1 =-'S'!", "%"),
    ("name All = S!", ""),
  )
  names = "name Jan = S!B1\nname TAX = S!C:C\nname x = #REF!\n"
  (above, below, line) = each((names, "", 5), ("", names, 2))
  for (first, is_first_a_name) in column_ends {
    for (last, is_last_a_name) in column_ends {
      range = "{first}:{last}"
      text = "{above}sheet S\n{opening}{range}{closing}\n{below}"
      if is_first_a_name or is_last_a_name {
        expect error_in(text).starts_with("{line}:{opening.size + 1}: {range} has an area's name")
      } else {
        expect printed(read(text)).replace("$", "").contains(range.upper_ascii().replace("$", ""))
      }
    }
  }
}

test "names that are also columns can be used beside those columns and their cells" {
  names = "name Jan = S!$B$1\nname Dec = S!$M$1\nsheet S\n"
  book = read("{names}E2 =SUM(JAN:DEC)+SUM($Jan:$Dec)+SUM(a:c)+jan-DEC\nE3 =Jan1:dec$2")
  expect printed(book) == "{names}E2 =SUM(JAN:DEC)+SUM($JAN:$DEC)+SUM(A:C)+Jan-Dec\nE3 =JAN1:DEC$2"
}

test "text with nothing but blank lines is refused, and a comment is enough to build" {
  var text = Text(each("", "\u{feff}"))
  for _ in 0..4 { text += each("", " ", "\t", "\u{c}", "\r", "\n") }

  expect error_in(text) == "1:1: the text is empty"
  expect read("{text}#\n") == Workbook { strings: [], names: [], sheets: [] }
}
