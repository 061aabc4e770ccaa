// Builds a workbook from its text form, which FORMAT.md describes.
import scan { ParseError, Scanner }
import ./formula_parser { Scope }
import ./grid
import ./value { ErrorValue, StringPool, Value }
import ./words
import ./workbook { Block, NamedArea, Sheet, Workbook }

// A sheet as it was written, with the number of each block's line.
type Draft { name: Text, blocks: List<(Block, Int)> = [] }

pub fn read(contents: Str) -> Workbook {
  text = contents.trim_prefix("\u{feff}")

  // A pipeline that fails gives no text, which mustn't pass for a workbook with no sheets.
  var ahead = scan.new(text)
  if ahead.skip_to_token() is none {
    fail ParseError { message: "the text is empty", offset: 0, line: 1, column: 1 }
  }

  scope = read_declarations(text)
  var strings = StringPool.new(), names = List<NamedArea>(), drafts = List<Draft>()
  each_statement(text, (edit input, line) => {
    if eat_keyword(edit input, "sheet") {
      drafts.push(Draft { name: read_sheet_name(edit input) })
    } else if eat_keyword(edit input, "name") {
      names.push(read_named_area(edit input, scope))
    } else {
      edit draft = drafts.last() else fail input.error("expected a sheet before its cells")
      draft.blocks.push((read_block(edit input, scope, edit strings), line))
    }

    input.expect_end()
  })

  var sheets = List<Sheet>()
  for draft in take drafts { sheets.push(draft.finish()) }
  Workbook { strings: strings.list(), names, sheets }
}

// This is a pass of its own, so that a formula can refer to something that's declared below it.
fn read_declarations(text: Str) -> Scope {
  var scope = Scope {}
  each_statement(text, (edit input, _) => {
    if eat_keyword(edit input, "sheet") {
      name = read_sheet_name(edit input)
      if not declare(edit scope.sheets, name) { fail input.error("another sheet has this name") }
    } else if eat_keyword(edit input, "name") {
      name = read_area_name(edit input)
      if not declare(edit scope.names, name) { fail input.error("another area has this name") }
    }
  })

  scope
}

// Gives the name the next position, or returns false if it's taken.
fn declare(edit positions: Map<Text, Size>, name: Str) -> Bool {
  next = positions.size
  positions.get_or_insert(words.key(name), next) == next
}

// Calls `handle` for each line that isn't blank or a comment, and adds its number to any error.
fn each_statement(text: Str, handle: fn(edit Scanner, Int) fails ParseError) {
  for index, line in text.lines() {
    var input = scan.new(line)
    first = input.skip_to_token() else continue
    {
      if first == '#' { check_comment(input) } else { handle(edit input, index + 1) }
    } catch e {
      fail ParseError { ..e, line: index + 1 }
    }
  }
}

// A lone CR doesn't end a line, so the statements after one would be taken for more of the comment.
fn check_comment(input: Scanner) {
  if input.rest.trim_end().find('\r') is some(at) {
    fail input.error_at(input.offset() + at, "expected a line to end with LF or CR LF")
  }
}

// A statement begins with a keyword or a range. It's read whole, so A12.5 can't pass for A12 .5.
fn read_first_word(edit input: Scanner) -> Str {
  input.eat_chars_while(c => words.continues_word(c) or c == ':')
}

fn eat_keyword(edit input: Scanner, keyword: Str) -> Bool {
  var ahead = input
  if read_first_word(edit ahead) != keyword { return false }
  input = ahead
  true
}

fn read_sheet_name(edit input: Scanner) -> Text {
  _ = input.skip_to_token()
  name = words.read_sheet_label(edit input)
  if name.is_empty() {
    fail input.error("expected a sheet's name, as in Sales or '2027 plan'")
  }

  name
}

fn read_area_name(edit input: Scanner) -> Text {
  _ = input.skip_to_token()
  start = input.offset()
  name = words.read_word(edit input)
  if not workbook.is_area_name(name) {
    fail input.error_at(start, "expected a word that isn't a cell, TRUE or FALSE")
  }

  name
}

fn read_named_area(edit input: Scanner, scope: Scope) -> NamedArea {
  name = read_area_name(edit input)
  input.expect_token("=")
  if input.eat_token(ErrorValue.lost_reference.label) { return NamedArea { name, target: none } }

  start = input.offset()
  target = formula_parser.read_reference(edit input, workbook.any_host, scope)
  if target is some(found) and found.sheet is not none {
    return NamedArea { name, target: found.pinned(workbook.any_host) }
  }

  fail input.error_at(start, "expected a sheet and a range, as in Sales!B2:B9")
}

fn read_block(edit input: Scanner, scope: Scope, edit strings: StringPool) -> Block {
  start = input.offset()
  area = grid.parse_area(read_first_word(edit input))
    else fail input.error_at(start, "expected a cell or a range, from A1 to XFD1048576")
  if input.eat_token("=") {
    return Block {
      area,
      content: :formula(formula_parser.parse(edit input, area, scope, edit strings)),
    }
  }

  Block { area, content: :constant(read_constant(edit input, edit strings)) }
}

fn read_constant(edit input: Scanner, edit strings: StringPool) -> Value {
  if input.eat_token("-") {
    magnitude = value.read_number(edit input) else fail input.error("expected a number")
    return :number(0.0 - magnitude)  // This stores -0 as 0, which is how it would be printed.
  }

  value.read_value(edit input, edit strings)
    else fail input.error("expected a number, quoted text, TRUE, FALSE, an error or a =formula")
}

fn Draft.finish(take self) -> Sheet {
  Draft { name, blocks: unsorted } = take self
  var written = unsorted
  written.sort_by_int(((block, _)) => workbook.reading_order(block.area))

  var blocks = List<Block>(), lines = List<Int>()
  for (block, line) in take written {
    blocks.push(block)
    lines.push(line)
  }

  if workbook.find_overlap(blocks) is some((one, other)) {
    (earlier, later) = if lines[one] < lines[other] { (one, other) } else { (other, one) }
    message = "{blocks[later].area} overlaps {blocks[earlier].area}, from line {lines[earlier]}"
    fail ParseError { message, offset: 0, line: lines[later], column: 1 }
  }

  Sheet { name, blocks }
}
