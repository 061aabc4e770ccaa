// Reads a workbook's binary form. A checksum is easy to forge, so this also checks everything that
// the rest of the program relies on.
import crc
import cursor { Cursor }
import ./file_layout { Tag }
import ./formula { Binary, Prefix, Token }
import ./grid { Area, Axis, Interval, Line }
import ./reference { Coordinate, Offset, Reference, Span }
import ./value { ErrorValue, Number, Value }
import ./words
import ./workbook { Block, Content, NamedArea, Sheet, Workbook }

pub table Unreadable | message: Str {
  not_a_workbook     | "it isn't a workbook"
  unknown_version    | "it's in a version of the format that this program doesn't know"
  bad_checksum       | "it's damaged: its checksum is wrong"
  cut_field          | "it's damaged: a field is cut short or too large"
  bad_directory      | "it's damaged: the directory doesn't match the sheets"
  bad_string         | "it's damaged: a string isn't UTF-8"
  bad_name           | "it's damaged: a name is invalid or is used twice"
  bad_block          | "it's damaged: a block is off the sheet, out of order or on top of another"
  bad_token          | "it's damaged: a token is invalid"
  bad_reference      | "it's damaged: a token refers to something that doesn't exist"
  bad_formula        | "it's damaged: a formula's tokens don't make one expression"
}

data DirectoryEntry { name: Text, offset: u64, size: u64 }

// What tokens may refer to. `can_be_called` has an item for each shared string.
data Known { sheets: Size, names: Size, can_be_called: List<Bool> }

pub fn decode(file: [u8]) -> Workbook {
  // Nothing is read from a file whose checksum is wrong.
  claim if succeeds {
    file.le32(file.size - 4) == crc.crc32(0, file[..file.size - 4])
  }

  if not file.starts_with(file_layout.magic) { fail Unreadable.not_a_workbook }
  if file.le16(file_layout.magic.size) is some(version) and version != file_layout.version {
    fail Unreadable.unknown_version
  }

  body = file[..file.size - 4]
  if file.le32(body.size) != crc.crc32(0, body) { fail Unreadable.bad_checksum }

  var input = cursor.new(body)
  read_workbook(edit input) catch cursor.Error(_) { fail Unreadable.cut_field }
}

fn read_workbook(edit input: Cursor) -> Workbook {
  _ = input.bytes(file_layout.magic.size + 2)
  var directory = List<DirectoryEntry>(), strings = List<Text>()
  for _ in 0..input.varint_size() {
    name = read_string(edit input)
    offset = input.le64()
    directory.push(DirectoryEntry { name, offset, size: input.le64() })
  }

  for _ in 0..input.varint_size() { strings.push(read_string(edit input)) }
  known = Known {
    sheets: directory.size,
    names: input.varint_size(),
    can_be_called: strings.map(text => words.is_word(text) and text == text.upper_ascii()),
  }

  var names = List<NamedArea>(), sheets = List<Sheet>()
  for _ in 0..known.names { names.push(read_named_area(edit input, known)) }
  for entry in directory { sheets.push(read_sheet(edit input, entry, known)) }
  if not input.is_at_end() { fail Unreadable.bad_directory }

  if Set.of(names.map(named => words.key(named.name))).size < names.size
      or Set.of(sheets.map(sheet => words.key(sheet.name))).size < sheets.size {
    fail Unreadable.bad_name
  }

  Workbook { strings, names, sheets }
}

fn read_string(edit input: Cursor) -> Text {
  input.length_prefixed().utf8() else fail Unreadable.bad_string
}

fn read_named_area(edit input: Cursor, known: Known) -> NamedArea {
  name = read_string(edit input)
  if not workbook.is_area_name(name) { fail Unreadable.bad_name }

  match read_token(edit input, workbook.any_host, known) {
    :constant(:error(:lost_reference)) => NamedArea { name, target: none }
    :reference(target)
      if target.sheet is not none and target == target.pinned(workbook.any_host) => NamedArea {
        name,
        target,
      }
    else => fail Unreadable.bad_token
  }
}

fn read_sheet(edit input: Cursor, entry: DirectoryEntry, known: Known) -> Sheet {
  // The sheet is where the directory says it is, and has the size and the name that it gives.
  claim if succeeds {
    entry.offset == (old input).position()
      and entry.offset + entry.size == input.position()
      and result.name == entry.name
  }

  if entry.name.is_empty() { fail Unreadable.bad_name }
  start = input.position()
  if entry.offset != u64(start) { fail Unreadable.bad_directory }

  var blocks = List<Block>()
  for _ in 0..input.varint_size() {
    rows = read_interval(edit input, :rows)
    area = Area { rows, columns: read_interval(edit input, :columns) }
    if blocks.last() is some(last)
        and workbook.reading_order(last.area) > workbook.reading_order(area) {
      fail Unreadable.bad_block
    }

    blocks.push(Block { area, content: read_content(edit input, area, known) })
  }

  if entry.size != u64(input.position() - start) { fail Unreadable.bad_directory }
  if workbook.find_overlap(blocks) is not none { fail Unreadable.bad_block }
  Sheet { name: entry.name, blocks }
}

fn read_interval(edit input: Cursor, axis: Axis) -> Interval {
  first = axis.line(input.varint_size()) else fail Unreadable.bad_block
  last = axis.line(input.varint_size()) else fail Unreadable.bad_block
  if first > last { fail Unreadable.bad_block }
  Interval { first, last }
}

fn read_content(edit input: Cursor, area: Area, known: Known) -> Content {
  tag = read_tag(edit input)
  if tag is not :formula { return :constant(read_value(edit input, tag, known)) }

  var tokens = List<Token>()
  for _ in 0..input.varint_size() { tokens.push(read_token(edit input, area, known)) }
  if not formula.is_expression(tokens) { fail Unreadable.bad_formula }
  :formula(tokens)
}

fn read_tag(edit input: Cursor) -> Tag {
  byte = input.u8()
  Tag.all.first_where(tag => tag.byte == byte) else fail Unreadable.bad_token
}

fn read_token(edit input: Cursor, block: Area, known: Known) -> Token {
  tag = read_tag(edit input)
  match tag {
    :number | :text | :boolean | :error => {
      constant = read_value(edit input, tag, known)
      if constant is :number(number) and number < 0.0 { fail Unreadable.bad_token }
      :constant(constant)
    }
    :reference => :reference(read_reference(edit input, block, known))
    :name => :name(read_position(edit input, known.names))
    :prefix => :prefix(read_choice(edit input, Prefix.all))
    :percent => :percent
    :binary => :binary(read_choice(edit input, Binary.all))
    :call => {
      function = read_position(edit input, known.can_be_called.size)
      if not known.can_be_called[function] { fail Unreadable.bad_name }
      :call(function, input.varint_size())
    }
    :formula => fail Unreadable.bad_token
  }
}

fn read_value(edit input: Cursor, tag: Tag, known: Known) -> Value {
  match tag {
    :number => :number(Number.of(F64.from_bits(input.le64())) else fail Unreadable.bad_token)
    :text => :text(read_position(edit input, known.can_be_called.size))
    :boolean => :boolean(read_choice(edit input, [false, true]))
    :error => :error(read_choice(edit input, ErrorValue.all))
    else => fail Unreadable.bad_token
  }
}

fn read_reference(edit input: Cursor, block: Area, known: Known) -> Reference {
  flags = input.u8()
  axes = flags & ~file_layout.has_sheet
  if axes == 0 or axes > (file_layout.has_rows | file_layout.has_columns) {
    fail Unreadable.bad_token
  }

  var sheet: Size? = none, rows: Span? = none, columns: Span? = none
  if (flags & file_layout.has_sheet) != 0 { sheet = read_position(edit input, known.sheets) }
  if (flags & file_layout.has_rows) != 0 { rows = read_span(edit input) }
  if (flags & file_layout.has_columns) != 0 { columns = read_span(edit input) }

  target = Reference { sheet, rows, columns }
  if not target.fits(block) { fail Unreadable.bad_reference }
  target
}

fn read_span(edit input: Cursor) -> Span {
  first = read_coordinate(edit input)
  Span { first, last: read_coordinate(edit input) }
}

fn read_coordinate(edit input: Cursor) -> Coordinate {
  kind = input.u8()
  if kind == file_layout.fixed {
    :fixed(Line.of(input.varint_size()) else fail Unreadable.bad_reference)
  } else if kind == file_layout.relative {
    :relative(Offset.of(input.zigzag_varint()) else fail Unreadable.bad_reference)
  } else {
    fail Unreadable.bad_token
  }
}

fn read_position(edit input: Cursor, count: Size) -> Size {
  position = input.varint_size()
  if position >= count { fail Unreadable.bad_reference }
  position
}

fn read_choice<T: Copy + Plain>(edit input: Cursor, choices: [T]) -> T {
  choices.get(input.varint_size()) else fail Unreadable.bad_token
}
