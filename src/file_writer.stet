// Writes a workbook's binary form.
import crc
import cursor
import leb128
import ./file_layout { Tag }
import ./formula { Token }
import ./reference { Coordinate, Reference }
import ./value { StringId, Value }
import ./workbook { Block, NamedArea, Workbook }

// Strings are numbered afresh as they're met, so the text of a deleted cell doesn't stay in the
// file.
type Writer { out: List<u8> = [], new_ids: Map<StringId, StringId> = Map() }

pub fn encode(book: Workbook) -> List<u8> {
  // The parts are made from last to first, since each decides something in the one before it.
  var writer = Writer {}, sheets = List<List<u8>>()
  for sheet in book.sheets {
    writer.put_size(sheet.blocks.size)
    for block in sheet.blocks { writer.put_block(block) }
    sheets.push(replace(edit writer.out, []))
  }

  writer.put_size(writer.new_ids.size)
  for old_id in writer.new_ids.keys() {
    cursor.put_length_prefixed(edit writer.out, book.strings[old_id])
  }

  writer.put_size(book.names.size)
  for named in book.names { writer.put_named_area(named) }

  // The offsets have a fixed width, so the head's size doesn't depend on them.
  first_offset = head(book, sheets, 0).size + writer.out.size
  var file = head(book, sheets, first_offset)
  file.extend(writer.out)
  for sheet in sheets { file.extend(sheet) }
  file.put_le32(crc.crc32(0, file))
  file
}

// Returns the header and the sheet directory.
fn head(book: Workbook, sheets: [List<u8>], first_offset: Int) -> List<u8> {
  var out = copy file_layout.magic.bytes, offset = first_offset
  out.put_le16(file_layout.version)
  leb128.put(edit out, u64(sheets.size))
  for position, sheet in sheets {
    cursor.put_length_prefixed(edit out, book.sheets[position].name)
    out.put_le64(u64(offset))
    out.put_le64(u64(sheet.size))
    offset += sheet.size
  }

  out
}

fn Writer.put_named_area(edit self, named: NamedArea) {
  cursor.put_length_prefixed(edit @out, named.name)
  if named.target is some(target) {
    @put_reference(target)
  } else {
    @put_value(:error(:lost_reference))
  }
}

fn Writer.put_block(edit self, block: Block) {
  for lines in [block.area.rows, block.area.columns] {
    @put_size(lines.first)
    @put_size(lines.last)
  }

  match block.content {
    :constant(constant) => @put_value(constant)
    :formula(tokens) => {
      @put_tagged(:formula, tokens.size)
      for token in tokens { @put_token(token) }
    }
  }
}

fn Writer.put_token(edit self, token: Token) {
  match token {
    :constant(constant) => @put_value(constant)
    :reference(target) => @put_reference(target)
    :name(position) => @put_tagged(:name, position)
    :prefix(sign) => @put_tagged(:prefix, Int(sign))
    :percent => @out.push(Tag.percent.byte)
    :binary(operator) => @put_tagged(:binary, Int(operator))
    :call(function, arguments) => {
      @put_string(:call, function)
      @put_size(arguments)
    }
  }
}

fn Writer.put_value(edit self, constant: Value) {
  match constant {
    :number(number) => {
      @out.push(Tag.number.byte)
      @out.put_le64(number.bits())
    }
    :text(id) => @put_string(:text, id)
    :boolean(is_true) => @put_tagged(:boolean, if is_true { 1 } else { 0 })
    :error(error) => @put_tagged(:error, Int(error))
  }
}

fn Writer.put_reference(edit self, target: Reference) {
  var flags: u8 = 0
  if target.sheet is not none { flags |= file_layout.has_sheet }
  if target.rows is not none { flags |= file_layout.has_rows }
  if target.columns is not none { flags |= file_layout.has_columns }
  @out.extend([Tag.reference.byte, flags])

  if target.sheet is some(sheet) { @put_size(sheet) }
  for side in [target.rows, target.columns] {
    span = side else continue
    @put_coordinate(span.first)
    @put_coordinate(span.last)
  }
}

fn Writer.put_coordinate(edit self, coordinate: Coordinate) {
  match coordinate {
    :fixed(line) => {
      @out.push(file_layout.fixed)
      @put_size(line)
    }
    :relative(offset) => {
      @out.push(file_layout.relative)
      leb128.put_zigzag(edit @out, offset)
    }
  }
}

fn Writer.put_string(edit self, tag: Tag, old_id: StringId) {
  next = @new_ids.size
  new_id = @new_ids.get_or_insert(old_id, next)
  @put_tagged(tag, new_id)
}

fn Writer.put_tagged(edit self, tag: Tag, number: Size) {
  @out.push(tag.byte)
  @put_size(number)
}

fn Writer.put_size(edit self, number: Size) { leb128.put(edit @out, u64(number)) }
