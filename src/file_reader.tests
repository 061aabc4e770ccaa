import codec
import ./file_writer
import ./helpers { printed }
import ./text_reader

// This has every kind of token.
const sample = """
  name Rate = 'T 2'!$B$1:$B$2
  name Rats = #REF!
  sheet S
  A1 -1.5
  B1 "é"
  C1 TRUE
  D1 #N/A
  B2:C3 =IF(A$1>=0.5,-$A2%*Rate,SUM('T 2'!A:B,2:3,Rats)&"é")
  XFD1048576 =A1<>FALSE
  sheet 'T 2'
  sheet R
  """

fn sample_file() -> List<u8> { file_writer.encode(text_reader.read(sample)) }

fn with_checksum(body: [u8]) -> List<u8> {
  var file = copy body
  file.put_le32(crc.crc32(0, body))
  file
}

expect printed(decode(sample_file())) == sample
expect printed(decode(file_writer.encode(text_reader.read("# no sheets")))) == "# no sheets"
expect decode(each("", "sheet S\n")) fails :not_a_workbook
expect decode(with_checksum("RBK\u{1a}\u{2}\u{0}")) fails :unknown_version

test "a file that's cut short anywhere is refused, even with a new checksum" {
  file = sample_file()
  for size in 0..file.size { expect decode(file[..size]) fails Unreadable(_) }
  for size in 0..file.size - 4 {
    expect decode(with_checksum(file[..size])) fails Unreadable(_)
  }

  expect decode(with_checksum(file)) fails :bad_directory
}

test "a file with any one bit flipped is refused" {
  var file = sample_file()
  for at in 0..file.size {
    for bit in 0..8 {
      file[at] ^= 1 << bit
      expect decode(file) fails Unreadable(_)
      file[at] ^= 1 << bit
    }
  }
}

test "a forged file is refused, or else is a workbook that can be printed and built again" {
  file = sample_file()
  for at in 0..file.size - 4 {
    for byte in 0..=255 {
      var body = copy file[..file.size - 4]
      body[at] = u8(byte)
      book = decode(with_checksum(body)) catch _ { continue }
      text = printed(book)
      expect printed(text_reader.read(text)) == text
    }
  }
}

// The sample's directory begins at byte 7, and each entry has a name and then two u64s.
test "a directory entry has to have its sheet's offset and size" {
  entry = each(7 + 2, 7 + 18 + 4, 7 + 18 + 20 + 2)
  field = entry + each(0, 8)
  file = sample_file()
  for at in field..field + 8 {
    for bit in 0..8 {
      var body = copy file[..file.size - 4]
      body[at] ^= 1 << bit
      expect decode(with_checksum(body)) fails :bad_directory
    }
  }
}

fn hex(text: Str) -> List<u8> { codec.from_hex(text.replace(" ", "")) else panic("it's hex") }

// Lays out a file that the writer never would, with a true directory and checksum. The parts are in
// hex, and each sheet has a name and a list of blocks.
fn forged(strings: Str, names: Str, sheets: [(Str, Str)]) -> List<u8> {
  var body = hex("52424b1a 0100"), rest = hex(strings + names)
  body.push(u8(sheets.size))
  head_size = body.size + sheets.sum(sheet => 1 + sheet.0.size + 16)
  for (name, blocks) in sheets {
    cursor.put_length_prefixed(edit body, name)
    body.put_le64(u64(head_size + rest.size))
    body.put_le64(u64(hex(blocks).size))
    rest.extend(hex(blocks))
  }

  with_checksum(body + rest)
}

// Reads a sheet, S, in a workbook that has the strings "F", "f" and "1", and one named area.
fn read_blocks(blocks: Str) -> Text {
  book = decode(forged("03 0146 0166 0131", "01 014e 0403", [("S", blocks)]))
  printed(book).lines()[2..].join("; ")
}

// Reads the content of the block B2:B3.
fn read_cells(content: Str) -> Text { read_blocks("01 02030202 {content}") }

test "blocks have to be on the sheet, in order and apart" {
  expect read_blocks("02 01020101 0301 01010202 0300") == "A1:A2 TRUE; B1 FALSE"
  expect read_blocks("01 808040 808040 808001 808001 0301") == "XFD1048576 TRUE"
  expect read_blocks(
    each(
      "01 00010101 0301",
      "01 02010101 0301",
      "01 01 818040 0101 0301",
      "01 0101 01 818001 0301",
      "02 01010202 0300 01020101 0301",
      "02 01020101 0301 02020102 0300",
      "02 01010101 0301 01010101 0301",
    )
  ) fails :bad_block
}

test "a token has to be one that FORMAT.md gives" {
  expect read_cells("01 000000000000f0bf") == "B2:B3 -1"
  expect read_cells(
    each(
      "05",
      "0302",
      "0407",
      "13",
      "01 000000000000f07f",
      "01 000000000000f87f",
      "2001 01 000000000000f0bf",
      "2001 20",
      "2002 0301 1202",
      "2003 0301 0301 140c",
      "2001 1001 00",
      "2001 100a 0001 0001",
      "2001 1002 0201 0001",
    )
  ) fails :bad_token
}

test "a token has to refer to something, from every cell of its block" {
  expect read_cells("2004 0202 1100 1003 00 0101 01faff7f 150003") == `B2:B3 =F("1",N,S!1:1048575)`
  expect read_cells(
    each(
      "0203",
      "2001 1101",
      "2001 150300",
      "2001 1003 01 0001 0001",
      "2001 1002 0000 0001",
      "2001 1002 0103 0001",
      "2001 1002 0001 01fcff7f",
      "2001 1004 0001 00818001",
    )
  ) fails :bad_reference
}

expect read_cells(
  each("2000", "2002 0301 0301", "2002 0301 1407", "2002 13 0301")
) fails :bad_formula

test "a name has to be one that the text form could have given" {
  expect read_cells(each("2001 150100", "2001 150200")) fails :bad_name
  expect decode(forged("00", "00", [("S", "00"), (each("", "s"), "00")])) fails :bad_name
  expect decode(forged("00", each("01 024131 0403", "02 014e 0403 016e 0403"), [])) fails :bad_name
}

test "a named area has to be fixed, and to have a sheet" {
  sheets = [("S", "00")]
  expect printed(decode(forged("00", "01 014e 1003 00 0001 0002", sheets)))
    == "name N = S!$1:$2\nsheet S"
  target = each("1002 0001 0002", "1003 00 0001 0102", "0404")
  expect decode(forged("00", "01 014e {target}", sheets)) fails :bad_token
}

expect decode(forged("01 01ff", "00", [])) fails :bad_string

test "a negative zero prints as something that builds the same again" {
  text = "sheet S\n" + read_cells(each("", "2001") + "01 0000000000000080")
  expect printed(text_reader.read(text)) == text
}

expect printed(decode(forged("00", "00", [("S", "00"), ("S ", "00")]))) == "sheet S\nsheet 'S '"
