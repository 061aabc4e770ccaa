import ./file_writer
import ./helpers { printed }
import ./text_reader

// This has every kind of token.
const sample = """
  name Rate = 'T 2'!$B$1:$B$2
  name Rats = #REF!
  sheet S
  A1 -1.5
  B1 "é"
  C1 TRUE
  D1 #N/A
  B2:C3 =IF(A$1>=0.5,-$A2%*Rate,SUM('T 2'!A:B,2:3,Rats)&"é")
  XFD1048576 =A1<>FALSE
  sheet 'T 2'
  sheet R
  """

fn sample_file() -> List<u8> { file_writer.encode(text_reader.read(sample)) }

fn with_checksum(body: [u8]) -> List<u8> {
  var file = copy body
  file.put_le32(crc.crc32(0, body))
  file
}

expect printed(decode(sample_file())) == sample
expect printed(decode(file_writer.encode(text_reader.read("")))) == ""
expect decode(each("", "sheet S\n")) fails :not_a_workbook
expect decode(with_checksum("RBK\u{1a}\u{2}\u{0}")) fails :unknown_version

test "a file that's cut short anywhere is refused, even with a new checksum" {
  file = sample_file()
  for size in 0..file.size { expect decode(file[..size]) fails Unreadable(_) }
  for size in 0..file.size - 4 {
    expect decode(with_checksum(file[..size])) fails Unreadable(_)
  }

  expect decode(with_checksum(file)) fails :bad_directory
}

test "a file with any one bit flipped is refused" {
  var file = sample_file()
  for at in 0..file.size {
    for bit in 0..8 {
      file[at] ^= 1 << bit
      expect decode(file) fails Unreadable(_)
      file[at] ^= 1 << bit
    }
  }
}

test "a forged file is refused, or else is a workbook that can be printed and built again" {
  file = sample_file()
  for at in 0..file.size - 4 {
    for byte in 0..=255 {
      var body = copy file[..file.size - 4]
      body[at] = u8(byte)
      book = decode(with_checksum(body)) catch _ { continue }
      text = printed(book)
      expect printed(text_reader.read(text)) == text
    }
  }
}
