import codec
import ./formula { Binary, Prefix }
import ./text_reader
import ./value { ErrorValue }

test "a small workbook has the bytes that FORMAT.md gives" {
  file = encode(text_reader.read("name N = T!A:B\nsheet S\nB2:B3 =F(-A$1%,N)&\"x\"\nsheet T\nA1 2"))
  expected = [
    "52424b1a 0100",
    "02 0153 3a00000000000000 1d00000000000000 0154 5700000000000000 0e00000000000000",
    "02 0146 0178",
    "01 014e 10 05 01 0001 0002",
    "01 02030202 20 07 1006 0001 0001 0101 0101 1201 13 1100 150002 0201 1406",
    "01 01010101 01 0000000000000040",
  ]
  body = file[..file.size - 4]
  expect codec.hex(body) == expected.join("").replace(" ", "")
  expect file.le32(body.size) == crc.crc32(0, body)
}

test "a string is stored once, and only if it's used" {
  var book = text_reader.read("sheet S\nA1 \"secret\"\nA2 \"twice\"\nA3 =\"twice\"")
  _ = book.sheets[0].blocks.remove(0)
  file = encode(book).utf8_lossy()
  expect file.count("twice") == 1 and file.count("secret") == 0
}

// These are stored by their positions, so reordering a table would change what old files mean.
expect Binary.all.map(operator => operator.symbol).join(" ") == "<> <= >= = < > & + - * / ^"
expect Prefix.all.map(sign => sign.symbol).join(" ") == "+ -"

expect ErrorValue.all.map(error => error.label).join(" ")
  == "#NULL! #DIV/0! #VALUE! #REF! #NAME? #NUM! #N/A"
