// The constants of the binary form, which FORMAT.md describes.

pub const magic = "RBK\u{1a}"
pub const version: u16 = 1

pub table Tag | byte: u8 {
  number      | 0x01
  text        | 0x02
  boolean     | 0x03
  error       | 0x04
  reference   | 0x10
  name        | 0x11
  prefix      | 0x12
  percent     | 0x13
  binary      | 0x14
  call        | 0x15
  formula     | 0x20
}

// A reference's flags.
pub const has_sheet: u8 = 1
pub const has_rows: u8 = 2
pub const has_columns: u8 = 4

// A coordinate's first byte.
pub const fixed: u8 = 0
pub const relative: u8 = 1
