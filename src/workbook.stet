// A workbook in memory.
import sorted { SortedMap }
import ./formula { Token }
import ./grid { Area, Line, max_columns }
import ./reference { Reference }
import ./value { Value }
import ./words

pub type Content = constant(Value) | formula(List<Token>)

// A rectangle of cells that share their content. It's often just one cell. Nothing is stored for
// each cell, so a block costs the same whatever its size.
pub data Block { area: Area, content: Content }

// The blocks are in reading order, and don't overlap.
pub data Sheet { name: Text, blocks: List<Block> }

// The target names its sheet, and all of its coordinates are fixed. It's none once its cells have
// been deleted.
pub data NamedArea { name: Text, target: Reference? }

pub data Workbook { strings: List<Text>, names: List<NamedArea>, sheets: List<Sheet> }

pub fn Workbook.find_sheet(self, name: Str) -> Size? {
  key = words.key(name)
  @sheets.find_where(sheet => words.key(sheet.name) == key)
}

pub fn Workbook.find_area(self, name: Str) -> Size? {
  key = words.key(name)
  @names.find_where(named => words.key(named.name) == key)
}

// A constant has none.
pub fn Content.tokens(self) -> [Token] {
  match self {
    :constant(_) => []
    :formula(tokens) => tokens
  }
}

// Claims use this in place of `tokens`, so that a slip there can't hide a token from them too.
pub spec fn tokens_of(content: Content) -> [Token] {
  if content is :formula(tokens) { tokens } else { [] }
}

// A constant stays as it is.
pub fn Content.with_tokens(self, take tokens: List<Token>) -> Content {
  match self {
    :constant(constant) => :constant(constant)
    :formula(_) => :formula(tokens)
  }
}

// A named area's target means the same in every cell, so this one stands in as its host.
pub const any_host = Area.cell(1, 1)

// A formula mustn't be able to mistake an area's name for anything else.
pub fn is_area_name(name: Str) -> Bool {
  words.is_word(name) and grid.parse_cell(name) is none and value.parse_boolean(name) is none
}

// Returns true if a column, or either end of a range of them, could be meant as an area's name. One
// in capitals is always a column, since that's how it's printed. So is one with a $, which no name
// has.
pub fn could_mean_an_area(columns: Str, is_an_area: fn(Str) -> Bool) -> Bool {
  columns.split(':').any(end => words.has_small_letter(end) and is_an_area(end))
}

// A key that sorts areas by their first cells, row by row.
pub fn reading_order(area: Area) -> Int { area.rows.first * max_columns + area.columns.first }

pub spec fn are_apart(one: Area, other: Area) -> Bool {
  one.rows.last < other.rows.first
    or other.rows.last < one.rows.first
    or one.columns.last < other.columns.first
    or other.columns.last < one.columns.first
}

// No cell is in two blocks.
pub spec fn have_no_overlap(blocks: [Block]) -> Bool {
  every later in 0..blocks.size {
    every earlier in 0..later { are_apart(blocks[earlier].area, blocks[later].area) }
  }
}

pub spec fn are_in_order(blocks: [Block]) -> Bool {
  every at in 1..blocks.size {
    reading_order(blocks[at - 1].area) <= reading_order(blocks[at].area)
  }
}

// Returns the positions of two blocks that share a cell, if there are any. The blocks have to be in
// reading order.
pub fn find_overlap(blocks: [Block]) -> (Size, Size)? {
  // The latest block in each stretch of columns, by its first column. They have no column in
  // common.
  var latest = SortedMap<Line, Size>.new()
  for index, block in blocks {
    while latest.iter().at_most(block.area.columns.last).descending().first() is some(entry) {
      (column, earlier) = (entry.key, entry.value)
      if not blocks[earlier].area.columns.overlaps(block.area.columns) { break }
      if blocks[earlier].area.rows.overlaps(block.area.rows) { return (earlier, index) }
      _ = latest.remove(column)  // It ended above this block, and so above all the later ones.
    }

    _ = latest.put(block.area.columns.first, index)
  }

  none
}
