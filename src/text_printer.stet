// Prints a workbook in the text form that text_reader reads.
import ./formula_printer
import ./grid { Area }
import ./words
import ./workbook { Block, Content, Workbook }

// Whether a block gets one line, or one for each of its cells.
pub type Layout = blocks | cells

pub fn print<E>(book: Workbook, layout: Layout, print_line: fn(Str) fails E) {
  // Empty text wouldn't build.
  if book.names.is_empty() and book.sheets.is_empty() { print_line("# no sheets") }

  for named in book.names {
    print_line("name {named.name} = {formula_printer.spell_target(book, named)}")
  }

  for sheet in book.sheets {
    print_line("sheet {words.sheet_label(sheet.name)}")
    for block in sheet.blocks {
      match layout {
        :blocks => print_line(content_line(book, block.area, block.content))
        :cells => print_cells(book, block, print_line)
      }
    }
  }
}

fn print_cells<E>(book: Workbook, block: Block, print_line: fn(Str) fails E) {
  for row in block.area.rows.first..=block.area.rows.last {
    for column in block.area.columns.first..=block.area.columns.last {
      print_line(content_line(book, Area.cell(row, column), block.content))
    }
  }
}

fn content_line(book: Workbook, area: Area, content: Content) -> Text {
  match content {
    :constant(value) => "{area} {value.spelled(book.strings)}"
    :formula(tokens) => "{area} ={formula_printer.spell(book, tokens, area)}"
  }
}
