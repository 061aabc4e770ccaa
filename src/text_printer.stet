// Prints a workbook in the text form that text_reader reads.
import ./words
import ./workbook { Block, Workbook }

pub fn print<E>(book: Workbook, print_line: fn(Str) fails E) {
  for sheet in book.sheets {
    print_line("sheet {words.sheet_label(sheet.name)}")
    for block in sheet.blocks { print_line(block_line(book, block)) }
  }
}

fn block_line(book: Workbook, block: Block) -> Text {
  match block.content {
    :constant(value) => "{block.area} {value.spelled(book.strings)}"
  }
}
