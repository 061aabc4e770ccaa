import ./text_printer { Layout }
import ./workbook { Workbook }

pub fn printed(book: Workbook, layout: Layout = :blocks) -> Text {
  var lines = List<Text>()
  text_printer.print(book, layout, line => lines.push(line))
  lines.join("\n")
}
