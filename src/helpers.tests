import ./text_printer
import ./workbook { Workbook }

pub fn printed(book: Workbook) -> Text {
  var lines = List<Text>()
  text_printer.print(book, line => lines.push(line))
  lines.join("\n")
}
