// Helpers that the tests of several modules share. None of them works out an expected answer.
import ./following { LineEdit }
import ./grid { Axis }
import ./line_edits
import ./outcome { Outcome }
import ./report
import ./shift { Action, Shift }
import ./text_printer { Layout }
import ./text_reader
import ./workbook { Workbook }

pub fn printed(book: Workbook, layout: Layout = :blocks) -> Text {
  var lines = List<Text>()
  text_printer.print(book, layout, line => lines.push(line))
  lines.join("\n")
}

// Printed text, cut at each sheet. `names` has the lines that come before the first.
pub data Sections { names: List<Text> = [], sheets: List<PrintedSheet> = [] }

pub data PrintedSheet { label: Text, lines: List<Text> = [] }

pub fn printed_sections(book: Workbook, layout: Layout = :blocks) -> Sections {
  var sections = Sections {}
  for line in printed(book, layout).lines() {
    if line.strip_prefix("sheet ") is some(label) {
      sections.sheets.push(PrintedSheet { label })
    } else if edit sections.sheets.last() is some(sheet) {
      sheet.lines.push(line)
    } else {
      sections.names.push(line)
    }
  }

  sections
}

pub fn report_lines(before: Workbook, outcome: Outcome) -> List<Text> {
  var lines = List<Text>()
  report.print(before, outcome, line => lines.push(line))
  lines
}

// Builds a workbook that starts with the sheet S, from statements with semicolons between them.
// Returns it, and the outcome of editing that sheet's lines.
pub fn build_and_edit(
  statements: Str,
  action: Action,
  axis: Axis,
  lines: Str,
) -> (Workbook, Outcome) {
  book = text_reader.read("sheet S\n" + statements.replace("; ", "\n"))
  shift = Shift { action, axis, lines: axis.parse_interval(lines) else panic("they're lines") }
  outcome = line_edits.edit_lines(book, LineEdit { sheet: 0, shift })
  (book, outcome)
}
