// Runs a command: checks its input, and then builds, prints or edits a workbook.
import cli
import io
import system
import ./commands { Command, required }
import ./failure { Failure, Stage }
import ./file_access { is_sent_to, load, print_lines, save }
import ./line_commands { LineRequest, read_deletion, read_insertion, read_move }
import ./outcome { Outcome }
import ./rename_commands { rename_area, rename_sheet }
import ./report
import ./sheet_commands { delete_sheet, insert_sheet, move_sheet }
import ./text_printer
import ./workbook { Workbook }

// No command changes its input. A file is only ever written whole, and only after finding that it's
// not the one that was read.
claim never uses files except [files.read, io.save]

claim before io.save(out, _, _) {
  last file_access.read_bytes(input) returned _
    and io.is_same_file(input.path(), out) returned false
}

fn main() -> u8 {
  // No command starts until each stream has been found not to be its input.
  claim before run(command) {
    is_sent_to(:stdout, command.input()) returned false
      and is_sent_to(:stderr, command.input()) returned false
  }

  command = cli.read<Command>("rebook") catch e { return cli.report(e) }

  // Even saying why would change the input.
  if is_sent_to(:stderr, command.input()) { return Stage.cannot_start.exit_code }

  {
    file_access.refuse_if_stdout(command.input())
    run(command)
  } catch e {
    return io.report(e.stage.exit_code, "rebook: {system.unquoted_line(e.message)}")
  }

  0
}

fn run(command: Command) {
  // Nothing is saved until the input has been found not to be a file that a save may delete.
  claim before io.save(_, _, _) {
    file_access.is_unfinished_save(command.input()) returned false
  }

  if command is not :print(_, _) { file_access.refuse_if_unfinished_save(command.input()) }

  match command {
    :build(text, output) => {
      out = required(output.out)
      save(file_access.read_text(text), out, text.path())
    }
    :print(file, options) => {
      book = load(file)
      print_lines(
        :stdout,
        line => text_printer.print(book, if options.cells { :cells } else { :blocks }, line),
      )
    }
    :insert_rows(file, sheet, rows, output) =>
      run_line_command(file, sheet, read_insertion(:rows, rows), output.out)
    :delete_rows(file, sheet, rows, output) =>
      run_line_command(file, sheet, read_deletion(:rows, rows), output.out)
    :insert_columns(file, sheet, columns, output) =>
      run_line_command(file, sheet, read_insertion(:columns, columns), output.out)
    :delete_columns(file, sheet, columns, output) =>
      run_line_command(file, sheet, read_deletion(:columns, columns), output.out)
    :move_rows(file, sheet, rows, options) =>
      run_line_command(file, sheet, read_move(:rows, rows, options.before), options.out)
    :move_columns(file, sheet, columns, options) =>
      run_line_command(file, sheet, read_move(:columns, columns, options.before), options.out)
    :insert_sheet(file, name, options) =>
      edit_file(file, required(options.out), book => insert_sheet(book, name, options.before))
    :delete_sheet(file, sheet, output) =>
      edit_file(file, required(output.out), book => delete_sheet(book, sheet))
    :move_sheet(file, sheet, options) =>
      edit_file(file, required(options.out), book => move_sheet(book, sheet, options.before))
    :rename_sheet(file, sheet, name, output) =>
      edit_file(file, required(output.out), book => rename_sheet(book, sheet, name))
    :rename_area(file, area, name, output) =>
      edit_file(file, required(output.out), book => rename_area(book, area, name))
  }
}

fn run_line_command(file: cli.File, sheet: Str, request: LineRequest, out: cli.File?) {
  path = required(out)
  request.check_before_loading()
  edit_file(file, path, book => request.apply(book, sheet))
}

fn edit_file(file: cli.File, out: Path, change: fn(Workbook) -> Outcome fails Failure) {
  // The list is only printed for a workbook that was saved, and no edit succeeds without that step.
  claim before print_lines(_, _) { save returned _ }
  claim if succeeds { print_lines returned _ }

  book = load(file)
  outcome = change(book)
  stream = file_access.stream_for_list(out)  // This comes first, since a save replaces the file.
  save(outcome.book, out, file.path())
  print_lines(stream, line => report.print(book, outcome, line))
}
