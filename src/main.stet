// The command line. This is the only module that touches files or prints.
import cli
import io
import system
import ./file_reader
import ./file_writer
import ./text_printer
import ./text_reader
import ./workbook { Workbook }

// Builds, prints and restructures binary workbooks.
type Command =
  | build(text: cli.File, Output)        // make a workbook from text
  | print(book: cli.File, PrintOptions)  // print a workbook as text

data Output {
  out: cli.File,  // where to write the new workbook
}

data PrintOptions {
  cells: Bool,  // give each cell of a block its own line
}

Command is cli.Cli
Output is cli.Cli { out as "-o --out FILE" }

table Stage    | exit_code: u8 {
  refused      | 1
  cannot_start | 2
  output_lost  | 3
}

type Failure { stage: Stage, message: Text }

fn main() -> u8 {
  command = cli.read<Command>("rebook") catch e { return cli.report(e) }
  run(command) catch e {
    return io.report(e.stage.exit_code, "rebook: {system.unquoted_line(e.message)}")
  }

  0
}

fn run(command: Command) {
  match command {
    :build(text, output) => {
      book = read_text(text)
      save(book, output.out.path(), text.path())
    }
    :print(file, options) => {
      book = load(file)
      print_lines(
        line => text_printer.print(book, if options.cells { :cells } else { :blocks }, line)
      )
    }
  }
}

fn read_bytes(file: cli.File) -> List<u8> {
  io.reader(file.path()).read_all() catch e {
    fail Failure { stage: :cannot_start, message: e.unquoted() }
  }
}

fn read_text(file: cli.File) -> Workbook {
  text = read_bytes(file).into_text()
    else fail Failure { stage: :refused, message: "{file.text()}: it isn't UTF-8 text" }
  text_reader.read(text) catch e {
    fail Failure { stage: :refused, message: "{file.text()}:{e.line}:{e.column}: {e.message}" }
  }
}

fn load(file: cli.File) -> Workbook {
  bytes = read_bytes(file)
  file_reader.decode(bytes) catch e {
    fail Failure { stage: :refused, message: "{file.text()}: {e.message}" }
  }
}

fn save(book: Workbook, out: Path, input: Path) {
  // The input is never overwritten.
  claim before io.save(path, _, _) { io.is_same_file(input, path) returned false }

  {
    if io.is_same_file(input, out) {
      fail Failure { stage: :cannot_start, message: "--out is the input, which is never changed" }
    }

    io.save(out, file_writer.encode(book))
  } catch io.Error(e) {
    fail Failure { stage: :output_lost, message: e.unquoted() }
  }
}

fn print_lines(fill: fn(fn(Str) fails io.Error) fails io.Error) {
  io.with_stdout(add => fill(line => add("{line}\n"))) catch e {
    fail Failure { stage: :output_lost, message: "the output is incomplete: {e.text()}" }
  }
}
