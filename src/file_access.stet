// Reads, saves and prints. This is the only module that touches files, so all that protects the
// input is here. A command could harm it in three ways, and each has a guard:
// - by printing to it, which `is_sent_to` finds;
// - by clearing it away as the hidden file of an earlier save, which `is_unfinished_save` finds;
// - by saving over it, which `save` refuses.
// The claims in main.stet say that no command gets around them.
import cli
import file_trees
import io
import ./failure { Failure }
import ./file_reader
import ./file_writer
import ./text_reader
import ./workbook { Workbook }

pub type Stream = stdout | stderr

pub fn refuse_if_stdout(input: cli.File) {
  if is_sent_to(:stdout, input) {
    message = "standard output is the input, which is never changed"
    fail Failure { stage: :cannot_start, message }
  }
}

// Only a regular file counts. One that can't be looked up can't be read either, which is reported
// later.
pub fn is_sent_to(stream: Stream, file: cli.File) -> Bool {
  {
    io.stat(file.path())?.kind is some(:file) and match stream {
      :stdout => io.is_same_file(file.path(), "/dev/stdout")
      :stderr => io.is_same_file(file.path(), "/dev/stderr")
    }
  } catch io.Error(_) {
    false
  }
}

pub fn refuse_if_unfinished_save(input: cli.File) {
  if is_unfinished_save(input) {
    message = "the input is named like an unfinished save, which a save may delete; rename it first"
    fail Failure { stage: :cannot_start, message }
  }
}

// A save first writes a hidden file, and deletes one that an interrupted save left under that name.
fn is_unfinished_save(file: cli.File) -> Bool {
  {
    stat = io.stat_no_follow(file.path()) else return false
    has_unfinished_name(file.text())
      or (stat.kind is :link and has_unfinished_name(io.real_path(file.path())))
  } catch io.Error(e) {
    if e.reason is :missing { return false }  // /dev/stdin may lead to a pipe, which has no name.
    fail Failure { stage: :cannot_start, message: e.unquoted() }
  }
}

// std also counts the names that it gives to unfinished folders, which rebook never saves.
fn has_unfinished_name(path: Str) -> Bool {
  name = path.cut_last('/').1 else path
  file_trees.is_unfinished(name) and name.lower_ascii().ends_with(".saving~")
}

pub fn save(book: Workbook, out: Path, input: Path) {
  // The input is never overwritten.
  claim before io.save(path, _, _) { io.is_same_file(input, path) returned false }

  // It only returns if the file was saved.
  claim if succeeds { io.save(out, _, _) returned _ }

  {
    if io.is_same_file(input, out) {
      fail Failure { stage: :cannot_start, message: "--out is the input, which is never changed" }
    }

    io.save(out, file_writer.encode(book))
  } catch io.Error(e) {
    fail Failure { stage: :output_lost, message: e.unquoted() }
  }
}

// The list mustn't go where the workbook does, as standard output would with -o /dev/stdout.
pub fn stream_for_list(out: Path) -> Stream {
  {
    // A terminal or /dev/null keeps no workbook to spoil.
    if io.stat(out)?.kind is some(:char_device) { return :stdout }
    if not io.is_same_file(out, "/dev/stdout") { return :stdout }
    if not io.is_same_file(out, "/dev/stderr") { return :stderr }
  } catch io.Error(e) {
    fail Failure { stage: :output_lost, message: e.unquoted() }
  }

  message = "--out is where both output and errors go, so losses could not be listed"
  fail Failure { stage: :cannot_start, message }
}

pub fn read_text(file: cli.File) -> Workbook {
  text = read_bytes(file).into_text()
    else fail Failure { stage: :refused, message: "{file.text()}: it isn't UTF-8 text" }
  text_reader.read(text) catch e {
    fail Failure { stage: :refused, message: "{file.text()}:{e.line}:{e.column}: {e.message}" }
  }
}

pub fn load(file: cli.File) -> Workbook {
  bytes = read_bytes(file)
  file_reader.decode(bytes) catch e {
    fail Failure { stage: :refused, message: "{file.text()}: {e.message}" }
  }
}

fn read_bytes(file: cli.File) -> List<u8> {
  io.reader(file.path()).read_all() catch e {
    fail Failure { stage: :cannot_start, message: e.unquoted() }
  }
}

pub fn print_lines(stream: Stream, fill: fn(fn(Str) fails io.Error) fails io.Error) {
  {
    match stream {
      :stdout => io.with_stdout(add => fill(line => add("{line}\n")))
      :stderr => fill(line => {
        if Stderr.write("{line}\n") is :failed(reason) { fail io.error("/dev/stderr", reason) }
      })
    }
  } catch e {
    fail Failure { stage: :output_lost, message: "the output is incomplete: {e.text()}" }
  }
}
