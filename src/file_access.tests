// These tests run whole commands. The scripts in test/ add links, pipes and redirections.
import server/scenarios {
  CommandResult, check_all_or_nothing, read_file_bytes, run_command, write_file,
}
import ./main { failure, orders, with_book }

// The input is never changed.

test "the input can't be the output" with scenarios {
  with_book(orders, () => {
    expect run_command("build book.txt -o ./book.txt")
      == failure(2, "--out is the input, which is never changed")
    expect scenarios.read_file("book.txt") == orders
  })
}

test "no edit writes over its input" with scenarios {
  command = each(
    "insert-rows book.rbk Orders 1",
    "delete-columns book.rbk Orders B",
    "insert-sheet book.rbk New",
    "delete-sheet book.rbk Setup",
    "move-columns book.rbk Orders B --before A",
    "move-sheet book.rbk Orders",
    "rename-sheet book.rbk Setup Setup",
    "rename-area book.rbk Rate Tax",
  )
  with_book(orders, () => {
    before = read_file_bytes("book.rbk")
    expect run_command("{command} -o ./book.rbk")
      == failure(2, "--out is the input, which is never changed")
    expect read_file_bytes("book.rbk") == before
  })
}

test "deleting a row writes a new file, lists what was lost and leaves the input alone"
    with scenarios {
  with_book(orders, () => {
    before = read_file_bytes("book.rbk")
    expect run_command("delete-rows book.rbk orders 3 -o new") == CommandResult {
      stdout: "Orders!C4 (moved from C5) lost cells of C2:C4, now =SUM(C2:C3)\n",
    }

    expect run_command("print new").stdout.contains("B2 4\nC2:C3 =B2*(1+Rate)\nB3 10\n")
    expect run_command("delete-rows book.rbk Orders 3 -o book.rbk").exit_code == 2
    expect read_file_bytes("book.rbk") == before
  })
}

test "what an interrupted save left behind isn't deleted by being an input" with scenarios {
  hidden = ".new.2138d5192571b731.saving~"
  (original, command) =
    each(("book.rbk", "delete-sheet {hidden} Setup"), ("book.txt", "build {hidden}"))
  with_book(orders, () => {
    contents = read_file_bytes(original) else panic("it's there")
    write_file(hidden, contents)
    outcome = run_command("{command} -o new")
    expect read_file_bytes(hidden) == contents
    expect outcome == failure(
      2,
      "the input is named like an unfinished save, which a save may delete; rename it first",
    )
    expect read_file_bytes("new") is none
  })
}

// The output is written whole or not at all.

test "whatever fails, a build is written whole or not at all" with scenarios {
  with_book(orders, () => check_all_or_nothing("build book.txt -o new", reads: ["print new"]))
}

test "whatever fails, an edit replaces an older output whole or not at all" with scenarios {
  with_book(orders, () => {
    expect run_command("build book.txt -o new") == CommandResult {}
    check_all_or_nothing("delete-rows book.rbk Orders 3 -o new", reads: [
      "print new", "print book.rbk",
    ])
  })
}

test "a pipeline that gives no text doesn't empty the workbook" with scenarios {
  with_book(orders, () => {
    before = read_file_bytes("book.rbk")
    write_file("blank.txt", each("", "\n  \r\n"))
    expect run_command("build blank.txt -o book.rbk")
      == failure(1, "blank.txt:1:1: the text is empty")
    expect read_file_bytes("book.rbk") == before
  })
}

test "nothing is listed if the new workbook can't be saved" with scenarios {
  with_book(orders, () => {
    expect run_command("delete-sheet book.rbk Setup -o no/new")
      == failure(3, "no/new: no such file or folder")
  })
}

// Input that can't be used is refused.

test "bad input is reported, and nothing is written" with scenarios {
  with_book(orders, () => {
    write_file("bad.txt", "sheet S\nA1 =(1")
    expect run_command("build bad.txt -o new") == failure(1, "bad.txt:2:7: expected )")
    expect run_command("build book.rbk -o new") == failure(1, "book.rbk: it isn't UTF-8 text")
    expect run_command("print book.txt") == failure(1, "book.txt: it isn't a workbook")
    expect run_command("build nothing -o new") == failure(2, "nothing: no such file or folder")
    expect run_command("build book.txt").exit_code == 2
    expect read_file_bytes("new") is none
    expect run_command("build book.txt -o no/new") == failure(3, "no/new: no such file or folder")
  })
}

test "a damaged workbook isn't edited" with scenarios {
  with_book(orders, () => {
    var file = read_file_bytes("book.rbk") else panic("it was built")
    file[file.size / 2] ^= 1
    write_file("book.rbk", file)
    expect run_command("delete-rows book.rbk Orders 3 -o new")
      == failure(1, "book.rbk: it's damaged: its checksum is wrong")
    expect read_file_bytes("new") is none
  })
}
