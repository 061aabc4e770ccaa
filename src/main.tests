// These tests run the real main on a simulated machine.
import server/scenarios {
  CommandResult, check_all_or_nothing, read_file_bytes, run_command, write_file,
}

const orders = """
  name Rate = Setup!$B$1
  sheet Orders
  B2 4
  C2:C4 =B2*(1+Rate)
  B3 2.5
  B4 10
  C5 =SUM(C2:C4)
  sheet Setup
  A1 "Tax"
  B1 0.2

  """

// Runs a test's commands on a machine that has orders.txt, and its workbook in orders.rbk.
fn with_orders(scene: fn()) {
  scenarios.run(main, autostart: false, files: [("orders.txt", orders)], () => {
    expect run_command("build orders.txt -o orders.rbk") == CommandResult {}
    scene()
  })
}

fn failure(exit_code: u8, message: Str) -> CommandResult {
  CommandResult { exit_code, stderr: "rebook: {message}\n" }
}

test "a workbook prints as it was written" with scenarios {
  with_orders(() => {
    expect run_command("print orders.rbk") == CommandResult { stdout: orders }
    expect run_command("print orders.rbk --cells").stdout.contains("\nC4 =B4*(1+Rate)\n")
  })
}

test "bad input is reported, and nothing is written" with scenarios {
  with_orders(() => {
    write_file("bad.txt", "sheet S\nA1 =(1")
    expect run_command("build bad.txt -o new") == failure(1, "bad.txt:2:7: expected )")
    expect run_command("build orders.rbk -o new") == failure(1, "orders.rbk: it isn't UTF-8 text")
    expect run_command("print orders.txt") == failure(1, "orders.txt: it isn't a workbook")
    expect run_command("build nothing -o new") == failure(2, "nothing: no such file or folder")
    expect run_command("build orders.txt").exit_code == 2
    expect read_file_bytes("new") is none
    expect run_command("build orders.txt -o no/new") == failure(3, "no/new: no such file or folder")
  })
}

test "every command that writes a workbook needs --out" with scenarios {
  command = each(
    "build orders.txt",
    "insert-rows orders.rbk Orders 1",
    "insert-sheet orders.rbk New",
    "delete-sheet orders.rbk Setup",
    "move-sheet orders.rbk Setup --before Setup",
  )
  with_orders(() => {
    expect run_command(command) == failure(2, "--out is needed (see --help)")
  })
}

test "the input can't be the output" with scenarios {
  with_orders(() => {
    expect run_command("build orders.txt -o ./orders.txt")
      == failure(2, "--out is the input, which is never changed")
    expect scenarios.read_file("orders.txt") == orders
  })
}

test "no edit writes over its input" with scenarios {
  command = each(
    "insert-rows orders.rbk Orders 1",
    "delete-columns orders.rbk Orders B",
    "insert-sheet orders.rbk New",
    "delete-sheet orders.rbk Setup",
    "move-sheet orders.rbk Orders",
  )
  with_orders(() => {
    before = read_file_bytes("orders.rbk")
    expect run_command("{command} -o ./orders.rbk")
      == failure(2, "--out is the input, which is never changed")
    expect read_file_bytes("orders.rbk") == before
  })
}

test "nothing is listed if the new workbook can't be saved" with scenarios {
  with_orders(() => {
    expect run_command("delete-sheet orders.rbk Setup -o no/new")
      == failure(3, "no/new: no such file or folder")
  })
}

test "a damaged workbook isn't edited" with scenarios {
  with_orders(() => {
    var file = read_file_bytes("orders.rbk") else panic("it was built")
    file[file.size / 2] ^= 1
    write_file("orders.rbk", file)
    expect run_command("delete-rows orders.rbk Orders 3 -o new")
      == failure(1, "orders.rbk: it's damaged: its checksum is wrong")
    expect read_file_bytes("new") is none
  })
}

test "whatever fails, a build is written whole or not at all" with scenarios {
  with_orders(() => check_all_or_nothing("build orders.txt -o new", reads: ["print new"]))
}

test "deleting a row writes a new file, lists the losses and leaves the input alone"
    with scenarios {
  with_orders(() => {
    before = read_file_bytes("orders.rbk")
    expect run_command("delete-rows orders.rbk orders 3 -o new") == CommandResult {
      stdout: "Orders!C4 (moved from C5) lost cells of C2:C4, now =SUM(C2:C3)\n",
    }

    expect run_command("print new").stdout.contains("B2 4\nC2:C3 =B2*(1+Rate)\nB3 10\n")
    expect run_command("delete-rows orders.rbk Orders 3 -o orders.rbk").exit_code == 2
    expect read_file_bytes("orders.rbk") == before
  })
}

test "deleting what was just inserted gives back the same file" with scenarios {
  (lines, range) = each(("rows", "1:2"), ("columns", "B:D"))
  sheet = each("Orders", "Setup")
  with_orders(() => {
    expect run_command("insert-{lines} orders.rbk {sheet} {range} -o wider") == CommandResult {}
    expect read_file_bytes("wider") != read_file_bytes("orders.rbk")
    expect run_command("delete-{lines} wider {sheet} {range} -o back") == CommandResult {}
    expect read_file_bytes("back") == read_file_bytes("orders.rbk")
  })
}

test "an edit that can't be made is refused, and nothing is written" with scenarios {
  with_orders(() => {
    expect run_command("delete-rows orders.rbk Sales 1 -o new")
      == failure(1, "there's no sheet named Sales")
    expect run_command("insert-columns orders.rbk Setup A:XFC -o new")
      == failure(1, "this would push cells of B1 off the sheet")
    expect run_command("delete-rows orders.rbk Setup 0 -o new")
      == failure(2, "expected a row or a range of them, within 1:1048576")
    expect run_command("delete-columns orders.rbk Setup 2 -o new")
      == failure(2, "expected a column or a range of them, within A:XFD")
    expect read_file_bytes("new") is none
  })
}

test "whatever fails, an edit replaces an older output whole or not at all" with scenarios {
  with_orders(() => {
    expect run_command("build orders.txt -o new") == CommandResult {}
    check_all_or_nothing("delete-rows orders.rbk Orders 3 -o new", reads: [
      "print new", "print orders.rbk",
    ])
  })
}

test "sheets are inserted and deleted" with scenarios {
  with_orders(() => {
    expect run_command("insert-sheet orders.rbk 2027 --before Setup -o a") == CommandResult {}
    expect run_command("insert-sheet a Last -o b") == CommandResult {}
    expect run_command("print b").stdout
      == orders.replace("sheet Setup", "sheet '2027'\nsheet Setup") + "sheet Last\n"
    expect run_command("insert-sheet b last -o c")
      == failure(1, "there's already a sheet named last")
    expect run_command("delete-sheet b Setup -o c").stdout.lines() == [
      "name Rate lost cells of Setup!$B$1, now #REF!",
      "Orders!C2:C4 lost cells of Rate, now =B2*(1+Rate)",
    ]
    expect read_file_bytes("c") is some(file) and not file.contains("Tax")
  })
}

test "a sheet is moved before another, or last, and moving it back gives the same file"
    with scenarios {
  with_orders(() => {
    expect run_command("move-sheet orders.rbk setup --before ORDERS -o a") == CommandResult {}
    expect run_command("print a").stdout.lines().filter(line => line.starts_with("sheet"))
      == ["sheet Setup", "sheet Orders"]
    expect run_command("move-sheet a Setup -o b") == CommandResult {}
    expect read_file_bytes("b") == read_file_bytes("orders.rbk")
  })
}

test "a move to where things already are writes the same workbook" with scenarios {
  command = each("move-sheet orders.rbk Setup", "move-sheet orders.rbk Orders --before Setup")
  with_orders(() => {
    expect run_command("{command} -o new") == CommandResult {}
    expect read_file_bytes("new") == read_file_bytes("orders.rbk")
  })
}

test "a sheet isn't moved before itself, or if either name is unknown" with scenarios {
  with_orders(() => {
    expect run_command("move-sheet orders.rbk Setup --before SETUP -o new")
      == failure(1, "--before is the sheet that's being moved")
    expect run_command("move-sheet orders.rbk Setup --before Sales -o new")
      == failure(1, "there's no sheet named Sales")
    expect run_command("move-sheet orders.rbk Sales -o new")
      == failure(1, "there's no sheet named Sales")
    expect read_file_bytes("new") is none
  })
}

test "a sheet isn't deleted by a name that has an extra space" with scenarios {
  with_orders(() => {
    expect run_command("delete-sheet orders.rbk 'Setup ' -o new")
      == failure(1, "there's no sheet named 'Setup '")
    expect read_file_bytes("new") is none
  })
}

test "two names with a colon between them aren't built as columns" with scenarios {
  with_orders(() => {
    write_file("year.txt", "name Jan = S!B1\nname Dec = S!M1\nsheet S\nB1:M1 5\nA2 =SUM(Jan:Dec)\n")
    write_file("late.txt", "sheet S\nA2 =SUM(S!$B:tax)\nname TAX = S!M1\n")
    advice = "has an area's name at one end; use capitals if you mean columns"
    expect run_command("build year.txt -o new") == failure(1, "year.txt:5:9: Jan:Dec {advice}")
    expect run_command("build late.txt -o new") == failure(1, "late.txt:2:11: $B:tax {advice}")
    expect read_file_bytes("new") is none
  })
}

const at_the_edge = """
  name Tail = S!A2:A1048576
  name Last = S!A1048576
  sheet S
  C1 =SUM(A2:A1048576)
  C2 =SUM(Tail)
  C3 =SUM(A2:A1048576)+B1048576
  C4 =SUM(Tail)+Last
  C5 =SUM(E1:XFD1)
  D6:D7 =SUM(A1048574:A1048575)
  """

test "a range that's pushed partly off the sheet isn't listed, but one that's partly deleted is"
    with scenarios {
  with_orders(() => {
    write_file("edge.txt", at_the_edge)
    expect run_command("build edge.txt -o edge") == CommandResult {}
    expect run_command("insert-rows edge S 10:11 -o rows") == CommandResult {
      stdout: """
        name Last lost cells of S!$A$1048576, now #REF!
        S!C3 lost cells of B1048576, now =SUM(A2:A1048576)+#REF!
        S!C4 lost cells of Last, now =SUM(Tail)+Last
        S!D7 lost cells of A1048575:A1048576, now =SUM(#REF!)

        """,
    }

    expect run_command("insert-columns edge S B -o columns") == CommandResult {}
    expect run_command("delete-columns columns S XFD -o fewer")
      == CommandResult { stdout: "S!D5 lost cells of F1:XFD1, now =SUM(F1:XFC1)\n" }
  })
}
