// These tests run the real main on a simulated machine. So do those of file_access, line_commands,
// sheet_commands and rename_commands, which use the helpers here.
import server/scenarios { CommandResult, read_file_bytes, run_command, write_file }

pub const orders = """
  name Rate = Setup!$B$1
  sheet Orders
  B2 4
  C2:C4 =B2*(1+Rate)
  B3 2.5
  B4 10
  C5 =SUM(C2:C4)
  sheet Setup
  A1 "Tax"
  B1 0.2

  """

// Runs a test's commands on a machine that has no files.
fn with_no_files(scene: fn()) { scenarios.run(main, autostart: false, scene) }

// Runs them on a machine that has `text` in book.txt, and its workbook in book.rbk.
pub fn with_book(text: Str, scene: fn()) {
  scenarios.run(main, autostart: false, files: [("book.txt", text)], () => {
    expect run_command("build book.txt -o book.rbk") == CommandResult {}
    scene()
  })
}

pub fn failure(exit_code: u8, message: Str) -> CommandResult {
  CommandResult { exit_code, stderr: "rebook: {message}\n" }
}

pub fn mistaken(argument: Str) -> CommandResult {
  failure(1, "{argument} has an area's name; use capitals if you mean columns")
}

// Building and printing.

test "a workbook prints as it was written" with scenarios {
  with_book(orders, () => {
    expect run_command("print book.rbk") == CommandResult { stdout: orders }
    expect run_command("print book.rbk --cells").stdout.contains("\nC4 =B4*(1+Rate)\n")
  })
}

test "a comment builds a workbook with no sheets, which prints as one" with scenarios {
  with_book("# nothing yet\n", () => {
    for command in ["print book.rbk", "print book.rbk --cells"] {
      expect run_command(command) == CommandResult { stdout: "# no sheets\n" }
    }
  })
}

test "two names with a colon between them aren't built as columns" with scenarios {
  with_no_files(() => {
    write_file("year.txt", "name Jan = S!B1\nname Dec = S!M1\nsheet S\nB1:M1 5\nA2 =SUM(Jan:Dec)\n")
    write_file("late.txt", "sheet S\nA2 =SUM(S!$B:tax)\nname TAX = S!M1\n")
    advice = "has an area's name at one end; use capitals if you mean columns"
    expect run_command("build year.txt -o new") == failure(1, "year.txt:5:9: Jan:Dec {advice}")
    expect run_command("build late.txt -o new") == failure(1, "late.txt:2:11: $B:tax {advice}")
    expect read_file_bytes("new") is none
  })
}

// Several kinds of edit.

test "every command that writes a workbook needs --out" with scenarios {
  command = each(
    "build book.txt",
    "insert-rows book.rbk Orders 1",
    "insert-sheet book.rbk New",
    "delete-sheet book.rbk Setup",
    "move-rows book.rbk Orders 2 --before 2",
    "move-sheet book.rbk Setup --before Setup",
    "rename-sheet book.rbk Setup Orders",
    "rename-area book.rbk Rate 2",
  )
  with_book(orders, () => {
    expect run_command(command) == failure(2, "--out is needed (see --help)")
  })
}

test "a move to where things already are writes the same workbook" with scenarios {
  command = each(
    "move-rows book.rbk Orders 1:3 --before 4",
    "move-columns book.rbk Orders B --before C",
    "move-sheet book.rbk Setup",
    "move-sheet book.rbk Orders --before Setup",
  )
  with_book(orders, () => {
    expect run_command("{command} -o new") == CommandResult {}
    expect read_file_bytes("new") == read_file_bytes("book.rbk")
  })
}

const running_total = """
  name Tax = Setup!B1
  sheet Orders
  B2:B4 4
  C2:C4 =(B2*(1+Tax))
  D2:D4 =D1+C2
  C5 =-(SUM(C2:C4)^2)-(Setup!B2-(1%))
  sheet Setup
  B1 0.25

  """

test "a row and then a sheet are deleted, and three other edits are refused" with scenarios {
  with_book(running_total, () => {
    expect run_command("delete-rows book.rbk Orders 3 -o rows.rbk") == CommandResult {
      stdout: """
        Orders!D3 (moved from D4) lost cells of D3, now =#REF!+C3
        Orders!C4 (moved from C5) lost cells of C2:C4, now =-(SUM(C2:C3)^2)-(Setup!B2-1%)

        """,
    }

    expect run_command("insert-sheet rows.rbk '2027 plan' --before Setup -o more.rbk")
      == CommandResult {}
    expect run_command("delete-sheet more.rbk setup -o fewer.rbk") == CommandResult {
      stdout: """
        name Tax lost cells of Setup!$B$1, now #REF!
        Orders!C2:C3 lost cells of Tax, now =B2*(1+Tax)
        Orders!C4 lost cells of Setup!B2, now =-(SUM(C2:C3)^2)-(#REF!-1%)

        """,
    }

    expect run_command("print fewer.rbk --cells") == CommandResult {
      stdout: """
        name Tax = #REF!
        sheet Orders
        B2 4
        B3 4
        C2 =B2*(1+Tax)
        C3 =B3*(1+Tax)
        D2 =D1+C2
        D3 =#REF!+C3
        C4 =-(SUM(C2:C3)^2)-(#REF!-1%)
        sheet '2027 plan'

        """,
    }

    before = read_file_bytes("book.rbk")
    expect run_command("move-columns book.rbk Orders B:Tax --before F -o never.rbk")
      == mistaken("B:Tax")
    expect run_command("insert-rows book.rbk Orders 1:1048572 -o never.rbk")
      == failure(1, "this would push cells of C5 off the sheet")
    expect run_command("delete-rows book.rbk Orders 3 -o ./book.rbk")
      == failure(2, "--out is the input, which is never changed")
    expect read_file_bytes("never.rbk") is none and read_file_bytes("book.rbk") == before
  })
}
