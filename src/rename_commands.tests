// These tests run whole commands.
import server/scenarios { CommandResult, read_file_bytes, run_command }
import ./main { failure, with_book }

const year = """
  name Sales2026 = Draft!B2:B4
  name Rate = Setup!B1
  name Old = #REF!
  sheet Draft
  A1 "Rate"
  B2:B4 10
  C2:C4 =B2*(1+Rate)
  B5 =SUM(Sales2026)+Draft!B1
  sheet Setup
  B1 0.25
  B2 =Draft!B5+INDIRECT("Draft!B5")
  B3 =RATE(12,1,Rate)+Old

  """

test "a sheet takes its name as typed, and renaming it back gives the same file" with scenarios {
  (name, label) = each(
    ("Draft", "Draft"),
    ("DRAFT", "DRAFT"),
    ("rate", "rate"),
    (" 2027 plan", "' 2027 plan'"),
    ("--old", "'--old'"),
  )
  with_book(year, () => {
    expect run_command("rename-sheet -o new -- book.rbk draft '{name}'") == CommandResult {}
    expect run_command("print new").stdout.contains("\nB2 ={label}!B5+INDIRECT(\"Draft!B5\")\n")
    expect (read_file_bytes("new") == read_file_bytes("book.rbk")) == (name == "Draft")
    expect run_command("rename-sheet -o back -- new '{name}' Draft") == CommandResult {}
    expect read_file_bytes("back") == read_file_bytes("book.rbk")
  })
}

test "a sheet and two areas are renamed in turn, and then renamed back" with scenarios {
  with_book(year, () => {
    for command in [
      `rename-sheet book.rbk draft "Bob's plan" -o one.rbk`,
      "rename-area one.rbk RATE Mark_up.net -o two.rbk",
      "rename-area two.rbk Sales2026 SALES2026 -o three.rbk",
      "rename-area three.rbk mark_up.NET Rate -o four.rbk",
      `rename-sheet four.rbk "BOB'S PLAN" Draft -o five.rbk`,
      "rename-area five.rbk Sales2026 Sales2026 -o back.rbk",
    ] {
      expect run_command(command) == CommandResult {}
    }

    expect run_command("print three.rbk") == CommandResult {
      stdout: """
        name SALES2026 = 'Bob''s plan'!$B$2:$B$4
        name Mark_up.net = Setup!$B$1
        name Old = #REF!
        sheet 'Bob''s plan'
        A1 "Rate"
        B2:B4 10
        C2:C4 =B2*(1+Mark_up.net)
        B5 =SUM(SALES2026)+'Bob''s plan'!B1
        sheet Setup
        B1 0.25
        B2 ='Bob''s plan'!B5+INDIRECT("Draft!B5")
        B3 =RATE(12,1,Mark_up.net)+Old

        """,
    }

    expect read_file_bytes("back.rbk") == read_file_bytes("book.rbk")
  })
}

test "renaming an area to what it's called writes the same workbook" with scenarios {
  with_book(year, () => {
    expect run_command("rename-area book.rbk old Old -o new") == CommandResult {}
    expect read_file_bytes("new") == read_file_bytes("book.rbk")
  })
}

test "a sheet isn't renamed if it's unknown, or if the name is empty or taken" with scenarios {
  with_book(year, () => {
    expect run_command("rename-sheet book.rbk Rate Plan -o never.rbk")
      == failure(1, "there's no sheet named Rate")
    expect run_command("rename-sheet book.rbk Draft '' -o never.rbk")
      == failure(1, "a sheet's name can't be empty")
    expect run_command("rename-sheet book.rbk Draft SETUP -o never.rbk")
      == failure(1, "there's already a sheet named SETUP")
    expect read_file_bytes("never.rbk") is none
  })
}

test "an area isn't renamed if it's unknown, or if the name is bad or taken" with scenarios {
  with_book(year, () => {
    expect run_command("rename-area book.rbk Draft Plan -o never.rbk")
      == failure(1, "there's no area named Draft")
    expect run_command("rename-area book.rbk 'Rate ' Tax -o never.rbk")
      == failure(1, "there's no area named 'Rate '")
    expect run_command("rename-area book.rbk Rate old -o never.rbk")
      == failure(1, "there's already an area named old")
    for name in ["net sales", "", "2027", "FY2027", "true"] {
      expect run_command("rename-area book.rbk Sales2026 '{name}' -o never.rbk")
        == failure(1, "an area's name has to be one word that isn't a cell, TRUE or FALSE")
    }

    expect read_file_bytes("never.rbk") is none
  })
}
