// These tests run whole commands.
import server/scenarios { CommandResult, read_file_bytes, run_command, write_file }
import ./main { failure, mistaken, orders, with_book }

// Insertions and deletions.

test "deleting what was just inserted gives back the same file" with scenarios {
  (lines, range) = each(("rows", "1:2"), ("columns", "B:D"))
  sheet = each("Orders", "Setup")
  with_book(orders, () => {
    expect run_command("insert-{lines} book.rbk {sheet} {range} -o wider") == CommandResult {}
    expect read_file_bytes("wider") != read_file_bytes("book.rbk")
    expect run_command("delete-{lines} wider {sheet} {range} -o back") == CommandResult {}
    expect read_file_bytes("back") == read_file_bytes("book.rbk")
  })
}

test "an edit that can't be made is refused, and nothing is written" with scenarios {
  with_book(orders, () => {
    expect run_command("delete-rows book.rbk Sales 1 -o new")
      == failure(1, "there's no sheet named Sales")
    expect run_command("insert-columns book.rbk Setup A:XFC -o new")
      == failure(1, "this would push cells of B1 off the sheet")
    expect run_command("delete-rows book.rbk Setup 0 -o new")
      == failure(2, "expected a row or a range of them, within 1:1048576")
    expect run_command("delete-columns book.rbk Setup 2 -o new")
      == failure(2, "expected a column or a range of them, within A:XFD")
    expect read_file_bytes("new") is none
  })
}

// The sheet's edge.

const at_the_edge = """
  name Tail = S!A2:A1048576
  name Last = S!A1048576
  sheet S
  C1 =SUM(A2:A1048576)
  C2 =SUM(Tail)
  C3 =SUM(A2:A1048576)+B1048576
  C4 =SUM(Tail)+Last
  C5 =SUM(E1:XFD1)
  D6:D7 =SUM(A1048574:A1048575)
  """

test "a range that's pushed partly off the sheet isn't listed, but one that's partly deleted is"
    with scenarios {
  with_book(at_the_edge, () => {
    expect run_command("insert-rows book.rbk S 10:11 -o rows") == CommandResult {
      stdout: """
        name Last lost cells of S!$A$1048576, now #REF!
        S!C3 lost cells of B1048576, now =SUM(A2:A1048576)+#REF!
        S!C4 lost cells of Last, now =SUM(Tail)+Last
        S!D7 lost cells of A1048575:A1048576, now =SUM(#REF!)

        """,
    }

    expect run_command("insert-columns book.rbk S B -o columns") == CommandResult {}
    expect run_command("delete-columns columns S XFD -o fewer")
      == CommandResult { stdout: "S!D5 lost cells of F1:XFD1, now =SUM(F1:XFC1)\n" }
  })
}

const long_ranges = """
  name Tax = S!E1:E3
  name Tail = S!A2:A1048576
  sheet S
  A2:A4 1
  B1:B3 =SUM(A1:A98)
  C1 =SUM(Tail)+SUM(A$200:A2)
  C2 =SUM(A2:A1048576)+SUM(A100:A200)
  E1:E3 0.25
  """

test "new lines that reach the sheet's edge don't cut a range short" with scenarios {
  with_book(long_ranges, () => {
    expect run_command("insert-rows book.rbk S 100:1048576 -o rows") == CommandResult {
      stdout: "S!C2 lost cells of A100:A200, now =SUM(A2:A1048576)+SUM(#REF!)\n",
    }

    expect run_command("print rows").stdout == """
      name Tax = S!$E$1:$E$3
      name Tail = S!$A$2:$A$1048576
      sheet S
      B1:B2 =SUM(A1:A98)
      C1 =SUM(Tail)+SUM(A$1048576:A2)
      E1:E3 0.25
      A2:A4 1
      C2 =SUM(A2:A1048576)+SUM(#REF!)
      B3 =SUM(A3:A1048576)

      """

    write_file("wide.txt", "sheet S\nB2 =SUM(E2:XFD2)\n")
    expect run_command("build wide.txt -o wide") == CommandResult {}
    expect run_command("insert-columns wide S H:XFD -o columns") == CommandResult {}
    expect read_file_bytes("columns") == read_file_bytes("wide")
  })
}

// Moves.

const budget = """
  name Travel = Costs!D2:D4
  name Office = Costs!D6:D8
  sheet Costs
  A2 "rail"
  A3 "taxi"
  A4 "hotel"
  A6 "paper"
  A7 "toner"
  A8 "rent"
  B2:C4 2
  B6:C8 3
  D2:D4 =B2*C2
  D5 =SUM(D2:D4)
  D6:D8 =B6*C6
  D9 =SUM(D$6:D8)
  sheet Summary
  A1 =SUM(Travel)/SUM(Office)
  A2 =SUM(Costs!D:D)
  A3 =SUM(Costs!B2:C8)
  B2:B4 =Costs!A2

  """

test "moving the first item of a list to its end keeps its total whole" with scenarios {
  with_book(budget, () => {
    expect run_command("move-rows book.rbk Costs 2 --before 5 -o sorted.rbk") == CommandResult {}
    expect run_command("print sorted.rbk") == CommandResult {
      stdout: """
        name Travel = Costs!$D$2:$D$4
        name Office = Costs!$D$6:$D$8
        sheet Costs
        A2 "taxi"
        B2:C4 2
        D2:D4 =B2*C2
        A3 "hotel"
        A4 "rail"
        D5 =SUM(D2:D4)
        A6 "paper"
        B6:C8 3
        D6:D8 =B6*C6
        A7 "toner"
        A8 "rent"
        D9 =SUM(D$6:D8)
        sheet Summary
        A1 =SUM(Travel)/SUM(Office)
        A2 =SUM(Costs!D:D)
        B2 =Costs!A4
        A3 =SUM(Costs!B2:C8)
        B3:B4 =Costs!A2

        """,
    }

    expect run_command("move-rows sorted.rbk Costs 4 --before 2 -o back") == CommandResult {}
    expect run_command("print back --cells").stdout.lines().sorted()
      == run_command("print book.rbk --cells").stdout.lines().sorted()
  })
}

test "rows, columns and a sheet are moved in turn, and what's torn is listed" with scenarios {
  with_book(budget, () => {
    expect run_command("move-rows book.rbk Costs 4 --before 8 -o rows.rbk") == CommandResult {
      stdout: """
        name Travel lost cells of Costs!$D$2:$D$4, now Costs!$D$2:$D$3
        name Office gained cells in Costs!$D$6:$D$8, now Costs!$D$5:$D$8
        Costs!D4 (moved from D5) lost cells of D2:D4, now =SUM(D2:D3)
        Costs!D9 gained cells in D$6:D8, now =SUM(D$5:D8)
        Summary!A1 lost cells of Travel, gained cells in Office, now =SUM(Travel)/SUM(Office)

        """,
    }

    expect run_command("move-columns rows.rbk Costs C:D --before A -o columns.rbk")
      == CommandResult { stdout: "Summary!A3 lost cells of Costs!B2:C8, now =SUM(Costs!D2:D8)\n" }

    expect run_command("move-sheet columns.rbk Summary --before Costs -o sheets.rbk")
      == CommandResult {}
    expect run_command("print sheets.rbk") == CommandResult {
      stdout: """
        name Travel = Costs!$B$2:$B$3
        name Office = Costs!$B$5:$B$8
        sheet Summary
        A1 =SUM(Travel)/SUM(Office)
        A2 =SUM(Costs!B:B)
        B2:B3 =Costs!C2
        A3 =SUM(Costs!D2:D8)
        B4 =Costs!C7
        sheet Costs
        A2:A3 2
        B2:B3 =D2*A2
        C2 "rail"
        D2:D3 2
        C3 "taxi"
        B4 =SUM(B2:B3)
        A5:A6 3
        B5:B6 =D5*A5
        C5 "paper"
        D5:D6 3
        C6 "toner"
        A7 2
        B7 =D7*A7
        C7 "hotel"
        D7 2
        A8 3
        B8 =D8*A8
        C8 "rent"
        D8 3
        B9 =SUM(B$5:B8)

        """,
    }
  })
}

test "lines aren't moved before one of themselves, or on an unknown sheet" with scenarios {
  with_book(budget, () => {
    for before in 2..=4 {
      expect run_command("move-rows book.rbk Costs 2:4 --before {before} -o never.rbk")
        == failure(1, "--before is a row that's being moved")
    }

    expect run_command("move-columns book.rbk Costs C:B --before b -o never.rbk")
      == failure(1, "--before is a column that's being moved")
    expect run_command("move-rows book.rbk Sales 2 --before 9 -o never.rbk")
      == failure(1, "there's no sheet named Sales")
    expect read_file_bytes("never.rbk") is none
  })
}

test "a move needs --before to be one row or column of the sheet" with scenarios {
  with_book(budget, () => {
    expect run_command("move-rows book.rbk Costs 2 -o new")
      == failure(2, "--before is needed (see --help)")
    for before in ["0", "1048577", "9:9", "8:9", "F", "A9", "$9", "-1", "''"] {
      expect run_command("move-rows book.rbk Costs 2 --before {before} -o new")
        == failure(2, "--before has to be one row, within 1:1048576")
    }

    for before in ["XFE", "F:F", "6", "F1", "''"] {
      expect run_command("move-columns book.rbk Costs B --before {before} -o new")
        == failure(2, "--before has to be one column, within A:XFD")
    }

    expect read_file_bytes("new") is none
  })
}

// Columns that could be meant as areas.

const taxed = """
  name Tax = S!E1:E3
  name x = T!A1
  name OLD = #REF!
  name Rate = S!E1
  sheet S
  B1:B3 4
  E1:E3 0.25
  sheet T

  """

test "an area's name isn't taken for a column" with scenarios {
  with_book(taxed, () => {
    expect run_command("delete-columns book.rbk S B:Tax -o never.rbk") == mistaken("B:Tax")
    expect run_command("move-columns book.rbk S B --before Tax -o never.rbk") == mistaken("Tax")
    expect read_file_bytes("never.rbk") is none
  })
}

// Ways to spell a column, and whether each could be meant as one of the areas in `taxed`.
const column_spellings: List<(Text, Bool)> = [
  ("Tax", true),
  ("tax", true),
  ("TAx", true),
  ("x", true),
  ("Old", true),
  ("TAX", false),
  ("X", false),
  ("OLD", false),
  ("ta", false),
  ("t", false),  // This is a sheet's name.
]

test "a column is refused just when it could be meant as an area, wherever it's typed"
    with scenarios {
  line = each(
    "insert-columns book.rbk S ? -o new",
    "insert-columns book.rbk S ?:h -o new",
    "insert-columns book.rbk S H:? -o new",
    "delete-columns book.rbk S ? -o new",
    "delete-columns book.rbk S ?:B -o new",
    "delete-columns book.rbk S b:? -o new",
    "move-columns book.rbk S ? --before A -o new",
    "move-columns book.rbk S ?:E --before a -o new",
    "move-columns book.rbk S e:? --before A -o new",
    "move-columns book.rbk S b:c --before ? -o new",
    // As columns, these are refused for another reason.
    "insert-columns book.rbk Missing ? -o new",
    "move-columns book.rbk S B:? --before C -o new",
    "move-columns book.rbk S A:XFD --before ? -o new",
  )
  argument = line.words().first_where(word => word.has('?')) else panic("it has a ?")
  with_book(taxed, () => {
    for (column, is_a_name) in column_spellings {
      write_file("new", "older")
      outcome = run_command(line.replace("?", column))
      written = read_file_bytes("new")
      if is_a_name {
        expect outcome == mistaken(argument.replace("?", column))
        expect scenarios.read_file("new") == "older"
      } else {
        expect not outcome.stderr.contains("capitals")
        expect run_command(line.replace("?", column.upper_ascii())) == outcome
        expect read_file_bytes("new") == written
      }
    }
  })
}

test "capitals mean columns, and so do small letters that name no area" with scenarios {
  (columns, cells) = each(("B:TAX", ""), ("b:c", "C1:C3 0.25\n"))
  with_book(taxed, () => {
    expect run_command("delete-columns book.rbk S {columns} -o new").exit_code == 0
    expect run_command("print new").stdout.ends_with("sheet S\n{cells}sheet T\n")
  })
}

test "a bad command line exits with 2, even if it has an area's name" with scenarios {
  command = each(
    "delete-columns book.rbk S B:Tax",
    "delete-columns book.rbk S Rate -o new",
    "insert-columns book.rbk S Tax:2 -o new",
    "delete-rows book.rbk S Tax -o new",
    "move-columns book.rbk S Tax -o new",
    "move-columns book.rbk S Tax --before 2 -o new",
    "move-columns book.rbk S B --before Tax:Tax -o new",
    "move-columns book.rbk S 2 --before Tax -o new",
    "move-columns book.rbk S B --before Tax",
  )
  with_book(taxed, () => { expect run_command(command).exit_code == 2 })
}

test "the first of a column move's faults is the one that's reported" with scenarios {
  among_them = failure(1, "--before is a column that's being moved")
  missing = failure(2, "nothing: no such file or folder")
  (arguments, expected) = each(
    ("nothing S B:2 --before 2", failure(2, "expected a column or a range of them, within A:XFD")),
    ("nothing S B:D --before 2", failure(2, "--before has to be one column, within A:XFD")),
    ("nothing S B:D --before C", failure(2, "--out is needed (see --help)")),
    ("nothing S B:D --before C -o new", among_them),
    // With a small letter, only the workbook can say whether these are columns at all.
    ("nothing S b:D --before C -o new", missing),
    ("nothing S B:D --before c -o new", missing),
    ("book.txt S b:D --before C -o new", failure(1, "book.txt: it isn't a workbook")),
    ("book.rbk Missing B:Tax --before x -o book.rbk", mistaken("B:Tax")),
    ("book.rbk Missing B:TAX --before x -o book.rbk", mistaken("x")),
    ("book.rbk Missing b:D --before C -o book.rbk", among_them),
    ("book.rbk Missing b:D --before F -o book.rbk", failure(1, "there's no sheet named Missing")),
  )
  with_book(taxed, () => { expect run_command("move-columns {arguments}") == expected })
}
