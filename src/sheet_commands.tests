// These tests run whole commands.
import server/scenarios { CommandResult, read_file_bytes, run_command }
import ./main { failure, orders, with_book }

test "sheets are inserted and deleted" with scenarios {
  with_book(orders, () => {
    expect run_command("insert-sheet book.rbk 2027 --before Setup -o a") == CommandResult {}
    expect run_command("insert-sheet a Last -o b") == CommandResult {}
    expect run_command("print b").stdout
      == orders.replace("sheet Setup", "sheet '2027'\nsheet Setup") + "sheet Last\n"
    expect run_command("insert-sheet b last -o c")
      == failure(1, "there's already a sheet named last")
    expect run_command("delete-sheet b Setup -o c").stdout.lines() == [
      "name Rate lost cells of Setup!$B$1, now #REF!",
      "Orders!C2:C4 lost cells of Rate, now =B2*(1+Rate)",
    ]
    expect read_file_bytes("c") is some(file) and not file.contains("Tax")
  })
}

test "a sheet isn't deleted by a name that has an extra space" with scenarios {
  with_book(orders, () => {
    expect run_command("delete-sheet book.rbk 'Setup ' -o new")
      == failure(1, "there's no sheet named 'Setup '")
    expect read_file_bytes("new") is none
  })
}

test "a sheet is moved before another, or last, and moving it back gives the same file"
    with scenarios {
  with_book(orders, () => {
    expect run_command("move-sheet book.rbk setup --before ORDERS -o a") == CommandResult {}
    expect run_command("print a").stdout.lines().filter(line => line.starts_with("sheet"))
      == ["sheet Setup", "sheet Orders"]
    expect run_command("move-sheet a Setup -o b") == CommandResult {}
    expect read_file_bytes("b") == read_file_bytes("book.rbk")
  })
}

test "a sheet isn't moved before itself, or if either name is unknown" with scenarios {
  with_book(orders, () => {
    expect run_command("move-sheet book.rbk Setup --before SETUP -o new")
      == failure(1, "--before is the sheet that's being moved")
    expect run_command("move-sheet book.rbk Setup --before Sales -o new")
      == failure(1, "there's no sheet named Sales")
    expect run_command("move-sheet book.rbk Sales -o new")
      == failure(1, "there's no sheet named Sales")
    expect read_file_bytes("new") is none
  })
}
