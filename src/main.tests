// These tests run the real main on a simulated machine.
import server/scenarios {
  CommandResult, check_all_or_nothing, read_file_bytes, run_command, write_file,
}

const orders = """
  name Rate = Setup!$B$1
  sheet Orders
  B2 4
  C2:C4 =B2*(1+Rate)
  B3 2.5
  B4 10
  C5 =SUM(C2:C4)
  sheet Setup
  A1 "Tax"
  B1 0.2

  """

// Runs a test's commands on a machine that has orders.txt, and its workbook in orders.rbk.
fn with_orders(scene: fn()) {
  scenarios.run(main, autostart: false, files: [("orders.txt", orders)], () => {
    expect run_command("build orders.txt -o orders.rbk") == CommandResult {}
    scene()
  })
}

fn failure(exit_code: u8, message: Str) -> CommandResult {
  CommandResult { exit_code, stderr: "rebook: {message}\n" }
}

test "a workbook prints as it was written" with scenarios {
  with_orders(() => {
    expect run_command("print orders.rbk") == CommandResult { stdout: orders }
    expect run_command("print orders.rbk --cells").stdout.contains("\nC4 =B4*(1+Rate)\n")
  })
}

test "bad input is reported, and nothing is written" with scenarios {
  with_orders(() => {
    write_file("bad.txt", "sheet S\nA1 =(1")
    expect run_command("build bad.txt -o new") == failure(1, "bad.txt:2:7: expected )")
    expect run_command("build orders.rbk -o new") == failure(1, "orders.rbk: it isn't UTF-8 text")
    expect run_command("print orders.txt") == failure(1, "orders.txt: it isn't a workbook")
    expect run_command("build nothing -o new") == failure(2, "nothing: no such file or folder")
    expect run_command("build orders.txt").exit_code == 2
    expect read_file_bytes("new") is none
    expect run_command("build orders.txt -o no/new") == failure(3, "no/new: no such file or folder")
  })
}

test "the input can't be the output" with scenarios {
  with_orders(() => {
    expect run_command("build orders.txt -o ./orders.txt")
      == failure(2, "--out is the input, which is never changed")
    expect scenarios.read_file("orders.txt") == orders
  })
}

test "whatever fails, a build is written whole or not at all" with scenarios {
  with_orders(() => check_all_or_nothing("build orders.txt -o new", reads: ["print new"]))
}
