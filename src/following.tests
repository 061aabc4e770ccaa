import ./grid { Area }
import ./shift { Action }

// Edits rows 3 and 4 of sheet 0, and returns what an address in A9 of `home` becomes.
fn followed(action: Action, address: Str, home: Size = 0, sheet: Size? = none) -> Text {
  lines = Interval { first: 3, last: 4 }
  change = LineEdit { sheet: 0, shift: Shift { action, axis: :rows, lines } }
  written = reference.parse_address(address, Area.cell(9, 1)) else panic("it's an address")
  target = Reference { ..written, sheet }
  host = Host { sheet: home, line: 9 }

  after = change.follow(target, host) else return "gone"
  text = after.address(Area.cell(change.moved(home, 9) else panic("row 9 survives"), 1))
  match change.effect_on(target, host) {
    some(:lost) => "{text}, smaller"
    some(:gained) => "{text}, larger"
    none => text
  }
}

expect followed(:insert, "B2") == "B2"
expect followed(:insert, "$B$3") == "$B$5"
expect followed(:insert, "B2:B3") == "B2:B5"
expect followed(:insert, "B1:B2") == "B1:B2"
expect followed(:insert, "B:B") == "B:B"
expect followed(:insert, "B1048575") == "gone"
expect followed(:insert, "B5:B1048576") == "B7:B1048576"
expect followed(:insert, "B1048576:B1048574") == "B1048576"
expect followed(:insert, "B1048576:B1048575") == "gone"

expect followed(:delete, "B5") == "B3"
expect followed(:delete, each("B3", "B$4", "A3:C4", "3:4")) == "gone"
expect followed(:delete, "B1:B3") == "B1:B2, smaller"
expect followed(:delete, "B$8:B4") == "B$6:B3, smaller"
expect followed(:delete, "B:B") == "B:B, smaller"

// Lines that are still together are covered, in whatever order.
expect followed(:move(8), "$B$3") == "$B$6"
expect followed(:move(8), "B3:B4") == "B6:B7"
expect followed(:move(8), "B5:B7") == "B3:B5"
expect followed(:move(8), "B$3:B7") == "B$3:B7"
expect followed(:move(1), "B4:B$1") == "B4:B$1"
expect followed(:move(5), "B4:B6") == "B4:B6"
expect followed(:move(8), "B:B") == "B:B"

// A torn range keeps the lines that weren't asked to move.
expect followed(:move(8), "B$3:B6") == "B$3:B4, smaller"
expect followed(:move(8), "B7:B$4") == "B5:B$3, smaller"
expect followed(:move(8), "B2:B3") == "B2, smaller"
expect followed(:move(8), "B7:B8") == "B5:B8, larger"
expect followed(:move(8), "B4:B8") == "B3:B8, larger"
expect followed(:move(2), "1:3") == "1:4, larger"
expect followed(:move(2), "2:3") == "4:4, smaller"

// The host moves and its target doesn't, or the other way around.
expect followed(:delete, "B4", sheet: 1) == "B4"
expect followed(:delete, "B5", home: 1, sheet: 0) == "B3"
expect followed(:delete, "B4", home: 1) == "B4"
