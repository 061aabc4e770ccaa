import ./grid { Area }
import ./shift { Action }

// Edits rows 3 and 4 of sheet 0, and returns what an address in A9 of `home` becomes.
fn followed(action: Action, address: Str, home: Size = 0, sheet: Size? = none) -> Text {
  lines = Interval { first: 3, last: 4 }
  change = LineEdit { sheet: 0, shift: Shift { action, axis: :rows, lines } }
  written = reference.parse_address(address, Area.cell(9, 1)) else panic("it's an address")
  target = Reference { ..written, sheet }
  host = Host { sheet: home, line: 9 }

  after = change.follow(target, host) else return "gone"
  text = after.address(Area.cell(change.moved(home, 9) else panic("row 9 survives"), 1))
  if change.effect_on(target, host) == :lost { "{text}, smaller" } else { text }
}

expect followed(:insert, "B2") == "B2"
expect followed(:insert, "$B$3") == "$B$5"
expect followed(:insert, "B2:B3") == "B2:B5"
expect followed(:insert, "B1:B2") == "B1:B2"
expect followed(:insert, "B:B") == "B:B"
expect followed(:insert, "B1048575") == "gone"
expect followed(:insert, "B5:B1048576") == "B7:B1048576"
expect followed(:insert, "B1048576:B1048574") == "B1048576"
expect followed(:insert, "B1048576:B1048575") == "gone"

expect followed(:delete, "B5") == "B3"
expect followed(:delete, each("B3", "B$4", "A3:C4", "3:4")) == "gone"
expect followed(:delete, "B1:B3") == "B1:B2, smaller"
expect followed(:delete, "B$8:B4") == "B$6:B3, smaller"
expect followed(:delete, "B:B") == "B:B, smaller"

// The host moves and its target doesn't, or the other way around.
expect followed(:delete, "B4", sheet: 1) == "B4"
expect followed(:delete, "B5", home: 1, sheet: 0) == "B3"
expect followed(:delete, "B4", home: 1) == "B4"
