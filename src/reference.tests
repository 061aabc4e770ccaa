import ./grid

fn area(text: Str) -> Area { grid.parse_area(text) else panic("it's an area") }

fn written_in(host: Str, address: Str) -> Reference {
  parse_address(address, area(host)) else panic("it's an address")
}

test "an address reads back" {
  address = each("A1", "$B2", "B$2", "$XFD$1048576", "B2:D9", "A$5:A1", "$A$1:A1", "A:A", "$2:9")
  expect written_in("C3", address).address(area("C3")) == address
}

test "only the relative parts change with the host" {
  expect written_in("C3", "$A1:B$2").address(area("E10")) == "$A8:D$2"
  expect written_in("C3", "a1:B$2").pinned(area("C3")).address(area("E10")) == "$A$1:$B$2"
}

test "a reference has to stay on the sheet from every cell of a block" {
  expect written_in("A1", "A2").fits(area("A1:A1048575"))
  expect not written_in("A1", "A2").fits(area("A1:A1048576"))
  expect not written_in("A1", "B:B").fits(area("A1:XFD1"))
  expect not written_in("B2", "A1").fits(area("A2"))
}

expect written_in("C3", "B2:B2").address(area("C3")) == "B2"

expect parse_address(each("", ":", "A", "3", "A1:B", "A:3", "$$A1", "A$", "A1:B2:C3"), area("A1"))
  is none
