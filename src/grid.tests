test "every column's letters read back" {
  for column in 1..=max_columns {
    expect Axis.columns.parse_label(Axis.columns.label(column)) == column
  }

  for (column, letters) in [(1, "A"), (26, "Z"), (27, "AA"), (703, "AAA"), (16_384, "XFD")] {
    expect Axis.columns.label(column) == letters
  }
}

test "an area may be written in either case, from any two opposite corners" {
  area = parse_area(each("B2:D9", "d9:b2", "B9:D2")) else panic("it's an area")
  expect "{area}" == "B2:D9"
}

expect parse_area("XFD1048576") == Area.cell(max_rows, max_columns)
expect parse_area(each("", "A", "7", "A0", "XFE1", "A1048577", "A1:", "A1B", "é1", "A+1")) is none
expect parse_area("AAAAAAAAAAAAAAAAAAAAAAAA1") is none
expect parse_area("A18446744073709551615") is none

expect Axis.rows.parse_interval("3:5") == Interval { first: 3, last: 5 }
expect Axis.columns.parse_interval("c") == Interval { first: 3, last: 3 }
expect Axis.rows.parse_interval(each("C", "0", "3:", "-1")) is none
