fn reprinted(text: Str) -> Text? {
  var input = scan.new(text), strings = StringPool.new()
  value = try read_value(edit input, edit strings)
  input.expect_end()
  value.spelled(strings.list())
}

test "a constant reads back" {
  text = each("0", "12.5", "1e+300", "5e-324", `""`, `"a""b"`, "TRUE", "FALSE", "#DIV/0!", "#N/A")
  expect reprinted(text) == text
}

test "no number loses a digit by being printed" (bits: u64) {
  number = Number.of(F64.from_bits(bits).abs()) else return
  text = Value.number(number).spelled([])
  var input = scan.new(text)
  expect read_number(edit input) == number and input.is_at_end()
}

test "a string is kept once" {
  var strings = StringPool.new()
  expect [strings.add("a"), strings.add("b"), strings.add("a")] == [0, 1, 0]
  expect strings.list() == ["a", "b"]
}

expect reprinted(".50E1") == "5"
expect reprinted("true") == "TRUE"
expect reprinted("truest") is none
expect reprinted(each("1e999", "1.2.3", ".", "1e")) fails scan.ParseError { .. }
