// Constants, which are the same in a cell and in a formula.
import scan { Scanner }
import ./words

// A position in the workbook's shared strings.
pub type StringId = Size

pub type Number = F64 where it.is_finite()

pub table ErrorValue | label: Str {
  null               | "#NULL!"
  division_by_zero   | "#DIV/0!"
  wrong_type         | "#VALUE!"
  lost_reference     | "#REF!"
  unknown_name       | "#NAME?"
  bad_number         | "#NUM!"
  not_available      | "#N/A"
}

pub type Value = number(Number) | text(StringId) | boolean(Bool) | error(ErrorValue)

// Collects strings, and keeps each of them once.
pub type StringPool { ids: Map<Text, StringId> }

pub fn StringPool.new() -> StringPool { StringPool { ids: Map() } }

pub fn StringPool.add(edit self, text: Str) -> StringId {
  next = @ids.size
  @ids.get_or_insert(text, next)
}

// Returns the strings in the order of their ids.
pub fn StringPool.list(self) -> List<Text> { @ids.keys() }

pub fn Value.spelled(self, strings: [Text]) -> Text {
  match self {
    :number(number) => "{number}"
    :text(id) => words.quoted(strings[id], '"')
    :boolean(is_true) => if is_true { "TRUE" } else { "FALSE" }
    :error(error) => error.label
  }
}

pub fn parse_boolean(word: Str) -> Bool? {
  if word.equals_no_case_ascii("TRUE") { return true }
  if word.equals_no_case_ascii("FALSE") { return false }
  none
}

// Reads a constant with no sign. If none comes next, it consumes nothing.
pub fn read_value(edit input: Scanner, edit strings: StringPool) -> Value? {
  if words.read_quoted(edit input, `"`) is some(text) { return :text(strings.add(text)) }
  if read_number(edit input) is some(number) { return :number(number) }
  for error in ErrorValue.all {
    if input.eat(error.label) { return :error(error) }
  }

  var ahead = input
  is_true = try parse_boolean(words.read_word(edit ahead))
  input = ahead
  :boolean(is_true)
}

const digits = ascii_set("0123456789")
const digits_and_point = ascii_set("0123456789.")

pub fn read_number(edit input: Scanner) -> Number? {
  start = input.offset()
  if input.eat_while(digits_and_point).is_empty() { return none }
  if input.eat("e") or input.eat("E") {
    _ = input.eat("+") or input.eat("-")
    input.skip_while(digits)
  }

  input.text_since(start).to_float()
    else fail input.error_at(start, "this isn't a number, or is too large")
}
