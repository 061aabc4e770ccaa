// Turns a formula's text into postfix tokens, by the shunting-yard method. It doesn't recurse, so a
// formula may nest to any depth.
import scan { Scanner }
import ./formula { Binary, Prefix, Token }
import ./grid { Area }
import ./reference { Reference }
import ./value { StringId, StringPool }
import ./words
import ./workbook

// What a formula may refer to: the position of each sheet and named area, by the key of its name.
pub data Scope { sheets: Map<Text, Size> = Map(), names: Map<Text, Size> = Map() }

// Something that was read, and is waiting for the end of its last operand.
type Pending = operator(Token) | group | call(function: StringId, commas: Size)

type Parser { tokens: List<Token> = [], pending: List<Pending> = [] }

// Reads the rest of the input, which is what follows the = of a formula that `block` shares.
pub fn parse(
  edit input: Scanner,
  block: Area,
  scope: Scope,
  edit strings: StringPool,
) -> List<Token> {
  var parser = Parser {}
  loop {
    parser.read_operand(edit input, block, scope, edit strings)
    parser.read_suffixes(edit input)
    if input.skip_to_token() is none { break }
    parser.read_separator(edit input)
  }

  parser.flush_operators()
  if not parser.pending.is_empty() { fail input.error("expected )") }
  parser.tokens
}

// Reads an operand, with any signs and opening parentheses before it.
fn Parser.read_operand(
  edit self,
  edit input: Scanner,
  block: Area,
  scope: Scope,
  edit strings: StringPool,
) {
  loop {
    if read_prefix(edit input) is some(sign) {
      @pending.push(:operator(:prefix(sign)))
    } else if input.eat_token("(") {
      @pending.push(:group)
    } else if read_function(edit input) is some(name) {
      function = strings.add(name)
      if input.eat_token(")") { return @tokens.push(:call(function, 0)) }
      @pending.push(:call(function, 0))
    } else {
      return @tokens.push(read_leaf(edit input, block, scope, edit strings))
    }
  }
}

fn Parser.read_suffixes(edit self, edit input: Scanner) {
  loop {
    if input.eat_token("%") {
      @flush_operators(Token.percent.precedence())
      @tokens.push(:percent)
    } else if input.eat_token(")") {
      @flush_operators()
      opening = @pending.pop() else fail input.error_at(input.offset() - 1, "this ) has no (")
      if opening is :call(function, commas) { @tokens.push(:call(function, commas + 1)) }
    } else {
      return
    }
  }
}

// Reads what comes between two operands: a binary operator, or a comma in a call.
fn Parser.read_separator(edit self, edit input: Scanner) {
  for operator in Binary.all {
    if input.eat(operator.symbol) {
      @flush_operators(operator.precedence)
      return @pending.push(:operator(:binary(operator)))
    }
  }

  @flush_operators()
  if @pending.pop() is some(:call(function, commas)) and input.eat(",") {
    return @pending.push(:call(function, commas + 1))
  }

  fail input.error("expected an operator")
}

// Finishes the waiting operators that bind at least this tightly, back to the last open
// parenthesis.
fn Parser.flush_operators(edit self, precedence: Int = 0) {
  while @pending.last() is some(:operator(token)) and token.precedence() >= precedence {
    @tokens.push(token)
    _ = @pending.pop()
  }
}

fn read_prefix(edit input: Scanner) -> Prefix? {
  for sign in Prefix.all {
    if input.eat_token(sign.symbol) { return sign }
  }

  none
}

// Reads a function's name and its opening parenthesis, or else nothing.
fn read_function(edit input: Scanner) -> Text? {
  var ahead = input
  name = words.read_word(edit ahead)
  if name.is_empty() or not ahead.eat("(") { return none }
  input = ahead
  name.upper_ascii()
}

fn read_leaf(edit input: Scanner, block: Area, scope: Scope, edit strings: StringPool) -> Token {
  start = input.offset()
  if read_reference(edit input, block, scope) is some(found) {
    if found.fits(block) { return :reference(found) }
    fail input.error_at(start, "this reference runs off the sheet for some cells of {block}")
  }

  if value.read_value(edit input, edit strings) is some(constant) { return :constant(constant) }

  name = words.read_word(edit input)
  if name.is_empty() { fail input.error("expected a value") }
  position = scope.names.get(words.key(name))
    else fail input.error_at(start, "{name} isn't a cell or a named area")
  :name(position)
}

// Reads a reference with or without a sheet, or else nothing.
pub fn read_reference(edit input: Scanner, host: Area, scope: Scope) -> Reference? {
  var ahead = input
  label = words.read_sheet_label(edit ahead)
  if label.is_empty() or not ahead.eat("!") { return read_address(edit input, host, scope) }

  sheet = scope.sheets.get(words.key(label))
    else fail input.error("there's no sheet named {words.sheet_label(label)}")
  input = ahead
  found = read_address(edit input, host, scope) else fail input.error("expected a cell or a range")
  Reference { ..found, sheet }
}

fn read_address(edit input: Scanner, host: Area, scope: Scope) -> Reference? {
  var ahead = input
  text = ahead.eat_chars_while(c => words.continues_word(c) or c is '$' | ':')
  found = try reference.parse_address(text, host)
  if found.rows is none
      and workbook.could_mean_an_area(text, name => scope.names.has(words.key(name))) {
    fail input.error("{text} has an area's name at one end; use capitals if you mean columns")
  }

  input = ahead
  found
}
