// A formula is a list of tokens in postfix order, so (A1+2)*3 is A1 2 + 3 *. Parentheses aren't
// stored. The precedence is the usual one in spreadsheets, where -2^2 means (-2)^2, and every
// binary operator, even ^, groups from the left.
import ./reference { Reference }
import ./value { StringId, Value }

pub table Binary   | symbol: Str | precedence: Int {
  // A symbol comes before any that it starts with, since the parser tries them in order.
  not_equal        | "<>"        | 1
  less_or_equal    | "<="        | 1
  greater_or_equal | ">="        | 1
  equal            | "="         | 1
  less             | "<"         | 1
  greater          | ">"         | 1
  join             | "&"         | 2
  add              | "+"         | 3
  subtract         | "-"         | 3
  multiply         | "*"         | 4
  divide           | "/"         | 4
  power            | "^"         | 5
}

pub table Prefix | symbol: Str {
  plus           | "+"
  minus          | "-"
}

pub type Token =
  | constant(Value)  // A number here is never negative, since its sign is an operator.
  | reference(Reference)
  | name(Size)  // This is a position in the workbook's named areas.
  | prefix(Prefix)
  | percent
  | binary(Binary)
  | call(function: StringId, arguments: Size)

// A part of a formula as it's written. A function's symbol is its name and its opening parenthesis.
pub type Symbol =
  | operand(Token)  // This is a constant, a reference or a name.
  | prefix(Prefix)
  | percent
  | binary(Binary)
  | function(StringId)
  | open
  | close
  | comma

// What a reference becomes when its cells are deleted. It's printed as #REF!.
pub const lost_reference = Token.constant(:error(:lost_reference))

pub fn Token.operand_count(self) -> Size {
  match self {
    :constant(_) | :reference(_) | :name(_) => 0
    :prefix(_) | :percent => 1
    :binary(_) => 2
    :call(_, arguments) => arguments
  }
}

// A higher one binds more tightly.
pub fn Token.precedence(self) -> Int {
  match self {
    :binary(operator) => operator.precedence
    :percent => 6
    :prefix(_) => 7
    :constant(_) | :reference(_) | :name(_) | :call(_, _) => 8
  }
}

// Returns true if every token finds its operands, and just one value is left at the end.
pub fn is_expression(tokens: [Token]) -> Bool {
  claim if result { start_of(tokens, tokens.size, 1) == 0 }

  var depth = 0
  for at, token in tokens {
    invariant depth >= 0 and start_of(tokens, at, depth) == 0

    if token.operand_count() > depth { return false }
    depth += 1 - token.operand_count()
  }

  depth == 1
}

// Returns where the `count` expressions that end just before `next` begin, or -1 if there aren't
// that many.
pub spec fn start_of(tokens: [Token], next: Int, count: Int) -> Int {
  claim count <= 0 or result == -1 or 0 <= result < next
  decreases next

  if count <= 0 { return next }
  if not (0 < next <= tokens.size) { return -1 }
  start_of(tokens, next - 1, count - 1 + tokens[next - 1].operand_count())
}

pub proof fn starts_add_up(tokens: [Token], next: Int, earlier: Int, later: Int) {
  require earlier >= 0, later >= 0
  claim start_of(tokens, next, earlier + later)
    == start_of(tokens, start_of(tokens, next, later), earlier)
  decreases next

  if later > 0 and 0 < next <= tokens.size {
    starts_add_up(tokens, next - 1, earlier, later - 1 + tokens[next - 1].operand_count())
  }
}
