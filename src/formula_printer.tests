import scan
import ./formula { Binary, Prefix }
import ./formula_parser { Scope }
import ./value { StringPool }

const home = Area.cell(1, 1)
const book = Workbook { strings: ["F"], names: [], sheets: [] }

fn parsed(text: Str) -> List<Token>? {
  var input = scan.new(text), strings = StringPool.new()
  formula_parser.parse(edit input, home, Scope {}, edit strings) catch _ { return none }
}

fn reprinted(text: Str) -> Text { spell(book, parsed(text) else panic("it parses"), home) }

// The text has to read back as the same tokens, and mustn't if any pair of parentheses is dropped.
fn check_parentheses(tokens: [Token]) {
  text = spell(book, tokens, home)
  expect parsed(text) is some(again) and again == tokens

  var opened = List<Size>()
  for at, byte in text.bytes {
    if byte == '(' { opened.push(at) }
    if byte != ')' { continue }
    start = opened.pop() else panic("parentheses are balanced")
    without = "{text[..start]}{text[start + 1..at]}{text[at + 1..]}"
    expect not (parsed(without) is some(other) and other == tokens)
  }
}

type Operator = prefix(Prefix) | percent | binary(Binary) | call(Arity)
type Arity = Int where 0 <= it <= 3

fn Operator.token(self) -> Token {
  match self {
    :prefix(sign) => :prefix(sign)
    :percent => :percent
    :binary(operator) => :binary(operator)
    :call(arguments) => :call(0, arguments)
  }
}

// Pushes operands where an operator lacks them, and joins what's left over with a call.
fn expression_of(steps: [Operator?]) -> List<Token> {
  var tokens = List<Token>(), depth = 0
  for step in steps {
    leaf = Token.constant(:number(F64(tokens.size)))
    token = step.map(operator => operator.token()) else leaf
    while depth < token.operand_count() {
      tokens.push(leaf)
      depth += 1
    }

    tokens.push(token)
    depth += 1 - token.operand_count()
  }

  if depth != 1 { tokens.push(:call(0, depth)) }
  tokens
}

test "every nesting of three operators has just the parentheses that it needs" {
  var operators: List<Operator> = [:prefix(:minus), :prefix(:plus), :percent, :call(2)]
  for operator in Binary.all { operators.push(:binary(operator)) }

  // The numbers of operands that are pushed before each operator give the tree its shape.
  (first, second, third) = (each(0..=4), each(0..=2), each(0..=1))
  for a in operators {
    for b in operators {
      for c in operators {
        var steps = List<Operator?>()
        for (operands, operator) in [(first, a), (second, b), (third, c)] {
          steps.grow_by(operands, none)
          steps.push(operator)
        }

        check_parentheses(expression_of(steps))
      }
    }
  }
}

test "any formula has just the parentheses that it needs" (steps: List<Operator?>) {
  check_parentheses(expression_of(steps))
}

test "needed parentheses are kept" {
  text = each("(1+2)*3", "1-(2-3)", "1+(2+3)", "1/(2*3)", "2^(3^4)", "-(2^2)", "(1+2)%", "-(1%)")
  expect reprinted(text) == text
}

test "a formula may be nested very deeply" {
  text = "1-(".repeat(50_000) + "1-1" + ")".repeat(50_000)
  expect reprinted(text) == text
}

expect reprinted("((1) + (2 * 3))") == "1+2*3"
expect reprinted("(-2)^(-2)") == "-2^-2"
expect reprinted("f((1+2), (f()))") == "F(1+2,F())"
