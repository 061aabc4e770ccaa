// Turns postfix tokens back into text, with just the parentheses that their meaning needs. It
// doesn't recurse, and takes time in proportion to the formula's size.
import ./formula { Token }
import ./grid { Area }
import ./reference { Reference }
import ./value { ErrorValue }
import ./words
import ./workbook { NamedArea, Workbook }

// What's left to print: the expression that ends at a token, or some punctuation.
type Task = expression(end: Size) | punctuation(Str)

// Spells the formula, without its =, as the first cell of `host` would show it.
pub fn spell(book: Workbook, tokens: [Token], host: Area) -> Text {
  require formula.is_expression(tokens)

  starts = expression_starts(tokens)
  var out = "", tasks: List<Task> = [:expression(tokens.size - 1)]
  while tasks.pop() is some(task) {
    match task {
      :punctuation(text) => out += text
      :expression(end) => {
        out += opening(book, tokens[end], host)
        push_remainder(edit tasks, tokens, starts, end)
      }
    }
  }

  out
}

// For each token, returns where the expression that it ends begins.
fn expression_starts(tokens: [Token]) -> List<Size> {
  var starts = List<Size>()
  for end, token in tokens {
    var start = end
    for _ in 0..token.operand_count() { start = starts[start - 1] }
    starts.push(start)
  }

  starts
}

// Returns what a token prints before its first operand.
fn opening(book: Workbook, token: Token, host: Area) -> Text {
  match token {
    :constant(value) => value.spelled(book.strings)
    :reference(target) => spell_reference(book, target, host)
    :name(position) => book.names[position].name
    :prefix(sign) => sign.symbol
    :call(function, _) => "{book.strings[function]}("
    :percent | :binary(_) => ""
  }
}

// Pushes a token's operands, and what goes between and after them, from last to first.
fn push_remainder(edit tasks: List<Task>, tokens: [Token], starts: [Size], end: Size) {
  token = tokens[end]
  if token is :percent { tasks.push(:punctuation("%")) }
  if token is :call(_, _) { tasks.push(:punctuation(")")) }

  var next = end
  for position in reverse 0..token.operand_count() {
    operand = next - 1
    is_wrapped = needs_parentheses(token, tokens[operand], position)
    if is_wrapped { tasks.push(:punctuation(")")) }
    tasks.push(:expression(operand))
    if is_wrapped { tasks.push(:punctuation("(")) }
    if position > 0 {
      tasks.push(:punctuation(if token is :binary(operator) { operator.symbol } else { "," }))
    }

    next = starts[operand]
  }
}

// Operators group from the left, so a right operand keeps its parentheses even at the same
// precedence. That includes A1+(B1+C1), since a sum of floats depends on its order.
fn needs_parentheses(parent: Token, operand: Token, position: Int) -> Bool {
  if parent is :call(_, _) { return false }
  if position > 0 { return operand.precedence() <= parent.precedence() }
  operand.precedence() < parent.precedence()
}

// Spells what a named area stands for.
pub fn spell_target(book: Workbook, named: NamedArea) -> Text {
  target = named.target else return ErrorValue.lost_reference.label
  spell_reference(book, target, workbook.any_host)
}

fn spell_reference(book: Workbook, target: Reference, host: Area) -> Text {
  sheet = target.sheet else return target.address(host)
  "{words.sheet_label(book.sheets[sheet].name)}!{target.address(host)}"
}
