// Turns postfix tokens back into text, with just the parentheses that their meaning needs. It
// doesn't recurse, and takes time in proportion to the formula's size.
part printer_lemmas

import ./formula { Symbol, Token, start_of, starts_add_up }
import ./grammar { Reading, begin, binding, finish, pop, read, step }
import ./grid { Area }
import ./reference { Reference }
import ./value { ErrorValue }
import ./words
import ./workbook { NamedArea, Workbook }

// What's left to write: the expression that ends at a token, or one symbol.
type Task = expression(end: Size) | symbol(Symbol)

// Spells the formula, without its =, as the first cell of `host` would show it.
pub fn spell(book: Workbook, tokens: [Token], host: Area) -> Text {
  var out = ""
  for symbol in symbols(tokens) {
    match symbol {
      :operand(token) => out += spell_operand(book, token, host)
      :prefix(sign) => out += sign.symbol
      :percent => out += "%"
      :binary(operator) => out += operator.symbol
      :function(name) => out += "{book.strings[name]}("
      :open => out += "("
      :close => out += ")"
      :comma => out += ","
    }
  }

  out
}

// Puts a formula in the order that it's written in, and decides where its parentheses go.
fn symbols(tokens: [Token]) -> List<Symbol> {
  require formula.is_expression(tokens)

  // No parenthesis that's needed is left out: the symbols mean just what the tokens do.
  claim grammar.means(result, tokens)

  starts = expression_starts(tokens)
  var out = List<Symbol>(), tasks = List<Task>()
  out.reserve(2 * tokens.size)
  tasks.reserve(tokens.size)
  tasks.push(:expression(tokens.size - 1))
  while tasks.pop() is some(task) {
    invariant identical(out + to_come(tokens, tasks), written(tokens, tokens.size - 1))

    match task {
      :symbol(symbol) => out.push(symbol)
      :expression(end) => {
        if opening(tokens[end]) is some(symbol) { out.push(symbol) }
        push_remainder(edit tasks, tokens, starts, end)
      }
    }
  }

  proof expression_reads_back(tokens, tokens.size - 1, grammar.unread(), 0)
  out
}

// For each token, returns where the expression that it ends begins.
fn expression_starts(tokens: [Token]) -> List<Size> {
  claim are_starts(tokens, result)

  var starts = List<Size>()
  for end, token in tokens {
    invariant starts.size == end and are_starts(tokens, starts)

    var start = end
    for passed in 0..token.operand_count() {
      invariant start == start_of(tokens, end, passed)

      proof starts_add_up(tokens, end, 1, passed)
      start = starts[start - 1]
    }

    starts.push(start)
  }

  starts
}

// Returns what a token has before its first operand.
fn opening(token: Token) -> Symbol? {
  match token {
    :constant(_) | :reference(_) | :name(_) => :operand(token)
    :prefix(sign) => :prefix(sign)
    :call(function, _) => :function(function)
    :percent | :binary(_) => none
  }
}

// Pushes a token's operands, and what goes between and after them, from last to first.
fn push_remainder(edit tasks: List<Task>, tokens: [Token], starts: [Size], end: Size) {
  proved require are_starts(tokens, starts)

  claim identical(
    before(tokens[end]) + to_come(tokens, tasks),
    written(tokens, end) + to_come(tokens, old tasks),
  )

  token = tokens[end]
  if token is :percent { tasks.push(:symbol(:percent)) }
  if token is :call(_, _) { tasks.push(:symbol(:close)) }

  var next = end
  for position in reverse 0..token.operand_count() {
    invariant identical(
      operands(tokens, token, next, position) + to_come(tokens, tasks),
      operands(tokens, token, end, token.operand_count())
        + after(token)
        + to_come(tokens, old tasks),
    )

    operand = next - 1
    is_wrapped = needs_parentheses(token, tokens[operand], position)
    if is_wrapped { tasks.push(:symbol(:close)) }
    tasks.push(:expression(operand))
    if is_wrapped { tasks.push(:symbol(:open)) }
    if position > 0 {
      tasks.push(:symbol(if token is :binary(operator) { :binary(operator) } else { :comma }))
    }

    next = starts[operand]
  }
}

// Operators group from the left, so a right operand keeps its parentheses even at the same
// precedence. That includes A1+(B1+C1), since a sum of floats depends on its order.
fn needs_parentheses(parent: Token, operand: Token, position: Int) -> Bool {
  if parent is :call(_, _) { return false }
  if position > 0 { return operand.precedence() <= parent.precedence() }
  operand.precedence() < parent.precedence()
}

// Spells a constant, a reference or a name.
pub fn spell_operand(book: Workbook, token: Token, host: Area) -> Text {
  match token {
    :constant(value) => value.spelled(book.strings)
    :reference(target) => spell_reference(book, target, host)
    :name(position) => book.names[position].name
    else => panic("an operator has a symbol of its own")
  }
}

// Spells what a named area stands for.
pub fn spell_target(book: Workbook, named: NamedArea) -> Text {
  target = named.target else return ErrorValue.lost_reference.label
  spell_reference(book, target, workbook.any_host)
}

fn spell_reference(book: Workbook, target: Reference, host: Area) -> Text {
  sheet = target.sheet else return target.address(host)
  "{words.sheet_label(book.sheets[sheet].name)}!{target.address(host)}"
}
