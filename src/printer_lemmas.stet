// The proof that a printed formula means what the stored one does. The printer's loop is shown to
// give `written`, which is its recursive form, and then `written` is shown to read back.
part of formula_printer

// Returns the symbols of the expression that ends at a token.
spec fn written(tokens: [Token], end: Int) -> [Symbol] {
  decreases (end, 1)

  if not (0 <= end < tokens.size) { return [] }
  token = tokens[end]
  before(token) + operands(tokens, token, end, token.operand_count()) + after(token)
}

// Returns the symbols of the first `count` operands of `parent`, which end just before `next`.
spec fn operands(tokens: [Token], parent: Token, next: Int, count: Size) -> [Symbol] {
  decreases (next, 0)

  if count == 0 or not (0 < next <= tokens.size) { return [] }
  operands(tokens, parent, start_of(tokens, next, 1), count - 1)
    + separator(parent, count - 1)
    + wrapped(written(tokens, next - 1), needs_parentheses(parent, tokens[next - 1], count - 1))
}

spec fn before(token: Token) -> [Symbol] {
  if opening(token) is some(symbol) { [symbol] } else { [] }
}

spec fn after(token: Token) -> [Symbol] {
  match token {
    :percent => [:percent]
    :call(_, _) => [:close]
    else => []
  }
}

spec fn separator(parent: Token, position: Int) -> [Symbol] {
  if position == 0 { return [] }
  if parent is :binary(operator) { [:binary(operator)] } else { [:comma] }
}

spec fn wrapped(inner: [Symbol], is_wrapped: Bool) -> [Symbol] {
  if is_wrapped { [Symbol.open] + inner + [Symbol.close] } else { inner }
}

// Returns what the tasks will write.
spec fn to_come(tokens: [Token], tasks: [Task]) -> [Symbol] {
  task = tasks.last() else return []
  rest = to_come(tokens, tasks[..tasks.size - 1])
  match task {
    :symbol(symbol) => [symbol] + rest
    :expression(end) => written(tokens, end) + rest
  }
}

spec fn are_starts(tokens: [Token], starts: [Size]) -> Bool {
  every end, start in starts { start == start_of(tokens, end + 1, 1) }
}

// Returns the state after a whole operand, whose tokens are those from `from` up to `to`.
spec fn having(state: Reading, tokens: [Token], from: Int, to: Int) -> Reading {
  added = if 0 <= from <= to <= tokens.size { tokens[from..to] } else { [] }
  Reading { ..state, tokens: state.tokens + added, next: :operator }
}

// An expression that ends with this token can come next with no parentheses, since none of its
// operators would finish one that's waiting. A sign never does.
spec fn can_come_bare(state: Reading, root: Token) -> Bool {
  if state.waiting.last() is some(:operator(waiting)) {
    binding(waiting) < binding(root) or root is :prefix(_) or binding(root) == 8
  }
}

spec fn is_whole(tokens: [Token], next: Int, count: Int) -> Bool {
  0 < next <= tokens.size and start_of(tokens, next, count) >= 0
}

// Once what follows has finished the operators down to `level`, reading the symbols is the same as
// having had the expression that ends at `end` all at once.
spec fn reads_as(state: Reading, symbols: [Symbol], level: Int, tokens: [Token], end: Int) -> Bool {
  identical(
    finish(read(state, symbols), level),
    finish(having(state, tokens, start_of(tokens, end + 1, 1), end + 1), level),
  )
}

proof fn reading_goes_on(state: Reading, first: [Symbol], second: [Symbol]) {
  claim identical(read(state, first + second), read(read(state, first), second))
}

proof fn reading_one(state: Reading, symbol: Symbol) {
  claim identical(read(state, [symbol]), step(state, symbol))
}

proof fn expression_reads_back(tokens: [Token], end: Int, state: Reading, level: Int) {
  require is_whole(tokens, end + 1, 1), state.next is :operand
  require can_come_bare(state, tokens[end]), level <= binding(tokens[end])
  claim reads_as(state, written(tokens, end), level, tokens, end)
  decreases (end, 2)

  match tokens[end] {
    :prefix(_) => sign_reads_back(tokens, end, state, level)
    :percent => percent_reads_back(tokens, end, state)
    :binary(_) => binary_reads_back(tokens, end, state, level)
    :call(_, _) => call_reads_back(tokens, end, state)
    else => reading_one(state, :operand(tokens[end]))
  }
}

proof fn operand_reads_back(
  tokens: [Token],
  end: Int,
  is_wrapped: Bool,
  state: Reading,
  level: Int,
) {
  require is_whole(tokens, end + 1, 1), state.next is :operand
  require is_wrapped or (can_come_bare(state, tokens[end]) and level <= binding(tokens[end]))
  claim reads_as(state, wrapped(written(tokens, end), is_wrapped), level, tokens, end)
  decreases (end, 3)

  if is_wrapped {
    inner = written(tokens, end)
    opened = begin(state, :group)
    expression_reads_back(tokens, end, opened, 0)
    reading_one(state, :open)
    reading_goes_on(state, [Symbol.open], inner)
    prove identical(read(state, wrapped(inner, true)), step(read(opened, inner), :close))
    prove identical(
      read(state, wrapped(inner, true)),
      having(state, tokens, start_of(tokens, end + 1, 1), end + 1),
    )
  } else {
    expression_reads_back(tokens, end, state, level)
  }
}

proof fn sign_reads_back(tokens: [Token], end: Int, state: Reading, level: Int) {
  require is_whole(tokens, end + 1, 1), state.next is :operand
  require tokens[end] is :prefix(_), level <= binding(tokens[end])
  claim reads_as(state, written(tokens, end), level, tokens, end)
  decreases (end, 1)

  token = tokens[end]
  start = start_of(tokens, end + 1, 1)
  is_wrapped = needs_parentheses(token, tokens[end - 1], 0)
  operand = wrapped(written(tokens, end - 1), is_wrapped)
  signed = begin(state, :operator(token))
  prove identical(written(tokens, end), before(token) + operand)
  reading_goes_on(state, before(token), operand)
  operand_reads_back(tokens, end - 1, is_wrapped, signed, level)
  finishes_the_operator(tokens, start, end, state, having(signed, tokens, start, end), level)
}

proof fn finishes_the_operator(
  tokens: [Token],
  start: Int,
  end: Int,
  state: Reading,
  reached: Reading,
  level: Int,
) {
  require 0 <= start <= end < tokens.size, level <= binding(tokens[end])
  require identical(reached, having(begin(state, :operator(tokens[end])), tokens, start, end))
  claim identical(finish(reached, level), finish(having(state, tokens, start, end + 1), level))
}

proof fn percent_reads_back(tokens: [Token], end: Int, state: Reading) {
  require is_whole(tokens, end + 1, 1), state.next is :operand
  require tokens[end] is :percent, can_come_bare(state, tokens[end])
  claim identical(
    read(state, written(tokens, end)),
    having(state, tokens, start_of(tokens, end + 1, 1), end + 1),
  )
  decreases (end, 1)

  start = start_of(tokens, end + 1, 1)
  is_wrapped = needs_parentheses(:percent, tokens[end - 1], 0)
  operand = wrapped(written(tokens, end - 1), is_wrapped)
  prove identical(written(tokens, end), operand + [Symbol.percent])
  operand_reads_back(tokens, end - 1, is_wrapped, state, binding(:percent))
  prove identical(
    finish(read(state, operand), binding(:percent)),
    having(state, tokens, start, end),
  )
  prove identical(read(state, written(tokens, end)), step(read(state, operand), :percent))
}

proof fn binary_reads_back(tokens: [Token], end: Int, state: Reading, level: Int) {
  require is_whole(tokens, end + 1, 1), state.next is :operand
  require tokens[end] is :binary(_),
    can_come_bare(state, tokens[end]),
    level <= binding(tokens[end])
  claim reads_as(state, written(tokens, end), level, tokens, end)
  decreases (end, 1)

  token = tokens[end]
  start = start_of(tokens, end + 1, 1)
  middle = start_of(tokens, end, 1)
  starts_add_up(tokens, end, 1, 1)
  prove start == start_of(tokens, middle, 1) and 0 <= start < middle < end
  wraps_left = needs_parentheses(token, tokens[middle - 1], 0)
  wraps_right = needs_parentheses(token, tokens[end - 1], 1)
  left = wrapped(written(tokens, middle - 1), wraps_left)
  right = wrapped(written(tokens, end - 1), wraps_right)
  prove identical(operands(tokens, token, middle, 1), left)
  prove identical(written(tokens, end), left + separator(token, 1) + right)

  operand_reads_back(tokens, middle - 1, wraps_left, state, binding(token))
  prove identical(finish(read(state, left), binding(token)), having(state, tokens, start, middle))
  halfway = begin(having(state, tokens, start, middle), :operator(token))
  prove identical(read(state, left + separator(token, 1)), halfway)

  reading_goes_on(state, left + separator(token, 1), right)
  operand_reads_back(tokens, end - 1, wraps_right, halfway, level)
  finishes_the_operator(tokens, start, end, state, having(halfway, tokens, middle, end), level)
}

proof fn call_reads_back(tokens: [Token], end: Int, state: Reading) {
  require is_whole(tokens, end + 1, 1), state.next is :operand, tokens[end] is :call(_, _)
  claim identical(
    read(state, written(tokens, end)),
    having(state, tokens, start_of(tokens, end + 1, 1), end + 1),
  )
  decreases (end, 1)

  token = tokens[end]
  if token is :call(name, count) {
    prove start_of(tokens, end + 1, 1) == start_of(tokens, end, count)
    arguments = operands(tokens, token, end, count)
    opened = begin(state, :call(name, 0))
    reading_one(state, :function(name))
    reading_goes_on(state, [Symbol.function(name)], arguments)
    prove identical(read(state, written(tokens, end)), step(read(opened, arguments), :close))
    if count > 0 { arguments_read_back(tokens, token, name, end, count, state) }
  }
}

proof fn arguments_read_back(
  tokens: [Token],
  call: Token,
  name: Size,
  next: Int,
  count: Size,
  state: Reading,
) {
  require is_whole(tokens, next, count), count > 0, call is :call(_, _)
  claim identical(
    finish(read(begin(state, :call(name, 0)), operands(tokens, call, next, count)), 0),
    having(begin(state, :call(name, count - 1)), tokens, start_of(tokens, next, count), next),
  )
  decreases (next, 0)

  start = start_of(tokens, next, count)
  middle = start_of(tokens, next, 1)
  starts_add_up(tokens, next, count - 1, 1)
  prove start == start_of(tokens, middle, count - 1) and 0 <= start <= middle < next
  opened = begin(state, :call(name, 0))
  earlier = operands(tokens, call, middle, count - 1) + separator(call, count - 1)
  prove identical(operands(tokens, call, next, count), earlier + written(tokens, next - 1))

  ready = begin(having(state, tokens, start, middle), :call(name, count - 1))
  if count > 1 {
    arguments_read_back(tokens, call, name, middle, count - 1, state)
  }

  prove identical(read(opened, earlier), ready)

  reading_goes_on(opened, earlier, written(tokens, next - 1))
  expression_reads_back(tokens, next - 1, ready, 0)
}
