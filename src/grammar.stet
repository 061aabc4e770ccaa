// What a written formula means, by FORMAT.md's rules. Only claims use this. It has its own copy of
// the precedences, so that a slip in formula.stet can't be in both.
import ./formula { Symbol, Token }
import ./value { StringId }

// The symbols are one whole formula, and these are its tokens in postfix order.
pub spec fn means(symbols: [Symbol], tokens: [Token]) -> Bool {
  end = finish(read(unread(), symbols), 0)
  end.next is :operator and end.waiting.is_empty() and identical(end.tokens, tokens)
}

// A higher one binds more tightly.
pub spec fn binding(token: Token) -> Int {
  match token {
    :constant(_) | :reference(_) | :name(_) | :call(_, _) => 8
    :prefix(_) => 7
    :percent => 6
    :binary(:power) => 5
    :binary(:multiply | :divide) => 4
    :binary(:add | :subtract) => 3
    :binary(:join) => 2
    :binary(_) => 1
  }
}

// Something that has begun, and is waiting for the end of its last operand.
pub spec type Waiting = operator(Token) | group | call(function: StringId, commas: Int)

// What may come next. That alone tells a sign from a subtraction. Nothing may follow a mistake.
pub spec type Next = operand | operator | nothing

pub spec data Reading { tokens: List<Token>, waiting: List<Waiting>, next: Next }

pub spec fn unread() -> Reading { Reading { tokens: [], waiting: [], next: :operand } }

// Reads the symbols from left to right.
pub spec fn read(start: Reading, symbols: [Symbol]) -> Reading {
  last = symbols.last() else return start
  step(read(start, symbols[..symbols.size - 1]), last)
}

pub spec fn step(state: Reading, symbol: Symbol) -> Reading {
  match (state.next, symbol) {
    (:operand, :operand(token)) if token is :constant(_) | :reference(_) | :name(_) =>
      put(state, token)
    (:operand, :prefix(sign)) => begin(state, :operator(:prefix(sign)))
    (:operand, :open) => begin(state, :group)
    (:operand, :function(name)) => begin(state, :call(name, 0))
    (:operand, :close) if state.waiting.last() is some(:call(name, 0)) =>
      put(pop(state), :call(name, 0))
    (:operator, :percent) => put(finish(state, binding(:percent)), :percent)

    // An earlier operator that binds just as tightly is finished first, so they group from the
    // left.
    (:operator, :binary(operator)) =>
      begin(finish(state, binding(:binary(operator))), :operator(:binary(operator)))
    (:operator, :comma) => after_comma(finish(state, 0))
    (:operator, :close) => after_close(finish(state, 0))
    else => mistake(state)
  }
}

pub spec fn after_comma(state: Reading) -> Reading {
  some(:call(name, commas)) = state.waiting.last() else return mistake(state)
  begin(pop(state), :call(name, commas + 1))
}

pub spec fn after_close(state: Reading) -> Reading {
  match state.waiting.last() {
    some(:group) => pop(state)
    some(:call(name, commas)) if 0 <= commas < 1 << 56 => put(pop(state), :call(name, commas + 1))
    else => mistake(state)
  }
}

// Finishes the operators that bind at least this tightly, back to the last open parenthesis.
pub spec fn finish(state: Reading, level: Int) -> Reading {
  claim result.next == state.next
  decreases state.waiting.size

  some(:operator(token)) = state.waiting.last() else return state
  if binding(token) < level { return state }
  finish(Reading { ..pop(state), tokens: state.tokens + [token] }, level)
}

pub spec fn put(state: Reading, token: Token) -> Reading {
  Reading { ..state, tokens: state.tokens + [token], next: :operator }
}

pub spec fn begin(state: Reading, opened: Waiting) -> Reading {
  Reading { ..state, waiting: state.waiting + [opened], next: :operand }
}

pub spec fn pop(state: Reading) -> Reading {
  Reading { ..state, waiting: state.waiting[..max(state.waiting.size - 1, 0)] }
}

pub spec fn mistake(state: Reading) -> Reading { Reading { ..state, next: :nothing } }
