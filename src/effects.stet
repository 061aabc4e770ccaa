// How an edit can change which cells a reference or a named area covers. Whatever it affects is
// listed.
import ./formula { Token }

// A line of the list gives them in this order.
pub table Effect | phrase: Str {
  lost           | "lost cells of"
  gained         | "gained cells in"
}

// The token is a reference or a name, as it was before the edit.
pub data Affected { token: Token, effect: Effect }

// Returns the tokens that `effect_on` gives an effect for.
pub fn affected_in(tokens: [Token], effect_on: fn(Token) -> Effect?) -> List<Affected> {
  tokens.filter_map(token => Affected { token, effect: try effect_on(token) })
}

// `name_effects` has an item for each named area.
pub fn affected_names(tokens: [Token], name_effects: [Effect?]) -> List<Affected> {
  affected_in(tokens, token => if token is :name(name) { name_effects[name] } else { none })
}
