// Parses a formula in C3:C4, and spells its tokens in the order that they're stored.
fn postfix(text: Str) -> Text {
  block = Area { ..Area.cell(3, 3), rows: grid.Interval.between(3, 4) }
  scope = Scope {
    sheets: Map.of_pairs([("q1", 0), ("ann's plan", 1)]),
    names: Map.of_pairs([("a1x", 0), ("true_cost", 1)]),
  }

  var input = scan.new(text), strings = StringPool.new()
  tokens = parse(edit input, block, scope, edit strings) catch e {
    return "{e.column}: {e.message}"
  }

  expect formula.is_expression(tokens)
  tokens.map(token => token.spelled(block, strings.list())).join(" ")
}

fn Token.spelled(self, host: Area, strings: [Text]) -> Text {
  match self {
    :constant(constant) => constant.spelled(strings)
    :reference(found) if found.sheet is some(sheet) => "{sheet}!{found.address(host)}"
    :reference(found) => found.address(host)
    :name(position) => "name{position}"
    :prefix(sign) => sign.name
    :percent => "%"
    :binary(operator) => operator.symbol
    :call(function, arguments) => "{strings[function]}/{arguments}"
  }
}

expect postfix("(A1 + 2) * 3") == "A1 2 + 3 *"
expect postfix("1=2&3+4*5^6%") == "1 2 3 4 5 6 % ^ * + & ="
expect postfix("1^2*3+4&5<>6") == "1 2 ^ 3 * 4 + 5 & 6 <>"
expect postfix("1-2+3-4") == "1 2 - 3 + 4 -"
expect postfix("1/2*3/4") == "1 2 / 3 * 4 /"
expect postfix("1<2<=3>4>=5=6<>7<8") == "1 2 < 3 <= 4 > 5 >= 6 = 7 <> 8 <"
expect postfix("2^3^4") == "2 3 ^ 4 ^"
expect postfix("-2^-+3%") == "2 minus 3 plus minus % ^"
expect postfix("if(a1>=0, now( ), Sum(1:2,B:B))") == "A1 0 >= NOW/0 1:2 B:B SUM/2 IF/3"
expect postfix("LOG10(LOG10)+1E5+1e-1") == "LOG10 LOG10/1 100000 + 0.1 +"
expect postfix("q1!Q1&'Ann''s plan'!$A$1:B2") == "0!Q1 1!$A$1:B2 &"
expect postfix(`F("a,)",true,TRUE(),#REF!)`) == `"a,)" TRUE TRUE/0 #REF! F/4`
expect postfix("A1X*True_Cost") == "name0 name1 *"

expect postfix("1+XFE1") == "3: XFE1 isn't a cell or a named area"
expect postfix("") == "1: expected a value"
expect postfix("1+") == "3: expected a value"
expect postfix("F(1,)") == "5: expected a value"
expect postfix("(1") == "3: expected )"
expect postfix("1)") == "2: this ) has no ("
expect postfix("(1,2)") == "3: expected an operator"
expect postfix("F(1 2)") == "5: expected an operator"
expect postfix("Q2!A1") == "1: there's no sheet named Q2"
expect postfix("Q1!7") == "4: expected a cell or a range"
expect postfix("1+A1048576") == "3: this reference runs off the sheet for some cells of C3:C4"
