// Works out what an edit makes of a block, whose cells may no longer agree on one formula.
import ./following { Host, LineEdit }
import ./formula { Token }
import ./grid { Interval, Line }

// Lines of a block that are still together after the edit, and still agree. `lost` has the
// positions of the references that lost cells.
pub data Stretch { was: Interval, now: Interval, tokens: List<Token>, lost: List<Size> }

// Returns the stretches that survive, in order. The block is on `lines` of `sheet`, along the
// edit's axis. Neighboring stretches may turn out to be equal.
pub fn stretches(change: LineEdit, sheet: Size, lines: Interval, tokens: [Token]) -> List<Stretch> {
  var found = List<Stretch>(), next: Int = lines.first
  while next <= lines.last {
    host = Host { sheet, line: next }
    if change.moved(sheet, host.line) is some(new_line) {
      more = agreeing_after(change, tokens, host, lines.last - next)
      found.push(Stretch {
        was: Interval { first: next, last: next + more },
        now: Interval { first: new_line, last: new_line + more },
        tokens: followed(change, tokens, host),
        lost: lost_references(change, tokens, host),
      })

      next += more + 1
    } else {
      next += change.alike_after(host) + 1
    }
  }

  found
}

fn agreeing_after(change: LineEdit, tokens: [Token], host: Host, limit: Size) -> Size {
  var count = min(limit, change.alike_after(host))
  for token in tokens {
    if token is :reference(target) { count = min(count, change.agreeing_after(target, host)) }
  }

  count
}

fn followed(change: LineEdit, tokens: [Token], host: Host) -> List<Token> {
  tokens.map(token => follow_token(change, token, host))
}

fn follow_token(change: LineEdit, token: Token, host: Host) -> Token {
  :reference(target) = token else return token
  :reference(change.follow(target, host) else return formula.lost_reference)
}

fn lost_references(change: LineEdit, tokens: [Token], host: Host) -> List<Size> {
  var lost = List<Size>()
  for at, token in tokens {
    if token is :reference(target) and change.takes_from(target, host) { lost.push(at) }
  }

  lost
}
