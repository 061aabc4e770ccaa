// Works out what an edit makes of a block, whose cells may no longer agree on one formula.
import ./effects { Affected, Effect }
import ./following { Host, LineEdit }
import ./formula { Token }
import ./grid { Axis, Interval, Line }
import ./line_rules { are_its_effects, destination, token_follows, tokens_follow }

// Lines of a block that are still together after the edit, and still agree. `affected` has
// references, and no names.
pub data Stretch { was: Interval, now: Interval, tokens: List<Token>, affected: List<Affected> }

// Returns the stretches that survive, in their new order. The block is on `lines` of `sheet`, along
// the edit's axis. Neighboring stretches may turn out to be equal.
pub fn stretches(change: LineEdit, sheet: Size, lines: Interval, tokens: [Token]) -> List<Stretch> {
  require lines.last <= change.shift.axis.size
  require tokens.all(token => fits(token, change.shift.axis, lines))

  // Every line of a stretch has gone to the right place, with the formula and the effects that it
  // would have had alone.
  claim every stretch in result { is_right(change, sheet, lines, tokens, stretch) }

  // No line that survives is dropped.
  claim cover(change, sheet, lines, result)

  claim are_in_order(result)
  claim never panics

  var found = in_old_order(change, sheet, lines, tokens)
  proof stretches_land_apart(change, sheet, lines, tokens, found)
  if change.shift.action is :move(_) { found.sort_by_int(stretch => stretch.now.first) }

  found
}

fn in_old_order(change: LineEdit, sheet: Size, lines: Interval, tokens: [Token]) -> List<Stretch> {
  require lines.last <= change.shift.axis.size
  require tokens.all(token => fits(token, change.shift.axis, lines))

  claim every stretch in result { is_right(change, sheet, lines, tokens, stretch) }
  claim cover(change, sheet, lines, result)
  claim were_in_order(result)
  claim never panics

  var found = List<Stretch>(), next: Int = lines.first
  while next <= lines.last {
    invariant lines.first <= next
    invariant were_in_order(found) and every stretch in found { stretch.was.last < next }
    invariant every stretch in found { is_right(change, sheet, lines, tokens, stretch) }
    invariant every line in lines.first..min(next, lines.last + 1) {
      change.moved(sheet, line) is none or found.any(stretch => stretch.was.has(line))
    }

    host = Host { sheet, line: next }
    if change.moved(sheet, host.line) is some(new_line) {
      more = agreeing_after(change, tokens, host, lines.last - next)
      found.push(Stretch {
        was: Interval { first: next, last: next + more },
        now: Interval { first: new_line, last: new_line + more },
        tokens: followed(change, tokens, host),
        affected: affected_references(change, tokens, host),
      })

      proof agreeing_lines_make_a_stretch(change, host, lines, tokens, found[found.size - 1])
      next += more + 1
    } else {
      next += change.alike_after(host) + 1
    }
  }

  found
}

fn fits(token: Token, axis: Axis, lines: Interval) -> Bool {
  :reference(target) = token else return true
  span = target.along(axis) else return true
  span.fits(lines.first, axis) and span.fits(lines.last, axis)
}

pub spec fn are_in_order(found: [Stretch]) -> Bool {
  every later in 0..found.size {
    every earlier in 0..later { found[earlier].now.last < found[later].now.first }
  }
}

spec fn were_in_order(found: [Stretch]) -> Bool {
  every later in 0..found.size {
    every earlier in 0..later { found[earlier].was.last < found[later].was.first }
  }
}

pub spec fn cover(change: LineEdit, sheet: Size, lines: Interval, found: [Stretch]) -> Bool {
  every line in lines.first..=lines.last {
    destination(change, sheet, line) is none or any stretch in found { stretch.was.has(line) }
  }
}

// A stretch leaves out named areas, so it's checked as if none of those was affected.
pub spec fn is_right(
  change: LineEdit,
  sheet: Size,
  lines: Interval,
  tokens: [Token],
  stretch: Stretch,
) -> Bool {
  lines.has(stretch.was.first)
    and lines.has(stretch.was.last)
    and stretch.now.size() == stretch.was.size()
    and every line in stretch.was.first..=stretch.was.last {
      destination(change, sheet, line) is some(new_line)
        and new_line - stretch.now.first == line - stretch.was.first
        and tokens_follow(change, Host { sheet, line }, tokens, stretch.tokens)
        and are_its_effects(change, Host { sheet, line }, [], tokens, stretch.affected)
    }
}

// What's right for a stretch's first line is right for all those that agree with it.
proof fn agreeing_lines_make_a_stretch(
  change: LineEdit,
  host: Host,
  lines: Interval,
  tokens: [Token],
  stretch: Stretch,
) {
  spec more = stretch.was.last - host.line

  require lines.last <= change.shift.axis.size, lines.includes(stretch.was)
  require every token in tokens { fits(token, change.shift.axis, lines) }
  require stretch.was.first == host.line, stretch.now.size() == stretch.was.size()
  require destination(change, host.sheet, host.line) == stretch.now.first
  require tokens_follow(change, host, tokens, stretch.tokens)
  require are_its_effects(change, host, [], tokens, stretch.affected)
  require more <= change.alike_after(host)
  require every token in tokens {
    if token is :reference(target) { more <= change.agreeing_after(target, host) }
  }

  claim is_right(change, host.sheet, lines, tokens, stretch)

  prove every line in stretch.was.first..=stretch.was.last {
    every token in tokens {
      if token is :reference(target) {
        change.applies_to(target, Host { ..host, line })
          and change.follow(target, Host { ..host, line }) == change.follow(target, host)
          and change.effect_on(target, Host { ..host, line }) == change.effect_on(target, host)
      }
    }
  } by {
    if token is :reference(target) {
      following.a_stretch_agrees(change, target, host, Host { ..host, line })
    }
  }
}

// Only a move can change the stretches' order, and no edit puts one on top of another.
proof fn stretches_land_apart(
  change: LineEdit,
  sheet: Size,
  lines: Interval,
  tokens: [Token],
  found: [Stretch],
) {
  require were_in_order(found)
  require every stretch in found { is_right(change, sheet, lines, tokens, stretch) }

  claim if change.shift.action is :insert | :delete { are_in_order(found) }
  claim every later in 0..found.size {
    every earlier in 0..later { not found[earlier].now.overlaps(found[later].now) }
  }
}

fn can_follow(change: LineEdit, tokens: [Token], host: Host) -> Bool {
  tokens.all(token => {
    :reference(target) = token else return true
    change.applies_to(target, host)
  })
}

fn agreeing_after(change: LineEdit, tokens: [Token], host: Host, limit: Size) -> Size {
  require can_follow(change, tokens, host)

  claim result <= limit and result <= change.alike_after(host)
  claim every token in tokens {
    if token is :reference(target) { result <= change.agreeing_after(target, host) }
  }

  var count = min(limit, change.alike_after(host))
  for token in tokens {
    if token is :reference(target) { count = min(count, change.agreeing_after(target, host)) }
  }

  count
}

fn followed(change: LineEdit, tokens: [Token], host: Host) -> List<Token> {
  tokens.map(token => follow_token(change, token, host))
}

fn follow_token(change: LineEdit, token: Token, host: Host) -> Token {
  claim token_follows(change, host, token, result)

  :reference(target) = token else return token
  :reference(change.follow(target, host) else return formula.lost_reference)
}

fn affected_references(change: LineEdit, tokens: [Token], host: Host) -> List<Affected> {
  require can_follow(change, tokens, host)

  claim are_its_effects(change, host, [], tokens, result)

  effects.affected_in(tokens, token => effect_on_reference(change, token, host))
}

fn effect_on_reference(change: LineEdit, token: Token, host: Host) -> Effect? {
  :reference(target) = token else return none
  change.effect_on(target, host)
}
