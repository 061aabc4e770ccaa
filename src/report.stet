// Lists the named areas and formulas that an edit affected.
import ./effects { Effect }
import ./formula_printer
import ./outcome { Entry, Outcome }
import ./words
import ./workbook { Workbook }

// What was affected is spelled as it was before the edit, and everything else as it is after.
pub fn print<E>(before: Workbook, outcome: Outcome, print_line: fn(Str) fails E) {
  after = outcome.book
  for position, named in after.names {
    effect = outcome.name_effects[position] else continue
    was = formula_printer.spell_target(before, before.names[position])
    now = formula_printer.spell_target(after, named)
    print_line("name {named.name} {effect.phrase} {was}, now {now}")
  }

  for entry in outcome.entries {
    place = "{words.sheet_label(after.sheets[entry.sheet].name)}!{entry.area}"
    origin = if entry.old_host == entry.area.top_left() {
      ""
    } else {
      " (moved from {entry.old_host})"
    }

    now = formula_printer.spell(after, entry.tokens, entry.area)
    print_line("{place}{origin} {what_happened(before, entry)}, now ={now}")
  }
}

fn what_happened(before: Workbook, entry: Entry) -> Text {
  var clauses = List<Text>()
  for effect in Effect.all {
    var spelled = Set<Text>()
    for item in entry.affected {
      if item.effect != effect { continue }
      _ = spelled.add(formula_printer.spell_operand(before, item.token, entry.old_host))
    }

    if not spelled.is_empty() {
      clauses.push("{effect.phrase} {spelled.keys().join(" and ")}")
    }
  }

  clauses.join(", ")
}
