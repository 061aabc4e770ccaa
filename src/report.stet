// Lists the named areas and formulas that lost something in an edit.
import ./formula_printer
import ./restructure { Loss, Outcome }
import ./words
import ./workbook { Workbook }

// What was lost is spelled as it was before the edit, and everything else as it is after.
pub fn print<E>(before: Workbook, outcome: Outcome, print_line: fn(Str) fails E) {
  after = outcome.book
  for position, named in after.names {
    if not outcome.names_lost[position] { continue }
    was = formula_printer.spell_target(before, before.names[position])
    now = formula_printer.spell_target(after, named)
    print_line("name {named.name} lost cells of {was}, now {now}")
  }

  for loss in outcome.losses {
    place = "{words.sheet_label(after.sheets[loss.sheet].name)}!{loss.area}"
    origin = if loss.old_host == loss.area.top_left() {
      ""
    } else {
      " (moved from {loss.old_host})"
    }

    now = formula_printer.spell(after, loss.tokens, loss.area)
    print_line("{place}{origin} lost cells of {what_was_lost(before, loss)}, now ={now}")
  }
}

fn what_was_lost(before: Workbook, loss: Loss) -> Text {
  spelled = loss.lost.map(token => formula_printer.spell_operand(before, token, loss.old_host))
  Set.of(spelled).keys().join(" and ")
}
