// What inserting, deleting or moving a sheet has to do to a workbook. Only claims use these terms.
part of sheet_edits

// Returns where a sheet goes, or none if it's deleted.
spec fn destination(change: SheetEdit, sheet: Int) -> Int? {
  match change {
    :insert(at) => if sheet >= at { sheet + 1 } else { sheet }
    :delete(at) => if sheet > at { sheet - 1 } else if sheet < at { sheet } else { none }
    :move(from, to) => {
      // The sheet is taken out, and then put back among the others.
      among_others = if sheet > from { sheet - 1 } else { sheet }
      if sheet == from { to } else if among_others >= to { among_others + 1 } else { among_others }
    }
  }
}

spec fn is_to_deleted_sheet(change: SheetEdit, target: Reference) -> Bool {
  change is :delete(at) and target.sheet == at
}

// The reference is to the same cells, of the sheet that it named, wherever that is now.
spec fn reference_follows(change: SheetEdit, was: Reference, now: Reference) -> Bool {
  now.rows == was.rows and now.columns == was.columns and match (was.sheet, now.sheet) {
    (some(before), some(after)) => destination(change, before) is some(moved) and moved == after
    (before, after) => before is none and after is none
  }
}

spec fn token_follows(change: SheetEdit, was: Token, now: Token) -> Bool {
  :reference(target) = was else return identical(now, was)
  if is_to_deleted_sheet(change, target) { return now is :constant(:error(:lost_reference)) }
  now is :reference(written) and reference_follows(change, target, written)
}

spec fn tokens_follow(change: SheetEdit, was: [Token], now: [Token]) -> Bool {
  now.size == was.size and every at in 0..was.size { token_follows(change, was[at], now[at]) }
}

spec fn block_follows(change: SheetEdit, was: Block, now: Block) -> Bool {
  if now.area != was.area { return false }
  :formula(tokens) = was.content else return identical(now.content, was.content)
  now.content is :formula(written) and tokens_follow(change, tokens, written)
}

spec fn sheet_follows(change: SheetEdit, was: Sheet, now: Sheet) -> Bool {
  now.name == was.name
    and now.blocks.size == was.blocks.size
    and every at in 0..was.blocks.size { block_follows(change, was.blocks[at], now.blocks[at]) }
}

// Each sheet that survives is in its new place, with all of its cells.
spec fn sheets_follow(change: SheetEdit, was: [Sheet], now: [Sheet]) -> Bool {
  every at, sheet in was {
    if destination(change, at) is some(to) {
      to < now.size and sheet_follows(change, sheet, now[to])
    }
  }
}

// A named area is listed just when this edit makes it #REF!.
spec fn name_follows(change: SheetEdit, was: NamedArea, now: NamedArea, effect: Effect?) -> Bool {
  if now.name != was.name { return false }
  target = was.target else return now.target is none and effect is none
  if is_to_deleted_sheet(change, target) { return now.target is none and effect == :lost }
  now.target is some(written) and reference_follows(change, target, written) and effect is none
}

spec fn names_follow(
  change: SheetEdit,
  was: [NamedArea],
  now: [NamedArea],
  name_effects: [Effect?],
) -> Bool {
  now.size == was.size
    and name_effects.size == was.size
    and every at in 0..was.size { name_follows(change, was[at], now[at], name_effects[at]) }
}

spec fn effect_on(change: SheetEdit, name_effects: [Effect?], token: Token) -> Effect? {
  match token {
    :reference(target) if is_to_deleted_sheet(change, target) => :lost
    :name(name) if name < name_effects.size => name_effects[name]
    else => none
  }
}

// The entry is for this block, and has its new formula, all that it lost and nothing else.
spec fn is_true_of(change: SheetEdit, name_effects: [Effect?], block: Block, entry: Entry) -> Bool {
  opaque

  tokens = workbook.tokens_of(block.content)
  entry.area == block.area
    and entry.old_host == block.area.top_left()
    and tokens_follow(change, tokens, entry.tokens)
    and not entry.affected.is_empty()
    and (every item in entry.affected {
      tokens.has(item.token) and effect_on(change, name_effects, item.token) == item.effect
    })
    and every token in tokens {
      if effect_on(change, name_effects, token) is some(effect) {
        entry.affected.has(Affected { token, effect })
      }
    }
}

// If the block lost something, it has an entry. `sheet` is its sheet's new position.
spec fn is_listed(
  change: SheetEdit,
  sheet: Int,
  name_effects: [Effect?],
  block: Block,
  entries: [Entry],
) -> Bool {
  if any token in workbook.tokens_of(block.content) {
    effect_on(change, name_effects, token) is not none
  } {
    any entry in entries {
      entry.sheet == sheet and is_true_of(change, name_effects, block, entry)
    }
  }
}

spec fn lists_exactly(
  change: SheetEdit,
  sheets: [Sheet],
  name_effects: [Effect?],
  entries: [Entry],
) -> Bool {
  (every at, sheet in sheets {
    if destination(change, at) is some(to) {
      every block in sheet.blocks { is_listed(change, to, name_effects, block, entries) }
    }
  })
    and every entry in entries {
      any at in 0..sheets.size {
        destination(change, at) is some(to)
          and to == entry.sheet
          and any block in sheets[at].blocks { is_true_of(change, name_effects, block, entry) }
      }
    }
}
