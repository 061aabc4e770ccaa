// Steps in the proofs of line_edits.stet's claims.
part of line_edits

spec fn includes(outer: Interval, inner: Interval) -> Bool {
  outer.first <= inner.first and inner.last <= outer.last
}

proof fn a_stretch_is_a_piece(
  change: LineEdit,
  sheet: Size,
  block: Block,
  stretch: Stretch,
  piece: Block,
) {
  spec axis = change.shift.axis

  require splitting.is_right(
    change,
    sheet,
    along(block.area, axis),
    block.content.tokens(),
    stretch,
  )
  require piece.area == block.area.replacing(axis, stretch.now)
  require if block.content is :formula(_) {
    piece.content is :formula(tokens) and identical(tokens, stretch.tokens)
  } else {
    identical(piece.content, block.content)
  }

  claim is_piece(change, sheet, block, piece)

  prove every new_line in stretch.now.first..=stretch.now.last {
    destination(change, sheet, new_line - stretch.now.first + stretch.was.first) == new_line
  }
}

proof fn joining_makes_a_piece(
  change: LineEdit,
  sheet: Size,
  block: Block,
  first: Block,
  second: Block,
  both: Block,
) {
  require is_piece(change, sheet, block, first), is_piece(change, sheet, block, second)
  require first.content == second.content, identical(both.content, first.content)
  require joined(first.area, second.area, change.shift.axis) == both.area

  claim is_piece(change, sheet, block, both)
}

// From `first` on, each block begins after the earlier ones end.
spec fn ascend(blocks: [Block], first: Size, axis: Axis) -> Bool {
  every later in first..blocks.size {
    every earlier in first..later {
      along(blocks[earlier].area, axis).last < along(blocks[later].area, axis).first
    }
  }
}

// `blocks` is `earlier` and then the pieces of `before[done]`.
proof fn pieces_stay_apart(
  change: LineEdit,
  sheet: Size,
  before: [Block],
  done: Size,
  earlier: [Block],
  blocks: [Block],
) {
  require done < before.size, earlier.is_prefix_of(blocks)
  require ascend(blocks, earlier.size, change.shift.axis)
  require every piece in earlier {
    any at in 0..done { is_piece(change, sheet, before[at], piece) }
  }

  require every at in earlier.size..blocks.size {
    is_piece(change, sheet, before[done], blocks[at])
  }

  claim if have_no_overlap(before) and have_no_overlap(earlier) { have_no_overlap(blocks) }
}

proof fn a_stretch_is_an_entry(
  change: LineEdit,
  name_effects: [Effect?],
  block: Block,
  stretch: Stretch,
  entry: Entry,
) {
  spec axis = change.shift.axis
  spec tokens = block.content.tokens()

  require splitting.is_right(change, entry.sheet, along(block.area, axis), tokens, stretch)
  require entry.area == block.area.replacing(axis, stretch.now)
  require entry.old_host == block.area.replacing(axis, stretch.was).top_left()
  require identical(entry.tokens, stretch.tokens), not entry.affected.is_empty()
  require every line in stretch.was.first..=stretch.was.last {
    are_its_effects(change, Host { sheet: entry.sheet, line }, name_effects, tokens, entry.affected)
  }

  claim is_true_of(change, name_effects, block, entry)

  prove every new_line in stretch.now.first..=stretch.now.last {
    destination(change, entry.sheet, new_line - stretch.now.first + stretch.was.first) == new_line
  }
}

proof fn joining_makes_an_entry(
  change: LineEdit,
  name_effects: [Effect?],
  block: Block,
  first: Entry,
  second: Entry,
  both: Area,
) {
  require is_true_of(change, name_effects, block, first),
    is_true_of(change, name_effects, block, second)
  require first.sheet == second.sheet,
    first.tokens == second.tokens,
    first.affected == second.affected
  require joined(first.area, second.area, change.shift.axis) == both

  claim is_true_of(change, name_effects, block, Entry { ..first, area: both })
}
