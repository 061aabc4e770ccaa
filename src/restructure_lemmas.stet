// Steps in the proofs of restructure.stet's claims.
part of restructure

spec fn includes(outer: Interval, inner: Interval) -> Bool {
  outer.first <= inner.first and inner.last <= outer.last
}

proof fn a_stretch_is_a_piece(
  change: LineEdit,
  sheet: Size,
  block: Block,
  stretch: Stretch,
  piece: Block,
) {
  spec axis = change.shift.axis

  require splitting.is_right(
    change,
    sheet,
    along(block.area, axis),
    block.content.tokens(),
    stretch,
  )
  require piece.area == block.area.replacing(axis, stretch.now)
  require if block.content is :formula(_) {
    piece.content is :formula(tokens) and identical(tokens, stretch.tokens)
  } else {
    identical(piece.content, block.content)
  }

  claim is_piece(change, sheet, block, piece)

  prove every new_line in stretch.now.first..=stretch.now.last {
    destination(change, sheet, new_line - stretch.now.first + stretch.was.first) == new_line
  }
}

proof fn joining_makes_a_piece(
  change: LineEdit,
  sheet: Size,
  block: Block,
  first: Block,
  second: Block,
  both: Block,
) {
  require is_piece(change, sheet, block, first), is_piece(change, sheet, block, second)
  require first.content == second.content, identical(both.content, first.content)
  require joined(first.area, second.area, change.shift.axis) == both.area

  claim is_piece(change, sheet, block, both)
}
