import ./helpers { build_and_edit, printed }
import ./shift { Action, Shift }
import ./text_reader

// Returns the statements after the edit, in the form that they were given in.
fn edited(statements: Str, action: Action, axis: Axis, lines: Str) -> Text {
  (_, outcome) = build_and_edit(statements, action, axis, lines)
  printed(outcome.book).replace("sheet S\n", "").replace("\n", "; ")
}

test "cells move, and a deleted one takes its formula with it" {
  expect edited("A1 1; A2 =A1; A3 =A2+A1", :delete, :rows, "2") == "A1 1; A2 =#REF!+A1"
  expect edited("A1 1; B1 =A1", :insert, :columns, "B:C") == "A1 1; D1 =A1"
}

test "a shared formula whose cells still agree stays in one piece" {
  expect edited("B1:B9 =A1*$C$9", :delete, :rows, "4:5") == "B1:B7 =A1*$C$7"
  expect edited("B2:B9 =A2", :insert, :rows, "1") == "B3:B10 =A3"
  expect edited("B1:B9 =SUM(A$1:A1)", :delete, :rows, "4") == "B1:B8 =SUM(A$1:A1)"
}

test "a shared formula is split where its cells disagree" {
  expect edited("B2:B9 =B1+1", :delete, :rows, "4") == "B2:B3 =B1+1; B4 =#REF!+1; B5:B8 =B4+1"
  expect edited("B2:B9 =B1+1", :insert, :rows, "4") == "B2:B3 =B1+1; B5 =B3+1; B6:B10 =B5+1"
  expect edited("A9:D10 =A1", :delete, :columns, "A") == "A9:C10 =A1"
  expect edited("sheet T; A1:B5 =S!A1", :insert, :rows, "3") == "sheet T; A1:B2 =S!A1; A3:B5 =S!A4"
}

test "each cell whose range draws in gets its own formula" {
  expect edited("sheet T; A1:A5 =SUM(S!A$1:A1)", :delete, :rows, "2:3")
    == "sheet T; A1 =SUM(S!A$1:A1); A2 =SUM(S!A$1:A1); A3:A5 =SUM(S!A$1:A1)"
}

test "separate blocks aren't joined" {
  expect edited("B1 =A1; B3 =A3", :delete, :rows, "2") == "B1 =A1; B2 =A2"
}

test "named areas follow their cells" {
  expect edited(
    "name One = S!A2; name Many = S!A1:B3; name Far = T!A2; sheet T",
    :delete,
    :rows,
    "2",
  ) == "name One = #REF!; name Many = S!$A$1:$B$2; name Far = T!$A$2; sheet T"
}

test "a block that fills the sheet isn't visited cell by cell" {
  expect edited("A2:XFD1048576 =A1", :delete, :rows, "10")
    == "A2:XFD9 =A1; A10:XFD10 =#REF!; A11:XFD1048575 =A10"
}

test "the parts of a moved block are one again if they touch and agree, even in a new order" {
  expect edited("B1:B9 =A1", :move(10), :rows, "1:3") == "B1:B9 =A1"
  expect edited("B2:B9 5", :move(1), :rows, "8:9") == "B1:B2 5; B4:B9 5"
  expect edited("B2:B9 =B1+1", :move(8), :rows, "4")
    == "B2:B3 =B1+1; B4 =B7+1; B5:B6 =B4+1; B7 =B3+1; B8 =B6+1; B9 =B8+1"
  expect edited("A1:B1 5; C1 5", :move(1), :columns, "C") == "A1 5; B1:C1 5"
}

test "a move takes a few steps over a block that fills the sheet, unless it has to split it" {
  (formula, first, last, before) = each(
    ("=A1", 500_000, 1_048_576, 1),
    ("=SUM($A$1:$A1)", 2, 1_000_000, 1_000_001),  // Nothing moves, so no end draws in.
    ("=SUM($A$1:$A1)", 1_000_000, 1_000_000, 2),
    ("=SUM(A1:A2)", 10, 500_000, 1_000_000),
  )
  block = text_reader.read("sheet S\nB1:XFD1048575 {formula}").sheets[0].blocks[0]
  shift = Shift { action: :move(before), axis: :rows, lines: Interval { first, last } }
  change = LineEdit { sheet: 0, shift }
  expect splitting.stretches(change, 0, block.area.rows, block.content.tokens()).size < 20
}

test "an insertion can't push a cell off the sheet" {
  expect edited("A1048575 1", :insert, :rows, "1") == "A1048576 1"
  expect edited("A1048575 1", :insert, :rows, "1:2") fails NoRoom { .. }
  expect edited("XFC1:XFD1 =1", :insert, :columns, "XFD") fails NoRoom { .. }
}
