import ./helpers { build_and_edit, report_lines }
import ./shift { Action }

fn listed(statements: Str, action: Action, rows: Str) -> List<Text> {
  (book, outcome) = build_and_edit(statements, action, :rows, rows)
  report_lines(book, outcome)
}

test "a formula is listed at its new place, with each thing that it lost" {
  expect listed("B9 =A2*A2+SUM(A1:A3)+A4", :delete, "2")
    == ["S!B8 (moved from B9) lost cells of A2 and A1:A3, now =#REF!*#REF!+SUM(A1:A2)+A3"]
}

test "only the cells of a block that lost something are listed" {
  expect listed("B1:B9 =SUM(A$1:A1)", :delete, "4")
    == ["S!B4:B8 (moved from B5) lost cells of A$1:A5, now =SUM(A$1:A4)"]
  expect listed("B1:B9 =$A$4", :delete, "4") == ["S!B1:B8 lost cells of $A$4, now =#REF!"]
}

test "a loss is traced through a named area" {
  expect listed("name Rate = S!A2; name Kept = S!A3; B1 =Rate; C1 =Kept", :delete, "2")
    == ["name Rate lost cells of S!$A$2, now #REF!", "S!B1 lost cells of Rate, now =Rate"]
}

test "an earlier loss, a deleted formula and a shifted reference aren't listed" {
  expect listed("name Old = #REF!; A1 =#REF!+Old; B2 =A2; B3 =A3", :delete, "2").is_empty()
  expect listed("A1 =SUM(B:B,B1:B9)", :insert, "2").is_empty()
}

test "a reference that's pushed off the sheet is listed" {
  expect listed("A1 =B1048576", :insert, "2") == ["S!A1 lost cells of B1048576, now =#REF!"]
}

test "an insertion lists only the cells of a block whose range is pushed off whole" {
  expect listed("sheet T; A1:A5 =SUM(S!B$1048576:B1048572)", :insert, "2:3")
    == ["T!A4:A5 lost cells of S!B$1048576:B1048575, now =SUM(#REF!)"]
}

test "neighbors that still share a formula are listed apart if they lost different references" {
  expect listed("C1:C9 =SUM(A$1:A1,B1:B$20)", :delete, "4") == [
    "S!C1:C3 lost cells of B1:B$20, now =SUM(A$1:A1,B1:B$19)",
    "S!C4:C8 (moved from C5) lost cells of A$1:A5, now =SUM(A$1:A4,B4:B$19)",
  ]
}

test "neighbors that lost the same reference are listed apart if their formulas differ" {
  expect listed("B2:B6 =$A$4+A1", :delete, "4") == [
    "S!B2:B3 lost cells of $A$4, now =#REF!+A1",
    "S!B4 (moved from B5) lost cells of $A$4 and A4, now =#REF!+#REF!",
    "S!B5 (moved from B6) lost cells of $A$4, now =#REF!+A4",
  ]
}

test "separate blocks are listed apart, even if they agree" {
  expect listed("B1:C1 =$A$4; B2 =$A$4", :delete, "4")
    == ["S!B1:C1 lost cells of $A$4, now =#REF!", "S!B2 lost cells of $A$4, now =#REF!"]
}

test "a move lists gains after losses, and each torn name once" {
  book = "name Travel = S!B2:B4; name Office = S!B6:B8; A1 =Office+SUM(B6:B8)+Travel+Office+B4"
  expect listed(book, :move(8), "4") == [
    "name Travel lost cells of S!$B$2:$B$4, now S!$B$2:$B$3",
    "name Office gained cells in S!$B$6:$B$8, now S!$B$5:$B$8",
    "S!A1 lost cells of Travel, gained cells in B6:B8 and Office, now =Office+SUM(B5:B8)+Travel+Office+B7",
  ]
}

test "parts of a block that are listed alike share a line, even in a new order" {
  expect listed("B1:B9 =SUM($A$2:$A$4)", :move(1), "4:5")
    == ["S!B1:B9 (moved from B4) lost cells of $A$2:$A$4, now =SUM($A$4:$A$5)"]
}

expect listed("sheet 'Q1 plan'; A1 =S!A2", :delete, "2")
  == ["'Q1 plan'!A1 lost cells of S!A2, now =#REF!"]
