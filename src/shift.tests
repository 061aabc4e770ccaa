import ./grid { max_rows }

fn rows(action: Action, first: Line, last: Line) -> Shift {
  Shift { action, axis: :rows, lines: Interval { first, last } }
}

test "an insertion moves the lines from its place on, and pushes the last ones off" {
  shift = rows(:insert, 3, 4)
  expect shift.moved(2) == 2 and shift.moved(3) == 5
  expect shift.moved(max_rows - 2) == max_rows and shift.moved(max_rows - 1) is none
  expect shift.moved_end(max_rows, 1) == max_rows
}

test "an end that's pushed off stops at the edge, even if that's a new line" {
  shift = rows(:insert, each(100, max_rows), max_rows)
  expect shift.moved_end(max_rows, 2) == max_rows and shift.moved_end(2, max_rows) == 2
  expect shift.moved_end(99, 2) == 99
}

test "a deletion closes up, and a range's end draws in from either side" {
  shift = rows(:delete, 3, 4)
  expect shift.moved(2) == 2 and shift.moved(3) is none and shift.moved(5) == 3
  expect shift.moved_end(4, 1) == 2 and shift.moved_end(4, 9) == 3 and shift.moved_end(4, 3) is none
}

test "runs of lines that are treated alike end at the edit" {
  shift = rows(:delete, 3, 5)
  expect shift.alike_after(1) == 1 and shift.alike_after(3) == 2
  expect shift.alike_after(6) == max_rows - 6
}

test "moved lines land in order above the line that's given, and those between close up" {
  lines = List.filled_by(7, at => at + 1)
  expect lines.filter_map(line => rows(:move(7), 2, 3).moved(line)) == [1, 5, 6, 2, 3, 4, 7]
  expect lines.filter_map(line => rows(:move(2), 5, 6).moved(line)) == [1, 4, 5, 6, 2, 3, 7]
  expect lines.filter_map(line => rows(:move(4), 2, 3).moved(line)) == lines
  expect rows(:move(1), max_rows, max_rows).moved(max_rows - 1) == max_rows
}

expect rows(each(Action.insert, Action.delete), 1, max_rows).moved_end(1, max_rows) is none
