import ./grid { max_rows }

fn rows(action: Action, first: Line, last: Line) -> Shift {
  Shift { action, axis: :rows, lines: Interval { first, last } }
}

test "an insertion moves the lines from its place on, and pushes the last ones off" {
  shift = rows(:insert, 3, 4)
  expect shift.moved(2) == 2 and shift.moved(3) == 5
  expect shift.moved(max_rows - 2) == max_rows and shift.moved(max_rows - 1) is none
  expect shift.moved_end(max_rows, 1) == max_rows
}

test "a deletion closes up, and a range's end draws in from either side" {
  shift = rows(:delete, 3, 4)
  expect shift.moved(2) == 2 and shift.moved(3) is none and shift.moved(5) == 3
  expect shift.moved_end(4, 1) == 2 and shift.moved_end(4, 9) == 3 and shift.moved_end(4, 3) is none
}

test "runs of lines that are treated alike end at the edit" {
  shift = rows(:delete, 3, 5)
  expect shift.alike_after(1) == 1 and shift.alike_after(3) == 2
  expect shift.alike_after(6) == max_rows - 6
}

expect rows(each(Action.all), 1, max_rows).moved_end(1, max_rows) is none
