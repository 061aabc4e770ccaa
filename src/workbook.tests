import ./grid { Interval }

type SmallLine = Int where 1 <= it <= 7

test "an overlap is found exactly when two blocks share a cell" (
  corners: List<(SmallLine, SmallLine, SmallLine, SmallLine)>,
) {
  var blocks = List<Block>()
  for (top, bottom, left, right) in corners {
    area = Area { rows: Interval.between(top, bottom), columns: Interval.between(left, right) }
    is_taken = blocks.any(block => share_a_cell(block.area, area))

    var attempt = blocks + [Block { area, content: :constant(:boolean(true)) }]
    attempt.sort_by_int(block => reading_order(block.area))
    if find_overlap(attempt) is some((one, other)) {
      expect is_taken and one != other and share_a_cell(attempt[one].area, attempt[other].area)
    } else {
      expect not is_taken
      blocks = attempt
    }
  }
}

fn share_a_cell(one: Area, other: Area) -> Bool {
  max(one.rows.first, other.rows.first) <= min(one.rows.last, other.rows.last)
    and max(one.columns.first, other.columns.first) <= min(one.columns.last, other.columns.last)
}
