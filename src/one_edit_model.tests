// Compares one row or column edit at a time with a slow model, which gives every cell its own
// formula, and finds where a line went by really inserting into and removing from a list. Pairs are
// (row, column).
//
// It reaches the sheet's far edges, and counts the pieces of each block. edit_series_model.tests
// covers the other kinds of edit, and the printed list.
import random { Rng }
import ./effects { Effect }
import ./file_reader
import ./file_writer
import ./following { LineEdit }
import ./grid { Axis, Interval }
import ./helpers { printed, printed_sections }
import ./line_edits { NoRoom }
import ./outcome { Outcome }
import ./shift { Shift }
import ./text_reader
import ./workbook { Workbook }

// Everything happens within this many lines, at the top left of the sheets or at the bottom right.
const window = 12
const sheet_names = ["S", "T"]

data End { line: Int, is_fixed: Bool }

// An axis has two ends, or none for whole rows or columns.
data Range { sheet: Int?, ends: [List<End>; 2] }

data Shared { sheet: Int, corner: [Int; 2], size: [Int; 2], ranges: List<Range>, uses_name: Bool }

type Kind = insert | delete | move(before: Int)

// The edit is always of sheet S.
data Trial {
  at_edge: Bool,
  kind: Kind,
  axis: Int,
  first: Int,
  count: Int,
  named: Range,
  blocks: List<Shared>,
}

fn random_range(edit rng: Rng, sheet: Int?, is_pinned: Bool) -> Range {
  var ends = [List<End>(), List<End>()]

  // 0 and 1 leave an axis out, 2 to 4 are single cells and the rest are ranges.
  shape = rng.below(8)
  for axis in 0..2 {
    if shape == axis { continue }
    for _ in 0..2 {
      ends[axis].push(End { line: 1 + rng.below(8), is_fixed: is_pinned or rng.below(3) == 0 })
    }

    if 2 <= shape <= 4 { ends[axis][1] = ends[axis][0] }
  }

  Range { sheet, ends }
}

fn random_trial(edit rng: Rng) -> Trial {
  var blocks = List<Shared>()
  for _ in 0..4 {
    var ranges = List<Range>()
    for _ in 0..=rng.below(3) {
      sheet = rng.below(3)
      ranges.push(random_range(edit rng, if sheet < 2 { sheet } else { none }, false))
    }

    block = Shared {
      sheet: rng.below(2),
      corner: [1 + rng.below(8), 1 + rng.below(8)],
      size: [1 + rng.below(5), 1 + rng.below(5)],
      ranges,
      uses_name: rng.below(4) == 0,
    }

    if not blocks.any(
      other => other.sheet == block.sheet and other.cells().any(cell => block.cells().has(cell))
    ) {
      blocks.push(block)
    }
  }

  count = 1 + rng.below(4)
  Trial {
    at_edge: rng.below(2) == 0,
    kind: if rng.below(2) == 0 { :insert } else { :delete },
    axis: rng.below(2),
    first: 1 + rng.below(window - count + 1),
    count,
    named: random_range(edit rng, 0, true),
    blocks,
  }
}

fn random_move(edit rng: Rng) -> Trial {
  trial = random_trial(edit rng)
  places = List.filled_by(window, at => at + 1).filter(line => not trial.is_chosen(line))
  Trial { ..trial, kind: :move(places[rng.below(places.size)]) }
}

fn Trial.is_chosen(self, line: Int) -> Bool { @first <= line < @first + @count }

fn Shared.cells(self) -> List<[Int; 2]> {
  var cells = List<[Int; 2]>()
  for row in 0..@size[0] {
    for column in 0..@size[1] { cells.push([@corner[0] + row, @corner[1] + column]) }
  }

  cells
}

fn Trial.on_sheet(self, axis: Int, line: Int) -> Int {
  if @at_edge { [1_048_576, 16_384][axis] - window + line } else { line }
}

fn Trial.label(self, axis: Int, line: Int) -> Text {
  if axis == 0 { return "{@on_sheet(0, line)}" }
  if @at_edge {
    "XES XET XEU XEV XEW XEX XEY XEZ XFA XFB XFC XFD".words().list()[line - 1]
  } else {
    "{Char(u8(64 + line))}"
  }
}

fn Trial.spell_cell(self, cell: [Int; 2]) -> Text { @label(1, cell[1]) + @label(0, cell[0]) }

fn Trial.spell(self, target: Range?) -> Text {
  range = target else return "#REF!"
  var corners: List<Text> = ["", ""]
  for axis in [1, 0] {
    for at, end in range.ends[axis] {
      corners[at] += (if end.is_fixed { "$" } else { "" }) + @label(axis, end.line)
    }
  }

  if range.ends.all(ends => not ends.is_empty()) { corners.dedup() }
  prefix = if range.sheet is some(sheet) { "{sheet_names[sheet]}!" } else { "" }
  prefix + corners.join(":")
}

fn Trial.formula(self, block: Shared, ranges: [Range?]) -> Text {
  "=F({ranges.map(range => @spell(range)).join(",")})" + if block.uses_name { "+Area" } else { "" }
}

fn Trial.text(self) -> Text {
  var text = "name Area = {@spell(@named)}\n"
  for sheet, name in sheet_names {
    text += "sheet {name}\n"
    for block in @blocks.filter(each => each.sheet == sheet) {
      last = [block.corner[0] + block.size[0] - 1, block.corner[1] + block.size[1] - 1]
      text += "{@spell_cell(block.corner)}:{@spell_cell(last)} "
      text += @formula(block, block.ranges.map(range => some(range))) + "\n"
    }
  }

  text
}

// Returns a range that was written for one cell as it's seen from another.
fn Range.copied(self, from: [Int; 2], to: [Int; 2]) -> Range {
  var range = self
  for axis in 0..2 {
    for edit end in range.ends[axis] {
      if not end.is_fixed { end.line += to[axis] - from[axis] }
    }
  }

  range
}

fn Trial.new_line(self, sheet: Int, line: Int) -> Int? {
  if sheet != 0 { return line }

  var lines = List.filled_by(window, at => at + 1)
  for chosen in @first..@first + @count {
    match @kind {
      :insert => lines.insert(@first - 1, 0)
      :delete => _ = lines.remove(@first - 1)
      :move(before) => {
        lines.retain(other => other != chosen)
        lines.insert(lines.find(before) else panic("it isn't moved"), chosen)
      }
    }
  }

  if @at_edge { lines.truncate(window) }
  (try lines.find(line)) + 1
}

// Returns the smallest range that has all the cells that survive, and why it's listed, if it is.
// It isn't if an insertion pushed off only some, and the range then runs to the sheet's edge. If a
// move parts them, the moved ones don't count.
fn Trial.new_range(self, range: Range, home: Int) -> (Range?, Effect?) {
  sheet = range.sheet else home
  [one, other] = range.ends[@axis]
    else return (range, if sheet == 0 and @kind is :delete { :lost } else { none })

  lines = List.filled_by((one.line - other.line).abs() + 1, at => min(one.line, other.line) + at)
  var kept = lines.filter_map(line => @new_line(sheet, line)).sorted()
  if kept.is_empty() { return (none, :lost) }
  if kept.size < lines.size and @kind is :insert { kept.push(window) }

  var effect: Effect? = if kept.size < lines.size and @kind is :delete { :lost } else { none }
  if @kind is :move(_) and kept[kept.size - 1] - kept[0] + 1 > kept.size {
    kept = lines.filter(line => not @is_chosen(line)).filter_map(line => @new_line(sheet, line))
    landing = @new_line(sheet, @first) else panic("a move loses no line")
    effect = if kept[0] < landing < kept[kept.size - 1] { :gained } else { :lost }
  }

  if one.line > other.line { kept.reverse() }

  var after = range
  after.ends[@axis] = [End { ..one, line: kept[0] }, End { ..other, line: kept[kept.size - 1] }]
  (after, effect)
}

data Expected {
  cells: Set<Text> = Set(),
  listed: List<Text> = [],  // This has a cell once for each kind of effect on it.
  blocks: Int = 0,
  has_room: Bool = true,
}

fn Trial.expected(self) -> Expected {
  var expected = Expected {}
  for block in @blocks {
    var formulas = Map<[Int; 2], List<Range?>>()  // Each is as the block's old corner would see it.
    for old_cell in block.cells() {
      var cell = copy old_cell
      cell[@axis] = @new_line(block.sheet, old_cell[@axis]) else {
        if @kind is :insert { expected.has_room = false }
        continue
      }

      results =
        block.ranges.map(range => @new_range(range.copied(block.corner, old_cell), block.sheet))
      place = "{sheet_names[block.sheet]}!{@spell_cell(cell)}"
      _ = expected.cells.add("{place} {@formula(block, results.map(result => result.0))}")
      for effect in Effect.all {
        if results.any(result => result.1 == effect)
            or (block.uses_name and @new_range(@named, 0).1 == effect) {
          expected.listed.push("{place} {effect.name}")
        }
      }

      formulas[cell] =
        results.map(result => result.0.map(range => range.copied(cell, block.corner)))
    }

    // A piece starts at each cell that doesn't agree with the one above it or the one to its left.
    expected.blocks += formulas.count((cell, ranges) => {
      [[cell[0] - 1, cell[1]], [cell[0], cell[1] - 1]].all(
        neighbor => formulas.get(neighbor) != ranges
      )
    })
  }

  expected
}

fn Trial.edited(self, book: Workbook) -> Outcome {
  first = @on_sheet(@axis, @first)
  shift = Shift {
    action: match @kind {
      :insert => :insert
      :delete => :delete
      :move(before) => :move(@on_sheet(@axis, before))
    },
    axis: Axis.all[@axis],
    lines: Interval { first, last: first + @count - 1 },
  }

  line_edits.edit_lines(book, LineEdit { sheet: 0, shift })
}

// Returns each cell with its sheet, sorted.
fn cells_of(book: Workbook) -> List<Text> {
  sections = printed_sections(book, :cells)
  expect sections.names.size == book.names.size
  sections.sheets.flat_map(sheet => sheet.lines.map(line => "{sheet.label}!{line}")).sorted()
}

fn check(trial: Trial) {
  expected = trial.expected()
  outcome = trial.edited(text_reader.read(trial.text())) catch NoRoom(_) {
    expect not expected.has_room
    return
  }

  expect expected.has_room

  book = file_reader.decode(file_writer.encode(outcome.book))
  (named, name_effect) = trial.new_range(trial.named, 0)
  expect printed(book).lines()[0] == "name Area = {trial.spell(named)}"
  expect outcome.name_effects == [name_effect]

  var listed = List<Text>()
  for entry in outcome.entries {
    for row in entry.area.rows.first..=entry.area.rows.last {
      for column in entry.area.columns.first..=entry.area.columns.last {
        for effect in Effect.all.filter(kind => entry.affected.any(item => item.effect == kind)) {
          listed.push("{sheet_names[entry.sheet]}!{grid.Area.cell(row, column)} {effect.name}")
        }
      }
    }
  }

  expect cells_of(book) == expected.cells.keys().sorted()
  expect listed.sorted() == expected.listed.sorted()
  expect book.sheets.sum(each => each.blocks.size) == expected.blocks
}

test "an insertion or a deletion gives the model's cells, list and number of pieces" {
  var rng = random.new(each(0..20))
  for _ in 0..250 { check(random_trial(edit rng)) }
}

test "a move gives the model's cells, list and number of pieces" {
  var rng = random.new(each(0..20))
  for _ in 0..250 { check(random_move(edit rng)) }
}

test "if a move lists nothing, moving back gives every cell and named area what it had" {
  var rng = random.new(each(0..20)), undone = 0
  for _ in 0..250 {
    trial = random_move(edit rng)
    book = text_reader.read(trial.text())
    moved = trial.edited(book)
    if not moved.entries.is_empty() or moved.name_effects != [none] { continue }

    // The window's last line may be the sheet's, which has nothing after it to go before.
    next = trial.new_line(0, trial.first + trial.count) else continue
    first = trial.new_line(0, trial.first) else panic("a move loses no line")
    back = Trial { ..trial, first, kind: :move(next) }.edited(moved.book)
    expect cells_of(back.book) == cells_of(book) and back.book.names == book.names
    expect back.entries.is_empty() and back.name_effects == [none]
    if cells_of(moved.book) != cells_of(book) { undone += 1 }
  }

  expect undone >= 10  // Enough of the trials that list nothing did change something.
}
