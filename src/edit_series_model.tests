// Compares a series of edits, of every kind, with a slow model in which nothing is ever rewritten.
// Each sheet, row and column has an id for life, and a reference holds the ids at its ends. An edit
// only changes the lists of ids or a name, and an address is found by searching them. Pairs are
// (row, column).
//
// It stays near the top left of the sheets. one_edit_model.tests covers their far edges.
import random { Rng }
import ./effects { Effect }
import ./file_reader
import ./file_writer
import ./following { LineEdit }
import ./grid { Axis, Interval }
import ./helpers { printed, printed_sections, report_lines }
import ./line_edits
import ./outcome { NameRefusal, Outcome }
import ./renames
import ./sheet_edits
import ./shift { Action, Shift }
import ./text_reader
import ./workbook { Workbook }

const edits_in_a_series = 6

// What a sheet or an area may be renamed to. F is also the function, and most are columns too.
const new_names = ["One", "two", "TWO", "F", "a", "Tab_0", "TAB_1"]

data End { id: Int, is_fixed: Bool }

// An axis has two ends, or none for whole rows or columns.
data Range { sheet: Int, names_sheet: Bool, ends: [List<End>; 2] }

type Operand = range(Range) | name(Size) | lost

// A cell with no operands holds a constant.
data Cell { sheet: Int, ids: [Int; 2], constant: Int, operands: List<Operand> }

// `tabs` has each sheet's name, and `lines` its rows and columns, by the sheet's id. `order` has
// the sheets that exist.
data Model {
  order: List<Int> = [],
  tabs: List<Text> = [],
  lines: List<[List<Int>; 2]> = [],
  next_id: Int = 100,
  names: List<Text> = ["One", "Two"],
  targets: List<Operand> = [],
  cells: List<Cell> = [],
}

// Consecutive rows or columns. An edit gives every place by its position, counted from 0.
data Lines { sheet: Size, axis: Size, at: Size, count: Size }

type Edit =
  | insert_lines(Lines)
  | delete_lines(Lines)
  | move_lines(Lines, before: Size)
  | insert_sheet(Size)
  | delete_sheet(Size)
  | move_sheet(from: Size, before: Size)
  | rename_sheet(Size, name: Text)
  | rename_area(Size, name: Text)

// Until the first edit, a line's id is its position.
fn Model.add_sheet(edit self, position: Size) {
  @order.insert(position, @lines.size)
  @tabs.push("Tab_{@lines.size}")
  @lines.push([List.filled_by(40, at => at), List.filled_by(40, at => at)])
}

fn Model.line(self, sheet: Int, axis: Int, id: Int) -> Int {
  (@lines[sheet][axis].find(id) else panic("the line exists")) + 1
}

fn Model.label(self, sheet: Int, axis: Int, id: Int) -> Text {
  Axis.all[axis].label(@line(sheet, axis, id))
}

fn Model.address(self, cell: Cell) -> Text {
  @label(cell.sheet, 1, cell.ids[1]) + @label(cell.sheet, 0, cell.ids[0])
}

fn Model.spell(self, operand: Operand) -> Text {
  match operand {
    :lost => "#REF!"
    :name(name) => @names[name]
    :range(range) => {
      var corners: List<Text> = ["", ""]
      for axis in [1, 0] {
        for at, end in range.ends[axis] {
          corners[at] += (if end.is_fixed { "$" } else { "" }) + @label(range.sheet, axis, end.id)
        }
      }

      if range.ends.all(ends => not ends.is_empty()) { corners.dedup() }
      (if range.names_sheet { "{@tabs[range.sheet]}!" } else { "" }) + corners.join(":")
    }
  }
}

fn Model.content(self, cell: Cell) -> Text {
  if cell.operands.is_empty() { return "{cell.constant}" }
  "=F({cell.operands.map(operand => @spell(operand)).join(",")})"
}

// Returns a cell's operands with lines and offsets for ids, so it's equal for cells that could
// share.
fn Model.shared_form(self, cell: Cell) -> List<Operand> {
  var operands = cell.operands
  for edit operand in operands {
    if edit operand is :range(range) {
      for axis in 0..2 {
        host = @line(cell.sheet, axis, cell.ids[axis])
        for edit end in range.ends[axis] {
          end.id = @line(range.sheet, axis, end.id) - if end.is_fixed { 0 } else { host }
        }
      }
    }
  }

  operands
}

fn Model.name_lines(self) -> List<Text> {
  List.filled_by(@names.size, name => "name {@names[name]} = {@spell(@targets[name])}")
}

fn random_range(edit rng: Rng, sheet: Int, names_sheet: Bool, is_pinned: Bool) -> Range {
  var ends = [List<End>(), List<End>()]

  // 0 and 1 leave an axis out, 2 to 4 are single cells and the rest are ranges.
  shape = rng.below(8)
  for axis in 0..2 {
    if shape == axis { continue }
    for _ in 0..2 {
      ends[axis].push(End { id: rng.below(7), is_fixed: is_pinned or rng.below(3) == 0 })
    }

    if 2 <= shape <= 4 { ends[axis][1] = ends[axis][0] }
  }

  Range { sheet, names_sheet, ends }
}

fn random_operand(edit rng: Rng, home: Int, names: Size) -> Operand {
  match rng.below(8) {
    0 => :lost
    1 => :name(rng.below(names))
    2..=4 => :range(random_range(edit rng, rng.below(3), true, false))
    else => :range(random_range(edit rng, home, false, false))
  }
}

// Returns a cell as it would be if it were copied some rows down and some columns across.
fn Cell.copied(self, by: [Int; 2]) -> Cell {
  var cell = self
  for axis in 0..2 {
    cell.ids[axis] += by[axis]
    for edit operand in cell.operands {
      if edit operand is :range(range) {
        for edit end in range.ends[axis] {
          if not end.is_fixed { end.id += by[axis] }
        }
      }
    }
  }

  cell
}

// Returns a model, and the same workbook as text. Each of three sheets has two blocks, side by
// side.
fn random_start(edit rng: Rng) -> (Model, Text) {
  var model = Model {}
  for sheet in 0..3 { model.add_sheet(sheet) }
  for _ in 0..model.names.size {
    model.targets.push(:range(random_range(edit rng, rng.below(3), true, true)))
  }

  var text = model.name_lines()
  for sheet in 0..3 {
    text.push("sheet Tab_{sheet}")
    for left in [0, 4] {
      var first = Cell { sheet, ids: [rng.below(4), left], constant: rng.below(99), operands: [] }
      for _ in 0..rng.below(4) {
        first.operands.push(random_operand(edit rng, sheet, model.names.size))
      }

      (down, across) = (rng.below(5), rng.below(4))
      last = first.copied([down, across])
      text.push("{model.address(first)}:{model.address(last)} {model.content(first)}")
      for row in 0..=down {
        for column in 0..=across { model.cells.push(first.copied([row, column])) }
      }
    }
  }

  (model, text.join("\n"))
}

// Each kind of edit is drawn in proportion to its weight.
table EditKind | weight: Size {
  insert_sheet | 1
  delete_sheet | 1
  insert_lines | 3
  delete_lines | 3
  move_sheet   | 1
  move_lines   | 4
  rename_sheet | 1
  rename_area  | 1
}

fn random_edit(edit rng: Rng, sheets: Size, names: Size) -> Edit {
  kinds = EditKind.all.flat_map(kind => List.filled(kind.weight, kind))
  drawn = kinds[rng.below(kinds.size)]
  kind: EditKind = if sheets == 0 { :insert_sheet } else { drawn }
  match kind {
    :insert_sheet => :insert_sheet(rng.below(sheets + 1))
    :delete_sheet => :delete_sheet(rng.below(sheets))
    :insert_lines => :insert_lines(random_lines(edit rng, sheets))
    :delete_lines => :delete_lines(random_lines(edit rng, sheets))
    :move_sheet => {
      from = rng.below(sheets)
      :move_sheet(from, (from + 1 + rng.below(sheets)) % (sheets + 1))
    }
    :move_lines => {
      lines = random_lines(edit rng, sheets)
      place = rng.below(9)
      :move_lines(lines, if place < lines.at { place } else { place + lines.count })
    }
    :rename_sheet => {
      name = random_name(edit rng)
      :rename_sheet(rng.below(sheets), name)
    }
    :rename_area => {
      name = random_name(edit rng)
      :rename_area(rng.below(names), name)
    }
  }
}

fn random_lines(edit rng: Rng, sheets: Size) -> Lines {
  Lines { sheet: rng.below(sheets), axis: rng.below(2), at: rng.below(8), count: 1 + rng.below(3) }
}

fn random_name(edit rng: Rng) -> Text { new_names[rng.below(new_names.size)] }

// Puts `count` ids, from `at` on, just before the one that's now at `before`.
fn move_ids(edit ids: List<Int>, at: Size, count: Size, before: Size) {
  moved = copy ids[at..at + count]
  ids = ids[..before].filter(id => not moved.has(id))
    + moved
    + ids[before..].filter(id => not moved.has(id))
}

// Returns true for a rename to what another of the same kind is called.
fn Model.refuses(self, change: Edit) -> Bool {
  match change {
    :rename_sheet(position, name) =>
      @order.any(id => id != @order[position] and @tabs[id].equals_no_case_ascii(name))
    :rename_area(position, name) =>
      @names.any(other => other != @names[position] and other.equals_no_case_ascii(name))
    else => false
  }
}

// This leaves references and cells that use an id which is gone.
fn Model.change_ids(edit self, change: Edit) {
  match change {
    :insert_sheet(position) => @add_sheet(position)
    :delete_sheet(position) => _ = @order.remove(position)
    :move_sheet(from, before) => move_ids(edit @order, from, 1, before)
    :rename_sheet(position, name) => @tabs[@order[position]] = name
    :rename_area(position, name) => @names[position] = name
    :insert_lines(Lines { sheet, axis, at, count }) => for _ in 0..count {
      @next_id += 1
      @lines[@order[sheet]][axis].insert(at, @next_id)
    }
    :delete_lines(Lines { sheet, axis, at, count }) =>
      @lines[@order[sheet]][axis].remove_range(at, at + count)
    :move_lines(Lines { sheet, axis, at, count }, before) =>
      move_ids(edit @lines[@order[sheet]][axis], at, count, before)
  }
}

// Returns the ids from one to the other, in that direction.
fn ids_between(ids: [Int], one: Int, other: Int) -> List<Int> {
  [some(from), some(to)] = [ids.find(one), ids.find(other)] else panic("its ends exist")
  if from <= to { copy ids[from..=to] } else { ids[to..=from].reversed() }
}

// Returns what's left of an operand in the model after a change, and whether it lost or gained
// cells. That's found by comparing the ids that it covers, and not by the rules for a move.
fn Model.left_of(self, operand: Operand, change: Edit, after: Model) -> (Operand, Effect?) {
  if operand is :name(name) { return (operand, @left_of(@targets[name], change, after).1) }
  :range(range) = operand else return (operand, none)
  if not after.order.has(range.sheet) { return (:lost, :lost) }

  var left = range, effect: Effect? = none
  for axis in 0..2 {
    (was, now) = (@lines[range.sheet][axis], after.lines[range.sheet][axis])
    [one, other] = range.ends[axis] else {
      if now.size < was.size { effect = :lost }
      continue
    }

    covered = ids_between(was, one.id, other.id)
    var kept = now.filter(id => covered.has(id))
    if kept.is_empty() { return (:lost, :lost) }
    if change is :move_lines(Lines { at, count, .. }, _)
        and ids_between(now, kept[0], kept[kept.size - 1]) != kept {
      kept.retain(id => not was[at..at + count].has(id))
    }

    if was.find(one.id) != was.find_where(id => covered.has(id)) { kept.reverse() }
    left.ends[axis] = [End { ..one, id: kept[0] }, End { ..other, id: kept[kept.size - 1] }]

    covered_now = ids_between(now, kept[0], kept[kept.size - 1])
    has_lost = covered.any(id => not covered_now.has(id))
    has_gained = covered_now.any(id => was.has(id) and not covered.has(id))
    expect not (has_lost and has_gained)
    if has_lost { effect = :lost } else if has_gained { effect = :gained }
  }

  (:range(left), effect)
}

// What the report says of a cell if its line begins there, and what happened to each operand.
data Listed { rest_of_line: Text, effects: List<Effect?>, shared_form: List<Operand> }

// `cells` has each cell that lost or gained something, by its sheet and its new address.
data ExpectedList { names: List<Text> = [], cells: Map<Text, Listed> = Map() }

table wording(effect: Effect) -> Str {
  :lost   => "lost cells of"
  :gained => "gained cells in"
}

fn Model.apply(edit self, change: Edit) -> ExpectedList {
  before = copy self
  @change_ids(change)

  var list = ExpectedList {}
  for name, target in before.targets {
    (left, fate) = before.left_of(target, change, self)
    @targets[name] = left
    if fate is some(effect) {
      list.names.push(
        "name {@names[name]} {wording(effect)} {before.spell(target)}, now {@spell(left)}"
      )
    }
  }

  @cells.clear()
  for was in before.cells {
    if not @order.has(was.sheet) { continue }
    if [0, 1].any(axis => not @lines[was.sheet][axis].has(was.ids[axis])) { continue }
    fates = was.operands.map(operand => before.left_of(operand, change, self))
    now = Cell { ..was, operands: fates.map(fate => fate.0) }
    @cells.push(now)

    // Losses come before gains, references come before names, and nothing is said twice.
    var clauses = List<Text>()
    for effect in [Effect.lost, Effect.gained] {
      var spelled = List<Text>()
      for operand in was.operands.sorted_by(each => each is :name(_)) {
        if before.left_of(operand, change, self).1 == effect {
          _ = spelled.push_unique(before.spell(operand))
        }
      }

      if not spelled.is_empty() { clauses.push("{wording(effect)} {spelled.join(" and ")}") }
    }

    if clauses.is_empty() { continue }
    (from, to) = (before.address(was), @address(now))
    origin = if from == to { "" } else { "(moved from {from}) " }
    list.cells["{@tabs[now.sheet]}!{to}"] = Listed {
      rest_of_line: "{origin}{clauses.join(", ")}, now {@content(now)}",
      effects: fates.map(fate => fate.1),
      shared_form: @shared_form(now),
    }
  }

  list
}

// `new_sheet` is the id for a sheet that's inserted.
fn edited(book: Workbook, change: Edit, new_sheet: Int) -> Outcome {
  match change {
    :insert_sheet(position) => sheet_edits.insert_sheet(book, position, "Tab_{new_sheet}")
    :delete_sheet(position) => sheet_edits.delete_sheet(book, position)
    :move_sheet(from, before) => sheet_edits.move_sheet(book, from, before)
    :rename_sheet(position, name) => renames.rename_sheet(book, position, name)
    :rename_area(position, name) => renames.rename_area(book, position, name)
    :insert_lines(lines) => line_edits.edit_lines(book, lines.to_edit(:insert))
    :delete_lines(lines) => line_edits.edit_lines(book, lines.to_edit(:delete))
    :move_lines(lines, before) => line_edits.edit_lines(book, lines.to_edit(:move(before + 1)))
  }
}

fn Lines.to_edit(self, action: Action) -> LineEdit {
  lines = Interval { first: @at + 1, last: @at + @count }
  LineEdit { sheet: @sheet, shift: Shift { action, axis: Axis.all[@axis], lines } }
}

fn check_cells(book: Workbook, model: Model) {
  sections = printed_sections(book, :cells)
  expect sections.names == model.name_lines()
  expect sections.sheets.size == model.order.size
  for position, sheet in model.order {
    cells = model.cells.filter(cell => cell.sheet == sheet)
    section = sections.sheets[position]
    expect section.label == model.tabs[sheet]
    expect section.lines.sorted()
      == cells.map(cell => "{model.address(cell)} {model.content(cell)}").sorted()
  }
}

// Each cell that lost or gained something has to be on just one line, with cells that agree with
// it.
fn check_report(before: Workbook, outcome: Outcome, expected: ExpectedList) {
  lines = report_lines(before, outcome)
  var unlisted = copy expected.cells
  expect lines.first_items(expected.names.size) == expected.names

  for line in lines[expected.names.size..] {
    (place, some(rest_of_line)) = line.cut(' ') else panic("it has a place")
    (sheet, some(address)) = place.cut('!') else panic("it has a sheet")
    area = grid.parse_area(address) else panic("it has an area")
    first = expected.cells.get("{sheet}!{area.top_left()}") else panic("{place} wasn't affected")
    expect rest_of_line == first.rest_of_line

    for row in area.rows.first..=area.rows.last {
      for column in area.columns.first..=area.columns.last {
        listed = unlisted.swap_remove("{sheet}!{grid.Area.cell(row, column)}")
          else panic("{place} has a cell that wasn't affected, or is listed twice")
        expect listed.effects == first.effects and listed.shared_form == first.shared_form
      }
    }
  }

  expect unlisted.keys() == []
}

// Each edit starts from the file that the last one wrote.
fn check_series(edit rng: Rng) {
  (start, text) = random_start(edit rng)
  var model = start, book = text_reader.read(text)
  for _ in 0..edits_in_a_series {
    change = random_edit(edit rng, model.order.size, model.names.size)
    if model.refuses(change) {
      expect edited(book, change, model.lines.size) fails NameRefusal.name_taken
      continue
    }

    outcome = edited(book, change, model.lines.size)
    check_report(book, outcome, model.apply(change))

    book = file_reader.decode(file_writer.encode(outcome.book))
    check_cells(book, model)
    expect printed(text_reader.read(printed(book))) == printed(book)
  }
}

test "one edit after another gives the model's cells and report" {
  var rng = random.new(each(0..38))
  for _ in 0..50 { check_series(edit rng) }
}
