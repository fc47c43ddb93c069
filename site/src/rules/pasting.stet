// Puts a block of cells from a spreadsheet into the scenes' times, or into a cost's measurements.
// Both read it by `place_block`, and if any cell is wrong, none is taken. They differ in two ways:
//
//                   Scene times              Scene by scene
//   A blank cell    counts as 0              empties its field
//   A short row     leaves the rest alone    ends in blank cells
import unicode
import ./board { Board }
import ./draft { CutDraft }
import ./fix { Ms, SceneId }
import ./frame { CostId }
import ./time_entry { TimeEntry, allowed_times, entry_of, read_entry }

pub type PasteError = gone | too_large | not_a_time(Text)

pub fn PasteError.message(self) -> Text {
  match self {
    :gone => "Nothing was pasted, since another tab has deleted that scene or cost."
    :too_large => "Nothing was pasted, since that block runs off the table."
    :not_a_time(cell) => "Nothing was pasted, since “{cell}” isn't a time {allowed_times}."
  }
}

// A blank cell counts as 0.
pub fn read_cell(cell: Str, decimal_mark: Str) -> Ms? {
  if cell.is_blank() { 0 } else { read_entry(cell, decimal_mark).time }
}

// A cell of a block, with its place in the table. A blank one has no time.
data Placed { row: Int, column: Int, time: Ms? }

// Places a block's first cell at this row and column, in a table of this size.
fn place_block(
  block: [List<Text>],
  top: Size,
  left: Size,
  rows: Size,
  columns: Size,
  decimal_mark: Str,
) -> List<Placed> {
  claim if succeeds {
    every row in block {
      every cell in row { not read_entry(cell, decimal_mark).is_refused() }
    }
  }

  if top + block.size > rows or block.any(row => left + row.size > columns) {
    fail PasteError.too_large
  }

  var placed = List<Placed>()
  for down, row in block {
    for across, cell in row {
      entry = read_entry(cell, decimal_mark)
      if entry.is_refused() { fail PasteError.not_a_time(cell) }
      placed.push(Placed { row: top + down, column: left + across, time: entry.time })
    }
  }

  placed
}

// The block's first cell goes to this scene and cost, and its columns follow `costs_by_side`.
pub fn paste_times(
  edit board: Board,
  scene: SceneId,
  cost: CostId,
  block: [List<Text>],
  decimal_mark: Str = ".",
) {
  claim if fails { identical(board, old board) }
  claim identical(board.fixes, old board.fixes) and identical(board.archive, old board.archive)

  // A block is refused unless it has somewhere to go, and every cell is a time.
  claim if succeeds {
    (old board.scenes).has(scene) and (old board.costs).has(cost) and every row in block {
      every cell in row { read_cell(cell, decimal_mark) is not none }
    }
  }

  (scenes, costs) = (board.scenes.keys(), board.costs_by_side())
  (some(top), some(left)) = (scenes.find(scene), costs.find(cost)) else fail PasteError.gone
  for cell in place_block(block, top, left, scenes.size, costs.size, decimal_mark) {
    board.set_time(scenes[cell.row], costs[cell.column], cell.time else 0)
  }
}

// The block's first cell goes to this row and column. The rows are the `scenes`, and the columns
// are Before and After.
pub fn paste_timings(
  edit cut: CutDraft,
  scenes: [SceneId],
  top: Size,
  left: Size,
  block: [List<Text>],
  decimal_mark: Str = ".",
) {
  claim if fails { identical(cut, old cut) }
  claim identical(cut, CutDraft { ..old cut, in_scenes: cut.in_scenes })

  // A spreadsheet may leave out the blank cells at the end of a row, and an old After mustn't be
  // kept beside a new Before.
  width = block.map(row => row.size).max() else return
  padded = block.map(row => row + List.filled(width - row.size, Text("")))
  for cell in place_block(padded, top, left, scenes.size, 2, decimal_mark) {
    var timing = cut.timing_in(scenes[cell.row])
    edit field = if cell.column == 0 { timing.before } else { timing.after }
    field = entry_of(cell.time)
    cut.set_timing(scenes[cell.row], timing)
  }
}

// What a block puts in a field that isn't in a table. It's none if the block is blank, which leaves
// the field alone.
pub fn lone_entry(block: [List<Text>], decimal_mark: Str) -> TimeEntry? {
  cells = block.flat_map(row => row)
  text = block.map(row => row.join(" ")).join(" ").trim()

  // Several cells stand for no one time. They're shown side by side, and stop the form's save.
  if cells.count(cell => not unicode.trim(cell).is_empty()) > 1 {
    return TimeEntry { text, time: none }
  }

  entry = read_entry(text, decimal_mark)
  if entry.is_refused() { entry } else { entry_of(try entry.time) }
}

expect ["12.345", " 7 ", ""].map(cell => read_cell(cell, ".")?.units) == [1235, 700, 0]
expect ["-1", "10000", "NaN", "fast"].all(cell => read_cell(cell, ".") is none)
