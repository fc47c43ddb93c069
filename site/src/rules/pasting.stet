// Puts a block of cells from a spreadsheet into the scenes' times, or into a cost's measurements.
import ./board { Board }
import ./draft { CutDraft }
import ./fix { Ms, SceneId }
import ./frame { CostId }
import ./time_entry { allowed_times, entry_of, read_entry }

pub type PasteError = gone | too_large | not_a_time(Text)

pub fn PasteError.message(self) -> Text {
  match self {
    :gone => "Nothing was pasted, since another tab has deleted that scene or cost."
    :too_large => "Nothing was pasted, since that block runs off the table."
    :not_a_time(cell) => "Nothing was pasted, since “{cell}” isn't a time {allowed_times}."
  }
}

// A blank cell counts as 0.
pub fn read_cell(cell: Str, decimal_mark: Str) -> Ms? {
  if cell.is_blank() { 0 } else { read_entry(cell, decimal_mark).time }
}

// The block's first cell goes to this scene and cost, and its columns follow `costs_by_side`. If
// any cell is wrong, none is taken.
pub fn paste_times(
  edit board: Board,
  scene: SceneId,
  cost: CostId,
  block: [List<Text>],
  decimal_mark: Str = ".",
) {
  claim if fails { identical(board, old board) }
  claim identical(board.fixes, old board.fixes) and identical(board.archive, old board.archive)

  // A block is refused unless it has somewhere to go, and every cell is a time.
  claim if succeeds {
    (old board.scenes).has(scene) and (old board.costs).has(cost) and every row in block {
      every cell in row { read_cell(cell, decimal_mark) is not none }
    }
  }

  (scenes, costs) = (board.scenes.keys(), board.costs_by_side())
  (some(top), some(left)) = (scenes.find(scene), costs.find(cost)) else fail PasteError.gone
  if top + block.size > scenes.size or block.any(row => left + row.size > costs.size) {
    fail PasteError.too_large
  }

  var pasted = copy board
  for down, row in block {
    for across, cell in row {
      time = read_cell(cell, decimal_mark) else fail PasteError.not_a_time(cell)
      pasted.set_time(scenes[top + down], costs[left + across], time)
    }
  }

  board = pasted
}

// The block's first cell goes to this row and column. The rows are the `scenes`, and the columns
// are Before and After. A blank cell empties its field. If any cell is wrong, none is taken.
pub fn paste_timings(
  edit cut: CutDraft,
  scenes: [SceneId],
  top: Size,
  left: Size,
  block: [List<Text>],
  decimal_mark: Str = ".",
) {
  claim if fails { identical(cut, old cut) }
  claim identical(cut, CutDraft { ..old cut, in_scenes: cut.in_scenes })

  width = block.map(row => row.size).max() else return
  if top + block.size > scenes.size or left + width > 2 { fail PasteError.too_large }

  var pasted = copy cut
  for down, row in block {
    var timing = pasted.timing_in(scenes[top + down])
    for across in 0..width {
      // A spreadsheet may leave out the blank cells at the end of a row.
      cell = row.get(across) else ""
      entry = read_entry(cell, decimal_mark)
      if entry.is_refused() { fail PasteError.not_a_time(cell) }
      if left + across == 0 {
        timing.before = entry_of(entry.time)
      } else {
        timing.after = entry_of(entry.time)
      }
    }

    pasted.set_timing(scenes[top + down], timing)
  }

  cut = pasted
}

expect ["12.345", " 7 ", ""].map(cell => read_cell(cell, ".")?.units) == [1235, 700, 0]
expect ["-1", "10000", "NaN", "fast"].all(cell => read_cell(cell, ".") is none)
