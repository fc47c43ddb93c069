// Puts a block of cells from a spreadsheet into the scenes' times.
import ./board { Board }
import ./fix { Ms, SceneId }
import ./frame { CostId }
import ./time_entry { read_entry }

pub type PasteError = too_large | not_a_time(Text)

// A blank cell counts as 0.
pub fn read_cell(cell: Str, decimal_mark: Str) -> Ms? {
  if cell.is_blank() { 0 } else { read_entry(cell, decimal_mark).time }
}

// The block's first cell goes to this scene and cost, and its columns follow `costs_by_side`. If
// any cell is wrong, none is taken.
pub fn paste_times(
  edit board: Board,
  scene: SceneId,
  cost: CostId,
  block: [List<Text>],
  decimal_mark: Str = ".",
) {
  claim if fails { identical(board, old board) }
  claim identical(board.fixes, old board.fixes) and identical(board.archive, old board.archive)

  (scenes, costs) = (board.scenes.keys(), board.costs_by_side())
  (some(top), some(left)) = (scenes.find(scene), costs.find(cost)) else return
  if top + block.size > scenes.size or block.any(row => left + row.size > costs.size) {
    fail PasteError.too_large
  }

  var pasted = copy board
  for down, row in block {
    for across, cell in row {
      time = read_cell(cell, decimal_mark) else fail PasteError.not_a_time(cell)
      pasted.set_time(scenes[top + down], costs[left + across], time)
    }
  }

  board = pasted
}

expect ["12.345", " 7 ", ""].map(cell => read_cell(cell, ".")?.units) == [1235, 700, 0]
expect ["-1", "10000", "NaN", "fast"].all(cell => read_cell(cell, ".") is none)
