// A team profiles its scenes again from time to time. Those new times already include the merged
// fixes, which would then be taken off twice. A new baseline prevents that.
import ./board { Board }
import ./fix { Milliseconds }
import ./forecast { Forecast }

// Makes today's times the entered ones, and archives the merged fixes that led to them.
pub fn start_new_baseline(edit board: Board) {
  claim every _, fix in board.fixes { fix.stage != :merged }

  today = Forecast(board)
  for scene in today.scenes {
    for work in scene.work {
      board.set_time(scene.id, work.cost, Milliseconds.units(work.time_left([])))
    }
  }

  board.archive_merged()
}
