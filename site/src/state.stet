// The board, which is saved in the browser, and what's worked out from it.
import storage
import ./rules/board { Board }
import ./rules/forecast { Forecast }
import ./rules/frame { FixId }
import ./rules/ranking { rank }
import ./rules/sample

live slot = storage.slot("board", sample.sample_board())

pub live board = @slot.value
pub live forecast = Forecast(@board)
pub live ranking = rank(@board, @forecast)

pub fn title_of(id: FixId) -> Text { @board.fixes.get(id)?.title else "" }

// Every change to the board goes through here.
pub fn change<E>(make_change: pure fn(edit Board) fails E) fails E { @slot.change(make_change) }
