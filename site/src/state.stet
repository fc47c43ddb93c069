// The board, which is saved in the browser, and what's worked out from it.
import storage
import ./rules/forecast { Forecast }
import ./rules/sample

live slot = storage.slot("board", sample.sample_board())

pub live board = @slot.value
pub live forecast = Forecast(@board)
