// The board, which is saved in the browser, and what's worked out from it.
import storage
import extra/undo { History }
import widgets/toasts
import ./rules/board { Board }
import ./rules/fix { SceneId }
import ./rules/forecast { Forecast }
import ./rules/frame { FixId }
import ./rules/pairs { best_first, find_pairs }
import ./rules/ranking { rank }
import ./rules/sample

live slot = storage.slot("board", sample.sample_board(), on.outside_change: forget_history())
var history = History<Board>.new(max_steps: 200)

pub live can_undo = @history.can_undo()
pub live can_redo = @history.can_redo()
pub live is_unreadable = @slot.is_unreadable

// A saved board that couldn't be read. The slot moves its text to the second key at the next save.
live saved_text = storage.slot("board", "", from_text: as_is)
live set_aside = storage.slot("board.unread", "", from_text: as_is)
pub live unreadable_text = if @is_unreadable { @saved_text.found } else { @set_aside.found }

pub live board = @slot.value
pub live forecast = Forecast(@board)
pub live ranking = rank(@board, @forecast)
pub live pairs = best_first(@board, find_pairs(@forecast))

fn as_is(text: Str) -> Text? { text }

pub fn title_of(id: FixId) -> Text { @board.fixes.get(id)?.title else "" }

pub fn scene_name(id: SceneId) -> Text { @board.scenes.get(id)?.name else "" }

// Every change to the board goes through here, and is one step for Undo. Returns false if it left
// the board as it was, which isn't a step.
pub fn change<E>(make_change: pure fn(edit Board) fails E) -> ignorable Bool fails E {
  before = @slot.change(board => {
    untouched = copy board
    make_change(edit board)
    untouched
  })

  if before == @board { return false }
  @history.record(before)
  offer_undo.stop()
  true
}

pub fn undo() {
  var version = copy @board
  if @history.undo(edit version) { restore(version) }
}

pub fn redo() {
  var version = copy @board
  if @history.redo(edit version) { restore(version) }
}

// A tab that was frozen may not have heard of another's change, so this looks at what's saved.
fn restore(version: Board) {
  shown = copy @board
  is_restored = @slot.change(saved => {
    if saved != shown { return false }
    saved = version.in_place_of(saved)
    true
  })

  offer_undo.stop()
  if not is_restored {
    forget_history()
    toasts.show("Another tab has changed the board, so Undo has started over.", kind: :warning)
  }
}

// Undo would erase another tab's work, so it starts over when there has been some.
fn forget_history() {
  @history.clear()
  offer_undo.stop()
}

// Says what has just been done. The next change takes the toast away, since its button would then
// undo something else.
pub action offer_undo(news: Text) {
  restart if running

  if await toasts.show_with_button(news, "Undo", duration: 8s) { undo() }
}
