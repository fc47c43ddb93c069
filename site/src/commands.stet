// What the top bar's menu and the keyboard can do.
import browser
import json
import widgets/dialog
import widgets/shortcuts { Command }
import widgets/toasts
import ./dialogs
import ./rules/board { Board }
import ./rules/sample
import ./state
import ./what_if

pub type Shortcut = new_fix | new_scene | clear_trial | undo | redo | help

pub const shortcut_keys: List<Command<Shortcut>> = [
  Command { id: :new_fix, label: "New fix", keys: "n" },
  Command { id: :new_scene, label: "Add a scene", keys: "s" },
  Command { id: :clear_trial, label: "Clear What if", keys: "c" },
  Command { id: :undo, label: "Undo", keys: "mod+z" },
  Command { id: :redo, label: "Redo", keys: "mod+shift+z" },
  Command { id: :help, label: "How it works", keys: "?" },
]

pub fn run(shortcut: Shortcut) {
  match shortcut {
    :new_fix => dialogs.open(:fix(none, :idea))
    :new_scene => dialogs.open(:scene(none))
    :clear_trial => what_if.clear()
    :undo => state.undo()
    :redo => state.redo()
    :help => dialogs.open(:help)
  }
}

pub fn export_board() {
  Files.download(File([json.pretty(json.encode(state.board))], "frame-time-board.json"))
}

pub fn download_unreadable(text: Str) { Files.download(File([text], "unreadable-board.json")) }

pub action import_board(file: File) {
  skip if running

  text = await Files.read_text(file)
  if json.try_decode<Board>(text else "") is some(board) {
    replace_board(board, "Imported the board.")
  } else {
    toasts.show("That file isn't a board from this page, so nothing was changed.", kind: :error)
  }
}

pub fn start_empty() {
  replace_board(sample.empty_board(), "Started an empty board.")
}

pub fn load_sample() { replace_board(sample.sample_board(), "Loaded the sample.") }

// Undo doesn't outlast a reload, so this asks before it replaces anyone's work.
action replace_board(next: Board, news: Text) {
  skip if running

  starters = [sample.sample_board(), sample.empty_board()]
  has_work = starters.all(starter => not starter.is_like(state.board))
  detail = "Export it first if you want to keep it."
  if has_work
      and not await dialog.confirm(
        "Replace this board?",
        detail: detail,
        accept: "Replace",
        is_destructive: true,
      ) {
    return
  }

  if state.change(board => board.replace_with(next)) { state.offer_undo(news) }
}
