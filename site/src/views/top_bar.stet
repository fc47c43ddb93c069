// The project's name and its target.
import icons { Icon }
import ../dialogs
import ../rules/board { Fps }
import ../state

fn rename(project: Str) { state.change(board => board.project = project.trim()) }

fn set_target(fps: Fps) { state.change(board => board.target_fps = fps) }

pub view TopBar() {
  <header class="top">
    <h1><Icon name={icons.gauge}/> <span>"Frame Time Fix Board"</span></h1>
    <input
      class="project"
      aria-label="Project"
      placeholder="Name your project"
      value={state.board.project}
      on.change={rename(value)}
    />
    <label class="target">
      "Target"
      <input
        aria-label="Target frame rate"
        inputmode="numeric"
        value={state.board.target_fps}
        on.change={set_target(value)}
      />
      "fps"
    </label>
    <div class="tools">
      <button
        class="ghost icon"
        aria-label="Undo last change"
        data-tip="Undo"
        disabled={not state.can_undo}
        on.click={state.undo()}
      >
        <Icon name={icons.undo_2}/>
      </button>
      <button
        class="ghost icon"
        aria-label="Redo"
        data-tip="Redo"
        disabled={not state.can_redo}
        on.click={state.redo()}
      >
        <Icon name={icons.redo_2}/>
      </button>
      <button class="primary" on.click={dialogs.open(:fix(none, :idea))}>
        <Icon name={icons.plus}/> "New fix"
      </button>
    </div>
  </header>
}
