// The project's name and its target.
import icons { Icon }
import ../rules/board { Fps }
import ../state

fn rename(project: Str) { state.change(board => board.project = project.trim()) }

fn set_target(fps: Fps) { state.change(board => board.target_fps = fps) }

pub view TopBar() {
  <header class="top">
    <h1><Icon name={icons.gauge}/> <span>"Frame Time Fix Board"</span></h1>
    <input
      class="project"
      aria-label="Project"
      placeholder="Name your project"
      value={state.board.project}
      on.change={rename(value)}
    />
    <label class="target">
      "Target"
      <input
        aria-label="Target frame rate"
        inputmode="numeric"
        value={state.board.target_fps}
        on.change={set_target(value)}
      />
      "fps"
    </label>
  </header>
}
