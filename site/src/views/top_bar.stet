// The project's name and target, and what can be done to the board as a whole.
import icons { Icon }
import uploads
import widgets/menus { Menu, MenuItem }
import ../commands
import ../rules/board { Fps }
import ../rules/sample
import ../state

fn rename(project: Str) { state.change(board => board.project = project.trim()) }

fn set_target(fps: Fps) { state.change(board => board.target_fps = fps) }

pub view TopBar() {
  <header class="top">
    <h1><Icon name={icons.gauge}/> <span>"Frame Time Fix Board"</span></h1>
    <div class="project">
      <input
        aria-label="Project"
        placeholder="Name your project"
        value={state.board.project}
        on.change={rename(value)}
      />
      if state.board.project == sample.project {
        <button class="small" on.click={commands.start_empty()}>"Start your own"</button>
      }
    </div>
    <label class="target">
      "Target"
      <input
        aria-label="Target frame rate"
        inputmode="numeric"
        value={state.board.target_fps}
        on.change={set_target(value)}
      />
      "fps"
    </label>
    <Tools/>
  </header>
}

view Tools() {
  <div class="tools">
    <Tool
      label="Undo last change"
      icon={icons.undo_2}
      disabled={not state.can_undo}
      on.click={state.undo()}
    />
    <Tool label="Redo" icon={icons.redo_2} disabled={not state.can_redo} on.click={state.redo()}/>
    <uploads.FileButton
      class="ghost icon"
      aria-label="Import a board"
      data-tip="Import a board"
      accept=".json,application/json"
      multiple={false}
      on.files={for file in value { commands.import_board(file) }}
    >
      <Icon name={icons.folder_open}/>
    </uploads.FileButton>
    <Tool label="Export this board" icon={icons.download} on.click={commands.export_board()}/>
    <Menu class="ghost icon" aria-label="More">
      view label() { <Icon name={icons.ellipsis}/> }
      <MenuItem on.click={commands.run(:help)}>"How it works"</MenuItem>
      <MenuItem on.click={commands.start_empty()}>"Start an empty board"</MenuItem>
      <MenuItem on.click={commands.load_sample()}>"Load the sample"</MenuItem>
      if state.unreadable_text is some(text) {
        <MenuItem on.click={commands.download_unreadable(text)}>
          "Download the unreadable board"
        </MenuItem>
      }
    </Menu>
    <button class="primary" on.click={commands.run(:new_fix)}>
      <Icon name={icons.plus}/> "New fix"
    </button>
  </div>
}

view Tool(label: Str, icon: icons.Drawing, ...button) {
  <button class="ghost icon" aria-label={label} data-tip={label} ...><Icon name={icon}/></button>
}
