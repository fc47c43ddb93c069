// The form for a scene's name and times.
import icons { Icon }
import ../dialogs
import ../rules/board { Scene }
import ../rules/fix { Ms, Name, SceneId }
import ../rules/frame { CostId, Frame, Side }
import ../rules/time_entry { TimeEntry, allowed_times, entry_of }
import ../state
import ./form_dialog { FormDialog }
import ./time_input { TimeInput }
import ./wording { fps, ms }

data Entry { key cost: CostId, name: Text, side: Side, field: TimeEntry }
data SceneDraft { name: Text, entries: List<Entry> }

fn look_up(id: SceneId?) -> (SceneId, Scene)? {
  known = try id
  (known, try state.board.scenes.get(known))
}

fn first_draft(original: (SceneId, Scene)?) -> SceneDraft {
  scene = original.map(((_, found)) => found)
  entries = state.board.costs.map((cost, about) => {
    Entry {
      cost,
      name: about.name,
      side: about.side,
      field: entry_of(scene.map(found => found.time(cost))),
    }
  })

  SceneDraft { name: scene?.name else "", entries }
}

fn SceneDraft.total(self, side: Side) -> Int {
  @entries.filter(entry => entry.side == side).sum(entry => entry.field.time?.units else 0)
}

fn store(original: (SceneId, Scene)?, scene: Scene) {
  state.change(board => if original is some((id, seen)) {
    board.replace_scene(id, seen, scene)
  } else {
    board.add_scene(scene)
  })
}

fn delete(id: SceneId) {
  name = state.forecast.names([id]).join("")
  dialogs.close()
  if state.change(board => board.remove_scene(id)) { state.offer_undo("Deleted “{name}”.") }
}

pub view SceneEditor(id: SceneId?) {
  var original = look_up(id)
  var opened = first_draft(@original)
  var draft = first_draft(@original)
  var problem: Text? = none

  live heading = if id is none { "New scene" } else { "Edit scene" }
  live frame = Frame { logic: @draft.total(:logic), drawing: @draft.total(:drawing) }

  fn save() {
    name = Name.of(@draft.name.trim()) else {
      @problem = "Give the scene a name."
      return
    }

    if @draft.entries.any(entry => entry.field.is_refused()) {
      @problem = "A time has to be a number {allowed_times}."
      return
    }

    var times = Map<CostId, Ms>()
    for entry in @draft.entries { times[entry.cost] = entry.field.time else 0 }
    store(@original, Scene { name, times }) catch refusal {
      @problem = refusal.message
      return
    }

    dialogs.close()
  }

  <FormDialog class="editor" aria-label={@heading} has_changes={@draft != @opened}>
    <form on.submit={save()} on.input={@problem = none}>
      <h2>{@heading}</h2>
      <label>"Name" <input autofocus value={edit @draft.name}/></label>
      <div class="sides">
        for side in Side.all { <SideFields draft={edit @draft} side={side}/> }
      </div>
      <p class="verdict">
        <strong>"A frame takes {ms(@frame.time())} ({fps(@frame.time())}). "</strong>
        "Enter the times without the board's fixes, since merged ones are taken off for you. To use a newer build's, start a new baseline under Scene times."
      </p>
      <footer>
        if @problem is some(message) { <p class="alert danger" role="alert">{message}</p> }
        if id is some(known) {
          <button type="button" class="ghost delete" on.click={delete(known)}>
            <Icon name={icons.trash_2}/> "Delete scene"
          </button>
        }
        <button type="button" on.click={dialogs.close()}>"Cancel"</button>
        <button class="primary">"Save scene"</button>
      </footer>
    </form>
  </FormDialog>
}

view SideFields(edit draft: SceneDraft, side: Side) {
  <div class="side" role="group" aria-label="{side.label} times" data-side={side.name}>
    <h3>"{side.label} " <span>{ms(@draft.total(side))}</span></h3>
    for at, entry in @draft.entries if entry.side == side {
      <label>
        {entry.name} <TimeInput
          placeholder="0.00"
          entry={entry.field}
          on.entry={@draft.entries[at].field = value}
        />
      </label>
    }
  </div>
}
