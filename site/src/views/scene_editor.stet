// The form for a scene's name and times.
import icons { Icon }
import ../dialogs
import ../rules/board { Refusal, Scene }
import ../rules/fix { Fix, SceneId }
import ../rules/frame { Side }
import ../rules/scene_draft { Build, SceneDraft }
import ../state
import ./form_dialog { FormDialog }
import ./time_input { TimeInput }
import ./wording { fps, ms }

fn store(draft: SceneDraft, scene: Scene) {
  shown = copy state.board
  state.change(board => draft.save(scene, shown, edit board))
}

fn delete(id: SceneId) {
  name = state.scene_name(id)
  dialogs.close()
  if state.change(board => board.remove_scene(id)) { state.offer_undo("Deleted “{name}”.") }
}

fn verdict(draft: SceneDraft) -> Text {
  time = draft.preview(state.board) catch reason { return "{reason}" }
  "A frame takes {ms(time)} ({fps(time)})."
}

fn titles(fixes: [Fix]) -> Text { fixes.map(fix => "“{fix.title}”").join(", ") }

pub view SceneEditor(id: SceneId?) {
  var opened = SceneDraft(state.board, id)
  var draft = SceneDraft(state.board, id)
  var problem: Text? = none

  live heading = if id is none { "New scene" } else { "Edit scene" }
  live merged = state.board.merged().size
  live archived = @draft.newly_archived(state.board)
  live going_back = @draft.fixes_going_back(state.board)
  live left_out = @draft.fixes_left_out(state.board)

  // There's no advice where a warning would contradict it.
  live advice: Text = match (@merged > 0, @draft.build) {
    (false, _) if @archived.is_empty() =>
      "Enter the times without the board's fixes. Each is applied for you once it's merged."
    (true, some(:before_merges)) if @left_out.is_empty() =>
      "The merged fixes are applied to these times for you."
    (true, some(:today)) => "Saving starts a new baseline: the other scenes' entered times become today's, and {@merged.with_noun("merged card", "merged cards")} will be archived."
    else => ""
  }

  fn save() {
    store(@draft, @draft.finish(state.board)) catch reason {
      if reason is Refusal(:new_baseline) { @draft.accept_baseline(state.board) }
      @problem = "{reason}"
      return
    }

    dialogs.close()
  }

  <FormDialog class="editor" aria-label={@heading} has_changes={@draft != @opened}>
    <form on.submit={save()} on.input={@problem = none} on.paste={@problem = none}>
      <h2>{@heading}</h2>
      <label>"Name" <input autofocus value={edit @draft.name}/></label>
      if @merged > 0 {
        <BuildChoice build={@draft.build} on.choose={@draft.choose(value, state.board)}/>
      }
      <div class="sides">
        for side in Side.all { <SideFields draft={edit @draft} side={side}/> }
      </div>
      <p class="verdict">
        <strong>"{verdict(@draft)} "</strong>
        {@advice}
      </p>
      if not @archived.is_empty() {
        <p class="alert warning">
          "Another tab has started a new baseline, so these times must now include {titles(@archived)}."
        </p>
      }
      if not @left_out.is_empty() {
        <p class="alert warning left-out">
          "This scene's figures leave out all of {titles(@left_out)}, including any time that "
          if @left_out.size == 1 { "it adds. " } else { "they add. " }
          "A merged fix that's measured only scene by scene keeps to the scenes that it was timed in. You can add this one in the fix's form, with its measurement."
        </p>
      }
      if not @going_back.is_empty() {
        <p class="alert warning going-back">
          "{titles(@going_back)} will go back to Trying, with no measurement for this scene yet. The other scenes' measurements are kept."
        </p>
      }
      <footer>
        if @problem is some(message) { <p class="alert danger" role="alert">{message}</p> }
        if id is some(known) {
          <button type="button" class="ghost delete" on.click={delete(known)}>
            <Icon name={icons.trash_2}/> "Delete scene"
          </button>
        }
        <button type="button" on.click={dialogs.close()}>"Cancel"</button>
        // A double click's second half would get past a refusal that nobody has read.
        <button class="primary" on.click={if event.click_count > 1 { event.prevent_default() }}>
          "Save scene"
        </button>
      </footer>
    </form>
  </FormDialog>
}

view BuildChoice(build: Build?, on.choose: Build) {
  <fieldset>
    <legend>"Which build are these times from?"</legend>
    <div class="row">
      for choice in Build.all {
        <label>
          <input type="radio" name="build" checked={build == choice} on.change={on.choose(choice)}/>
          {choice.label}
        </label>
      }
    </div>
  </fieldset>
}

view SideFields(edit draft: SceneDraft, side: Side) {
  <div class="side" role="group" aria-label="{side.label} times" data-side={side.name}>
    <h3>"{side.label} " <span>{ms(@draft.total(state.board, side))}</span></h3>
    for id, cost in @draft.costs if cost.side == side key id {
      <label>
        {cost.name} <TimeInput
          placeholder="0.00"
          entry={@draft.field(state.board, id)}
          on.entry={@draft.typed[id] = value}
        />
      </label>
    }
  </div>
}
