// The form for a new fix, for changing one, and for recording its measurement.
import icons { Icon }
import ../dialogs
import ../rules/draft { FixDraft, Problem, SceneProblem, draft_of, save_fix }
import ../rules/fix { Fix, Loss, Stage }
import ../rules/frame { FixId }
import ../state
import ./fix_fields { CutFields, Preview, SceneChoices }
import ./form_dialog { FormDialog }

fn look_up(id: FixId?) -> (FixId, Fix)? {
  known = try id
  (known, try state.board.fixes.get(known))
}

fn first_draft(original: (FixId, Fix)?, stage: Stage) -> FixDraft {
  if original is some((_, fix)) { return FixDraft { ..draft_of(fix), stage } }

  var blank = FixDraft { stage }
  blank.add_cut(state.board)
  blank
}

fn store(original: (FixId, Fix)?, fix: Fix) {
  state.change(board => save_fix(edit board, original, fix))
}

fn delete(id: FixId) {
  title = state.title_of(id)
  dialogs.close()
  if state.change(board => board.remove_fix(id)) { state.offer_undo("Deleted “{title}”.") }
}

fn message_for(found: SceneProblem) -> Text {
  cost = state.board.costs.get(found.cost)?.name else "The cost"
  scene = found.scene.map(id => state.scene_name(id)) else "Other scenes"
  "{cost} in {scene}: {found.problem.message}"
}

pub view FixEditor(id: FixId?, stage: Stage) {
  var original = look_up(id)
  var opened = first_draft(@original, stage)
  var draft = first_draft(@original, stage)
  var problem: Text? = none
  var unfolded = Set<Int>()

  live scenes = @opened.chosen_scenes(state.board)
  live is_measuring =
    stage.needs_measurement and @opened.cuts.any(cut => not cut.is_measured(@scenes))
  live heading = if id is none {
    "New fix"
  } else if @is_measuring {
    "Record the measurement"
  } else {
    "Edit fix"
  }

  fn save() {
    fix = @draft.finish(state.board) catch mistake {
      if mistake is SceneProblem(found) and found.scene is not none { @unfolded.add(found.row) }
      @problem = match mistake {
        Problem(found) => found.message
        SceneProblem(found) => message_for(found)
      }

      // The rows that have just unfolded may have pushed the message out of sight.
      Window.scroll_into_view("fix-footer")
      return
    }

    store(@original, fix) catch refusal {
      @problem = refusal.message
      return
    }

    dialogs.close()
  }

  <FormDialog class="editor" aria-label={@heading} has_changes={@draft != @opened}>
    <form on.submit={save()} on.input={@problem = none} on.paste={@problem = none}>
      <h2>{@heading}</h2>
      <div class="field-row">
        <label class="grow">
          "Title" <input autofocus={not @is_measuring} value={edit @draft.title}/>
        </label>
        <label>
          "Stage"
          <select value={edit @draft.stage}>
            for choice in Stage.all { <option value={choice.name}>{choice.label}</option> }
          </select>
        </label>
        <label class="short">
          "Days of work" <input inputmode="decimal" value={edit @draft.days}/>
        </label>
      </div>
      <CutFields draft={edit @draft} unfolded={edit @unfolded} is_measuring={@is_measuring}/>
      <SceneChoices draft={edit @draft}/>
      <div class="field-row">
        <label>
          "Visual quality"
          <select value={edit @draft.loss}>
            for choice in Loss.all { <option value={choice.name}>{choice.label}</option> }
          </select>
        </label>
        <label class="grow">
          "Note" <input placeholder="What will players notice?" value={edit @draft.note}/>
        </label>
      </div>
      <Preview draft={@draft} id={id}/>
      <footer id="fix-footer">
        if @problem is some(message) { <p class="alert danger" role="alert">{message}</p> }
        if id is some(known) {
          <button type="button" class="ghost delete" on.click={delete(known)}>
            <Icon name={icons.trash_2}/> "Delete fix"
          </button>
        }
        <button type="button" on.click={dialogs.close()}>"Cancel"</button>
        <button class="primary">"Save fix"</button>
      </footer>
    </form>
  </FormDialog>
}
