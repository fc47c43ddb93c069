// The larger parts of a fix's form.
import icons { Icon }
import ../rules/draft { CutDraft, Direction, FixDraft, FixPreview }
import ../rules/frame { FixId, Side }
import ../rules/ranking { worth_of }
import ../state
import ./fix_parts { WorthLine }
import ./mismatch_note { MismatchNote }
import ./scene_timings { SceneTimings }
import ./time_input { TimeInput }
import ./wording { figure, ms }

pub view CutFields(edit draft: FixDraft, edit unfolded: Set<Int>, is_measuring: Bool) {
  live scenes = @draft.chosen_scenes(state.board)
  live first_unmeasured = @draft.cuts.find_where(cut => not cut.is_measured(@scenes))
  var focused_row = if is_measuring { @first_unmeasured } else { none }

  <fieldset>
    <legend>"What it changes"</legend>
    for at, cut in @draft.cuts key cut.row {
      <CutRow
        cut={edit @draft.cuts[at]}
        is_measured={cut.is_measured(@scenes)}
        takes_focus={@focused_row == at}
        can_remove={@draft.cuts.size > 1}
        on.remove={@draft.cuts.retain(other => other.row != cut.row)}
      >
        <SceneTimings
          cut={edit @draft.cuts[at]}
          scenes={@scenes}
          is_unfolded={@unfolded.has(cut.row)}
          on.fold={
            if @unfolded.has(cut.row) {
              _ = @unfolded.swap_remove(cut.row)
            } else {
              @unfolded.add(cut.row)
            }
          }
        />
      </CutRow>
    }
    <div class="under">
      <small>
        "Time the cost without the fix and then with it, in each scene or for Other scenes. A scene uses its own measurement, or else that of Other scenes, or else the estimate."
      </small>
      <button
        type="button"
        class="small"
        disabled={@draft.cuts.size >= state.board.costs.size}
        on.click={@draft.add_cut(state.board)}
      >
        <Icon name={icons.plus}/> "Another cost"
      </button>
    </div>
  </fieldset>
}

view CutRow(
  edit cut: CutDraft,
  is_measured: Bool,
  takes_focus: Bool,
  can_remove: Bool,
  children: view(),
  on.remove,
) {
  <div class="cut-row" class.replaced={is_measured}>
    <label class="which">
      "Cost"
      <select value={edit @cut.cost}>
        for side in Side.all {
          <optgroup label={side.label}>
            for id, cost in state.board.costs if cost.side == side key id {
              <option value="{Int(id)}">{cost.name}</option>
            }
          </optgroup>
        }
      </select>
    </label>
    <label class="direction">
      "Effect"
      <select value={edit @cut.direction}>
        for choice in Direction.all { <option value={choice.name}>{choice.label}</option> }
      </select>
    </label>
    if @cut.direction == :takes_off {
      <label class="estimate">
        "Estimate, % less" <input inputmode="numeric" value={edit @cut.percent}/>
      </label>
    } else {
      <label class="estimate">
        "Estimate, ms more" <TimeInput entry={@cut.added} on.entry={@cut.added = value}/>
      </label>
    }
    <button
      type="button"
      class="ghost icon"
      aria-label="Remove this cost"
      disabled={not can_remove}
      on.click={on.remove()}
    >
      <Icon name={icons.x}/>
    </button>
    <span class="others">"Other scenes"</span>
    <label class="before">
      "Before, ms"
      <TimeInput
        autofocus={takes_focus}
        entry={@cut.other_scenes.before}
        on.entry={@cut.other_scenes.before = value}
      />
    </label>
    <label class="after">
      "After, ms"
      <TimeInput entry={@cut.other_scenes.after} on.entry={@cut.other_scenes.after = value}/>
    </label>
    children()
  </div>
}

pub view SceneChoices(edit draft: FixDraft) {
  <div class="choices">
    <label>
      <input type="checkbox" role="switch" checked={edit @draft.is_everywhere}/>
      "Applies to every scene"
    </label>
    if not @draft.is_everywhere {
      <div class="scene-list" role="group" aria-label="Scenes that it applies to">
        for id, scene in state.board.scenes key id {
          <label>
            <input
              type="checkbox"
              checked={@draft.scenes.has(id)}
              on.change={@draft.set_scene(id, checked)}
            />
            {scene.name}
          </label>
        }
      </div>
    }
  </div>
}

// What the fix would be worth, as it's typed.
pub view Preview(draft: FixDraft, id: FixId?) {
  live trial = draft.preview(state.board, id)

  <div class="preview">
    if @trial is some(FixPreview { forecast, id: fix, .. }) {
      <WorthLine forecast={forecast} id={fix} worth={worth_of(forecast, [fix])}/>
      <ul>
        for scene in forecast.scenes {
          (before, after) = (scene.time([]), scene.time([fix]))
          if after != before {
            <li>
              <span>"{scene.name} "</span> <b
                class.good={after <= forecast.budget}
                class.bad={after > max(before, forecast.budget)}
              >
                "{figure(before)} → {ms(after)}"
              </b>
            </li>
          }
        }
      </ul>
    } else {
      <p class="muted">"Once its costs are filled in, you'll see here what the fix is worth."</p>
    }
  </div>
  if @trial is some(FixPreview { mismatches, .. }) {
    <MismatchNote found={mismatches} most={mismatches.size}>
      "Only one of the two frames is on target, and the board keeps its own. The scene's entered time may be from another build than the Before, or a merged fix may have added time that no other can shrink until a new baseline."
    </MismatchNote>
  }
}
