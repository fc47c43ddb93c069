// Every scene against the target. It stays beside the board, so that each change shows at once.
import icons { Icon }
import ../dialogs
import ../rules/forecast { Load }
import ../rules/frame { FixId }
import ../rules/ranking { worth_of }
import ../state
import ../what_if
import ./fix_parts { SceneChanges }
import ./scene_bars { SceneBars, scale_for, scene_tip }
import ./wording { days, figure, fps, ms }

pub view ScenePanel() {
  live scenes = state.forecast.scenes
  live scale = scale_for(@scenes, state.forecast.budget, [what_if.tried])

  <aside class="scenes" aria-label="Scenes">
    <Score/>
    <ul class="legend">
      <li data-side="logic">"Logic"</li>
      <li data-side="drawing">"Drawing"</li>
      <li class="saved">"Merged"</li>
      <li class="saving">"What if"</li>
      <li class="growth">"Added"</li>
      <li class="target">{ms(state.forecast.budget)}</li>
    </ul>
    <ul class="rows">
      for scene in @scenes {
        <SceneRow scene={scene} tried={what_if.tried} scale={@scale}/>
      }
    </ul>
    if @scenes.is_empty() {
      <p class="empty">"Add a scene, with its times from the profiler."</p>
    }
    <button on.click={dialogs.open(:scene(none))}><Icon name={icons.plus}/> "Add scene"</button>
  </aside>
}

view Score() {
  live tried = what_if.tried
  live now = state.forecast.on_target([]).size

  <div class="summary" class.trial={not @tried.is_empty()}>
    <div role="status">
      <h2 class="score">
        <strong>"{state.forecast.on_target(@tried).size} of {state.forecast.scenes.size}"</strong>
        if @tried.is_empty() { " scenes on target" } else { " would be on target" }
      </h2>
      <p class="basis">
        if @tried.is_empty() {
          "Tick “What if” on any fixes to try them here."
        } else {
          "With {@tried.size.with_noun("more fix", "more fixes")}, in {days(state.board.days_for(@tried))}. Today it's {@now}."
        }
      </p>
      if not @tried.is_empty() {
        worth = worth_of(state.forecast, @tried)
        <p class="changes">
          <SceneChanges forecast={state.forecast} gained={worth.rescued} lost={worth.lost}/>
        </p>
      }
    </div>
    if not @tried.is_empty() {
      <button class="small" on.click={what_if.clear()}>"Clear"</button>
    }
  </div>
}

view SceneRow(scene: Load, tried: [FixId], scale: Int) {
  (now, time) = (scene.time([]), scene.time(tried))

  <li class="scene" class.on-target={time <= state.forecast.budget}>
    <div class="heading">
      <button
        class="plain name"
        aria-label="Edit scene {scene.name}"
        data-tip={scene_tip(scene, tried)}
        on.click={dialogs.open(:scene(scene.id))}
      >
        {scene.name}
      </button>
      <span class="rate">{fps(time)}</span>
      if time != now { <s class="was">{figure(now)}</s> }
      <strong class="frame-time">{ms(time)}</strong>
    </div>
    <SceneBars scene={scene} tried={tried} scale={scale}/>
  </li>
}
