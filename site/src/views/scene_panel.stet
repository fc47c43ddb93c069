// Every scene against the target. It stays beside the board, so that each change shows at once.
import ../rules/forecast { Load }
import ../rules/frame { FixId }
import ../state
import ./scene_bars { SceneBars, scale_for }
import ./wording { fps, ms }

pub view ScenePanel() {
  live scenes = state.forecast.scenes
  live scale = scale_for(@scenes, state.forecast.budget)

  <aside class="scenes" aria-label="Scenes">
    <h2 class="score">
      <strong>"{state.forecast.on_target([]).size} of {@scenes.size}"</strong>
      " scenes on target"
    </h2>
    <ul class="legend">
      <li data-side="logic">"Logic"</li>
      <li data-side="drawing">"Drawing"</li>
      <li class="saved">"Saved"</li>
      <li class="target">{ms(state.forecast.budget)}</li>
    </ul>
    <ul class="rows">
      for scene in @scenes { <SceneRow scene={scene} tried={[]} scale={@scale}/> }
    </ul>
  </aside>
}

view SceneRow(scene: Load, tried: [FixId], scale: Int) {
  time = scene.time(tried)

  <li class="scene" class.on-target={time <= state.forecast.budget}>
    <div class="heading">
      <span class="name">{scene.name}</span>
      <span class="rate">{fps(time)}</span>
      <strong class="frame-time">{ms(time)}</strong>
    </div>
    <SceneBars scene={scene} tried={tried} scale={scale}/>
  </li>
}
