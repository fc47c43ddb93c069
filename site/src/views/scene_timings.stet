// One cost's measurements scene by scene, which a fix's form keeps folded away until they're
// wanted.
import icons { Icon }
import ../rules/draft { CutDraft, Timing }
import ../rules/fix { SceneId }
import ../state
import ./time_input { TimeInput }

pub view SceneTimings(edit cut: CutDraft, scenes: List<SceneId>, is_unfolded: Bool, on.fold) {
  cost = state.board.costs.get(@cut.cost)?.name else ""
  measured = scenes.count(scene => @cut.timing_in(scene).is_whole())

  <div class="by-scene">
    <button
      type="button"
      class="plain fold"
      aria-label="{cost} scene by scene"
      aria-expanded={is_unfolded}
      on.click={on.fold()}
    >
      <Icon name={if is_unfolded { icons.chevron_down } else { icons.chevron_right }}/>
      "Scene by scene"
      if measured > 0 { " ({measured} measured)" }
    </button>
    if is_unfolded {
      for id in scenes {
        name = state.board.scenes.get(id)?.name else continue
        timing = @cut.timing_in(id)
        <div class="own">
          <span>{name}</span>
          <TimeInput
            aria-label="{cost} in {name}, before"
            placeholder="Before"
            entry={timing.before}
            on.entry={@cut.set_timing(id, Timing { ..@cut.timing_in(id), before: value })}
          />
          <TimeInput
            aria-label="{cost} in {name}, after"
            placeholder="After"
            entry={timing.after}
            on.entry={@cut.set_timing(id, Timing { ..@cut.timing_in(id), after: value })}
          />
        </div>
      }
      <small>
        if scenes.is_empty() {
          "The fix applies to no scene yet."
        } else {
          "Leave a row blank if its scene wasn't measured."
        }
      </small>
    }
  </div>
}
