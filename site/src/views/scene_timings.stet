// One cost's measurements scene by scene, which a fix's form keeps folded away until they're
// wanted.
import icons { Icon }
import widgets/toasts
import ../rules/draft { CutDraft, Timing }
import ../rules/fix { SceneId }
import ../rules/pasting { paste_timings }
import ../state
import ./time_input { TimeCell, reader_decimal_mark }

pub view SceneTimings(edit cut: CutDraft, scenes: List<SceneId>, is_unfolded: Bool, on.fold) {
  fn paste(top: Size, left: Size, block: [List<Text>]) {
    paste_timings(
      edit @cut,
      scenes,
      top,
      left,
      block,
      decimal_mark: reader_decimal_mark(),
    ) catch error {
      toasts.show(error.message(), kind: :warning)
    }
  }

  cost = state.board.costs.get(@cut.cost)?.name else ""
  measured = scenes.count(scene => @cut.timing_in(scene).is_whole())

  <div class="by-scene">
    <button
      type="button"
      class="plain fold"
      aria-label="{cost} scene by scene"
      aria-expanded={is_unfolded}
      on.click={on.fold()}
    >
      <Icon name={if is_unfolded { icons.chevron_down } else { icons.chevron_right }}/>
      "Scene by scene"
      if measured > 0 { " ({measured} measured)" }
    </button>
    if is_unfolded {
      for at, id in scenes key id {
        name = state.board.scenes.get(id)?.name else continue
        timing = @cut.timing_in(id)
        <div class="own">
          <span>{name}</span>
          <TimeCell
            aria-label="{cost} in {name}, before"
            placeholder="Before"
            entry={timing.before}
            on.entry={@cut.set_timing(id, Timing { ..@cut.timing_in(id), before: value })}
            on.block={paste(at, 0, value)}
          />
          <TimeCell
            aria-label="{cost} in {name}, after"
            placeholder="After"
            entry={timing.after}
            on.entry={@cut.set_timing(id, Timing { ..@cut.timing_in(id), after: value })}
            on.block={paste(at, 1, value)}
          />
        </div>
      }
      <small>
        if scenes.is_empty() {
          "The fix applies to no scene yet."
        } else {
          "Type the times, or paste a block from a spreadsheet. A blank row has no measurement."
        }
      </small>
    }
  </div>
}
