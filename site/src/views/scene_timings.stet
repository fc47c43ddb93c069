// One cost's measurements scene by scene, which a fix's form keeps folded away until they're
// wanted.
import icons { Icon }
import extra/data_table/clipboard_text
import widgets/toasts
import ../rules/draft { CutDraft, Timing }
import ../rules/fix { SceneId }
import ../rules/pasting { paste_timings }
import ../rules/time_entry { TimeEntry }
import ../state
import ./time_input { TimeInput, reader_decimal_mark }

pub view SceneTimings(edit cut: CutDraft, scenes: List<SceneId>, is_unfolded: Bool, on.fold) {
  fn paste(top: Size, left: Size, block: [List<Text>]) {
    paste_timings(
      edit @cut,
      scenes,
      top,
      left,
      block,
      decimal_mark: reader_decimal_mark(),
    ) catch error {
      toasts.show(error.message(), kind: :warning)
    }
  }

  cost = state.board.costs.get(@cut.cost)?.name else ""
  measured = scenes.count(scene => @cut.timing_in(scene).is_whole())

  <div class="by-scene">
    <button
      type="button"
      class="plain fold"
      aria-label="{cost} scene by scene"
      aria-expanded={is_unfolded}
      on.click={on.fold()}
    >
      <Icon name={if is_unfolded { icons.chevron_down } else { icons.chevron_right }}/>
      "Scene by scene"
      if measured > 0 { " ({measured} measured)" }
    </button>
    if is_unfolded {
      for at, id in scenes key id {
        name = state.board.scenes.get(id)?.name else continue
        timing = @cut.timing_in(id)
        <div class="own">
          <span>{name}</span>
          <Cell
            aria-label="{cost} in {name}, before"
            placeholder="Before"
            entry={timing.before}
            on.entry={@cut.set_timing(id, Timing { ..@cut.timing_in(id), before: value })}
            on.block={paste(at, 0, value)}
          />
          <Cell
            aria-label="{cost} in {name}, after"
            placeholder="After"
            entry={timing.after}
            on.entry={@cut.set_timing(id, Timing { ..@cut.timing_in(id), after: value })}
            on.block={paste(at, 1, value)}
          />
        </div>
      }
      <small>
        if scenes.is_empty() {
          "The fix applies to no scene yet."
        } else {
          "Type the times, or paste a block from a spreadsheet. A blank row has no measurement."
        }
      </small>
    }
  </div>
}

// As in Scene times, one pasted time replaces what's here, unless someone has begun to type.
view Cell(entry: TimeEntry, on.entry: TimeEntry, on.block: List<List<Text>>, ...input) {
  var is_typing = false

  <TimeInput
    entry={entry}
    on.entry={
      @is_typing = true
      on.entry(value)
    }
    on.focus={@is_typing = false}
    on.paste={
      block = clipboard_text.read(event.text)
      if block.sum(cells => cells.size) > 1 or not @is_typing and not event.text.is_blank() {
        event.prevent_default()
        on.block(block)
      }
    }
    ...
  />
}
