// Warns that fresh times would count the merged fixes twice, and offers the way round that.
import widgets/toasts
import ../rules/baseline { start_new_baseline }
import ../state

fn start_baseline() {
  has_started = state.change(board => start_new_baseline(edit board)) catch refusal {
    return toasts.show("{refusal}", kind: :warning)
  }

  if has_started { state.offer_undo("The times now include the merged fixes.") }
}

pub view BaselineNote() {
  merged = state.board.merged().size

  if merged == 0 { return }

  <div class="baseline sheet">
    <p>
      <b>"Profiling a newer build? "</b>
      "These times are from before {merged.with_noun("merged fix", "merged fixes")}. Start a new baseline first, so that no fix is counted twice. That puts today's times here, and archives the merged cards."
    </p>
    <button on.click={start_baseline()}>"Start a new baseline"</button>
  </div>
}
