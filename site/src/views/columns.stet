// The four columns of cards. A column keeps itself in order of rank, so a drag only changes a
// stage.
import extra/sortable
import widgets/toasts
import ../dialogs
import ../rules/fix { Stage }
import ../rules/frame { FixId }
import ../state
import ./fix_card { FixCard }
import ./fix_parts { LossNote }
import ./wording { scene_count }

table hint(stage: Stage) -> Str {
  :idea     => "Add a fix that you think would help."
  :trying   => "Drag a card here when someone starts on it."
  :measured => "Cards come here once the profiler has had its say."
  :merged   => "A merged fix counts toward every scene's time."
}

fn fixes_in(stage: Stage) -> List<FixId> {
  if stage != :merged {
    return state.ranking.filter(it => it.fix.stage == stage).map(it => it.id)
  }

  state.board.fixes.keys().filter(id => state.board.fixes.get(id)?.stage == :merged)
}

fn move_to(id: FixId, stage: Stage) {
  has_moved = state.change(board => board.move_fix(id, stage)) catch refusal {
    if refusal == :needs_measurement { return dialogs.open(:fix(id, stage)) }
    return toasts.show(refusal.message, kind: :warning)
  }

  if has_moved and stage == :merged {
    on_target = state.forecast.on_target([]).size
    state.offer_undo(
      "Merged “{state.title_of(id)}”. That makes {scene_count(on_target)} on target."
    )
  }
}

fn drop_card(move: sortable.Move<FixId>) {
  if move.to.list == move.from.list {
    toasts.show("Cards keep their own order within a column.")
  } else {
    move_to(move.id, Stage.all[move.to.list])
  }
}

pub view Columns() {
  live lists = Stage.all.map(stage => fixes_in(stage))
  live cards = sortable.board(@lists, id => id, id => state.title_of(id), on.move: drop_card(value))

  <p class="lead">
    "Fixes are ranked by the scenes that they'd bring up to target, less any that they'd lose. Merge one, and the rest are ranked again."
  </p>
  <div class="stages">
    for at, stage in Stage.all key stage {
      <section class="stage" data-stage={stage.name}>
        <h2>{stage.label} <span class="count">{@lists[at].size}</span></h2>
        <sortable.Column board={@cards} index={at} label={stage.label} class="cards">
          view row(id) { <FixCard id={id} on.move={move_to(id, value)}/> }
        </sortable.Column>
        if @lists[at].is_empty() { <p class="hint">{hint(stage)}</p> }
        if stage == :merged and not state.board.archive.is_empty() { <Archive/> }
      </section>
    }
  </div>
}

view Archive() {
  <details class="archive">
    <summary>{state.board.archive.size.with_noun("archived fix", "archived fixes")}</summary>
    for at, fix in state.board.archive key at {
      <div><b>{fix.title}</b> <LossNote fix={fix}/></div>
    }
  </details>
}
