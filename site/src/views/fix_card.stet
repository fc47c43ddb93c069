// A fix as it appears on the board.
import icons { Icon }
import ../dialogs
import ../rules/fix { Fix, Stage }
import ../rules/frame { FixId }
import ../rules/mismatch { mismatches }
import ../state
import ../what_if
import ./fix_parts { Cuts, LossNote, TryBox, WorthLine }
import ./mismatch_note { MismatchNote }
import ./wording { days }

table next_step(stage: Stage) -> (Str, Stage)? {
  :idea     => ("Start", Stage.trying)
  :trying   => ("Measure", Stage.measured)
  :measured => ("Merge", Stage.merged)
  :merged   => none
}

pub view FixCard(id: FixId, on.move: Stage) {
  fix = state.board.fixes.get(id) else return
  place = state.ranking.find_where(it => it.id == id)

  <article class="fix" class.tried={what_if.tried.has(id)} aria-label={fix.title}>
    <h3>
      if place is some(at) { <span class="rank" class.top={at == 0}>{at + 1}</span> }
      <button
        class="plain title"
        aria-label="Edit {fix.title}"
        on.click={dialogs.open(:fix(id, fix.stage))}
      >
        {fix.title}
      </button>
    </h3>
    <Cuts fix={fix}/>
    if place is some(at) {
      <div>
        <span class="days">{days(fix.days)}</span>
        <WorthLine forecast={state.forecast} id={id} worth={state.ranking[at].worth}/>
      </div>
    }
    <MismatchNote found={mismatches(state.forecast, id, fix)} most={3}/>
    <Partner id={id}/>
    <LossNote fix={fix}/>
    if next_step(fix.stage) is some((verb, stage)) {
      <footer>
        <label class="try"><TryBox id={id}/> "What if"</label>
        // A double click's second half would land on the card that has taken this one's place.
        <button
          class="small next"
          aria-label="{verb} {fix.title}"
          on.click={if event.click_count <= 1 { on.move(stage) }}
        >
          {verb} <Icon name={icons.arrow_right}/>
        </button>
      </footer>
    }
  </article>
}

// The best pair that the fix is in, if it's in any.
view Partner(id: FixId) {
  pair = state.pairs.first_where(it => it.first == id or it.second == id) else return
  partner = state.title_of(if pair.first == id { pair.second } else { pair.first })
  gain = if pair.rescued() > 0 {
    pair.rescued().with_noun("more scene", "more scenes")
  } else {
    "Saves time"
  }

  lost = state.forecast.names(pair.lost(state.forecast))

  <button
    class="plain partner"
    data-tip="Try them together"
    on.click={what_if.toggle_only(pair.fixes())}
  >
    <Icon name={icons.link}/>
    <span>
      "{gain} with {partner}"
      if not lost.is_empty() { <span class="lost">", but loses {lost.join(", ")}"</span> }
    </span>
  </button>
}
