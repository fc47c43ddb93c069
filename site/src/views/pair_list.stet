// The pairs of fixes that only help together, each with the scenes that show why.
import icons { Icon }
import ../rules/forecast { Load }
import ../rules/frame { FixId, Side }
import ../rules/pairs { Help, Pair }
import ../state
import ../what_if
import ./fix_parts { SceneChanges }
import ./scene_bars { scale_for }
import ./wording { days, ms, percent_of, scene_count }

const pairs_per_page = 12

pub view PairList() {
  var limit = pairs_per_page

  <p class="lead">
    "Some scenes need two fixes. Judged one at a time, neither gets the credit, so pairs like these are easy to miss."
  </p>
  if state.pairs.is_empty() {
    <p class="sheet empty">"No scene needs exactly two of the remaining fixes."</p>
  }
  <ul class="pairs">
    for pair in state.pairs[..min(@limit, state.pairs.size)] key (pair.first, pair.second) {
      <PairCard pair={pair}/>
    }
  </ul>
  if state.pairs.size > @limit {
    <button on.click={@limit += pairs_per_page}>"Show more pairs"</button>
  }
}

view PairCard(pair: Pair) {
  (first, second) = (state.title_of(pair.first), state.title_of(pair.second))
  lost = pair.lost(state.forecast)
  is_tried = what_if.is_exactly(pair.fixes())

  <li class="pair sheet" class.tried={is_tried}>
    <h2>
      <span><b>"A"</b> " {first} "</span>
      <span><b>"B"</b> " {second}"</span>
    </h2>
    for help in pair.helps {
      scene = state.forecast.scenes.first_where(it => it.id == help.scene) else continue
      scale = scale_for([scene], state.forecast.budget, [[pair.first], [pair.second], pair.fixes()])
      <div class="help">
        <p><strong>"{scene.name}. "</strong> {reason(scene, pair, help)}</p>
        <Outcome label="Today" scene={scene} tried={[]} scale={scale}/>
        <Outcome label="A alone" scene={scene} tried={[pair.first]} scale={scale}/>
        <Outcome label="B alone" scene={scene} tried={[pair.second]} scale={scale}/>
        <Outcome label="Both" scene={scene} tried={pair.fixes()} scale={scale}/>
      </div>
    }
    if not lost.is_empty() {
      <p class="lost"><SceneChanges forecast={state.forecast} gained={[]} lost={lost}/></p>
    }
    <footer>
      if pair.rescued() > 0 {
        <strong class="gain">"+{scene_count(pair.rescued())} "</strong>
      }
      <span class="muted">{days(state.board.days_for(pair.fixes()))}</span>
      <button
        class="small"
        aria-label="Try {first} with {second}"
        aria-pressed={is_tried}
        on.click={what_if.toggle_only(pair.fixes())}
      >
        <Icon name={icons.flask_conical}/> "Try together"
      </button>
    </footer>
  </li>
}

fn reason(scene: Load, pair: Pair, help: Help) -> Text {
  now = scene.frame([])
  if not help.is_rescued { return "Neither saves any time by itself." }
  if min(now.logic, now.drawing) > state.forecast.budget {
    return "Both sides are over the target."
  }

  (slow, other) = if now.waits_for(:logic) {
    (Side.logic, Side.drawing)
  } else {
    (Side.drawing, Side.logic)
  }

  for (letter, fix) in [("A", pair.first), ("B", pair.second)] {
    if scene.frame([fix]).on(slow) <= state.forecast.budget {
      return "By itself, {letter} puts {other.name} over the target."
    }
  }

  "Neither saves enough {slow.name}."
}

view Outcome(label: Str, scene: Load, tried: [FixId], scale: Int) {
  (frame, budget) = (scene.frame(tried), state.forecast.budget)

  <div class="outcome" class.on-target={frame.time() <= budget}>
    <span>"{label} "</span>
    <div class="sides" aria-hidden="true" style.--target="{percent_of(budget, scale)}%">
      for side in Side.all {
        <div data-side={side.name} style.width="{percent_of(frame.on(side), scale)}%"></div>
      }
    </div>
    <span class="result">{ms(frame.time())}</span>
  </div>
}
