// The pieces that describe a fix, wherever it's shown.
import icons { Icon }
import ../rules/fix { Cut, Estimate, Fix, SceneId }
import ../rules/forecast { Forecast }
import ../rules/frame { FixId }
import ../rules/ranking { Worth, eases_a_slow_scene, nears_a_scene }
import ../state
import ../what_if
import ./wording { change_text, distance, scene_count }

fn estimate_text(estimate: Estimate) -> Text {
  if estimate is :takes_off(percent) { "{percent}%" } else { change_text(estimate.change()) }
}

fn own_savings(cut: Cut) -> Text {
  (least, most) = cut.range_taken_off() else return "no faster"
  if least == most { "−{most}%" } else { "−{least}% to −{most}%" }
}

// What a cut adds in the scenes that have their own measurement, if it adds anything there.
fn own_additions(cut: Cut) -> Text? {
  slower = cut.in_scenes.filter((_, own) => own.after > own.before)
  most =
    change_text(:adds(try slower.values().map(own => own.after.units - own.before.units).max()))
  if slower.size > 1 { return "up to {most} in {scene_count(slower.size)}" }
  "{most} in {state.scene_name(slower.key_at(0))}"
}

// What a card says after a cost's name. An estimate that's been `replaced` is struck through.
data Label { change: Text, is_guess: Bool = false, replaced: Text? = none, tip: Text? = none }

fn measured_label(cut: Cut, change: Str, how: Str) -> Label {
  estimate = estimate_text(cut.estimate)
  Label {
    change,
    replaced: estimate,
    tip: "Measured {how}, which replaces the estimate of {estimate}",
  }
}

// `scenes` are those that the cut's fix applies to.
fn labels_for(cut: Cut, scenes: [SceneId]) -> List<Label> {
  main = if cut.other_scenes is some(taken) {
    measured_label(cut, change_text(cut.change()), "from {taken.before} to {taken.after} ms")
  } else if cut.is_measured(scenes) {
    measured_label(cut, own_savings(cut), "in each scene")
  } else {
    Label { change: "{change_text(cut.change())} est.", is_guess: true }
  }

  added = own_additions(cut) else return [main]
  [main, Label { change: added }]
}

pub view Cuts(fix: Fix) {
  scenes = state.board.scenes_for(fix)
  measured = scenes.count(scene => fix.is_measured_in(scene))

  <div class="cuts">
    for id, cut in fix.cuts key id {
      cost = state.board.costs.get(id) else continue
      for at, label in labels_for(cut, scenes) key at {
        <span
          class="cut"
          class.guess={label.is_guess}
          data-side={cost.side.name}
          data-tip={label.tip}
        >
          "{cost.name} {label.change}"
          if label.replaced is some(estimate) { " " <s>{estimate}</s> }
        </span>
      }
    }
    if fix.only_in is not none {
      names = state.forecast.names(scenes)
      <span class="scope" data-tip={names.join(", ")}>"in {scene_count(names.size)}"</span>
    }
    if measured > 0 {
      <span class="own">"Own measurement in {scene_count(measured)}"</span>
    }
  </div>
}

pub view WorthLine(forecast: Forecast, id: FixId, worth: Worth) {
  <p class="worth">
    <SceneChanges forecast={forecast} gained={worth.rescued} lost={worth.lost}/>
    if worth.rescued.is_empty() and worth.nearer != 0 {
      <strong class.bad={worth.nearer < 0}>"{distance(worth.nearer)} "</strong>
      <small>"No scene reaches the target"</small>
    } else if worth.rescued.is_empty() and worth.lost.is_empty() {
      <strong class="nothing">"No credit "</strong>
      <small>{why_no_credit(forecast, id)}</small>
    }
  </p>
}

fn why_no_credit(forecast: Forecast, id: FixId) -> Str {
  if not eases_a_slow_scene(forecast, id) { return "It saves nothing in a slow scene" }
  if forecast.adds_time(id) and nears_a_scene(forecast, id) {
    "It adds as much time as it saves"
  } else {
    "The other side sets the frame time"
  }
}

pub view SceneChanges(forecast: Forecast, gained: [SceneId], lost: [SceneId]) {
  if not gained.is_empty() {
    <strong class="good">"+{scene_count(gained.size)} "</strong>
    <small>"{forecast.names(gained).join(", ")} "</small>
  }
  if not lost.is_empty() {
    <strong class="bad">"−{scene_count(lost.size)} "</strong>
    <small>"Loses {forecast.names(lost).join(", ")} "</small>
  }
}

pub view LossNote(fix: Fix) {
  if fix.loss != :nothing {
    <p class="loss" data-loss={fix.loss.name}>
      <Icon name={icons.eye_off}/>
      <span><b>"{fix.loss.label}. "</b> {fix.note}</span>
    </p>
  } else if not fix.note.is_blank() {
    <p class="loss">{fix.note}</p>
  }
}

// Ticks a fix to see it on the scenes.
pub view TryBox(id: FixId) {
  <input
    type="checkbox"
    aria-label="What if {state.title_of(id)}"
    checked={what_if.tried.has(id)}
    on.change={what_if.set(id, checked)}
  />
}
