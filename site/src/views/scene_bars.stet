// Draws a scene as two bars that start together, one for each side, against the target's line.
import ../rules/board { Cost }
import ../rules/forecast { Forecast, Load }
import ../rules/frame { CostId, FixId, Side, Work }
import ../state
import ./wording { figure, ms, percent_of }

// The time at a bar's full length. It goes by the times as entered, so that a fix shortens a bar
// and doesn't change the scale.
pub fn scale_for(scenes: [Load], budget: Int) -> Int {
  longest = scenes.map(scene => max(scene.entered(:logic), scene.entered(:drawing))).max() else 0
  max(longest, budget * 11 / 10)
}

fn name_of(work: Work) -> Text { state.board.costs.get(work.cost)?.name else "" }

fn cost_tip(work: Work, tried: [FixId]) -> Text { "{name_of(work)}: {ms(work.time_with(tried))}" }

// What the bars' tooltips say, all in one, for the keyboard.
pub fn scene_tip(scene: Load, tried: [FixId]) -> Text {
  scene.work.sorted_by(work => Int(work.side)).map(work => cost_tip(work, tried)).join(", ")
}

pub view SceneBars(scene: Load, tried: [FixId], scale: Int) {
  <div class="bars" style.--target="{percent_of(state.forecast.budget, scale)}%">
    for side in Side.all {
      <Lane scene={scene} side={side} tried={tried} scale={scale}/>
    }
  </div>
}

view Lane(scene: Load, side: Side, tried: [FixId], scale: Int) {
  frame = scene.frame(tried)
  (time, now) = (frame.on(side), scene.frame([]).on(side))

  <div class="lane" data-side={side.name} class.slower={frame.waits_for(side)}>
    <span class="sr-only">"{side.label} "</span>
    <div class="track" aria-hidden="true">
      for work in scene.work if work.side == side {
        width = percent_of(work.time_with(tried), scale)
        <div class="cost" style.width="{width}%" data-tip={cost_tip(work, tried)}>
          <span>{name_of(work)}</span>
        </div>
      }
      <div class="saving" style.width="{percent_of(now - time, scale)}%"></div>
      <div class="saved" style.width="{percent_of(scene.entered(side) - now, scale)}%"></div>
    </div>
    <span class="time" class.over={time > state.forecast.budget}>{figure(time)}</span>
  </div>
}
