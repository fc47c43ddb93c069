// Draws a scene as two bars that start together, one for each side, against the target's line.
import ../rules/board { Cost }
import ../rules/forecast { Forecast, Load }
import ../rules/frame { CostId, FixId, Side }
import ../state
import ./wording { figure, ms, percent_of }

// The time at a bar's full length. It goes by the times as entered, so that a fix shortens a bar
// and doesn't change the scale.
pub fn scale_for(scenes: [Load], budget: Int) -> Int {
  longest = scenes.map(scene => max(scene.entered(:logic), scene.entered(:drawing))).max() else 0
  max(longest, budget * 11 / 10)
}

pub view SceneBars(scene: Load, tried: [FixId], scale: Int) {
  <div class="bars" style.--target="{percent_of(state.forecast.budget, scale)}%">
    for side in Side.all {
      <Lane scene={scene} side={side} tried={tried} scale={scale}/>
    }
  </div>
}

view Lane(scene: Load, side: Side, tried: [FixId], scale: Int) {
  frame = scene.frame(tried)
  (time, now) = (frame.on(side), scene.frame([]).on(side))

  <div class="lane" data-side={side.name} class.slower={frame.waits_for(side)}>
    <span class="sr-only">"{side.label} "</span>
    <div class="track" aria-hidden="true">
      for work in scene.work if work.side == side {
        (name, left) = (state.board.costs.get(work.cost)?.name else "", work.time_left(tried))
        <div class="cost" style.width="{percent_of(left, scale)}%" data-tip="{name}: {ms(left)}">
          <span>{name}</span>
        </div>
      }
      <div class="saving" style.width="{percent_of(now - time, scale)}%"></div>
      <div class="saved" style.width="{percent_of(scene.entered(side) - now, scale)}%"></div>
    </div>
    <span class="time" class.over={time > state.forecast.budget}>{figure(time)}</span>
  </div>
}
