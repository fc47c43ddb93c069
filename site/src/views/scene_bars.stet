// Draws a scene as two bars that start together, one for each side, against the target's line.
import ../rules/board { Cost }
import ../rules/forecast { Forecast, Load }
import ../rules/frame { CostId, FixId, Side, Work }
import ../state
import ./wording { figure, ms, percent_of }

// The time at a bar's full length. It goes by the times as entered, so that a fix shortens a bar
// and doesn't change the scale. It grows only if a bar wouldn't fit, today or with some `trials`.
pub fn scale_for(scenes: [Load], budget: Int, trials: [List<FixId>]) -> Int {
  var longest = budget * 11 / 10
  for scene in scenes {
    longest = max(max(longest, scene.time([])), max(scene.entered(:logic), scene.entered(:drawing)))
    for tried in trials { longest = max(longest, scene.time(tried)) }
  }

  longest
}

fn name_of(work: Work) -> Text { state.board.costs.get(work.cost)?.name else "" }

fn cost_tip(work: Work, tried: [FixId]) -> Text { "{name_of(work)}: {ms(work.time_with(tried))}" }

// What the bars' tooltips say, all in one, for the keyboard.
pub fn scene_tip(scene: Load, tried: [FixId]) -> Text {
  scene.work.sorted_by(work => Int(work.side)).map(work => cost_tip(work, tried)).join(", ")
}

pub view SceneBars(scene: Load, tried: [FixId], scale: Int) {
  <div class="bars" style.--target="{percent_of(state.forecast.budget, scale)}%">
    for side in Side.all {
      <Lane scene={scene} side={side} tried={tried} scale={scale}/>
    }
  </div>
}

view Lane(scene: Load, side: Side, tried: [FixId], scale: Int) {
  frame = scene.frame(tried)
  (time, now, entered) = (frame.on(side), scene.frame([]).on(side), scene.entered(side))

  <div class="lane" data-side={side.name} class.slower={frame.waits_for(side)}>
    <span class="sr-only">"{side.label} "</span>
    <div class="track" aria-hidden="true">
      for work in scene.work if work.side == side {
        width = percent_of(work.time_with(tried), scale)
        <div class="cost" style.width="{width}%" data-tip={cost_tip(work, tried)}>
          <span>{name_of(work)}</span>
        </div>
      }
      <div class="saving" style.width="{percent_of(max(now - time, 0), scale)}%"></div>
      <div class="saved" style.width="{percent_of(max(entered - max(now, time), 0), scale)}%"></div>
      if now > entered {
        <Growth class="grown" from={entered} to={now} scale={scale}/>
      }
      if time > now {
        <Growth class="growing" from={now} to={time} scale={scale}/>
      }
    </div>
    <span class="time" class.over={time > state.forecast.budget}>{figure(time)}</span>
  </div>
}

// Marks the stretch of a bar that fixes have added.
view Growth(from: Int, to: Int, scale: Int, ...div) {
  <div
    style.inset-inline-start="{percent_of(from, scale)}%"
    style.width="{percent_of(to - from, scale)}%"
    ...
  ></div>
}
