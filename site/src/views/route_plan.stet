// The suggested route to the target, and the scenes that it leaves slow.
import icons { Icon }
import ../rules/fix { Loss, Tenths }
import ../rules/route { Route, Shortfall, Step, plan_route }
import ../state
import ../what_if
import ./fix_parts { LossNote }
import ./wording { days, ms, percent_of, scene_count }

var most_loss = Loss.obvious

table allowance(loss: Loss) -> Str {
  :nothing => "No loss"
  :slight  => "Slight loss"
  :obvious => "Any loss"
}

pub view RoutePlan() {
  live route = plan_route(state.forecast, state.ranking, @most_loss)

  <div class="intro">
    <p class="lead">
      "The fixes that put the most scenes on target, with none to spare. It then avoids visual loss, and then takes the fewest days."
    </p>
    <div class="segmented" role="group" aria-label="Visual loss to allow">
      for loss in Loss.all {
        <button aria-pressed={@most_loss == loss} on.click={@most_loss = loss}>
          {allowance(loss)}
        </button>
      }
    </div>
  </div>
  if not @route.is_best {
    <p class="alert warning">
      "There were too many routes to try them all. This is the best that was found, and there may be a better one."
    </p>
  }
  if @route.steps.last() is some(last) {
    <Steps route={@route} last={last}/>
  } else {
    <p class="sheet empty">{why_no_steps(@route)}</p>
  }
  <Shortfalls
    heading="Left slow by this route"
    shortfalls={@route.shortfalls.filter(it => not it.is_out_of_reach)}
  />
  <Shortfalls
    heading="Out of reach, even with every fix that's allowed"
    shortfalls={@route.shortfalls.filter(it => it.is_out_of_reach)}
  />
}

fn why_no_steps(route: Route) -> Str {
  if state.forecast.scenes.is_empty() {
    return "Add some scenes and fixes, and a route will appear here."
  }

  if route.shortfalls.is_empty() { return "Every scene is on target. Ship it!" }
  if route.shortfalls.all(it => it.is_out_of_reach) {
    return "These fixes can't bring up another scene."
  }

  if route.is_best {
    "These fixes can't put more scenes on target than there are today."
  } else {
    "No route was found that puts more scenes on target than there are today."
  }
}

view Steps(route: Route, last: Step) {
  <section class="sheet">
    <header>
      <h2>
        "{route.steps.size.with_noun("fix", "fixes")} and {days(last.ends)} to have {last.on_target.size} of {scene_count(state.forecast.scenes.size)} on target"
      </h2>
      <button
        class="small"
        aria-pressed={what_if.is_exactly(route.fixes())}
        on.click={what_if.toggle_only(route.fixes())}
      >
        <Icon name={icons.flask_conical}/> "Try this route"
      </button>
    </header>
    <ol>
      for step in route.steps { <StepRow step={step} total={last.ends}/> }
    </ol>
  </section>
}

view StepRow(step: Step, total: Tenths) {
  fix = state.board.fixes.get(step.fix) else return

  <li>
    <div class="what"><b>{fix.title}</b> <LossNote fix={fix}/></div>
    <div class="when">
      <div class="track">
        <div
          class="span"
          style.margin-inline-start="{percent_of(step.starts.units, total.units)}%"
          style.width="{percent_of(fix.days.units, total.units)}%"
        ></div>
      </div>
      <small>"{days(fix.days)}, {fix.stage.name}"</small>
    </div>
    <div class="gain">
      <div class="pips" role="img" aria-label="{scene_count(step.on_target.size)} on target">
        for scene in state.forecast.scenes {
          <i
            class.on={step.on_target.has(scene.id)}
            class.new={step.gained.has(scene.id)}
            class.lost={step.lost.has(scene.id)}
            data-tip={scene.name}
          ></i>
        }
      </div>
      <small>
        if step.gained.is_empty() {
          "Sets up a later step"
        } else {
          "+ {state.forecast.names(step.gained).join(", ")}"
        }
      </small>
      if not step.lost.is_empty() {
        <small class="loses">"− Loses {state.forecast.names(step.lost).join(", ")}"</small>
      }
    </div>
  </li>
}

view Shortfalls(heading: Str, shortfalls: List<Shortfall>) {
  if shortfalls.is_empty() { return }

  today = state.forecast.on_target([])

  <section class="sheet">
    <h2>{heading}</h2>
    for shortfall in shortfalls key (shortfall.scene, shortfall.side) {
      <ShortfallLine shortfall={shortfall} is_lost={today.has(shortfall.scene)}/>
    }
  </section>
}

view ShortfallLine(shortfall: Shortfall, is_lost: Bool) {
  scene = state.board.scenes.get(shortfall.scene) else return
  cost = state.board.costs.get(shortfall.largest) else return

  <p class="shortfall" data-side={shortfall.side.name}>
    <b>"{scene.name} "</b>
    if is_lost { <span class="loses">"is lost, "</span> "and " }
    "needs another {ms(shortfall.over)} off {shortfall.side.name}. The largest cost left there is {cost.name}, at {ms(shortfall.largest_time)}."
  </p>
}
