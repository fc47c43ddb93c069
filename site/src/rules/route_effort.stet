// How a route's search counts its work. Effort is counted, not timed, so that a board gives the
// same route on any machine.
//
// Changing any number here changes routes. The search stops when its effort runs out, so a board on
// which it gives up would stop somewhere else, and a team could find a different route after an
// update. route.tests and older_boards.tests check where it stops.
part of route_search

// This much takes a browser about half a second.
pub const usual_effort = 1_000_000_000

// A step costs 1 for each fix that's tried, since it looks through them, and this for its
// arithmetic.
const arithmetic_per_step = 16

// Timing a cost takes a step for each of its effects, and these more.
const steps_to_time_a_cost = 3
const steps_to_time_a_goals_cost = 2

// A goal passes over the costs on the other side.
const steps_to_pass_a_cost = 1

// What each stage is charged for. Pricing a list takes a step for each option.
const timings_per_trade = 2
const prices_per_comparison = 2

fn effort_of(steps: Int, tried: [FixId]) -> Int { steps * (tried.size + arithmetic_per_step) }

// The effort of timing every scene once.
pub fn effort_of_timing(forecast: Forecast, tried: [FixId]) -> Int {
  steps = forecast.scenes.sum(scene => scene.work.sum(it => it.effects.size + steps_to_time_a_cost))
  effort_of(steps, tried)
}

fn steps_to_time_a_side(work: [Work], side: Side) -> Int {
  work.sum(it => if it.side == side {
    it.effects.size + steps_to_time_a_goals_cost
  } else {
    steps_to_pass_a_cost
  })
}

// Scenes matter more than days, so a scout gets up to half of the effort before the search has any.
pub fn scouts_share(effort: Int) -> Int { effort / 2 }
