// The inner half of a route's search, which looks for the cheapest savers that meet some goals.
part of route_search

// One side of a scene, which has to fit in the budget. It takes `steps` to time.
data Goal { work: [Work], side: Side, steps: Int }

fn Goal.new(work: [Work], side: Side) -> Goal {
  Goal { work, side, steps: steps_to_time_a_side(work, side) }
}

spec fn Goal.exact_time(self, tried: [FixId]) -> Int { exact_side(@work, @side, tried) }

fn Goal.time(self, tried: [FixId]) -> Int {
  claim result == @exact_time(tried)

  @work.sum(it => it.time_on(@side, tried))
}

fn Goal.is_cut_by(self, fix: FixId) -> Bool {
  @work.any(it => it.side == @side and it.time > 0 and it.effects.any(effect => effect.fix == fix))
}

spec fn meets(goals: [Goal], budget: Int, fixes: [FixId]) -> Bool {
  every goal in goals { goal.exact_time(fixes) <= budget }
}

// Both sides of every scene that the fixes can reach. The tightest come first, since they're the
// likeliest to rule a list out.
fn goals_of(forecast: Forecast, fixes: [FixId]) -> List<Goal> {
  claim every tried: List<FixId> {
    meets(result, forecast.budget, tried) == does_as_well(forecast, tried, fixes)
  }

  claim every goal in result {
    any scene in forecast.scenes { identical(goal.work, scene.work) }
  }

  var goals = List<Goal>()
  for at, scene in forecast.scenes {
    invariant every tried: List<FixId> {
      meets(goals, forecast.budget, tried) == every done in forecast.scenes[..at] {
        if done.exact_time(fixes) <= forecast.budget { done.exact_time(tried) <= forecast.budget }
      }
    }

    if scene.time(fixes) <= forecast.budget {
      goals.push(Goal(scene.work, :logic))
      goals.push(Goal(scene.work, :drawing))
    }
  }

  goals.sorted_by(goal => -goal.time(fixes))
}

spec fn add_no_time_to_goals(goals: [Goal], fixes: [FixId]) -> Bool {
  every goal in goals {
    every fix in fixes { not adds_time(goal.work, fix) }
  }
}

// Whether `best` is the list from `before`, or else a better one of those that were tried.
spec fn Terms.keeps_or_lowers_price(
  self,
  best: [FixId],
  before: [FixId],
  goals: [Goal],
  taken: [FixId],
  open: [FixId],
) -> Bool {
  price(@options, best) <= price(@options, before)
    and (identical(best, before) or lies_between(best, taken, open) and meets(goals, @budget, best))
}

// Whether no list between `taken` and `open` meets the goals for less.
spec fn Terms.is_cheapest_for_goals(
  self,
  best: [FixId],
  goals: [Goal],
  taken: [FixId],
  open: [FixId],
) -> Bool {
  every rival: List<FixId> {
    if lies_between(rival, taken, open) and meets(goals, @budget, rival) {
      price(@options, best) <= price(@options, rival)
    }
  }
}

// Tries the `taken` fixes with every choice of the `open` ones, which are savers. Returns false if
// it gave up.
fn Progress.search_savers(
  edit self,
  terms: Terms,
  goals: [Goal],
  taken: [FixId],
  open: [FixId],
) -> Bool {
  proved require add_no_time_to_goals(goals, open)
  claim terms.keeps_or_lowers_price(@best, old @best, goals, taken, open)
    and @reached == old @reached
  claim if result { terms.is_cheapest_for_goals(@best, goals, taken, open) }
  claim result or terms.options.size > always_searched

  prove every more: List<FixId> {
    if lies_between(more, taken, open) {
      price(terms.options, taken) <= price(terms.options, more)
        and every goal in goals { goal.exact_time(more) <= goal.exact_time(taken) }
    }
  } by {
    more_fixes_cost_more(terms.options, taken, more)
    more_fixes_save_more(goals, taken, more, open)
  }

  if price(terms.options, taken) >= price(terms.options, @best) { return true }

  pricing = prices_per_comparison * terms.options.size
  @effort_left -= effort_of(goals.sum(goal => goal.steps) + pricing, taken)
  unmet = goals.filter(goal => goal.time(taken) > terms.budget)
  prove every more: List<FixId> {
    if lies_between(more, taken, open) {
      meets(unmet, terms.budget, more) == meets(goals, terms.budget, more)
    }
  }

  if not unmet.is_empty() { return @branch_on_a_saver(terms, unmet, taken, open) }

  @best = taken
  true
}

// Goes on from `search_savers`, with the goals that the `taken` fixes don't meet.
fn Progress.branch_on_a_saver(
  edit self,
  terms: Terms,
  goals: [Goal],
  taken: [FixId],
  open: [FixId],
) -> Bool {
  proved require add_no_time_to_goals(goals, open)
  claim terms.keeps_or_lowers_price(@best, old @best, goals, taken, open)
    and @reached == old @reached
  claim if result { terms.is_cheapest_for_goals(@best, goals, taken, open) }
  claim result or terms.options.size > always_searched

  if @effort_left < 0 and terms.options.size > always_searched { return false }

  left = affordable(terms.options, @best, taken, open)
  dropped = open.size - left.size
  @effort_left -= effort_of((dropped + prices_per_comparison) * terms.options.size, @best)

  most = taken + left
  prove every fewer: List<FixId> {
    if lies_between(fewer, taken, left) {
      every goal in goals { goal.exact_time(most) <= goal.exact_time(fewer) }
    }
  } by {
    more_fixes_save_more(goals, fewer, most, open)
  }

  missed = goals.find_where(goal => goal.time(most) > terms.budget)
  timed = if missed is some(at) { at + 1 } else { goals.size }
  @effort_left -= effort_of(goals[..timed].sum(goal => goal.steps), most)
  if missed is not none { return true }

  (next, rest) = pick(goals, left)
  more = taken + [next]
  prove open.has(next) and are_among(rest, open)
  @branch_on_a_saver(terms, goals, taken, rest) and @search_savers(terms, goals, more, rest)
}

// Drops open fixes from the front, for as long as each would cost too much to beat `best`.
fn affordable(options: Options, best: [FixId], taken: [FixId], open: [FixId]) -> List<FixId> {
  claim are_among(result, open)
  claim every rival: List<FixId> {
    if lies_between(rival, taken, open) and price(options, rival) < price(options, best) {
      lies_between(rival, taken, result)
    }
  }

  to_beat = price(options, best)
  for at, fix in open {
    invariant every rival: List<FixId> {
      if are_among(taken, rival) and price(options, rival) < to_beat {
        every dear in open[..at] { not rival.has(dear) }
      }
    }

    more = taken + [fix]
    if price(options, more) < to_beat { return open[at..] }
    prove every rival: List<FixId> {
      if are_among(more, rival) { price(options, rival) >= to_beat }
    } by {
      more_fixes_cost_more(options, more, rival)
    }
  }

  []
}

// The first fix that cuts one of the goals, and the others. Those that it passed over go last.
fn pick(goals: [Goal], open: [FixId]) -> (FixId, List<FixId>) {
  claim every fix: FixId { open.has(fix) == (fix == result.0 or result.1.has(fix)) }

  at = open.find_where(fix => goals.any(goal => goal.is_cut_by(fix)))
    else panic("a goal was met by fixes that don't cut it")
  (open[at], open[at + 1..] + open[..at])
}

proof fn more_fixes_save_more(goals: [Goal], fewer: [FixId], more: [FixId], open: [FixId]) {
  require add_no_time_to_goals(goals, open) and lies_between(more, fewer, open)
  claim every goal in goals { goal.exact_time(more) <= goal.exact_time(fewer) }

  prove every goal in goals { goal.exact_time(more) <= goal.exact_time(fewer) } by {
    frame.more_fixes_never_hurt(goal.work, fewer, more)
  }
}
