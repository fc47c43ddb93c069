// How long a scene's frame takes once some fixes are in. Every figure on the page comes from here.
//
// Times are whole hundredths of a millisecond, which is what the page shows. So the figures on the
// screen add up, and a scene that reads as on target is on target.

pub const max_time = 999_999

// Savings compound in steps this much finer, so that a cost is rounded only once.
const fine_steps = 1000

pub type Time = Int where 0 <= it <= max_time
pub type FixId = distinct Int
pub type CostId = distinct Int

pub table Side | label: Str {
  logic        | "Logic"
  drawing      | "Drawing"
}

// The part of a cost that a fix leaves behind, as a fraction.
pub data Share { kept: Time, whole: Time } where kept <= whole and whole > 0

// The share as a whole percentage that's taken off, for showing. Forecasts use the exact share.
pub fn Share.percent_off(self) -> Int { ((@whole - @kept) * 100 + @whole / 2) / @whole }

expect Share { kept: 1, whole: 3 }.percent_off() == 67

pub type Change = keeps(Share) | adds(Time)

// What one fix does to one cost. The change is laid out flat, since it's read millions of times.
pub data Effect { fix: FixId, is_merged: Bool, kept: Time, whole: Time, added: Time }
  where kept <= whole and whole > 0

pub fn Effect.new(fix: FixId, is_merged: Bool, change: Change) -> Effect {
  claim (result.fix, result.is_merged) == (fix, is_merged)
  claim match change {
    :keeps(share) => (result.kept, result.whole, result.added) == (share.kept, share.whole, 0)
    :adds(time) => (result.kept, result.whole, result.added) == (1, 1, time)
  }

  match change {
    :keeps(Share { kept, whole }) => Effect { fix, is_merged, kept, whole, added: 0 }
    :adds(added) => Effect { fix, is_merged, kept: 1, whole: 1, added }
  }
}

// One cost in one scene, with the effects of all the fixes that act on it. `time` is what the team
// entered, before any of them.
pub data Work { key cost: CostId, side: Side, time: Time, effects: List<Effect> }
  where effects.size < 1 << 32  // A Map has no more fixes than this.

pub data Frame { logic: Int, drawing: Int }

// A merged fix always counts. Any other counts only if it's among those that are `tried`.
fn Effect.counts(self, tried: [FixId]) -> Bool {
  claim result == (@is_merged or tried.has(@fix))

  if @is_merged { return true }

  // Most of a route's time goes here, and a browser runs this loop faster than it does `has`.
  for fix in tried {
    if fix == @fix { return true }
  }

  false
}

// Each fix shrinks what the others have left, so two that halve a cost leave a quarter of it.
spec fn compounded(amount: Int, effects: [Effect], tried: [FixId]) -> Int {
  claim if amount >= 0 { 0 <= result <= amount }

  last = effects.last() else return amount
  left = compounded(amount, effects[..effects.size - 1], tried)
  if not last.is_merged and not tried.has(last.fix) { return left }
  left * last.kept / last.whole
}

// What the savings leave of the time that was entered.
spec fn Work.left(self, tried: [FixId]) -> Int {
  // However many fixes overlap, they never save more than that.
  claim 0 <= result <= @time

  (compounded(@time * fine_steps, @effects, tried) + fine_steps / 2) / fine_steps
}

spec fn added_by(effects: [Effect], tried: [FixId]) -> Int {
  claim 0 <= result <= max_time * effects.size

  effects.sum(it => if it.is_merged or tried.has(it.fix) { it.added } else { 0 })
}

pub fn Work.time_with(self, tried: [FixId]) -> Int {
  claim never panics

  // Added time is charged in full, whatever the savings are.
  claim result == @left(tried) + added_by(@effects, tried)
  claim 0 <= result - added_by(@effects, tried) <= @time

  @time_at_best(tried, tried)
}

// The least that the cost could take, with all of the `fewest` fixes and any others of the `most`.
pub fn Work.time_at_best(self, fewest: [FixId], most: [FixId]) -> Int {
  proved require every fix in fewest { most.has(fix) }
  claim never panics
  claim result == @left(most) + added_by(@effects, fewest)

  var left: Int = @time * fine_steps, added = 0
  for at, effect in @effects {
    invariant left == compounded(@time * fine_steps, @effects[..at], most)

    // Added time is kept apart, so that no saving shrinks it.
    invariant added == added_by(@effects[..at], fewest)

    if not effect.counts(most) { continue }
    left = left * effect.kept / effect.whole
    if effect.added > 0 and effect.counts(fewest) { added += effect.added }
  }

  (left + fine_steps / 2) / fine_steps + added
}

fn Work.best_on(self, side: Side, fewest: [FixId], most: [FixId]) -> Int {
  proved require every fix in fewest { most.has(fix) }
  claim never panics

  if @side == side { @time_at_best(fewest, most) } else { 0 }
}

spec fn best_side(work: [Work], side: Side, fewest: [FixId], most: [FixId]) -> Int {
  require every fix in fewest { most.has(fix) }

  work.sum(it => it.best_on(side, fewest, most))
}

// No list does better than this, if it has all of the `fewest` fixes and only some of the `most`.
pub spec fn best_time(work: [Work], fewest: [FixId], most: [FixId]) -> Int {
  require every fix in fewest { most.has(fix) }

  max(best_side(work, :logic, fewest, most), best_side(work, :drawing, fewest, most))
}

pub fn fits_at_best(work: [Work], budget: Int, fewest: [FixId], most: [FixId]) -> Bool {
  proved require every fix in fewest { most.has(fix) }
  claim result == (best_time(work, fewest, most) <= budget)

  work.sum(it => it.best_on(:logic, fewest, most)) <= budget
    and work.sum(it => it.best_on(:drawing, fewest, most)) <= budget
}

pub fn Work.time_on(self, side: Side, tried: [FixId]) -> Int {
  claim never panics

  if @side == side { @time_with(tried) } else { 0 }
}

// Nothing but memory limits how much time is added, so claims use these sums, which can't overflow.
pub spec fn exact_side(work: [Work], side: Side, tried: [FixId]) -> Int {
  work.sum(it => it.time_on(side, tried))
}

pub spec fn exact_time(work: [Work], tried: [FixId]) -> Int {
  max(exact_side(work, :logic, tried), exact_side(work, :drawing, tried))
}

pub fn frame_of(work: [Work], tried: [FixId]) -> Frame {
  claim result.logic == exact_side(work, :logic, tried)
  claim result.drawing == exact_side(work, :drawing, tried)

  // A side's time is the sum of its own costs.
  claim result.logic == work.filter(it => it.side == :logic).sum(it => it.time_with(tried))
  claim result.drawing == work.filter(it => it.side == :drawing).sum(it => it.time_with(tried))

  // So no cost is dropped, or counted on both sides.
  claim result.logic + result.drawing == work.sum(it => it.time_with(tried))

  Frame {
    logic: work.sum(it => it.time_on(:logic, tried)),
    drawing: work.sum(it => it.time_on(:drawing, tried)),
  }
}

pub fn Frame.on(self, side: Side) -> Int {
  claim result == match side {
    :logic => @logic
    :drawing => @drawing
  }

  if side == :logic { @logic } else { @drawing }
}

// The two sides run at once, so the frame is ready when the slower one is.
pub fn Frame.time(self) -> Int {
  claim every side: Side { result >= @on(side) }
  claim any side: Side { result == @on(side) }

  max(@logic, @drawing)
}

// In a tie, both sides are the slower one.
pub fn Frame.waits_for(self, side: Side) -> Bool {
  claim result == every other: Side { @on(side) >= @on(other) }

  @on(side) == @time()
}

pub fn adds_time(work: [Work], fix: FixId) -> Bool {
  work.any(it => it.effects.any(effect => effect.fix == fix and effect.added > 0))
}

// Whether `more` is the `fewer` fixes along with some that add no time.
pub spec fn only_saves_more(work: [Work], fewer: [FixId], more: [FixId]) -> Bool {
  (every fix in fewer { more.has(fix) })
    and every fix in more { fewer.has(fix) or not adds_time(work, fix) }
}

// With no more costs than this, and no more fixes on each, a side's sum can't overflow.
pub const max_timed = 1_000_000

pub proof fn costs_are_small(work: [Work], side: Side, fewest: [FixId], most: [FixId]) {
  require (every it in work { it.effects.size <= max_timed })
    and every fix in fewest { most.has(fix) }
  claim every it in work { 0 <= it.time_on(side, most) <= (max_timed + 1) * max_time }
  claim every it in work {
    0 <= it.best_on(side, fewest, most) <= (max_timed + 1) * max_time
  }
}

// A cost that no fix has reached takes just the time that was entered.
pub proof fn untouched_cost_keeps_its_time(work: Work, tried: [FixId]) {
  require every effect in work.effects { not effect.is_merged and not tried.has(effect.fix) }
  claim work.time_with(tried) == work.time
}

// Trying more fixes never makes a cost or a side slower, unless they add time.
pub proof fn more_fixes_never_hurt(work: [Work], fewer: [FixId], more: [FixId]) {
  require only_saves_more(work, fewer, more)
  claim every it in work { it.time_with(more) <= it.time_with(fewer) }
  claim every side: Side {
    exact_side(work, side, more) <= exact_side(work, side, fewer)
  }

  prove every it in work { it.time_with(more) <= it.time_with(fewer) } by {
    compounds_to_less(it.time * fine_steps, it.effects, fewer, more)
  }
}

// A list that lies between two others does no better than their best.
pub proof fn best_is_unbeaten(work: [Work], fewest: [FixId], tried: [FixId], most: [FixId]) {
  require (every fix in fewest { tried.has(fix) }) and every fix in tried { most.has(fix) }
  claim best_time(work, fewest, most) <= exact_time(work, tried)

  prove every it in work { it.time_at_best(fewest, most) <= it.time_with(tried) } by {
    compounds_to_less(it.time * fine_steps, it.effects, tried, most)
  }
}

// Fixes that leave a scene's slower side alone save nothing of its frame time.
pub proof fn faster_side_earns_nothing(work: [Work], slower: Side, tried: [FixId]) {
  require exact_side(work, slower, []) == exact_time(work, [])
  require every it in work {
    it.side != slower or every effect in it.effects { not tried.has(effect.fix) }
  }

  claim exact_time(work, tried) >= exact_time(work, [])
  claim if only_saves_more(work, [], tried) { exact_time(work, tried) == exact_time(work, []) }

  if only_saves_more(work, [], tried) { more_fixes_never_hurt(work, [], tried) }
  untouched_side_keeps_its_time(work, slower, tried)
}

pub proof fn untouched_side_keeps_its_time(work: [Work], side: Side, tried: [FixId]) {
  require every it in work {
    it.side != side or every effect in it.effects { not tried.has(effect.fix) }
  }

  claim exact_side(work, side, tried) == exact_side(work, side, [])

  prove every it in work { it.time_on(side, tried) == it.time_on(side, []) } by {
    if it.side == side { compounds_alike(it.time * fine_steps, it.effects, tried) }
  }
}

pub proof fn same_costs_same_frame(
  work: [Work],
  tried: [FixId],
  other: [Work],
  other_tried: [FixId],
) {
  require work.size == other.size and every at in 0..work.size {
    work[at].side == other[at].side
      and work[at].time_with(tried) == other[at].time_with(other_tried)
  }

  claim every side: Side {
    exact_side(work, side, tried) == exact_side(other, side, other_tried)
  }
}

proof fn compounds_to_less(amount: Int, effects: [Effect], fewer: [FixId], more: [FixId]) {
  require amount >= 0 and every fix in fewer { more.has(fix) }
  claim compounded(amount, effects, more) <= compounded(amount, effects, fewer)

  if effects.size > 0 {
    compounds_to_less(amount, effects[..effects.size - 1], fewer, more)
  }
}

proof fn compounds_alike(amount: Int, effects: [Effect], tried: [FixId]) {
  require every effect in effects { not tried.has(effect.fix) }
  claim compounded(amount, effects, tried) == compounded(amount, effects, [])

  if effects.size > 0 { compounds_alike(amount, effects[..effects.size - 1], tried) }
}

// Whether two lists have the same changes, of which the same ones count.
pub spec fn count_alike(
  effects: [Effect],
  tried: [FixId],
  other: [Effect],
  other_tried: [FixId],
) -> Bool {
  effects.size == other.size and every at in 0..effects.size {
    (effects[at].kept, effects[at].whole, effects[at].added)
        == (other[at].kept, other[at].whole, other[at].added)
      and effects[at].counts(tried) == other[at].counts(other_tried)
  }
}

pub proof fn same_effects_same_time(work: Work, tried: [FixId], other: Work, other_tried: [FixId]) {
  require work.time == other.time and count_alike(work.effects, tried, other.effects, other_tried)
  claim work.time_with(tried) == other.time_with(other_tried)
}
