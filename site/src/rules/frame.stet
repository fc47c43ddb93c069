// How long a scene's frame takes once some fixes are in. Every figure on the page comes from here.
//
// Times are whole hundredths of a millisecond, which is what the page shows. So the figures on the
// screen add up, and a scene that reads as on target is on target.

pub const max_time = 999_999

// Savings compound in steps this much finer, so that a cost is rounded only once.
const fine_steps = 1000

pub type Time = Int where 0 <= it <= max_time
pub type FixId = distinct Int
pub type CostId = distinct Int

pub table Side | label: Str {
  logic        | "Logic"
  drawing      | "Drawing"
}

// The part of a cost that a fix leaves behind, as a fraction.
pub data Share { kept: Time, whole: Time } where kept <= whole and whole > 0

// The share as a whole percentage that's taken off, for showing. Forecasts use the exact share.
pub fn Share.percent_off(self) -> Int { ((@whole - @kept) * 100 + @whole / 2) / @whole }

expect Share { kept: 1, whole: 3 }.percent_off() == 67

pub type Change = keeps(Share) | adds(Time)

// What one fix does to one cost. The change is laid out flat, since it's read millions of times.
pub data Effect { fix: FixId, is_merged: Bool, kept: Time, whole: Time, added: Time }
  where kept <= whole and whole > 0

pub fn Effect.new(fix: FixId, is_merged: Bool, change: Change) -> Effect {
  claim (result.fix, result.is_merged) == (fix, is_merged)
  claim match change {
    :keeps(share) => (result.kept, result.whole, result.added) == (share.kept, share.whole, 0)
    :adds(time) => (result.kept, result.whole, result.added) == (1, 1, time)
  }

  match change {
    :keeps(Share { kept, whole }) => Effect { fix, is_merged, kept, whole, added: 0 }
    :adds(added) => Effect { fix, is_merged, kept: 1, whole: 1, added }
  }
}

// One cost in one scene, with the effects of all the fixes that act on it. `time` is what the team
// entered, before any of them.
pub data Work { key cost: CostId, side: Side, time: Time, effects: List<Effect> }

pub data Frame { logic: Int, drawing: Int }

// A merged fix always counts. Any other counts only if it's among those that are `tried`.
fn Effect.counts(self, tried: [FixId]) -> Bool {
  claim result == (@is_merged or tried.has(@fix))

  if @is_merged { return true }

  // Most of a route's time goes here, and a browser runs this loop faster than it does `has`.
  for fix in tried {
    if fix == @fix { return true }
  }

  false
}

// Each fix shrinks what the others have left, so two that halve a cost leave a quarter of it.
spec fn compounded(amount: Int, effects: [Effect], tried: [FixId]) -> Int {
  claim if amount >= 0 { 0 <= result <= amount }

  last = effects.last() else return amount
  left = compounded(amount, effects[..effects.size - 1], tried)
  if not last.is_merged and not tried.has(last.fix) { return left }
  left * last.kept / last.whole
}

// What the savings leave of the time that was entered.
spec fn Work.left(self, tried: [FixId]) -> Int {
  // However many fixes overlap, they never save more than that.
  claim 0 <= result <= @time

  (compounded(@time * fine_steps, @effects, tried) + fine_steps / 2) / fine_steps
}

spec fn added_by(effects: [Effect], tried: [FixId]) -> Int {
  effects.sum(it => if it.is_merged or tried.has(it.fix) { it.added } else { 0 })
}

pub fn Work.time_with(self, tried: [FixId]) -> Int {
  // Added time is charged in full, whatever the savings are.
  claim result == @left(tried) + added_by(@effects, tried)
  claim 0 <= result - added_by(@effects, tried) <= @time

  @time_at_best(tried, tried)
}

// The least that the cost could take, with all of the `fewest` fixes and any others of the `most`.
pub fn Work.time_at_best(self, fewest: [FixId], most: [FixId]) -> Int {
  proved require every fix in fewest { most.has(fix) }
  claim result == @left(most) + added_by(@effects, fewest)

  var left: Int = @time * fine_steps, added = 0
  for at, effect in @effects {
    invariant left == compounded(@time * fine_steps, @effects[..at], most)
    invariant added == added_by(@effects[..at], fewest)

    if not effect.counts(most) { continue }
    left = left * effect.kept / effect.whole
    if effect.added > 0 and effect.counts(fewest) { added += effect.added }
  }

  (left + fine_steps / 2) / fine_steps + added
}

// If this is false, the scene is slow with every list that has all of the `fewest` fixes and only
// some of the `most`.
pub fn fits_at_best(work: [Work], budget: Int, fewest: [FixId], most: [FixId]) -> Bool {
  proved require every fix in fewest { most.has(fix) }

  Side.all.all(
    side => work.sum(it => if it.side == side { it.time_at_best(fewest, most) } else { 0 })
      <= budget
  )
}

pub fn Work.time_on(self, side: Side, tried: [FixId]) -> Int {
  if @side == side { @time_with(tried) } else { 0 }
}

pub fn frame_of(work: [Work], tried: [FixId]) -> Frame {
  // A side's time is the sum of what's left of its own costs.
  claim result.logic == work.filter(it => it.side == :logic).sum(it => it.time_with(tried))
  claim result.drawing == work.filter(it => it.side == :drawing).sum(it => it.time_with(tried))

  // So no cost is dropped, or counted on both sides.
  claim result.logic + result.drawing == work.sum(it => it.time_with(tried))

  Frame {
    logic: work.sum(it => it.time_on(:logic, tried)),
    drawing: work.sum(it => it.time_on(:drawing, tried)),
  }
}

pub fn Frame.on(self, side: Side) -> Int {
  claim result == match side {
    :logic => @logic
    :drawing => @drawing
  }

  if side == :logic { @logic } else { @drawing }
}

// The two sides run at once, so the frame is ready when the slower one is.
pub fn Frame.time(self) -> Int {
  claim every side: Side { result >= @on(side) }
  claim any side: Side { result == @on(side) }

  max(@logic, @drawing)
}

// In a tie, both sides are the slower one.
pub fn Frame.waits_for(self, side: Side) -> Bool {
  claim result == every other: Side { @on(side) >= @on(other) }

  @on(side) == @time()
}

pub fn adds_time(work: [Work], fix: FixId) -> Bool {
  work.any(it => it.effects.any(effect => effect.fix == fix and effect.added > 0))
}

// Whether `more` is the `fewer` fixes along with some that add no time.
pub spec fn only_saves_more(work: [Work], fewer: [FixId], more: [FixId]) -> Bool {
  (every fix in fewer { more.has(fix) })
    and every fix in more { fewer.has(fix) or not adds_time(work, fix) }
}

// If a fix was measured taking a cost from one time to a shorter one, the forecast for a cost of
// that size is just what was measured.
pub proof fn share_comes_true(work: Work, fix: FixId, share: Share) {
  require work.effects == [Effect(fix, false, :keeps(share))] and work.time == share.whole
  claim work.time_with([fix]) == share.kept
}

// A cost that no fix has reached takes just the time that was entered.
pub proof fn untouched_cost_keeps_its_time(work: Work, tried: [FixId]) {
  require every effect in work.effects { not effect.is_merged and not tried.has(effect.fix) }
  claim work.time_with(tried) == work.time
}

// Trying more fixes never makes a cost or a side slower, unless they add time.
pub proof fn more_fixes_never_hurt(work: [Work], fewer: [FixId], more: [FixId]) {
  require only_saves_more(work, fewer, more)
  claim every it in work { it.time_with(more) <= it.time_with(fewer) }
  claim every side: Side {
    frame_of(work, more).on(side) <= frame_of(work, fewer).on(side)
  }

  prove every it in work { it.time_with(more) <= it.time_with(fewer) } by {
    compounds_to_less(it.time * fine_steps, it.effects, fewer, more)
    prove added_by(it.effects, more) <= added_by(it.effects, fewer)
  }
}

// Fixes that leave a scene's slower side alone save nothing of its frame time.
pub proof fn faster_side_earns_nothing(work: [Work], slower: Side, tried: [FixId]) {
  require frame_of(work, []).waits_for(slower)
  require every it in work {
    it.side != slower or every effect in it.effects { not tried.has(effect.fix) }
  }

  claim frame_of(work, tried).time() >= frame_of(work, []).time()
  claim if only_saves_more(work, [], tried) {
    frame_of(work, tried).time() == frame_of(work, []).time()
  }

  if only_saves_more(work, [], tried) { more_fixes_never_hurt(work, [], tried) }
  untouched_side_keeps_its_time(work, slower, tried)
}

pub proof fn untouched_side_keeps_its_time(work: [Work], side: Side, tried: [FixId]) {
  require every it in work {
    it.side != side or every effect in it.effects { not tried.has(effect.fix) }
  }

  claim frame_of(work, tried).on(side) == frame_of(work, []).on(side)

  prove every it in work { it.time_on(side, tried) == it.time_on(side, []) } by {
    if it.side == side { compounds_alike(it.time * fine_steps, it.effects, tried) }
  }
}

pub proof fn same_costs_same_frame(
  work: [Work],
  tried: [FixId],
  other: [Work],
  other_tried: [FixId],
) {
  require work.size == other.size and every at in 0..work.size {
    work[at].side == other[at].side
      and work[at].time_with(tried) == other[at].time_with(other_tried)
  }

  claim frame_of(work, tried) == frame_of(other, other_tried)

  prove every side: Side {
    work.map(it => it.time_on(side, tried)) == other.map(it => it.time_on(side, other_tried))
  }
}

proof fn compounds_to_less(amount: Int, effects: [Effect], fewer: [FixId], more: [FixId]) {
  require amount >= 0 and every fix in fewer { more.has(fix) }
  claim compounded(amount, effects, more) <= compounded(amount, effects, fewer)

  if effects.size > 0 {
    compounds_to_less(amount, effects[..effects.size - 1], fewer, more)
  }
}

proof fn compounds_alike(amount: Int, effects: [Effect], tried: [FixId]) {
  require every effect in effects { not tried.has(effect.fix) }
  claim compounded(amount, effects, tried) == compounded(amount, effects, [])

  if effects.size > 0 { compounds_alike(amount, effects[..effects.size - 1], tried) }
}

// Whether two lists have the same changes, of which the same ones count.
pub spec fn count_alike(
  effects: [Effect],
  tried: [FixId],
  other: [Effect],
  other_tried: [FixId],
) -> Bool {
  effects.size == other.size and every at in 0..effects.size {
    (effects[at].kept, effects[at].whole, effects[at].added)
        == (other[at].kept, other[at].whole, other[at].added)
      and effects[at].counts(tried) == other[at].counts(other_tried)
  }
}

pub proof fn same_effects_same_time(work: Work, tried: [FixId], other: Work, other_tried: [FixId]) {
  require work.time == other.time and count_alike(work.effects, tried, other.effects, other_tried)
  claim work.time_with(tried) == other.time_with(other_tried)

  prove every n in 0..=work.effects.size {
    compounded(work.time * fine_steps, work.effects[..n], tried)
      == compounded(work.time * fine_steps, other.effects[..n], other_tried)
  }
}
