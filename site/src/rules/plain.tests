// A slow, plain model of a board, which shares no arithmetic with the rules. Its costs, scenes and
// fixes go by their positions, and its times are in hundredths of a millisecond.
import random
import ./board { Board, Cost, Scene }
import ./fix { Cut, Estimate, Fix, Loss, Measurement, Milliseconds, SceneId, Stage, Tenths }
import ./frame { CostId, FixId, Side }

// The estimate is a percentage to take off, unless the cut `adds`, when it's a time.
pub data PlainCut {
  cost: Int,
  estimate: Int,
  adds: Bool = false,
  before_and_after: (Int, Int)?,
  by_scene: Map<Int, (Int, Int)> = Map(),
}

pub data PlainFix {
  cuts: List<PlainCut>,
  only_in: List<Int>?,
  stage: Stage,
  loss: Loss,
  tenths: Int,
}

pub data Plain { fps: Int, sides: List<Side>, scenes: List<List<Int>>, fixes: List<PlainFix> }

const scene_count = 3
const cost_count = 4

pub const all_scenes = [0, 1, 2]
pub const all_fixes = [0, 1, 2, 3, 4]

fn positions(count: Int) -> List<Int> { List.filled_by(count, at => at) }

pub fn cost_index(id: CostId) -> Int { Int(id) - 1 }

pub fn scene_index(id: SceneId) -> Int { Int(id) - 1 - cost_count }

pub fn fix_index(id: FixId) -> Int { Int(id) - 1 - cost_count - scene_count }

pub fn fix_id(at: Int) -> FixId { FixId(at + 1 + cost_count + scene_count) }

pub fn Plain.budget(self) -> Int {
  (100_000.0 / F64(@fps)).round().to_int() else panic("no budget")
}

// The cuts that count toward a cost in a scene.
fn Plain.cuts_on(self, scene: Int, cost: Int, tried: [Int]) -> List<PlainCut> {
  var cuts = List<PlainCut>()
  for at, fix in @fixes {
    if fix.only_in is some(scenes) and not scenes.has(scene) { continue }
    if fix.stage != :merged and not tried.has(at) { continue }
    cuts += fix.cuts.filter(it => it.cost == cost)
  }

  cuts
}

// A cut is taken to be a time before and a time after, even if it's only an estimate.
fn Plain.timings(self, scene: Int, cost: Int, tried: [Int]) -> List<(Int, Int)> {
  @cuts_on(scene, cost, tried).map(cut => {
    guess = if cut.adds { (0, cut.estimate) } else { (100, 100 - cut.estimate) }
    cut.by_scene.get(scene) else (cut.before_and_after else guess)
  })
}

// The fractions that a cost is multiplied by, each as what's kept and the whole.
pub fn Plain.fractions(self, scene: Int, cost: Int, tried: [Int]) -> List<(Int, Int)> {
  @timings(scene, cost, tried).filter(((before, after)) => after < before).map(it => (it.1, it.0))
}

pub fn Plain.added(self, scene: Int, cost: Int, tried: [Int]) -> Int {
  @timings(scene, cost, tried).sum(((before, after)) => max(after - before, 0))
}

pub fn Plain.cost(self, scene: Int, cost: Int, tried: [Int]) -> Int {
  var thousandths = @scenes[scene][cost] * 1000
  for (kept, whole) in @fractions(scene, cost, tried) { thousandths = thousandths * kept / whole }
  rounded = thousandths / 1000 + if thousandths % 1000 >= 500 { 1 } else { 0 }
  rounded + @added(scene, cost, tried)
}

// The first scene, if there is one, that a baseline would give more time than can be entered.
pub fn Plain.too_slow(self, scenes: [Int]) -> Int? {
  scenes.first_where(scene => positions(@sides.size).any(cost => @cost(scene, cost, []) > 999_999))
}

pub fn Plain.side(self, scene: Int, side: Side, tried: [Int]) -> Int {
  var total = 0
  for cost, its_side in @sides {
    if its_side == side { total += @cost(scene, cost, tried) }
  }

  total
}

pub fn Plain.time(self, scene: Int, tried: [Int]) -> Int {
  max(@side(scene, :logic, tried), @side(scene, :drawing, tried))
}

pub fn Plain.on_target(self, tried: [Int]) -> List<Int> {
  positions(@scenes.size).filter(scene => @time(scene, tried) <= @budget())
}

pub fn Plain.rescued(self, tried: [Int]) -> List<Int> {
  @on_target(tried).filter(scene => not @on_target([]).has(scene))
}

pub fn Plain.lost(self, tried: [Int]) -> List<Int> {
  @on_target([]).filter(scene => not @on_target(tried).has(scene))
}

pub fn Plain.nearer(self, tried: [Int]) -> Int {
  all_scenes.sum(scene => max(@time(scene, []), @budget()) - max(@time(scene, tried), @budget()))
}

pub fn Plain.unmerged(self) -> List<Int> {
  positions(@fixes.size).filter(at => @fixes[at].stage != :merged)
}

// Whether a fix may go to Measured and Merged.
pub fn Plain.is_measured(self, at: Int) -> Bool {
  scenes = @fixes[at].only_in else positions(@scenes.size)
  for cut in @fixes[at].cuts.filter(it => it.before_and_after is none) {
    if scenes.is_empty() or scenes.any(scene => cut.by_scene.get(scene) is none) { return false }
  }

  true
}

fn PlainFix.acts_on(self, scene: Int, cost: Int) -> Bool {
  (@only_in?.has(scene) else true) and @cuts.any(cut => cut.cost == cost)
}

// The scene's frame with this fix, with the scene's own Afters in place of those costs.
pub fn Plain.timed(self, scene: Int, at: Int) -> Int {
  fix = @fixes[at]
  var times = positions(@sides.size).map(cost => @cost(scene, cost, [at]))
  for cut in fix.cuts.filter(it => fix.acts_on(scene, it.cost)) {
    (_, after) = cut.by_scene.get(scene) else continue
    merged = @fixes.count(it => it.stage == :merged and it.acts_on(scene, cut.cost))
    if fix.stage != :merged or merged == 1 { times[cut.cost] = after }
  }

  var totals = [0, 0]
  for cost, side in @sides { totals[Int(side)] += times[cost] }
  max(totals[0], totals[1])
}

// Each scene that a fix warns of, with its frame as timed and as counted.
pub fn Plain.warnings(self, at: Int) -> List<(Int, Int, Int)> {
  positions(@scenes.size)
    .map(scene => (scene, @timed(scene, at), @time(scene, [at])))
    .filter(((_, timed, counted)) => min(timed, counted) <= @budget() < max(timed, counted))
}

// Routes are compared by this, and the least is the best.
pub fn Plain.standing(self, route: [Int]) -> (Int, (Int, Int, Int, Int)) {
  (-@on_target(route).size, @price(route))
}

pub fn Plain.price(self, route: [Int]) -> (Int, Int, Int, Int) {
  (
    route.count(at => @fixes[at].loss == :obvious),
    route.count(at => @fixes[at].loss == :slight),
    route.sum(at => @fixes[at].tenths),
    route.size,
  )
}

// Each scene that needs both fixes, and whether they rescue it.
pub fn Plain.needing_both(self, first: Int, second: Int) -> List<(Int, Bool)> {
  var needing = List<(Int, Bool)>()
  for scene in all_scenes {
    best_alone = min(@time(scene, [first]), @time(scene, [second]))
    both = @time(scene, [first, second])
    if min(@time(scene, []), best_alone) <= @budget() { continue }
    if both <= @budget() {
      needing.push((scene, true))
    } else if both < @time(scene, []) <= best_alone {
      needing.push((scene, false))
    }
  }

  needing
}

pub fn Plain.board(self) -> Board {
  var board = Board("Generated", @fps)
  costs = @sides.map(side => board.add_cost(Cost { name: "Cost", side }))
  scenes =
    positions(@scenes.size).map(at => board.add_scene(Scene { name: "Scene {at}", times: Map() }))
  for row, times in @scenes {
    // A scene may have no entry for a cost, which then takes no time.
    for column, time in times {
      if time > 0 {
        board.set_time(scenes[row], costs[column], Milliseconds.units(time))
      }
    }
  }

  for at, plain in @fixes {
    board.add_fix(Fix {
      title: "Fix {at}",
      stage: plain.stage,
      cuts: Map.of(plain.cuts, cut => (costs[cut.cost], cut.real(scenes))),
      only_in: plain.only_in.map(rows => rows.map(row => scenes[row])),
      days: Tenths.units(plain.tenths),
      loss: plain.loss,
    })
  }

  board
}

fn measurement_of(times: (Int, Int)) -> Measurement {
  Measurement { before: Milliseconds.units(times.0), after: Milliseconds.units(times.1) }
}

fn PlainCut.real(self, scenes: [SceneId]) -> Cut {
  estimate: Estimate = if @adds {
    :adds(Milliseconds.units(@estimate))
  } else {
    :takes_off(@estimate)
  }

  in_scenes = Map.of(@by_scene.entry_list(), it => (scenes[it.key], measurement_of(it.value)))
  Cut { estimate, other_scenes: @before_and_after.map(measurement_of), in_scenes }
}

pub fn generate(seed: u64) -> Plain {
  var rng = random.new(seed)
  fps = if rng.below(2) == 0 {
    [1, 25, 30, 50, 60, 144, 1000][rng.below(7)]
  } else {
    1 + rng.below(1000)
  }

  var plain = Plain { fps, sides: [:logic, :drawing], scenes: [], fixes: [] }
  while plain.sides.size < cost_count { plain.sides.push(Side.all[rng.below(2)]) }
  rng.shuffle(edit plain.sides)

  for _ in all_scenes {
    plain.scenes.push(generate_times(edit rng, plain.sides, plain.budget()))
  }

  for _ in all_fixes { plain.fixes.push(generate_fix(edit rng)) }
  plain
}

// As `generate`, but some scenes have their own measurements, some cuts have no other, and on most
// boards some cuts add time.
pub fn generate_mixed(seed: u64) -> Plain {
  var plain = generate(seed), rng = random.new(seed +% 1)
  (budget, odds) = (plain.budget(), rng.below(4))

  // This scene is likely to be on target, and so can be lost.
  if rng.below(2) == 0 {
    plain.scenes[1] = plain.sides.map(_ => rng.between(budget / 4, budget / 2))
  }

  for edit fix in plain.fixes {
    for edit cut in fix.cuts {
      if rng.below(5) < odds {
        (before, after) = generate_slower(edit rng, budget)
        (cut.adds, cut.estimate) = (true, after - before)
      }

      if rng.below(5) < odds and cut.before_and_after is not none {
        cut.before_and_after = generate_slower(edit rng, budget)
      }

      // Some of these are for scenes that the fix doesn't apply to, and count for nothing.
      for scene in all_scenes.filter(_ => rng.below(4) == 0) {
        is_slower = rng.below(5) < odds
        cut.by_scene[scene] = if is_slower {
          generate_slower(edit rng, budget)
        } else {
          (4, rng.below(4))
        }
      }
    }
  }

  for edit fix in plain.fixes {
    for edit cut in fix.cuts {
      if fix.only_in != [] and rng.below(4) == 0 and cut.before_and_after.take() is some(times) {
        for scene in all_scenes { _ = cut.by_scene.get_or_insert(scene, times) }
      }
    }
  }

  plain
}

fn generate_slower(edit rng: random.Rng, budget: Int) -> (Int, Int) {
  added = [0, 1, budget / 4, budget / 2, rng.below(budget), budget, 999_999][rng.below(7)]
  before = [0, rng.between(0, 999_999 - added)][rng.below(2)]
  (before, before + added)
}

// Times that were drawn freely would seldom tie, or land on the budget. So some scenes are in
// quarters of the budget, and in some, one cost on each side takes the same time.
fn generate_times(edit rng: random.Rng, sides: [Side], budget: Int) -> List<Int> {
  match rng.below(8) {
    0 => sides.map(_ => rng.between(0, 999_999))
    1 | 2 => sides.map(_ => rng.between(0, budget))
    3 | 4 => sides.map(_ => budget / 4 * rng.below(6))
    else => {
      time = [budget + 1, budget * 2, budget * 4, budget * 9][rng.below(4)]
      List.filled_by(cost_count, at => if sides.find(sides[at]) == at { time } else { 0 })
    }
  }
}

fn generate_fix(edit rng: random.Rng) -> PlainFix {
  stage = Stage.all[rng.below(4)]
  var costs: List<Int> = [0, 1, 2, 3]
  rng.shuffle(edit costs)
  cuts = costs[..[1, 1, 2, 4][rng.below(4)]].map(cost => {
    is_round = rng.below(2) == 0
    estimate = if is_round { 25 * rng.below(5) } else { rng.below(101) }
    before = if is_round { 4 } else { 1 + rng.below([12, 999_999][rng.below(2)]) }
    is_measured = stage == :measured or stage == :merged or rng.below(3) == 0
    PlainCut {
      cost,
      estimate,
      before_and_after: if is_measured { (before, rng.below(before + 1)) } else { none },
    }
  })

  only_in: List<Int>? = if rng.below(3) == 0 {
    all_scenes.filter(_ => rng.below(2) == 0)
  } else {
    none
  }

  PlainFix { cuts, only_in, stage, loss: Loss.all[rng.below(3)], tenths: 5 * rng.below(4) }
}

// A board of any size at 50 fps, on which there are many routes to choose from. Each fix takes up
// to `most_percent` off `cuts` costs, and a side needs up to `need` percent of all that they could
// save.
pub fn generate_port(
  seed: u64,
  fixes: Int = 80,
  scenes: Int = 40,
  costs: Int = 16,
  cuts: Int = 2,
  most_percent: Int = 30,
  need: Int = 70,
  merged: Int = 0,
) -> Plain {
  var rng = random.new(seed)
  var plain = Plain {
    fps: 50,
    sides: List.filled_by(costs, at => Side.all[at % 2]),
    scenes: [],
    fixes: [],
  }

  for at in 0..fixes {
    var order = positions(costs)
    rng.shuffle(edit order)
    some_scenes = positions(scenes).filter(_ => rng.below(2) == 0)
    plain.fixes.push(PlainFix {
      cuts: order[..cuts].map(cost => {
        PlainCut { cost, estimate: 0, before_and_after: (1000, 999 - rng.below(most_percent * 10)) }
      }),
      only_in: if rng.below(3) == 0 { some_scenes } else { none },
      stage: if at < merged { :merged } else { :measured },
      loss: Loss.all[[0, 0, 0, 1, 2][rng.below(5)]],
      tenths: 5 * rng.below(20),
    })
  }

  rng.shuffle(edit plain.fixes)
  for scene in 0..scenes {
    plain.scenes.push(plain.sides.map(_ => 10_000 + rng.below(90_000)))
    wholes = Side.all.map(side => {
      (today, least) = (plain.side(scene, side, []), plain.side(scene, side, plain.unmerged()))
      today - (today - least) * rng.between(need / 2, need) / 100
    })

    for cost, side in plain.sides {
      plain.scenes[scene][cost] = plain.scenes[scene][cost] * plain.budget() / wholes[Int(side)]
    }
  }

  plain
}

// Makes `percent` of the fixes add up to `most` to some other cost, as well as what they save.
pub fn Plain.with_trades(self, seed: u64, percent: Int, most: Int) -> Plain {
  var plain = copy self, rng = random.new(seed +% 1)
  for edit fix in plain.fixes {
    if rng.below(100) >= percent { continue }
    cost = rng.below(@sides.size)
    fix.cuts.retain(cut => cut.cost != cost)
    fix.cuts.push(PlainCut { cost, estimate: 0, before_and_after: (0, 1 + rng.below(most)) })
  }

  plain
}
