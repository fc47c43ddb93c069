// Compares the rules with the model in plain.tests, on generated boards.
import ./baseline { TooSlow, start_new_baseline }
import ./draft { FixDraft, FixPreview, SceneProblem, draft_of }
import ./example
import ./fix { Loss, Percent, Stage }
import ./forecast { Forecast }
import ./frame { FixId, Side }
import ./mismatch { mismatches }
import ./pairs { best_first, find_pairs }
import ./plain {
  Plain, all_fixes, all_scenes, cost_index, fix_id, fix_index, generate, generate_mixed,
  generate_port, scene_index,
}
import ./ranking { eases_a_slow_scene, rank }
import ./route { Route, plan_route }
import ./route_search { usual_effort }

fn frames(forecast: Forecast, tried: [FixId]) -> List<frame.Frame> {
  forecast.scenes.map(scene => scene.frame(tried))
}

// The route that the rules plan for a model's board, and its fixes by their positions in the model.
fn planned(model: Plain, most_loss: Loss, effort: Int = usual_effort) -> (Route, List<Int>) {
  board = model.board()
  route = plan_route(Forecast(board), rank(board, Forecast(board)), most_loss, effort: effort)
  (route, route.fixes().map(id => board.fixes.keys().find(id) else panic("no such fix")))
}

fn allowed_in(model: Plain, most_loss: Loss) -> List<Int> {
  model.unmerged().filter(at => Int(model.fixes[at].loss) <= Int(most_loss))
}

fn subsets(fixes: [Int]) -> List<List<Int>> {
  var lists: List<List<Int>> = [[]]
  for at in fixes { lists += lists.map(list => list + [at]) }
  lists
}

test "each side takes what the model says, whichever fixes are tried" (
  seed: u64,
  is_tried: [Bool; 5],
) {
  model = generate_mixed(seed)
  forecast = Forecast(model.board())
  tried = all_fixes.filter(at => is_tried[at])
  expect forecast.on_target(tried.map(fix_id)).map(scene_index) == model.on_target(tried)
  for at, scene in forecast.scenes {
    for side in Side.all {
      expect scene.frame(tried.map(fix_id)).on(side) == model.side(at, side, tried)
      expect scene.entered(side) == Plain { ..model, fixes: [] }.side(at, side, [])
    }
  }
}

// The model rounds as the rules do, so this judges that rounding by exact fractions.
test "a cost is the nearest hundredth to the exact one, except just above a half" (seed: u64) {
  model = generate_mixed(seed)
  for at, scene in Forecast(model.board()).scenes {
    for cost, work in scene.work {
      fractions = model.fractions(at, cost, all_fixes)
      var exact = i128(work.time), divisor = i128(1)
      for (kept, whole) in fractions { (exact, divisor) = (exact * kept, divisor * whole) }
      (below, thousandths) = (Int(exact / divisor), Int(exact % divisor * 1000 / divisor))

      // Each fix after the first can lose a thousandth of the last digit.
      left = work.time_with(all_fixes.map(fix_id)) - model.added(at, cost, all_fixes)
      if thousandths < 500 {
        expect left == below
      } else {
        expect left == below + 1 or left == below and thousandths < 500 + fractions.size - 1
      }
    }
  }
}

test "each fix is worth what the model says, and is ranked by that" (seed: u64) {
  model = generate_mixed(seed)
  forecast = Forecast(model.board())
  ranked = rank(model.board(), forecast)
  expect ranked.map(it => fix_index(it.id)) == model.unmerged().sorted_by(at => {
    (
      model.lost([at]).size - model.rescued([at]).size,
      -model.nearer([at]),
      Int(model.fixes[at].loss),
      model.fixes[at].tenths,
    )
  })

  for it in ranked {
    tried = [fix_index(it.id)]
    expect it.worth.rescued.map(scene_index) == model.rescued(tried)
    expect it.worth.lost.map(scene_index) == model.lost(tried)
    expect it.worth.nearer == model.nearer(tried)
    expect eases_a_slow_scene(forecast, it.id) == all_scenes.any(scene => {
      not model.on_target([]).has(scene)
        and Side.all.any(side => model.side(scene, side, tried) < model.side(scene, side, []))
    })
  }
}

test "the pairs are the model's, whether they rescue a scene or only save it time" (seed: u64) {
  model = generate_mixed(seed)
  var expected = List<(Int, Int, List<(Int, Bool)>)>()
  for second in model.unmerged() {
    for first in model.unmerged().filter(at => at < second) {
      needing = model.needing_both(first, second)
      if not needing.is_empty() { expected.push((first, second, needing)) }
    }
  }

  expected.sort_by(((first, second, needing)) => {
    (-needing.count(it => it.1), model.fixes[first].tenths + model.fixes[second].tenths)
  })

  listed = best_first(model.board(), find_pairs(Forecast(model.board()))).map(pair => {
    expect pair.lost(Forecast(model.board())).map(scene_index)
      == model.lost(pair.fixes().map(fix_index))
    helps = pair.helps.map(help => (scene_index(help.scene), help.is_rescued))
    (fix_index(pair.first), fix_index(pair.second), helps)
  })

  expect listed == expected
}

test "if no time is added, a route rescues all that can be, and needs every step" (
  seed: u64,
  most_loss: Loss,
) {
  model = generate(seed)
  (route, steps) = planned(model, most_loss)
  allowed = allowed_in(model, most_loss)

  expect steps.all(at => allowed.has(at)) and model.rescued(steps) == model.rescued(allowed)
  expect steps.all(at => model.rescued(steps.filter(other => other != at)) != model.rescued(steps))
  for at, step in route.steps {
    (earlier, done) = (steps[..at], steps[..at + 1])
    expect step.starts.units == earlier.sum(it => model.fixes[it].tenths)
    expect step.ends.units == done.sum(it => model.fixes[it].tenths)
    expect step.on_target.map(scene_index) == model.on_target(done)
    expect step.gained.map(scene_index)
      == model.rescued(done).filter(it => not model.rescued(earlier).has(it))
    expect steps[at..].all(it => {
      (model.rescued(earlier + [it]).size, model.nearer(earlier + [it]))
        <= (model.rescued(done).size, model.nearer(done))
    })
  }

  too_slow = all_scenes.flat_map(scene => {
    Side.all.map(side => (scene, side, model.side(scene, side, allowed) - model.budget()))
  })

  expect route.shortfalls.map(it => (scene_index(it.scene), it.side, it.over))
    == too_slow.filter(it => it.2 > 0)
  for it in route.shortfalls {
    expect it.is_out_of_reach
    scene = scene_index(it.scene)
    expect model.sides[cost_index(it.largest)] == it.side
    expect model.cost(scene, cost_index(it.largest), allowed) == it.largest_time
    for cost, side in model.sides {
      expect side != it.side or model.cost(scene, cost, allowed) <= it.largest_time
    }
  }
}

test "no list of allowed fixes that reaches as many scenes is better than the route" (
  seed: u64,
  most_loss: Loss,
) {
  for model in [generate(seed), generate_port(seed, fixes: 9, scenes: 3, costs: 4, merged: 1)] {
    (route, steps) = planned(model, most_loss)
    allowed = allowed_in(model, most_loss)
    reachable = model.on_target(allowed)
    expect route.is_best and model.on_target(steps) == reachable
    for list in subsets(allowed).filter(it => model.price(it) < model.price(steps)) {
      expect model.on_target(list) != reachable
    }
  }
}

test "wherever the search gives up, the route is no worse than dropping the dearest fixes first" (
  seed: u64,
  effort: u16,
) {
  model = generate_port(seed, fixes: 16, scenes: 3, costs: 4, merged: 1)
  (_, steps) = planned(model, :obvious, effort: Int(effort) * 4)

  board = model.board()
  var kept = rank(board, Forecast(board)).filter_map(it => board.fixes.keys().find(it.id))
  reachable = model.on_target(kept)
  for at in kept.sorted_by(it => model.price([it])).reversed() {
    fewer = kept.filter(other => other != at)
    if model.on_target(fewer) == reachable { kept = fewer }
  }

  expect model.on_target(steps) == reachable and model.price(steps) <= model.price(kept)
  expect steps.all(at => model.on_target(steps.filter(other => other != at)) != reachable)
}

fn mixed_boards(seed: u64) -> List<Plain> {
  port = generate_port(seed, fixes: 9, scenes: 4, costs: 4, merged: 1)
  [generate_mixed(seed), port.with_trades(seed, 40, 300), port.with_trades(seed, 100, 100)]
}

test "with added time, no list has more scenes on target, or as many for less" (
  seed: u64,
  most_loss: Loss,
  has_effort: Bool,
) {
  for model in mixed_boards(seed) {
    board = model.board()
    (route, steps) = planned(model, most_loss, effort: if has_effort { usual_effort } else { 0 })
    allowed = allowed_in(model, most_loss)
    lists = subsets(allowed)
    expect route.is_best and steps.all(at => allowed.has(at))
    expect model.standing(steps) == lists.map(list => model.standing(list)).min()
    for it in route.shortfalls.filter(it => it.is_out_of_reach) {
      expect lists.all(
        list => not model.on_target(list).any(at => board.scenes.key_at(at) == it.scene)
      )
    }
  }
}

test "a route names the scenes that each step gains and loses, and each that it leaves slow" (
  seed: u64,
) {
  for model in mixed_boards(seed) {
    (route, steps) = planned(model, :obvious)
    scenes = model.board().scenes.keys()
    for at, step in route.steps {
      (before, after) = (model.on_target(steps[..at]), model.on_target(steps[..at + 1]))
      expect step.gained == after.filter(it => not before.has(it)).map(it => scenes[it])
      expect step.lost == before.filter(it => not after.has(it)).map(it => scenes[it])
    }

    for at, id in scenes {
      listed = route.shortfalls.filter(it => it.scene == id)
      expect listed.is_empty() == model.on_target(steps).has(at)
      tried = if listed.any(it => it.is_out_of_reach) { model.unmerged() } else { steps }
      expect listed.map(it => (it.side, it.over))
        == Side.all
          .map(side => (side, model.side(at, side, tried) - model.budget()))
          .filter(it => it.1 > 0)
    }
  }
}

test "wherever the search gives up, the route does as well as nothing and as everything" (
  seed: u64,
  effort: u16,
  percent: Percent,
) {
  model =
    generate_port(seed, fixes: 16, scenes: 5, costs: 4, merged: 1).with_trades(seed, percent, 200)
  (_, steps) = planned(model, :obvious, effort: Int(effort) * 4)

  reached = model.on_target(steps).size
  expect reached >= max(model.on_target([]).size, model.on_target(model.unmerged()).size)
  expect steps.all(at => model.on_target(steps.filter(other => other != at)).size < reached)
}

test "a fix goes to Measured or Merged just when the model says, by a move or in its form" (
  seed: u64,
) {
  model = generate_mixed(seed)
  stage = each(Stage.measured, Stage.merged)
  for at in all_fixes {
    var board = model.board()
    draft = FixDraft { ..draft_of(board.fixes[fix_id(at)]), stage }
    if model.is_measured(at) {
      board.move_fix(fix_id(at), stage)
      expect model.fixes[at].only_in == [] or draft.finish(board) == board.fixes[fix_id(at)]
    } else {
      expect board.move_fix(fix_id(at), stage) fails :needs_measurement
      expect model.fixes[at].only_in == []
        or (draft.finish(board) fails SceneProblem { problem: :needs_measurement, .. })
    }
  }
}

test "no estimate plays a part in today's times, even in a scene that's added" (seed: u64) {
  model = generate_mixed(seed)
  var guessed_again = copy model
  for edit fix in guessed_again.fixes {
    for edit cut in fix.cuts { (cut.adds, cut.estimate) = (true, 777) }
  }

  var board = model.board(), other = guessed_again.board()
  today = frames(Forecast(board), [])
  board.add_scene(example.scene("New", [10, 20, 30, 40]))
  other.add_scene(example.scene("New", [10, 20, 30, 40]))
  expect frames(Forecast(board), []) == frames(Forecast(other), [])
  expect frames(Forecast(board), [])[..today.size] == today
}

test "a merge gives exactly what was forecast, even with rounding" (seed: u64) {
  var board = generate_mixed(seed).board()
  for id in Forecast(board).remaining.reversed() {
    promised = frames(Forecast(board), [id])
    board.move_fix(id, :merged) catch :needs_measurement { continue }
    expect frames(Forecast(board), []) == promised
  }
}

test "a new baseline leaves today's times as they were, or else is refused" (seed: u64) {
  model = generate_mixed(seed)
  var board = model.board()
  if model.too_slow(all_scenes) is some(scene) {
    expect start_new_baseline(edit board) fails TooSlow { scene: "Scene {scene}" }
    expect board == model.board()
    return
  }

  today = frames(Forecast(board), [])
  start_new_baseline(edit board)
  expect frames(Forecast(board), []) == today
  expect board.archive.size + board.fixes.size == 5
}

test "a form's preview counts its fix once, even if that's merged" (seed: u64) {
  var model = generate_mixed(seed)
  model.fixes[0].only_in = none
  board = model.board()
  FixPreview { forecast, id, .. } =
    draft_of(board.fixes[fix_id(0)]).preview(board, fix_id(0)) else panic("no preview")

  model.fixes[0].stage = :idea
  expect forecast.scenes.map(scene => scene.time([])) == all_scenes.map(at => model.time(at, []))
  expect forecast.scenes.map(scene => scene.time([id])) == all_scenes.map(at => model.time(at, [0]))
}

test "a fix warns of the scenes that the model does, on its card and in its form" (seed: u64) {
  model = generate_mixed(seed)
  board = model.board()
  for at in all_fixes {
    fix = board.fixes[fix_id(at)]
    found = mismatches(Forecast(board), fix_id(at), fix)
    expect found.map(it => (scene_index(it.scene), it.timed, it.counted)) == model.warnings(at)
    expect fix.only_in == [] or draft_of(fix).preview(board, fix_id(at))?.mismatches == found
  }
}

// Otherwise, the tests above could pass by comparing nothing.
test "the generated boards often have the cases that are easy to get wrong" {
  boards = List.filled_by(200, seed => generate(u64(seed)))
  helps = boards.flat_map(it => all_fixes.flat_map(last => {
    all_fixes[..last].flat_map(first => it.needing_both(first, last))
  }))

  expect helps.count(((_, is_rescued)) => is_rescued) >= 40
  expect helps.count(((_, is_rescued)) => not is_rescued) >= 20
  expect boards.count(
    it => all_scenes.any(scene => all_fixes.any(at => it.time(scene, [at]) == it.budget()))
  ) >= 10
  expect boards.count(it => it.fractions(0, 0, all_fixes).size > 2) >= 40

  mixed = List.filled_by(200, seed => generate_mixed(u64(seed)))
  expect mixed.count(it => it.unmerged().any(at => not it.lost([at]).is_empty())) >= 20
  expect mixed.count(it => it.unmerged().any(at => it.nearer([at]) < 0)) >= 40
  warned = mixed.flat_map(it => all_fixes.flat_map(at => it.warnings(at)))
  expect warned.count(((_, timed, counted)) => timed > counted) >= 10
  expect warned.count(((_, timed, counted)) => timed < counted) >= 10
  expect mixed.count(it => it.too_slow(all_scenes) is not none) >= 10
  expect mixed.count(it => it.fixes.any(fix => {
    fix.stage == :merged
      and fix.only_in is none
      and fix.cuts.any(cut => cut.before_and_after is none)
  })) >= 20
}
