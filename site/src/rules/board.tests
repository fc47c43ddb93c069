import ./plain
import ./trade_offs {
  board_with, measured_cache, timed_cache, trade_field, trade_shadows, trade_town,
}
import ./example {
  ai, cave, docks, flat_water, guessed, lazy_ai, small_board, small_shadows, water,
}

test "only a measured fix can go to Measured or Merged" {
  var board = small_board()
  expect board.move_fix(lazy_ai, :measured) fails Refusal.needs_measurement
  expect board.move_fix(lazy_ai, :merged) fails Refusal.needs_measurement
  expect board.add_fix(Fix {
    title: "Hunch",
    stage: :merged,
    cuts: guessed(ai, 5),
  }) fails Refusal.needs_measurement

  expect board == small_board()

  board.move_fix(small_shadows, :merged)
  expect board.fixes.get(small_shadows)?.stage == :merged
}

test "a cost stays for as long as a fix acts on it" {
  var board = small_board()
  expect board.remove_cost(water) fails Refusal.cost_in_use

  board.remove_fix(flat_water)
  board.remove_cost(water)
  expect board.costs.values().map(cost => cost.name) == ["AI", "Physics", "Shadows"]
  expect board.scenes.get(cave)?.times.size == 3
  expect board.add_fix(Fix { title: "Late", cuts: guessed(water, 5) }) fails Refusal.unknown_cost
}

test "a deleted fix can't be moved, and its id isn't used again" {
  var board = small_board()
  board.remove_fix(flat_water)
  expect board.move_fix(flat_water, :trying) fails Refusal.gone
  expect board.add_fix(Fix { title: "Next", cuts: guessed(ai, 5) }) != flat_water
}

test "a board reads back from JSON, unless it breaks a rule" {
  text = json.encode(small_board())
  expect json.try_decode<Board>(text) == small_board()
  expect json.try_decode<Board>(text.replace(`"trying"`, `"merged"`)) is none
  expect json.try_decode<Board>(text.replace(`"next_id":13`, `"next_id":12`)) is none
  expect json.try_decode<Board>(text.replace(`"after":10`, `"after":-1`)) is none
}

test "a file can't merge a fix with no costs, or name a cost or a scene that isn't there" {
  text = json.encode(small_board())
  (part, damaged) = each(
    (
      `"idea","cuts":[[4,{"stet_version":2,"estimate":{"takes_off":50},"in_scenes":[]}]]`,
      `"merged","cuts":[]`,
    ),
    (`[4,10.00]`, `[13,10.00]`),
    (`"days":0.5`, `"only_in":[5,13]`),
  )

  expect json.try_decode<Board>(text.replace(part, damaged)) is none
}

test "a form that names something deleted is saved without it" {
  var board = small_board()
  board.remove_fix(flat_water)
  board.remove_cost(water)
  board.remove_scene(docks)

  board.replace_scene(cave, small_board().scenes[cave], example.scene("Cave", [1, 2, 3, 4]))
  board.set_time(cave, water, 5)
  added = board.add_scene(example.scene("Cave", [1, 2, 3, 4]))
  for id in [cave, added] {
    expect board.scenes.get(id) == example.scene("Cave", [1, 2, 3])
  }

  local = Fix { title: "Local", cuts: guessed(ai, 5), only_in: [cave, docks] }
  board.replace_fix(lazy_ai, small_board().fixes[lazy_ai], local)
  for id in [lazy_ai, board.add_fix(local)] {
    expect board.fixes.get(id) == Fix { ..local, only_in: [cave] }
  }
}

// These two have positions in place of ids, and leave out what has been deleted.
fn times_of(board: Board) -> List<(Text, List<Ms>)> {
  board.scenes.map((_, scene) => (scene.name, board.costs.map((cost, _) => scene.time(cost))))
}

fn fixes_of(
  board: Board,
  fixes: [Fix],
) -> List<(Fix, List<(Int?, fix.Cut, List<fix.Measurement?>)>, List<Int>?)> {
  fixes.map(it => {
    cuts = it.cuts
      .map((cost, cut) => {
        own = board.scenes.keys().map(scene => copy cut.in_scenes.get(scene))
        (board.costs.keys().find(cost), Cut { ..cut, in_scenes: Map() }, own)
      })
      .filter(cut => cut.0 is not none)
    only_in = it.only_in.map(chosen => chosen.filter_map(scene => board.scenes.keys().find(scene)))
    (Fix { ..it, cuts: Map(), only_in: none }, cuts, only_in)
  })
}

test "a board that replaces another has all that it had" (seed: u64, has_archive: Bool) {
  var next = plain.generate_mixed(seed).board()
  if has_archive { next.archive_merged() }
  next.remove_scene(next.scenes.key_at(0))

  // Only the archive can still name this cost.
  _ = next.remove_cost(next.costs.key_at(0)) catch :cost_in_use {}

  var board = small_board()
  board.replace_with(next)
  expect (board.project, board.target_fps) == (next.project, next.target_fps)
  expect board.costs.values() == next.costs.values() and times_of(board) == times_of(next)
  expect fixes_of(board, board.fixes.values()) == fixes_of(next, next.fixes.values())
  expect fixes_of(board, board.archive) == fixes_of(next, next.archive)
  expect board.is_like(next) and not board.is_like(small_board())
}

test "any board reads back from its export" (board: Board) {
  set_time_limit(120s)
  expect json.try_decode<Board>(json.pretty(json.encode(board))) == board
}

test "a board with added times and scenes' own measurements reads back from its export" (
  seed: u64,
) {
  board = plain.generate_mixed(seed).board()
  expect json.try_decode<Board>(json.pretty(json.encode(board))) == board
}

test "the measurement for Other scenes is saved and read under the name that it has always had" {
  text = json.encode(board_with([measured_cache()]))
  expect text.contains(`"measurement":{"before":20.00,"after":19.00},"in_scenes":`)
  expect json.try_decode<Board>(text) == board_with([measured_cache()])
}

test "a file can't have a measurement for a scene that isn't there, or that its fix leaves out" {
  text = json.encode(board_with([measured_cache()]))
  (part, damaged) =
    each((`"in_scenes":[[3,`, `"in_scenes":[[7,`), (`"days":`, `"only_in":[4,5],"days":`))
  expect json.try_decode<Board>(text) is not none
  expect json.try_decode<Board>(text.replace(part, damaged)) is none
}

test "a scene's measurements go when it's deleted, or when the fix is saved without it" {
  var board = board_with([measured_cache()])
  id = board.fixes.key_at(0)
  if each("deleted", "left out") == "deleted" {
    board.remove_scene(trade_town)
  } else {
    board.replace_fix(id, measured_cache(), Fix { ..measured_cache(), only_in: [trade_field] })
  }

  expect board.fixes[id].cuts.value_at(0).in_scenes.keys() == [trade_field]
}

test "with no Other scenes, a new scene is left out of a merged fix, and sends a Measured one back" (
  stage: Stage,
) {
  var board = board_with([timed_cache(stage), measured_cache()])
  scenes = board.scenes.keys()
  board.add_scene(example.scene("Docks", [10, 30]))

  expected = match stage {
    :merged => Fix { ..timed_cache(:merged), only_in: scenes }
    :measured => timed_cache(:trying)
    else => timed_cache(stage)
  }

  expect board.fixes.values() == [expected, measured_cache()]
  expect json.try_decode<Board>(json.encode(board)) == board
}

test "a merged fix outlasts the scenes that it was timed in, and reaches no other" {
  var board = board_with([timed_cache(:merged)])
  for scene in board.scenes.keys() { board.remove_scene(scene) }
  if each(false, true) { board.add_scene(example.scene("Docks", [10, 30])) }
  fix = board.fixes.value_at(0)
  expect fix.stage == :merged and board.scenes_for(fix) == []

  var imported = small_board()
  imported.replace_with(json.decode<Board>(json.encode(board)))
  expect imported.is_like(board)
}

test "a fix that applies to no scene hasn't been measured" {
  var board = example.costs_only()
  id = board.add_fix(Fix { title: "Hunch", cuts: guessed(ai, 5) })
  expect board.move_fix(id, :measured) fails Refusal.needs_measurement
}

test "a file can't merge a fix that one of its scenes hasn't measured" {
  var fix = timed_cache()
  fix.cuts[trade_shadows].in_scenes.retain((scene, _) => scene != trade_town)
  text = json.encode(board_with([fix]))
  expect json.try_decode<Board>(text.replace(`"trying"`, `"merged"`)) is none
}
