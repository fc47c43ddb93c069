import ./example { ai, cave, docks, menu, physics, small_board }
import ./fix { Ms }
import ./plain { generate_mixed }

fn with_cuts(cuts: [CutDraft]) -> FixDraft { FixDraft { title: "Fix", cuts } }

fn timing(before: Ms?, after: Ms?) -> Timing {
  Timing { before: entry_of(before), after: entry_of(after) }
}

fn timed(before: Ms?, after: Ms?) -> FixDraft {
  with_cuts([CutDraft { row: 0, cost: ai, percent: 10, other_scenes: timing(before, after) }])
}

test "a fix that's opened and saved is unchanged" {
  board = small_board()
  for _, fix in board.fixes {
    expect draft_of(fix).finish(small_board()) == fix
    expect draft_of(Fix { ..fix, only_in: [cave] }).finish(small_board()).only_in == [cave]
  }
}

test "a measurement has to be whole, and may be slower than before or start from 0" {
  for half in [timed(5, none), timed(none, 5)] {
    expect half.finish(small_board()) fails SceneProblem {
      row: 0,
      cost: ai,
      scene: none,
      problem: :half_measured,
    }
  }

  expect timed(0, 0).finish(small_board()).cuts[ai].change() == :adds(0)
  expect timed(5, 5.01).finish(small_board()).cuts[ai].change() == :adds(1)
  expect timed(5, 5).finish(small_board()).can_be_in(:measured, [cave])
}

test "a draft needs its costs, each once, and somewhere to apply" {
  cut = CutDraft { row: 0, cost: ai, percent: 10 }
  expect with_cuts([]).finish(small_board()) fails Problem.no_cuts
  expect with_cuts([cut, cut]).finish(small_board()) fails Problem.repeated_cost
  expect FixDraft { ..with_cuts([cut]), is_everywhere: false }.finish(
    small_board()
  ) fails Problem.no_scenes
}

test "every cost has to be measured before the fix counts as measured" {
  var draft = FixDraft { ..timed(5, 4), stage: :measured }
  draft.cuts.push(CutDraft { row: 1, cost: physics, percent: 10 })
  expect draft.finish(small_board()) fails SceneProblem {
    row: 1,
    cost: physics,
    scene: cave,
    problem: :needs_measurement,
  }
}

test "a fix whose only scene was deleted isn't saved as one for every scene" {
  var board = small_board()
  id = board.add_fix(Fix { title: "Local", cuts: example.guessed(ai, 5), only_in: [cave] })
  board.remove_scene(cave)
  expect draft_of(board.fixes[id]).finish(small_board()) fails Problem.no_scenes
}

test "a new row is told apart from the others, even after one is removed" {
  var draft = FixDraft {}
  for _ in 0..3 { draft.add_cut(small_board()) }
  draft.cuts.remove(each(0..3))
  for _ in 0..3 { draft.add_cut(small_board()) }
  expect draft.cuts.size == 4 and Set.of(draft.cuts.map(cut => cut.row)).size == 4
}

test "any fix that's opened and saved is unchanged, with its scenes' own measurements" (seed: u64) {
  board = generate_mixed(seed).board()
  for fix in board.fixes.values().filter(it => it.only_in != []) {
    expect draft_of(fix).finish(board) == fix
  }
}

test "a half-filled row stops the save, unless its scene has been unticked or deleted" {
  var board = small_board(), draft = timed(none, none)
  draft.cuts[0].in_scenes[cave] = timing(5, 4)
  draft.cuts[0].in_scenes[docks] = each(timing(5, none), timing(none, 5))
  expect draft.finish(board) fails SceneProblem {
    row: 0,
    cost: ai,
    scene: docks,
    problem: :half_measured,
  }

  if each("unticked", "deleted") == "deleted" {
    board.remove_scene(docks)
  } else {
    (draft.is_everywhere, draft.scenes) = (false, [cave])
  }

  expect draft.finish(board).cuts[ai].in_scenes.keys() == [cave]
}

test "Measured needs each scene's measurement, and the first on the board that lacks one is named" {
  var draft = FixDraft { ..timed(none, none), stage: :measured }
  (draft.is_everywhere, draft.scenes) = (false, [menu, docks, cave])
  for scene in [cave, docks, menu] {
    expect draft.finish(small_board()) fails SceneProblem {
      row: 0,
      cost: ai,
      scene,
      problem: :needs_measurement,
    }

    draft.cuts[0].in_scenes[scene] = timing(5, 4)
  }

  expect draft.finish(small_board()).cuts[ai].other_scenes is none
}

test "on a board with no scenes, Measured needs Other scenes" {
  draft = FixDraft { ..timed(none, none), stage: :measured }
  expect draft.finish(example.costs_only()) fails SceneProblem {
    row: 0,
    cost: ai,
    scene: none,
    problem: :needs_measurement,
  }
}
