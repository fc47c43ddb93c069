import ./example { ai, cave, physics, small_board }
import ./fix { Ms }

fn with_cuts(cuts: [CutDraft]) -> FixDraft { FixDraft { title: "Fix", cuts } }

fn timed(before: Ms?, after: Ms?) -> FixDraft {
  with_cuts([
    CutDraft { row: 0, cost: ai, percent: 10, before: entry_of(before), after: entry_of(after) },
  ])
}

test "a fix that's opened and saved is unchanged" {
  board = small_board()
  for _, fix in board.fixes {
    expect draft_of(fix).finish() == fix
    expect draft_of(Fix { ..fix, only_in: [cave] }).finish().only_in == [cave]
  }
}

test "a measurement has to be whole, and may be slower than before or start from 0" {
  expect timed(5, none).finish() fails Problem.half_measured
  expect timed(none, 5).finish() fails Problem.half_measured
  expect timed(0, 0).finish().cuts[ai].change() == :adds(0)
  expect timed(5, 5.01).finish().cuts[ai].change() == :adds(1)
  expect timed(5, 5).finish().is_measured()
}

test "a draft needs its costs, each once, and somewhere to apply" {
  cut = CutDraft { row: 0, cost: ai, percent: 10 }
  expect with_cuts([]).finish() fails Problem.no_cuts
  expect with_cuts([cut, cut]).finish() fails Problem.repeated_cost
  expect FixDraft { ..with_cuts([cut]), is_everywhere: false }.finish() fails Problem.no_scenes
}

test "every cost has to be measured before the fix counts as measured" {
  var draft = FixDraft { ..timed(5, 4), stage: :measured }
  draft.cuts.push(CutDraft { row: 1, cost: physics, percent: 10 })
  expect draft.finish() fails Problem.needs_measurement
}

test "a fix whose only scene was deleted isn't saved as one for every scene" {
  var board = small_board()
  id = board.add_fix(Fix { title: "Local", cuts: example.guessed(ai, 5), only_in: [cave] })
  board.remove_scene(cave)
  expect draft_of(board.fixes[id]).finish() fails Problem.no_scenes
}

test "a new row is told apart from the others, even after one is removed" {
  var draft = FixDraft {}
  for _ in 0..3 { draft.add_cut(small_board()) }
  draft.cuts.remove(each(0..3))
  for _ in 0..3 { draft.add_cut(small_board()) }
  expect draft.cuts.size == 4 and Set.of(draft.cuts.map(cut => cut.row)).size == 4
}
