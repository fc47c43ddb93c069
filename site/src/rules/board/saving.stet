// How a board is saved and exported, and how one in the first layout is read.
part of board

pub Board is Json {
  is_saved = true
  version = 2

  // The first layout allowed a few things that this one doesn't. None of them counted toward any
  // figure, so such a board is mended and not refused.
  fn upgrade(take old: BoardV1) -> Board {
    var board = Board {
      project: old.project,
      target_fps: old.target_fps,
      costs: old.costs,
      scenes: Map(),
      fixes: Map(),
      archive: old.archive,
      next_id: old.next_id,
    }

    for id, scene in old.scenes { board.scenes[id] = scene.within(board.costs) }
    for id, fix in old.fixes {
      stage = if fix.stage.needs_measurement and fix.cuts.is_empty() {
        Stage.trying
      } else {
        fix.stage
      }

      board.fixes[id] = Fix { ..fix_within(fix, board.scenes), stage }
    }

    board
  }
}
