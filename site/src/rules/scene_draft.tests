import ./plain { all_scenes, generate }
import ./time_entry { read_entry }

test "opening a scene and saving it changes nothing" (seed: u64) {
  shown = generate(seed).board()
  var board = copy shown
  for id in shown.scenes.keys() {
    draft = SceneDraft(shown, id)
    draft.save(draft.finish(shown), shown, edit board)
    expect board == shown
  }
}

test "the fields and the frame are the model's, for either build" (seed: u64, build: Build) {
  model = generate(seed)
  board = model.board()
  for scene in all_scenes {
    var draft = SceneDraft { ..SceneDraft(board, board.scenes.key_at(scene)), build }
    draft.typed[board.costs.key_at(0)] = read_entry("7", ".")

    var saved = copy model
    if build == :today {
      saved.scenes[scene] = List.filled_by(board.costs.size, cost => model.cost(scene, cost, []))
      saved.fixes = []
    }

    saved.scenes[scene][0] = 700
    for at, cost in board.costs.keys() {
      expect draft.field(board, cost).time?.units == saved.scenes[scene][at]
    }

    expect draft.preview(board) == saved.time(scene, [])
  }
}
