import ./baseline { TooSlow }
import ./plain { all_scenes, generate_mixed }
import ./time_entry { read_entry }

test "opening a scene and saving it changes nothing" (seed: u64) {
  shown = generate_mixed(seed).board()
  var board = copy shown
  for id in shown.scenes.keys() {
    draft = SceneDraft(shown, id)
    draft.save(draft.finish(shown), shown, edit board)
    expect board == shown
  }
}

test "a scene's form has the model's times and frame, for either build" (seed: u64, build: Build) {
  model = generate_mixed(seed)
  board = model.board()
  for scene in all_scenes {
    var draft = SceneDraft { ..SceneDraft(board, board.scenes.key_at(scene)), build }
    draft.typed[board.costs.key_at(0)] = read_entry("7", ".")

    var saved = copy model
    if build == :today {
      saved.scenes[scene] = List.filled_by(board.costs.size, cost => model.cost(scene, cost, []))
      saved.fixes = []
    }

    saved.scenes[scene][0] = 700
    for at, cost in board.costs.keys() {
      (field, time) = (draft.field(board, cost), saved.scenes[scene][at])
      expect Milliseconds.read(field.text)?.units == time
      expect if time > 999_999 { field.is_refused() } else { field.time?.units == time }
    }

    others = all_scenes.filter(it => it != scene)
    too_slow: Int? = if saved.too_slow([scene]) is none { model.too_slow(others) } else { scene }
    if build == :today and too_slow is some(named) {
      expect draft.preview(board) fails TooSlow { scene: "Scene {named}" }
    } else {
      expect draft.preview(board) == saved.time(scene, [])
    }
  }
}
