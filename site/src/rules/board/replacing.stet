// Putting one board in place of another, for Undo or an import, without using an id twice.
part of board

// This version of the board, for Undo or Redo to put in place of `current`. The ids that `current`
// has given out stay used, since a form or a What if may still hold one.
pub fn Board.in_place_of(self, current: Board) -> Board {
  claim identical(result, Board { ..self, next_id: result.next_id })
  claim result.next_id >= current.next_id

  Board { ..copy self, next_id: max(@next_id, current.next_id) }
}

spec fn Board.starts_from(self, first_id: Int) -> Bool {
  @next_id >= first_id
    and (every id, _ in @costs { Int(id) >= first_id })
    and (every id, _ in @scenes { Int(id) >= first_id })
    and (every id, _ in @fixes { Int(id) >= first_id })
}

spec fn Board.parts(self) -> Int { @costs.size + @scenes.size + @fixes.size }

// Puts another board here, such as an imported one.
pub fn Board.replace_with(edit self, next: Board) {
  // A form or a What if may still hold an id, so none comes to mean something else.
  claim @starts_from(old @next_id)

  // Only its parts take ids, so a file can't use them all up.
  claim @next_id == old @next_id + next.parts()

  self = next.renumbered(@next_id)
}

// Whether two boards differ only in their ids.
pub fn Board.is_like(self, other: Board) -> Bool { @renumbered(1) == other.renumbered(1) }

fn Board.renumbered(self, first_id: Int) -> Board {
  claim result.starts_from(first_id) and result.next_id == first_id + @parts()

  var board = Board { ..Board(@project, @target_fps), next_id: first_id }
  var costs = Map<CostId, CostId>(), scenes = Map<SceneId, SceneId>()
  for at, it in @costs.entry_list() {
    invariant board.starts_from(first_id) and board.next_id == first_id + at

    costs[it.key] = board.add_cost(it.value)
  }

  for at, it in @scenes.entry_list() {
    invariant board.starts_from(first_id) and board.next_id == first_id + @costs.size + at

    scenes[it.key] = board.add_scene(Scene { ..it.value, times: rekeyed(it.value.times, costs) })
  }

  for fix in @fixes.values() { board.put_fix(with_ids(fix, costs, scenes)) }

  board.archive = @archive.map(fix => with_ids(fix, costs, scenes))
  board
}

// These two leave out a cost or a scene that has been deleted, which only the archive can name.
fn with_ids(fix: Fix, costs: Map<CostId, CostId>, scenes: Map<SceneId, SceneId>) -> Fix {
  only_in = fix.only_in.map(chosen => chosen.filter_map(scene => scenes.get(scene)))
  var cuts = rekeyed(fix.cuts, costs)
  for _, edit cut in cuts { cut.in_scenes = rekeyed(cut.in_scenes, scenes) }
  Fix { ..fix, cuts, only_in }
}

fn rekeyed<Id: Key + Copy + Owned, T: Copy + Owned>(
  by_id: Map<Id, T>,
  new_ids: Map<Id, Id>,
) -> Map<Id, T> {
  var renamed = Map<Id, T>()
  for was, value in by_id {
    if new_ids.get(was) is some(id) { renamed[id] = value }
  }

  renamed
}
