// Changing and deleting a scene.
part of board

// Whether a scene is as it was `seen`, but for any cost that has been deleted since.
pub spec fn Board.still_has(self, id: SceneId, seen: Scene) -> Bool {
  @scenes.get(id) == seen.within(@costs)
}

// Refuses a scene that has been deleted or changed since it was `seen`.
pub fn Board.check_unchanged(self, id: SceneId, seen: Scene) {
  current = @scenes.get(id) else fail Refusal.gone
  if current != seen.within(@costs) { fail Refusal.changed }
}

// `seen` is the scene as it was when the edit began.
pub fn Board.replace_scene(edit self, id: SceneId, seen: Scene, scene: Scene) {
  claim succeeds == (old @scenes.get(id) == seen.within(old @costs))

  // Nothing is overwritten that the person who's saving hasn't seen.
  claim if succeeds {
    old @scenes.get(id) is some(lost) and @holds_scene(lost, seen)
  }

  claim if fails {
    identical(self, old self)
  } else {
    @scenes.get(id) is some(saved) and @holds_scene(saved, scene)
  }

  claim every other, kept in old @scenes {
    other == id or identical(@scenes.get(other), some(kept))
  }

  claim @scenes.keys() == old @scenes.keys()
  claim identical(self, Board { ..old self, scenes: @scenes })

  @check_unchanged(id, seen)
  @scenes[id] = scene.within(@costs)
}

// Does nothing if the scene or the cost has been deleted.
pub fn Board.set_time(edit self, id: SceneId, cost: CostId, time: Ms) {
  claim identical(self, Board { ..old self, scenes: @scenes })
  claim every scene_id, scene in old @scenes {
    @scenes.get(scene_id) is some(kept) and every other, _ in @costs {
      kept.time(other) == if (scene_id, other) == (id, cost) { time } else { scene.time(other) }
    }
  }

  if @costs.has(cost) and edit @scenes.get(id) is some(scene) { scene.times[cost] = time }
}

// The scene's measurements go with it. A fix that was only for this scene is left applying to none.
pub fn Board.remove_scene(edit self, id: SceneId) {
  claim not @scenes.has(id)
  claim identical(self, Board { ..old self, scenes: @scenes, fixes: @fixes })
  claim every other, scene in old @scenes { other == id or @scenes.get(other) == scene }
  claim every fix_id, fix in old @fixes {
    @fixes.get(fix_id) is some(kept) and @holds_fix(kept, fix)
  }

  @scenes.retain((other, _) => other != id)
  @fixes = fixes_within(@fixes, @scenes)
}
