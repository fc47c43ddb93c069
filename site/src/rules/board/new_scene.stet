// Adding a scene.
part of board

// Whether all that differs between two lists of fixes is in those which can't reach a new scene.
// The merged ones are now for just these `scenes`, and the others are in Trying.
pub spec fn only_makes_room(
  before: [MapEntry<FixId, Fix>],
  after: [MapEntry<FixId, Fix>],
  scenes: List<SceneId>,
) -> Bool {
  after.size == before.size and every at in 0..before.size {
    was = before[at].value
    kept = if not was.cannot_reach_new_scenes() {
      was
    } else if was.stage == :merged {
      Fix { ..was, only_in: scenes }
    } else {
      Fix { ..was, stage: :trying }
    }

    after[at].key == before[at].key and identical(after[at].value, kept)
  }
}

// A fix that has a cost with no Other scenes has only its estimate to go by in the new scene. So a
// Measured one goes back to Trying, and a merged one keeps to the scenes that it was timed in.
pub fn Board.add_scene(edit self, scene: Scene) -> ignorable SceneId {
  claim @scenes.get(result) is some(added) and @holds_scene(added, scene)
  claim every id, other in old @scenes { id != result and identical(@scenes.get(id), some(other)) }
  claim every id, _ in @scenes { id == result or (old @scenes).has(id) }

  // Only the fixes that are for every scene reach a new one, and none has measured it.
  claim every _, fix in @fixes {
    fix.applies_to(result) == (fix.only_in is none) and not fix.is_measured_in(result)
  }

  // A fix that's still to be merged can help the new scene, if it was for every scene.
  claim every id, was in old @fixes {
    if was.stage != :merged and was.only_in is none {
      @fixes.get(id) is some(fix) and fix.applies_to(result)
    }
  }

  claim only_makes_room(old @fixes.entry_list(), @fixes.entry_list(), old @scenes.keys())
  claim identical(self, Board { ..old self, scenes: @scenes, fixes: @fixes, next_id: @next_id })

  for _, edit fix in @fixes {
    if not fix.cannot_reach_new_scenes() { continue }
    if fix.stage == :merged { fix.only_in = @scenes.keys() } else { fix.stage = :trying }
  }

  id = SceneId(@take_id())
  @scenes[id] = scene.within(@costs)
  id
}
