// Adding a scene, and all that this does to the fixes.
//
// A new scene gets the fixes that are for every scene, and has measured none of them. If one has a
// cost with no Other scenes, it has only its estimate to go by there, which Measured and Merged
// don't allow. So such a fix has to give way.
part of board

pub type NewSceneEffect = unchanged | back_to_trying | keeps_to_older_scenes

pub fn new_scene_effect(fix: Fix) -> NewSceneEffect {
  claim (result != :unchanged)
    == (fix.only_in is none
      and (fix.stage == :measured or fix.stage == :merged)
      and any _, cut in fix.cuts { cut.other_scenes is none })

  if fix.only_in is not none or not fix.lacks_other_scenes() { return :unchanged }
  match fix.stage {
    :idea | :trying => :unchanged
    :measured => :back_to_trying
    :merged => :keeps_to_older_scenes
  }
}

// Whether all that differs between two lists of fixes is in those which give way to a new scene.
// The merged ones are now for just these `scenes`, and the others are in Trying.
pub spec fn only_makes_room(
  before: [MapEntry<FixId, Fix>],
  after: [MapEntry<FixId, Fix>],
  scenes: List<SceneId>,
) -> Bool {
  after.size == before.size and every at in 0..before.size {
    was = before[at].value
    kept = if new_scene_effect(was) == :unchanged {
      was
    } else if was.stage == :merged {
      Fix { ..was, only_in: scenes }
    } else {
      Fix { ..was, stage: :trying }
    }

    after[at].key == before[at].key and identical(after[at].value, kept)
  }
}

pub fn Board.add_scene(edit self, scene: Scene) -> ignorable SceneId {
  claim @scenes.get(result) is some(added) and @holds_scene(added, scene)
  claim every id, other in old @scenes { id != result and identical(@scenes.get(id), some(other)) }
  claim every id, _ in @scenes { id == result or (old @scenes).has(id) }

  // Only the fixes that are for every scene reach a new one, and none has measured it.
  claim every _, fix in @fixes {
    fix.applies_to(result) == (fix.only_in is none) and not fix.is_measured_in(result)
  }

  // A fix that's still to be merged can help the new scene, if it was for every scene.
  claim every id, was in old @fixes {
    if was.stage != :merged and was.only_in is none {
      @fixes.get(id) is some(fix) and fix.applies_to(result)
    }
  }

  claim only_makes_room(old @fixes.entry_list(), @fixes.entry_list(), old @scenes.keys())
  claim identical(self, Board { ..old self, scenes: @scenes, fixes: @fixes, next_id: @next_id })

  for _, edit fix in @fixes {
    match new_scene_effect(fix) {
      :unchanged => {}
      :back_to_trying => fix.stage = :trying
      :keeps_to_older_scenes => fix.only_in = @scenes.keys()
    }
  }

  id = SceneId(@take_id())
  @scenes[id] = scene.within(@costs)
  id
}

// The fixes that adding a scene would send back to Trying.
pub fn Board.fixes_going_back(self) -> List<Fix> {
  @fixes.values().filter(fix => new_scene_effect(fix) == :back_to_trying)
}

// The merged fixes that keep to the scenes they were timed in, and so leave out this `scene`, or a
// new one if it's none. They may have stopped being for every scene already, when one was added.
pub fn Board.fixes_leaving_out(self, scene: SceneId?) -> List<Fix> {
  timed = @merged().values().filter(fix => fix.lacks_other_scenes())
  id = scene else return timed
  timed.filter(fix => not fix.applies_to(id))
}
