// A form may still name a cost or a scene that another tab has deleted. These leave it out.
part of board

fn Scene.within(self, costs: Map<CostId, Cost>) -> Scene {
  Scene { name: @name, times: @times.filter((cost, _) => costs.has(cost)) }
}

fn fix_within(fix: Fix, scenes: Map<SceneId, Scene>) -> Fix {
  claim is_within(result, fix, scenes)

  var kept = Fix {
    ..fix,
    only_in: fix.only_in.map(chosen => chosen.filter(scene => scenes.has(scene))),
  }

  for _, edit cut in kept.cuts {
    cut.in_scenes.retain((scene, _) => scenes.has(scene) and fix.applies_to(scene))
  }

  kept
}

spec fn is_within(kept: Fix, fix: Fix, scenes: Map<SceneId, Scene>) -> Bool {
  identical(kept, Fix { ..fix, only_in: kept.only_in, cuts: kept.cuts })
    and (kept.only_in is none) == (fix.only_in is none)
    and (if kept.only_in is some(chosen) {
      every scene: SceneId {
        chosen.has(scene) == (scenes.has(scene) and fix.applies_to(scene))
      }
    })
    and kept.cuts.keys() == fix.cuts.keys()
    and every cost, cut in kept.cuts {
      fix.cuts.get(cost) is some(given)
        and (cut.estimate, cut.other_scenes) == (given.estimate, given.other_scenes)
        and every scene: SceneId {
          if scenes.has(scene) and fix.applies_to(scene) {
            cut.in_scenes.get(scene) == given.in_scenes.get(scene)
          } else {
            not cut.in_scenes.has(scene)
          }
        }
    }
}

fn fixes_within(fixes: Map<FixId, Fix>, scenes: Map<SceneId, Scene>) -> Map<FixId, Fix> {
  claim result.keys() == fixes.keys()
  claim every id, fix in result { fixes.get(id) is some(was) and is_within(fix, was, scenes) }

  var kept = Map<FixId, Fix>()
  for id, fix in fixes { kept[id] = fix_within(fix, scenes) }
  kept
}

// Whether `held` is the scene or fix that was `given`, as far as this board's costs and scenes go.
pub spec fn Board.holds_scene(self, held: Scene, given: Scene) -> Bool {
  held.name == given.name
    and every cost, _ in @costs { held.times.get(cost) == given.times.get(cost) }
}

spec fn Board.holds_fix(self, held: Fix, given: Fix) -> Bool {
  held == Fix { ..given, only_in: held.only_in, cuts: held.cuts }
    and (every cost, _ in held.cuts { given.cuts.has(cost) })
    and (every cost, cut in given.cuts {
      held.cuts.get(cost) is some(kept) and @holds_cut(kept, cut, given)
    })
    and (held.only_in is none) == (given.only_in is none)
    and every scene, _ in @scenes { held.applies_to(scene) == given.applies_to(scene) }
}

spec fn Board.holds_cut(self, held: Cut, given: Cut, fix: Fix) -> Bool {
  (held.estimate, held.other_scenes) == (given.estimate, given.other_scenes)
    and every scene, _ in @scenes {
      not fix.applies_to(scene) or held.in_scenes.get(scene) == given.in_scenes.get(scene)
    }
}

proof fn holds_alike(board: Board, held: Fix, same: Fix, given: Fix) {
  require held == same and board.holds_fix(same, given)
  claim board.holds_fix(held, given)

  prove every cost, _ in given.cuts { held.cuts.get(cost) == same.cuts.get(cost) }
}
