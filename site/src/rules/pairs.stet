// Finds the pairs of fixes that only help a scene when both are done. A ranking of single fixes
// can't see these, since each looks useless there.
import ./board { Board }
import ./fix { SceneId }
import ./forecast { Forecast, Load }
import ./frame { FixId }

// A scene that needs both fixes. If they don't rescue it, they at least break a tie between its
// sides, where neither alone would save any time.
pub data Help { key scene: SceneId, is_rescued: Bool }

pub data Pair { first: FixId, second: FixId, helps: List<Help> }

pub fn Pair.fixes(self) -> List<FixId> { [@first, @second] }

pub fn Pair.rescued(self) -> Int { @helps.count(help => help.is_rescued) }

spec fn needs_both(budget: Int, scene: Load, first: FixId, second: FixId) -> Bool {
  (now, both) = (scene.time([]), scene.time([first, second]))
  alone = [scene.time([first]), scene.time([second])]
  only_both_rescue = both <= budget and alone.all(time => time > budget)
  only_both_save = both < now and alone.all(time => time == now)
  now > budget and (only_both_rescue or only_both_save)
}

fn help_for(budget: Int, scene: Load, first: FixId, second: FixId) -> Help? {
  claim (result is not none) == needs_both(budget, scene, first, second)
  claim if result is some(help) {
    help.scene == scene.id and help.is_rescued == (scene.time([first, second]) <= budget)
  }

  now = scene.time([])
  if now <= budget { return none }
  both = scene.time([first, second])
  if both >= now { return none }

  (one, other) = (scene.time([first]), scene.time([second]))
  is_rescued = both <= budget
  if (is_rescued and min(one, other) > budget) or (one == now and other == now) {
    return Help { scene: scene.id, is_rescued }
  }

  none
}

fn pair_of(forecast: Forecast, first: FixId, second: FixId) -> Pair {
  claim result.first == first and result.second == second
  claim result.helps.is_empty()
    == not forecast.scenes.any(scene => needs_both(forecast.budget, scene, first, second))

  helps = forecast.scenes.filter_map(scene => help_for(forecast.budget, scene, first, second))
  Pair { first, second, helps }
}

spec fn is_listed_if_needed(
  forecast: Forecast,
  pairs: [Pair],
  first: FixId,
  second: FixId,
) -> Bool {
  not forecast.scenes.any(scene => needs_both(forecast.budget, scene, first, second))
    or any pair in pairs { pair.first == first and pair.second == second }
}

pub fn find_pairs(forecast: Forecast) -> List<Pair> {
  spec fixes = forecast.remaining

  // Each pair that's listed is needed by some scene, and none that's needed is missed.
  claim every pair in result {
    fixes.has(pair.first)
      and fixes.has(pair.second)
      and forecast.scenes.any(scene => needs_both(forecast.budget, scene, pair.first, pair.second))
  }

  claim every j in 0..fixes.size {
    every i in 0..j { is_listed_if_needed(forecast, result, fixes[i], fixes[j]) }
  }

  var pairs = List<Pair>()
  for later, second in forecast.remaining {
    invariant every j in 0..later {
      every i in 0..j { is_listed_if_needed(forecast, pairs, fixes[i], fixes[j]) }
    }

    for earlier in 0..later {
      invariant every j in 0..later {
        every i in 0..j { is_listed_if_needed(forecast, pairs, fixes[i], fixes[j]) }
      }

      invariant every i in 0..earlier { is_listed_if_needed(forecast, pairs, fixes[i], second) }

      pair = pair_of(forecast, forecast.remaining[earlier], second)
      if not pair.helps.is_empty() { pairs.push(pair) }
    }
  }

  pairs
}

// Those that rescue the most scenes come first, and then the quickest.
pub fn best_first(board: Board, pairs: [Pair]) -> List<Pair> {
  claim is_permutation(result, pairs)

  pairs.sorted_by(pair => (-pair.rescued(), board.days_for(pair.fixes())))
}
