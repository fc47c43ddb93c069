// Finds the pairs of fixes that only help a scene when both are done. A ranking of single fixes
// can't see these, since each looks useless there.
import ./board { Board }
import ./fix { SceneId }
import ./forecast { Forecast, Load }
import ./frame { FixId }

// A scene that needs both fixes. If they don't rescue it, they at least save it time, where
// each alone would save none, or would slow it.
pub data Help { key scene: SceneId, is_rescued: Bool }

pub data Pair { first: FixId, second: FixId, helps: List<Help> }

pub fn Pair.fixes(self) -> List<FixId> { [@first, @second] }

pub fn Pair.rescued(self) -> Int { @helps.count(help => help.is_rescued) }

// The scenes that are on target today, and would be over it with both fixes.
pub fn Pair.lost(self, forecast: Forecast) -> List<SceneId> {
  claim every id: SceneId {
    result.has(id) == any scene in forecast.scenes {
      scene.id == id
        and scene.exact_time([]) <= forecast.budget < scene.exact_time([@first, @second])
    }
  }

  forecast.scenes
    .filter(scene => scene.time([]) <= forecast.budget < scene.time([@first, @second]))
    .map(scene => scene.id)
}

spec fn needs_both(budget: Int, scene: Load, first: FixId, second: FixId) -> Bool {
  (now, both) = (scene.exact_time([]), scene.exact_time([first, second]))
  alone = [scene.exact_time([first]), scene.exact_time([second])]
  only_both_rescue = both <= budget and alone.all(time => time > budget)
  only_both_save = both < now and alone.all(time => time >= now)
  now > budget and (only_both_rescue or only_both_save)
}

spec fn helped_scenes(forecast: Forecast, first: FixId, second: FixId) -> [Help] {
  forecast.scenes.filter(scene => needs_both(forecast.budget, scene, first, second)).map(scene => {
    Help { scene: scene.id, is_rescued: scene.exact_time([first, second]) <= forecast.budget }
  })
}

spec fn are_times_with(times: [Int], forecast: Forecast, tried: [FixId]) -> Bool {
  times.size == forecast.scenes.size
    and every at in 0..times.size { times[at] == forecast.scenes[at].exact_time(tried) }
}

// Each scene's frame time with some fixes. There are many more pairs than fixes, so the times with
// no fix and with one are worked out once and shared.
fn times_with(forecast: Forecast, tried: [FixId]) -> List<Int> {
  claim are_times_with(result, forecast, tried)

  forecast.scenes.map(scene => scene.time(tried))
}

fn helps_of(
  forecast: Forecast,
  first: FixId,
  second: FixId,
  now: [Int],
  one: [Int],
  other: [Int],
) -> List<Help> {
  proved require are_times_with(now, forecast, [])
  proved require are_times_with(one, forecast, [first])
    and are_times_with(other, forecast, [second])
  claim result == helped_scenes(forecast, first, second)

  var helps = List<Help>()
  for at, scene in forecast.scenes {
    if min(now[at], min(one[at], other[at])) <= forecast.budget { continue }
    both = scene.time([first, second])
    is_rescued = both <= forecast.budget
    if is_rescued or (both < now[at] and one[at] >= now[at] and other[at] >= now[at]) {
      helps.push(Help { scene: scene.id, is_rescued })
    }
  }

  helps
}

spec fn is_listed_if_needed(
  forecast: Forecast,
  pairs: [Pair],
  first: FixId,
  second: FixId,
) -> Bool {
  not forecast.scenes.any(scene => needs_both(forecast.budget, scene, first, second))
    or any pair in pairs { pair.first == first and pair.second == second }
}

pub fn find_pairs(forecast: Forecast) -> List<Pair> {
  spec fixes = forecast.remaining

  // Each pair that's listed is needed by some scene, and none that's needed is missed.
  claim every pair in result {
    fixes.has(pair.first)
      and fixes.has(pair.second)
      and forecast.scenes.any(scene => needs_both(forecast.budget, scene, pair.first, pair.second))
  }

  claim every j in 0..fixes.size {
    every i in 0..j { is_listed_if_needed(forecast, result, fixes[i], fixes[j]) }
  }

  // A pair lists all of the scenes that need it, and no others.
  claim every pair in result {
    pair.helps == helped_scenes(forecast, pair.first, pair.second)
  }

  now = times_with(forecast, [])
  alone = forecast.remaining.map(fix => times_with(forecast, [fix]))
  var pairs = List<Pair>()
  for later, second in forecast.remaining {
    for earlier in 0..later {
      invariant every j in 0..later {
        every i in 0..j { is_listed_if_needed(forecast, pairs, fixes[i], fixes[j]) }
      }

      invariant every i in 0..earlier { is_listed_if_needed(forecast, pairs, fixes[i], second) }

      first = forecast.remaining[earlier]
      helps = helps_of(forecast, first, second, now, alone[earlier], alone[later])
      if not helps.is_empty() { pairs.push(Pair { first, second, helps }) }
    }
  }

  pairs
}

// Those that rescue the most scenes come first, and then the quickest.
pub fn best_first(board: Board, pairs: [Pair]) -> List<Pair> {
  claim is_permutation(result, pairs)

  pairs.sorted_by(pair => (-pair.rescued(), board.days_for(pair.fixes())))
}
