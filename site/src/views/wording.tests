import ../rules/forecast { budget_for }

fn rate_shown(time: Int) -> Int {
  fps(time).strip_suffix(" fps")?.to_int() else panic("no rate")
}

test "for every target, a scene's rate reads as reaching it just when the scene is on target" {
  for target in 1..=1000 {
    expect rate_shown(budget_for(target)) >= target > rate_shown(budget_for(target) + 1)
  }
}
