const first = FixId(1)
const second = FixId(2)

fn keeping(percent: Time, fix: FixId, is_merged: Bool = false) -> Effect {
  Effect(fix, is_merged, :keeps(Share { kept: percent, whole: 100 }))
}

fn taking(time: Time, side: Side, effects: [Effect]) -> Work {
  Work { cost: CostId(time), side, time, effects }
}

test "overlapping fixes each shrink what the other leaves" {
  shadows = taking(1000, :drawing, [keeping(40, first), keeping(30, second)])
  expect shadows.time_with([]) == 1000
  expect shadows.time_with([first]) == 400
  expect shadows.time_with([second]) == 300

  // Added up, they would save 13 ms of a cost that takes 10.
  expect shadows.time_with([first, second]) == 120
}

test "a merged fix counts once, whether or not it's tried" {
  physics = taking(800, :logic, [keeping(50, first, is_merged: true)])
  expect physics.time_with([]) == 400
  expect physics.time_with([first, first]) == 400
}

test "a cost is rounded once, to the nearest hundredth" {
  tiny = taking(5, :logic, [keeping(50, first), keeping(50, second)])
  expect tiny.time_with([first]) == 3
  expect tiny.time_with([first, second]) == 1
}

test "the bottleneck shifts when the slower side drops below the other" {
  work = [
    taking(3000, :logic, [keeping(50, second)]),
    taking(2500, :drawing, [keeping(20, first)]),
    taking(1500, :drawing, []),
  ]
  expect frame_of(work, []).time() == 4000
  expect frame_of(work, [second]).time() == 4000
  expect frame_of(work, [first]) == Frame { logic: 3000, drawing: 2000 }
  expect frame_of(work, [first]).waits_for(:logic)
  expect frame_of(work, [first, second]).time() == 2000
}

test "no saving shrinks added time, whichever fix comes first" {
  effects = [Effect(first, false, :adds(200)), keeping(50, second)]
  ai = taking(1900, :logic, each(effects, effects.reversed()))
  expect ai.time_with([first]) == 2100 and ai.time_with([second]) == 950
  expect ai.time_with([first, second]) == 1150
}
