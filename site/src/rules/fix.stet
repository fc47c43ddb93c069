// A fix: which costs it changes, by how much, and how far along it is.
import json { Json }
import ./first_layout { CutV1 }
import ./frame { Change, CostId, Effect, FixId, Share, Work }

pub type SceneId = distinct Int

pub type Name = Text where not it.is_blank(), "can't be blank"
pub type Milliseconds = Decimal(2)
pub type Ms = Milliseconds where 0 <= it <= 9999.99, "must be from 0 to 9999.99"
pub type Percent = Int where 0 <= it <= 100, "must be a whole number from 0 to 100"
pub type Tenths = Decimal(1)
pub type Days = Tenths where 0 <= it <= 9999, "must be from 0 to 9999"

pub table Stage | label: Str | needs_measurement: Bool {
  idea          | "Idea"     | false
  trying        | "Trying"   | false
  measured      | "Measured" | true
  merged        | "Merged"   | true
}

// How much worse the game looks with the fix, from least to most.
pub table Loss | amount: Str | label: Str {
  nothing      | "None"      | "No visual loss"
  slight       | "Slight"    | "Slight visual loss"
  obvious      | "Obvious"   | "Obvious visual loss"
}

// A cost's time in the profiler, without the fix and then with it.
pub data Measurement { before: Ms, after: Ms }

// A cost that got faster shrinks by that ratio. Otherwise the difference is added.
pub fn Measurement.change(self) -> Change {
  claim match result {
    :keeps(share) => @after < @before and (share.kept, share.whole) == (@after.units, @before.units)
    :adds(time) => @before.units + time == @after.units
  }

  if @after >= @before { return :adds(@after.units - @before.units) }
  :keeps(Share { kept: @after.units, whole: @before.units })
}

fn Measurement.percent_off(self) -> Int? {
  if @change() is :keeps(share) { share.percent_off() } else { none }
}

// If a fix was measured taking a cost from one time to another, shorter or longer, the forecast for
// a cost of that size is just what was measured.
pub proof fn measurement_comes_true(work: Work, fix: FixId, is_merged: Bool, taken: Measurement) {
  require work.effects == [Effect(fix, is_merged, taken.change())]
    and work.time == taken.before.units
  claim work.time_with([fix]) == taken.after.units
}

pub type Estimate = takes_off(Percent) | adds(Ms)

pub fn Estimate.change(self) -> Change {
  claim match self {
    :takes_off(percent) =>
      result is :keeps(share) and (share.kept + percent, share.whole) == (100, 100)
    :adds(time) => result is :adds(added) and added == time.units
  }

  match self {
    :takes_off(percent) => :keeps(Share { kept: 100 - percent, whole: 100 })
    :adds(time) => :adds(time.units)
  }
}

// What a fix does to one cost. The estimate is kept once there's a measurement, but only to show
// how good a guess it was.
pub data Cut {
  estimate: Estimate,
  // The measurement for the scenes that have none of their own.
  other_scenes: Measurement? = none,
  in_scenes: Map<SceneId, Measurement> = Map(),
}

pub Cut is Json {
  version = 2

  fn upgrade(take old: CutV1) -> Cut {
    Cut { estimate: :takes_off(old.estimate), other_scenes: old.measurement }
  }

  // Saved and exported boards have always called it this.
  other_scenes as "measurement"
}

pub data Fix {
  title: Name,
  stage: Stage = :idea,
  cuts: Map<CostId, Cut>,
  // This is none if the fix applies to every scene. board/new_scene.stet says if a new one gets it.
  only_in: List<SceneId>? = none,
  days: Days = 1,
  loss: Loss = :nothing,
  note: Text = "",
}

pub Fix is Json

// What the cut does in a scene that has no measurement of its own.
pub fn Cut.change(self) -> Change {
  // A measurement replaces the estimate, which then plays no part.
  claim result == if @other_scenes is some(taken) { taken.change() } else { @estimate.change() }

  @other_scenes?.change() else @estimate.change()
}

pub fn Cut.change_in(self, scene: SceneId) -> Change {
  // A scene's own measurement replaces all else there, and no other scene's plays any part.
  claim result == if @in_scenes.get(scene) is some(own) { own.change() } else { @change() }

  @in_scenes.get(scene)?.change() else @change()
}

// Whether a scene has its own measurement of any of the fix's costs.
pub fn Fix.is_measured_in(self, scene: SceneId) -> Bool {
  @cuts.any((_, cut) => cut.in_scenes.has(scene))
}

// `scenes` are those that the cut's fix applies to. If there are none, it hasn't been timed in any.
pub fn Cut.is_measured(self, scenes: [SceneId]) -> Bool {
  @other_scenes is not none or not scenes.is_empty() and scenes.all(scene => @in_scenes.has(scene))
}

// The least and the most that the scenes' own measurements take off, in whole percentages.
pub fn Cut.range_taken_off(self) -> (Int, Int)? {
  // Scenes that got no faster stay out of it.
  claim (result is none) == every _, own in @in_scenes { own.after >= own.before }
  claim if result is some((least, most)) {
    (every _, own in @in_scenes {
      if own.percent_off() is some(percent) { least <= percent <= most }
    })
      and (any _, own in @in_scenes { own.percent_off() == least })
      and (any _, own in @in_scenes { own.percent_off() == most })
  }

  percents = @in_scenes.values().filter_map(own => own.percent_off())
  (try percents.min(), try percents.max())
}

// `scenes` are those that the fix applies to.
pub fn Fix.can_be_in(self, stage: Stage, scenes: [SceneId]) -> Bool {
  spec is_timed = @cuts.size > 0 and every _, cut in @cuts {
    cut.other_scenes is not none
      or scenes.size > 0 and every scene in scenes { cut.in_scenes.has(scene) }
  }

  claim result == (stage == :idea or stage == :trying or is_timed)

  not stage.needs_measurement
    or not @cuts.is_empty() and @cuts.all((_, cut) => cut.is_measured(scenes))
}

pub fn Fix.lacks_other_scenes(self) -> Bool { @cuts.any((_, cut) => cut.other_scenes is none) }

pub fn Fix.applies_to(self, scene: SceneId) -> Bool {
  claim result == (@only_in is none or @only_in is some(chosen) and chosen.has(scene))

  scenes = @only_in else return true
  scenes.has(scene)
}
