// A fix: which costs it shrinks, by how much, and how far along it is.
import json { Json }
import ./frame { CostId, Share }

pub type SceneId = distinct Int

pub type Name = Text where not it.is_blank(), "can't be blank"
pub type Milliseconds = Decimal(2)
pub type Ms = Milliseconds where 0 <= it <= 9999.99, "must be from 0 to 9999.99"
pub type Percent = Int where 0 <= it <= 100, "must be a whole number from 0 to 100"
pub type Tenths = Decimal(1)
pub type Days = Tenths where 0 <= it <= 9999, "must be from 0 to 9999"

pub table Stage | label: Str | needs_measurement: Bool {
  idea          | "Idea"     | false
  trying        | "Trying"   | false
  measured      | "Measured" | true
  merged        | "Merged"   | true
}

// How much worse the game looks with the fix, from least to most.
pub table Loss | amount: Str | label: Str {
  nothing      | "None"      | "No visual loss"
  slight       | "Slight"    | "Slight visual loss"
  obvious      | "Obvious"   | "Obvious visual loss"
}

// A cost's time in the profiler, without the fix and then with it.
pub data Measurement { before: Ms, after: Ms } where after <= before and before > 0

// What a fix does to one cost. The estimate is kept once there's a measurement, but only to show
// how good a guess it was.
pub data Cut { estimate: Percent, measurement: Measurement? = none }

pub data Fix {
  title: Name,
  stage: Stage = :idea,
  cuts: Map<CostId, Cut>,
  // This is none if the fix applies to every scene, including any that's added later.
  only_in: List<SceneId>? = none,
  days: Days = 1,
  loss: Loss = :nothing,
  note: Text = "",
}

pub Fix is Json

pub fn Cut.share(self) -> Share {
  // A measurement replaces the estimate, which then plays no part.
  claim if @measurement is some(taken) {
    result.kept == taken.after.units and result.whole == taken.before.units
  } else {
    result.kept + @estimate == 100 and result.whole == 100
  }

  taken = @measurement else return Share { kept: 100 - @estimate, whole: 100 }
  Share { kept: taken.after.units, whole: taken.before.units }
}

// The cut as a whole percentage, for showing. Forecasts use the exact share.
pub fn Cut.percent(self) -> Int {
  share = @share()
  ((share.whole - share.kept) * 100 + share.whole / 2) / share.whole
}

expect Cut { estimate: 5, measurement: Measurement { before: 3, after: 1 } }.percent() == 67

pub fn Fix.is_measured(self) -> Bool {
  not @cuts.is_empty() and @cuts.all((_, cut) => cut.measurement is not none)
}

pub fn Fix.can_be_in(self, stage: Stage) -> Bool {
  spec is_timed = @cuts.size > 0 and every _, cut in @cuts { cut.measurement is not none }
  claim result == (stage == :idea or stage == :trying or is_timed)

  not stage.needs_measurement or @is_measured()
}

pub fn Fix.applies_to(self, scene: SceneId) -> Bool {
  claim result == (@only_in is none or @only_in is some(chosen) and chosen.has(scene))

  scenes = @only_in else return true
  scenes.has(scene)
}
