// How the page writes its figures.
import ../rules/fix { Tenths }
import ../rules/frame { Change }

// A time in hundredths of a millisecond, without its unit.
pub fn figure(time: Int) -> Text { "{time / 100}.{(time % 100).zero_pad(2)}" }

pub fn ms(time: Int) -> Text { "{figure(time)} ms" }

pub fn distance(nearer: Int) -> Text {
  if nearer < 0 { "{ms(-nearer)} further" } else { "{ms(nearer)} nearer" }
}

pub fn change_text(change: Change) -> Text {
  match change {
    :keeps(share) => "−{share.percent_off()}%"
    :adds(time) => "+{ms(time)}"
  }
}

// The rate is rounded down, so a scene that misses 30 fps never reads as 30. The half step allows
// for the rounding of the time itself, so that 16.67 ms reads as 60.
pub fn fps(time: Int) -> Text {
  if time == 0 { "no work" } else { "{200_000 / (2 * time - 1)} fps" }
}

pub fn days(effort: Tenths) -> Text {
  if effort.units % 10 == 0 {
    (effort.units / 10).with_noun("day", "days")
  } else {
    "{effort} days"
  }
}

pub fn scene_count(count: Int) -> Text { count.with_noun("scene", "scenes") }

// How much of a bar's length a time takes, as a CSS percentage's number.
pub fn percent_of(time: Int, whole: Int) -> F64 { F64(time) * 100.0 / F64(max(whole, 1)) }

expect [0, 5, 3333].map(time => ms(time)) == ["0.00 ms", "0.05 ms", "33.33 ms"]
expect [3333, 3334, 1667, 1668].map(time => fps(time)) == ["30 fps", "29 fps", "60 fps", "59 fps"]
expect [days(1), days(0.5), days(12)] == ["1 day", "0.5 days", "12 days"]
