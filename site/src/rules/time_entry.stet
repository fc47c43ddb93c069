// Reads the times that people type or paste. Every field for a time goes through here.
import unicode
import ./fix { Milliseconds, Ms }

pub const allowed_times = "from 0 to 9999.99"

// What's in a field, and the time that it stands for. A blank field has none.
pub data TimeEntry { text: Text = "", time: Ms? = none }

pub fn TimeEntry.is_refused(self) -> Bool { @time is none and not @text.is_blank() }

// A time that's past the limits is shown, but refused.
pub fn entry_of(time: Milliseconds?) -> TimeEntry {
  claim result.is_refused() == (time is some(known) and not 0 <= known <= 9999.99)
  claim result.is_refused() or result.time?.units == time?.units

  known = time else return TimeEntry {}
  TimeEntry { text: "{known}", time: Ms.of(known) }
}

// `decimal_mark` is that of the person's language. A point is always taken as one too.
pub fn read_entry(text: Str, decimal_mark: Str) -> TimeEntry {
  TimeEntry { text, time: rounded(respelled(text, decimal_mark)) }
}

// The same number in ASCII digits, with a decimal point and no comma after its thousands.
fn respelled(text: Str, decimal_mark: Str) -> Text {
  var plain = ""
  for char in unicode.trim(text).chars {
    if unicode.digit_value(char) is some(digit) {
      plain.add("{digit}")
    } else if "{char}" == decimal_mark or char is '٫' | '．' {  // The Arabic and the wide point.
      plain.add(".")
    } else {
      plain.push_char(char)
    }
  }

  has_thousands = plain.cut('.').0.bytes is ['1'..='9', ',', '0'..='9', '0'..='9', '0'..='9']
  if has_thousands { "{plain[..1]}{plain[2..]}" } else { plain }
}

// Rounds to 0.01 ms, halves up, and only then applies the limits.
fn rounded(number: Str) -> Ms? {
  // The third decimal decides. More are dropped, since a float would carry a long run of 9s into
  // it.
  short = match number.cut('.') {
    (whole, some(decimals)) if decimals.bytes.all(byte => byte.is_digit()) =>
      number.first_bytes(whole.size + 4)
    else => number
  }

  Ms.of(try Milliseconds.from_float(try short.to_float(), :half_up))
}
