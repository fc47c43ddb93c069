// A field for a time.
import browser
import ../rules/fix { Milliseconds }
import ../rules/time_entry { TimeEntry, entry_of, read_entry }

// `locale.decimal_mark` would give that of the page's language, which is always English.
pub fn reader_decimal_mark() -> Text {
  // On Linux, a browser can give a language that it then rejects, such as "en-US@posix".
  numbers = NumberFormat(window.navigator.language) catch _ { return "." }
  if numbers.format(0.5).has(',') { "," } else { "." }
}

// `on.finish` is called when the typing is over, at Enter or as the focus leaves.
pub view TimeInput(entry: TimeEntry, on.entry: TimeEntry, on.finish, ...input) {
  // Once the typing is over, a time that was rounded shows as it will be saved.
  fn show_rounding() {
    if entry.time is some(time) and Milliseconds.read(entry.text) != time {
      on.entry(entry_of(time))
    }
  }

  <input
    inputmode="decimal"
    aria-invalid={entry.is_refused()}
    value={entry.text}
    on.input={on.entry(read_entry(value, reader_decimal_mark()))}
    on.change={
      show_rounding()
      on.finish()
    }
    ...
  />
}
