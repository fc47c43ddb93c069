// Every field for a time is one of these two views, so they all take a paste in the same way.
import browser
import extra/data_table/clipboard_text
import widgets/toasts
import ../rules/fix { Milliseconds }
import ../rules/time_entry { TimeEntry, entry_of, read_entry }

// `locale.decimal_mark` would give that of the page's language, which is always English.
pub fn reader_decimal_mark() -> Text {
  // On Linux, a browser can give a language that it then rejects, such as "en-US@posix".
  numbers = NumberFormat(window.navigator.language) catch _ { return "." }
  if numbers.format(0.5).has(',') { "," } else { "." }
}

// A field that stands alone. Several times that are pasted into it stay together, and are refused.
pub view TimeInput(entry: TimeEntry, on.entry: TimeEntry, ...input) {
  <TimeCell
    entry={entry}
    on.entry={on.entry(value)}
    on.block={
      pasted = read_entry(value.map(row => row.join(" ")).join(" ").trim(), reader_decimal_mark())
      if pasted.time is some(time) {
        on.entry(entry_of(time))
      } else if pasted.is_refused() {
        on.entry(pasted)
      }
    }
    ...
  />
}

// A field in a table, which has to put a pasted block in place of what's here. `on.finish` is
// called when the typing is over, at Enter or as the focus leaves.
pub view TimeCell(
  entry: TimeEntry,
  on.entry: TimeEntry,
  on.block: List<List<Text>>,
  on.finish,
  ...input,
) {
  // What was here before any typing that's going on.
  var untyped: Text? = none

  // A paste that has been left to the browser, until that puts it in.
  var joining: Text? = none

  fn take_input(text: Str) {
    if @untyped is none { @untyped = entry.text }
    on.entry(read_entry(text, reader_decimal_mark()))

    pasted = @joining.take() else return
    if text.trim() == pasted {
      @untyped = text
    } else {
      toasts.show(
        "“{pasted}” has joined what you were typing, so the field reads {text}.",
        kind: :warning,
      )
    }
  }

  // A time that was rounded now shows as it will be saved.
  fn finish() {
    @untyped = none
    if entry.time is some(time) and Milliseconds.read(entry.text) != time {
      on.entry(entry_of(time))
    }

    on.finish()
  }

  <input
    inputmode="decimal"
    aria-invalid={entry.is_refused()}
    value={entry.text}
    on.focus={@untyped = none}
    on.input={take_input(value)}
    on.change={finish()}
    on.paste={
      block = clipboard_text.read(event.text)
      is_typing = @untyped is some(was) and value != was and not value.is_blank()

      // One time replaces what's here too, or its digits would join the decimals and be rounded
      // away. But it's left to the browser once someone has begun to type.
      if block.sum(cells => cells.size) <= 1 {
        if event.text.is_blank() { return }
        if is_typing {
          @joining = event.text.trim()
          return
        }
      }

      event.prevent_default()
      @untyped = none
      on.block(block)
    }
    ...
  />
}
