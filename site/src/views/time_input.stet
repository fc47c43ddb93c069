// Every field for a time is one of these two views, so they all take a paste in the same way.
import browser
import extra/data_table/clipboard_text
import widgets/toasts
import ../rules/fix { Milliseconds }
import ../rules/pasting { lone_entry }
import ../rules/time_entry { TimeEntry, entry_of, read_entry }
import ../rules/typing { Typing }

// `locale.decimal_mark` would give that of the page's language, which is always English.
pub fn reader_decimal_mark() -> Text {
  // On Linux, a browser can give a language that it then rejects, such as "en-US@posix".
  numbers = NumberFormat(window.navigator.language) catch _ { return "." }
  if numbers.format(0.5).has(',') { "," } else { "." }
}

// A field that stands alone, and so has room for just one time.
pub view TimeInput(entry: TimeEntry, on.entry: TimeEntry, ...input) {
  <TimeCell
    entry={entry}
    on.entry={on.entry(value)}
    on.block={if lone_entry(value, reader_decimal_mark()) is some(pasted) { on.entry(pasted) }}
    ...
  />
}

// When a field calls `on.entry`. The typing is over at Enter, or as the focus leaves.
pub type Reporting = at_each_key | when_typing_is_over

// A field in a table, which has to put a pasted block in place of what's here.
pub view TimeCell(
  entry: TimeEntry,
  reports: Reporting = :at_each_key,
  on.entry: TimeEntry,
  on.block: List<List<Text>>,
  ...input,
) {
  var typing = Typing()

  // If the browser alone held what's typed, a paste couldn't take it away.
  live shown = @typing.held else entry

  fn enter(typed: TimeEntry) {
    match reports {
      :at_each_key => on.entry(typed)
      :when_typing_is_over => @typing.hold(typed, entry)
    }
  }

  fn take_input(text: Str) {
    joined = @typing.note_change(@shown.text, text)
    enter(read_entry(text, reader_decimal_mark()))
    if joined is some(pasted) {
      toasts.show(
        "“{pasted}” has joined what you were typing, so the field reads {text}.",
        kind: :warning,
      )
    }
  }

  fn finish() {
    // A time that was rounded now shows as it will be saved.
    if @shown.time is some(time) and Milliseconds.read(@shown.text) != time {
      enter(entry_of(time))
    }

    held = @typing.held
    @typing = Typing()
    if held is some(typed) { on.entry(typed) }
  }

  <input
    inputmode="decimal"
    aria-invalid={@shown.is_refused()}
    value={@shown.text}
    on.focus={@typing.begin_again()}
    on.input={take_input(value)}
    on.change={finish()}
    on.paste={
      block = clipboard_text.read(event.text)

      // One time replaces what's here too, or its digits would join the decimals and be rounded
      // away. But it's left to the browser once someone has begun to type.
      if block.sum(cells => cells.size) <= 1 {
        if event.text.is_blank() { return }
        if @typing.has_begun(value) { return @typing.expect_paste(event.text) }
      }

      event.prevent_default()
      @typing = Typing()
      on.block(block)
    }
    ...
  />
}
