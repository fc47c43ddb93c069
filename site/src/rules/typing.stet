// All that a field for a time remembers while someone is typing in it.
import ./time_entry { TimeEntry }

pub type Typing {
  // What was in the field before the first key.
  began_with: Text? = none,
  // A paste that has been left to the browser, until that puts it in.
  joining: Text? = none,
  // What has been typed, if the field keeps that from its owner until the typing is over.
  pub readonly held: TimeEntry? = none,
}

pub fn Typing.new() -> Typing { Typing {} }

// Whether keys have changed the field, which now has this text, and haven't emptied it.
pub fn Typing.has_begun(self, text: Str) -> Bool {
  @began_with is some(was) and text != was and not text.is_blank()
}

// What's in the field no longer counts as typing, so a paste will replace it.
pub fn Typing.begin_again(edit self) { @began_with = none }

pub fn Typing.expect_paste(edit self, pasted: Str) { @joining = pasted.trim() }

// Notes that the field has gone from `was` to `text`. Returns the paste that has joined the typing,
// if that's what changed it.
pub fn Typing.note_change(edit self, was: Str, text: Str) -> Text? {
  if @began_with is none { @began_with = was }
  pasted = try @joining.take()
  if text.trim() != pasted { return pasted }

  // All of the typing was selected, so the paste has replaced it.
  @began_with = text
  none
}

// Nothing is held if it's what the owner has, so the field then follows the owner again.
pub fn Typing.hold(edit self, typed: TimeEntry, owned: TimeEntry) {
  @held = if typed == owned { none } else { typed }
}

test "a paste joins typing that has begun, unless it takes the place of all of it" {
  var typing = Typing()
  expect not typing.has_begun("18.00")
  expect typing.note_change("18.00", "1") is none and typing.has_begun("1")
  expect not typing.has_begun("18.00") and not typing.has_begun("")

  typing.expect_paste("2\n")
  expect typing.note_change("1", "12") == "2" and typing.has_begun("12")
  typing.expect_paste("7")
  expect typing.note_change("12", "7") is none and not typing.has_begun("7")
}
