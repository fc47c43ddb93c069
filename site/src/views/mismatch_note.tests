import test_tabs { BrowserTab, css }
import ../pages { frame_times, on_card, open_with, worth_on }
import ../rules/example
import ../rules/fix { Measurement }
import ../rules/plain { all_fixes, generate_mixed }
import ../rules/trade_offs { board_with, cache, timed_in, trade_field, trade_shadows, trade_town }
import ./wording { ms }

with test_tabs

// What the fix's card says, which its form has to say too.
fn warnings(tab: BrowserTab, title: Str) -> List<Text> {
  said = tab.texts(on_card(title, ".mismatch li"))
  tab.click("Edit {title}")
  expect tab.texts(css("dialog .mismatch li")) == said
  tab.click("Cancel")
  said
}

test "until it's archived, a fix warns of a scene that was timed as slow and counts as on target" {
  tab = open_with(board_with([timed_in(trade_town, "Cache", :measured, 30, 22)]))
  expect worth_on(tab, "Cache") == "+1 scene Town"
  expect warnings(tab, "Cache") == ["Town: timed at 22.00 ms, counted at 17.60 ms"]

  tab.click("Merge Cache")
  expect frame_times(tab)[0] == "17.60 ms"
  expect warnings(tab, "Cache") == ["Town: timed at 22.00 ms, counted at 17.60 ms"]

  for step in ["Scene times", "Start a new baseline", "Board"] { tab.click(step) }
  expect tab.count(css(".mismatch")) == 0
}

test "there's no warning if both frames are on target, or both are over" {
  tab = open_with(board_with([timed_in(trade_town, "Cache", :measured, 30, 22)]))
  (before, after) = each(("30", "19"), ("24", "22"))
  for step in ["Edit Cache", "Shadows scene by scene"] { tab.click(step) }
  expect tab.count(css("dialog .mismatch")) == 1
  tab.type("Shadows in Town, before", before)
  tab.type("Shadows in Town, after", after)
  expect tab.count(css("dialog .mismatch")) == 0
  tab.click("Save fix")
  expect tab.count(css(".mismatch")) == 0
}

test "a fix warns of a scene that was timed as on target and counts as slow" {
  blur = timed_in(trade_field, "Blur", :merged, 12, 22)
  tab = open_with(board_with([blur, timed_in(trade_field, "Trim", :measured, 22, 19)]))
  expect warnings(tab, "Trim") == ["Field: timed at 19.00 ms, counted at 20.36 ms"]
  expect warnings(tab, "Blur") == []
}

test "a merged fix's After is ignored if another merged fix acts on that cost there" {
  first = timed_in(trade_town, "First", :merged, 24, 21)
  tab = open_with(board_with([first, timed_in(trade_town, "Second", :merged, 21, 18)]))
  expect frame_times(tab)[0] == "18.00 ms"
  expect warnings(tab, "First") == [] and warnings(tab, "Second") == []

  // The form goes by the stage that's chosen in it.
  tab.click("Edit First")
  tab.type("Stage", "Measured")
  expect tab.texts(css("dialog .mismatch li")) == ["Town: timed at 21.00 ms, counted at 18.00 ms"]
}

test "a card names three scenes and counts the rest, and its form names them all" {
  var board = board_with([]), fix = cache()
  for at in 1..=5 {
    room = board.add_scene(example.scene("Room {at}", [10, 24]))
    fix.cuts[trade_shadows].in_scenes[room] = Measurement { before: 30, after: 22 }
  }

  board.add_fix(fix)
  tab = open_with(board)
  rooms = [1, 2, 3, 4, 5].map(at => "Room {at}: timed at 22.00 ms, counted at 17.60 ms")
  expect tab.texts(on_card("Cache", ".mismatch li")) == rooms[..3] + ["And 2 more scenes"]
  tab.click("Edit Cache")
  expect tab.texts(css("dialog .mismatch li")) == rooms
}

test "on any board, each card and form warns of just the scenes that the model does" {
  set_time_limit(120s)
  models = List.filled_by(200, seed => generate_mixed(u64(seed)))
  model = each(models.filter(it => all_fixes.count(at => it.warnings(at) != []) > 1)[..6])
  tab = open_with(model.board())
  for at in all_fixes {
    expect warnings(tab, "Fix {at}") == model.warnings(at).map(((scene, timed, counted)) => {
      "Scene {scene}: timed at {ms(timed)}, counted at {ms(counted)}"
    })
  }
}
