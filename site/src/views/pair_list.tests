import test_tabs { css }
import ../pages { frame_times, on_card, open_small_board, open_with }
import ../rules/example { ai, guessed, scene, small_board }
import ../rules/fix { Fix }
import ../rules/trade_offs { cull, docks_with, sleep_fix }

with test_tabs

test "a pair shows what each fix does alone, and what both do" {
  tab = open_small_board()
  tab.click("Pairs")
  expect tab.texts(css(".pair h2")) == ["A Lazy AI B Small shadows"]
  expect tab.texts(css(".help p")) == ["Docks. Both sides are over the target."]
  expect tab.texts(css(".outcome"))
    == ["Today 26.00 ms", "A alone 26.00 ms", "B alone 24.00 ms", "Both 20.00 ms"]
  expect tab.attribute(css(".on-target .sides [data-side=drawing]"), "style")
      ?.starts_with("width: 69.2")
    == true
  expect tab.texts(css(".pair footer > :not(button)")) == ["+1 scene", "4 days"]

  tab.click("Try Lazy AI with Small shadows")
  expect frame_times(tab)[1] == "20.00 ms"
  tab.click("Try Lazy AI with Small shadows")
  expect frame_times(tab)[1] == "26.00 ms"
}

test "a card names its partner until one of them is merged" {
  tab = open_small_board()
  expect tab.texts(css(".partner"))
    == ["1 more scene with Small shadows", "1 more scene with Lazy AI"]
  tab.click(on_card("Lazy AI", ".partner"))
  expect tab.is_checked("What if Lazy AI") and tab.is_checked("What if Small shadows")

  tab.click("Merge Small shadows")
  expect tab.count(css(".partner")) == 0
  tab.click("Pairs")
  expect tab.is_visible("No scene needs exactly two of the remaining fixes.")
}

test "a long list of pairs comes a page at a time" {
  var board = small_board()
  for n in 0..5 {
    board.add_fix(Fix { title: "Trim {n}", cuts: guessed(ai, 20) })
  }

  tab = open_with(board)
  tab.click("Pairs")
  expect tab.count(css(".pair")) == 12
  expect tab.has_text(css(".pair:first-child"), "Field. Neither saves enough logic.")

  // Each of the five pairs with the others and with physics, and there's the first pair too.
  tab.click("Show more pairs")
  expect tab.count(css(".pair")) == 10 + 5 + 1
}

test "a pair that only breaks a tie claims no scene" {
  var board = small_board()
  board.remove_scene(example.docks)
  board.add_scene(example.scene("Tie", [100, 0, 100, 0]))
  tab = open_with(board)
  expect tab.texts(on_card("Lazy AI", ".partner")) == ["Saves time with Small shadows"]
  tab.click("Pairs")
  expect tab.texts(css(".help p")) == ["Tie. Neither saves any time by itself."]
  expect tab.texts(css(".pair footer > :not(button)")) == ["4 days"]
}

test "a pair isn't credited with a scene that it only saves time in" {
  var board = small_board()
  board.add_scene(example.scene("Tie", [100, 0, 100, 0]))
  tab = open_with(board)
  expect tab.texts(on_card("Lazy AI", ".partner")) == ["1 more scene with Small shadows"]
  tab.click("Pairs")
  expect tab.count(css(".help")) == 2 and tab.texts(css(".pair .gain")) == ["+1 scene"]
}

test "a fix that slows a scene saves it no time alone, so it can be one of a pair" {
  tab = open_with(docks_with([cull(), sleep_fix()]))
  tab.click("Pairs")
  expect tab.texts(css(".help p")) == ["Docks. Neither saves any time by itself."]
  expect tab.texts(css(".outcome"))
    == ["Today 30.00 ms", "A alone 31.00 ms", "B alone 30.00 ms", "Both 22.50 ms"]
  expect tab.count(css(".pair .lost")) == 0
}

test "a pair names the scenes that it would lose" {
  var board = docks_with([cull(added: 12), sleep_fix()])
  board.remove_scene(board.scenes.key_at(0))
  board.add_scene(scene("Town", [10, 24]))
  board.add_scene(scene("Field", [19, 12]))
  tab = open_with(board)
  expect tab.texts(on_card("Cull", ".partner")) == ["1 more scene with Sleep, but loses Field"]
  tab.click("Pairs")
  expect tab.texts(css(".help p")) == ["Town. By itself, A puts logic over the target."]
  expect tab.texts(css(".pair :is(.lost, .gain)")) == ["−1 scene Loses Field", "+1 scene"]
}
