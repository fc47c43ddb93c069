import ./board { Cost }
import ./example { ai, docks, menu, physics, shadows, small_board, water }

test "a block lands under the columns that are shown, and changes no other cell" {
  var board = small_board()
  audio = board.add_cost(Cost { name: "Audio", side: :logic })
  paste_times(edit board, docks, physics, [["1", "2", "3"], ["", "0.5"]])

  columns = [ai, physics, audio, shadows, water]
  expect board.scenes.values().map(scene => columns.map(cost => "{scene.time(cost)}").join(" "))
    == [
      "6.00 8.00 0.00 20.00 4.00",
      "16.00 1.00 2.00 3.00 10.00",
      "20.00 0.00 0.50 8.00 2.00",
      "1.00 0.00 0.00 4.00 0.00",
    ]
}

test "a block can end in the last cell, but not below or beside it" {
  var board = small_board()
  expect paste_times(edit board, menu, water, [["1"], ["2"]]) fails PasteError.too_large
  expect paste_times(edit board, menu, water, [["1", "2"]]) fails PasteError.too_large
  paste_times(edit board, menu, water, [["1"]])
  expect board.scenes[menu].time(water) == 1
}

test "a lone field takes a block's one time, shows several as refused, and ignores a blank one" {
  expect lone_entry([["", "12.345"], [" "]], ".") == entry_of(12.35)
  expect lone_entry([["24", "18"], ["5"]], ".") == TimeEntry { text: "24 18 5", time: none }
  expect lone_entry([["fast", ""]], ".") == TimeEntry { text: "fast", time: none }
  expect lone_entry([["", " "]], ".") is none
}
