// What she sees when the days run out.
import /src/screens { cell_on, her_coat }
import /test/notation { last_disc }
import ./player { Player, last_day_warning, screen_after }

test "the thaw comes when the days run out" {
  var player = Player.new()
  _ = player.press("lllll")
  for _ in 0..3 { _ = player.press("1_xzhj") }
  expect player.press("1_xz").contains("This is the last day")
  expect player.press("1").contains("The thaw has come")
  expect player.press("u").contains("Day 4 of 4")
  expect player.press("r") == screen_after("")
}

test "at the thaw she's drawn on the nearest shore with no stake, and undo puts her back" {
  var player = Player.new()
  screen = player.press("klllj1_xhk1_xhk1_xhk1_xhk1")
  expect screen.contains("The thaw has come") and player.is_at(7, 5)
  expect cell_on(screen, 5, 3)[1] == her_coat and screen.count(her_coat) == 1

  // The stake and the whole of its circle are plain water.
  for x in 6..=8 {
    for y in 4..=6 { expect cell_on(screen, x, y) == ["~~  ", "  ~~"] }
  }

  expect player.advice_after("u") == [last_day_warning]
  undone = player.screen()
  expect undone.contains("Day 4 of 4") and cell_on(undone, 7, 5)[1] == her_coat
}

test "of two cells of shore in a row that are as near, she's drawn on the left one" {
  var player = Player.new()
  screen = player.press("{last_disc}xx1")
  expect screen.contains("The thaw has come") and player.is_at(10, 6)
  expect cell_on(screen, 8, 8)[1] == her_coat and screen.count(her_coat) == 1
}
