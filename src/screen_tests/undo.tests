// What the key for undo takes back.
import /test/notation { first_win }
import ./player { Player, screen_after }

test "Backspace undoes as u does" {
  expect screen_after("lll1" + each("u", "\x7f")) == screen_after("lll")
}

test "a second restart leaves nothing more to undo" {
  var player = Player.new()
  _ = player.play("lllrr")
  expect player.is_at(4, 5)
  _ = player.play("u")
  expect player.is_at(7, 5)
}

test "of the turns of a plain disc that she rides at its stake, only the first is there to undo" {
  var player = Player.new()
  _ = player.play("lll1_hjxxx")
  expect player.is_at(7, 5)
  expect player.advice_after("u") == ["The disc is free. Turn it with z or x."]
}

test "after a win, no move changes the screen or leaves anything to undo" {
  var player = Player.new()
  won = player.play(first_win)
  for key in "h1x_".chars { expect player.play("{key}") == won }
  _ = player.play("u")
  expect player.is_at(10, 6)
}
