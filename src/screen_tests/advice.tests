// What the lines under the lake say.
import /src/app { App }
import /src/canvas
import /src/game { Refusal }
import /src/levels
import /src/view { color_of }
import /test/notation { first_stake, last_disc, obey_all, wasted_day_keys }
import ./player { Player, last_day_warning, screen_after, space_hauls }

// On Break-Up, this leaves her on thin ice with water all round.
const dead_end = "pkkkkllllllllll"
const stranded = "She's stranded. Press u to undo, or r to start again."

test "the advice follows a lake from its stake to its winch" {
  var player = Player.new()
  expect player.press("_").contains("Plant the stake first")
  expect player.press("l2").contains("rock or shore")
  expect player.press("llllll").contains("won't budge")
  expect player.press("kllj2").contains("12 cells of the rim left to saw")
  expect player.press("x").contains("whole rim")
  expect player.press("_").contains("The disc is free")
  expect player.press("x").contains("a new day")
  expect player.press("x").contains("on the hook")
  expect player.press("lllllkl").contains("All ashore in 1 day. The old keeper did no better.")
}

test "the advice says whether Space can finish the rim, and if not, why" {
  expect screen_after(first_stake).contains("Walk the rim, or press Space.")
  expect screen_after("llllll1").contains("A hut is on the rim")

  // On Rotten Ice, this circle's rim crosses one cell of thin ice.
  expect screen_after("nnnnnnkllllll1_")
    .contains("1 cell of the rim left to saw. She can't get there on firm ice.")
}

test "every lake's tip fits under it" {
  index = each(0..levels.all.size)
  expect screen_after("n".repeat(index)).words().list().join(" ").contains(levels.all[index].tip)
}

test "spring is only welcomed once every lake is won" {
  var player = Player.new()
  for index, level in levels.all {
    obey_all(edit player.app, level.solution)
    screen = player.screen()
    expect screen.contains("★ best {level.par()}")
    expect screen.contains("Every lake is cleared") == (index == levels.all.size - 1)
    player.app.obey(:next_lake)
  }
}

test "news of a damaged logbook stays until the first key, even one that does nothing" {
  var player = Player { ..Player.new(), app: App.after_damage() }
  player.session.advance(1m)
  expect player.advice_after("") == ["The logbook was damaged, so it's been set aside."]
  key = each("l", "a", "u", "\x1b[1;2C")
  expect player.press(key) == screen_after(key)
}

test "the last day's warning stays, under a load on the hook or a refusal, until she wins" {
  var player = Player.new()
  expect player.advice_after(last_disc) == ["The disc is free. Turn it with z or x."]
  expect player.screen().contains("Day 4 of 4")
  expect player.advice_after("xx") == [space_hauls, last_day_warning]
  expect player.advice_after("klll")
    == ["The hut won't budge. Nothing here can be pushed.", last_day_warning]
  expect player.advice_after("jlllk") == [
    "All ashore in 4 days. The old keeper took 1.",
    "Press n for the next lake, or r to play this one again.",
  ]
}

test "the last day's warning stands alone otherwise, and isn't shown over a solution" {
  var player = Player.new()
  expect player.advice_after("{last_disc}x") == [last_day_warning]
  expect player.advice_after("w")
    == ["This is how the old keeper did it. Press any key to go back."]
}

test "a load on the hook is still good news, above a warning in its own color" {
  var player = Player.new()
  _ = player.press("{last_disc}xx")
  expect player.advice_color(0) == color_of(:good)
  expect player.advice_color(1) == color_of(:bad)
}

test "every refusal leaves a line for the last day's warning" {
  expect each(Refusal.all).message.char_count() <= canvas.columns - 2
}

test "the advice says when she's stranded, whatever key is refused, until she undoes it" {
  var player = Player.new()
  expect player.advice_after(dead_end) == [stranded] and player.is_at(10, 2)
  expect player.advice_color(0) == color_of(:bad)
  for key in "l1x_".chars { expect player.advice_after("{key}") == [stranded] }
  expect player.advice_after("u") == [player.app.level().tip] and player.is_at(9, 2)
}

test "being stranded outranks the last day's warning" {
  var player = Player.new()
  expect player.advice_after("p{wasted_day_keys.repeat(8)}kkkklllllllll") == [last_day_warning]
  expect player.advice_after("l") == [stranded]
}

test "a solution that she watches while stranded has its own caption" {
  var player = Player.new()
  expect player.advice_after("{dead_end}w")
    == ["This is how the old keeper did it. Press any key to go back."]
  expect player.advice_after("u") == [stranded]
}

test "she isn't stranded while she can turn a disc" {
  var player = Player.new()
  expect player.advice_after("pklkklllllll2hhkjjljkkkkljll")
    == ["The disc is free. Turn it with z or x."]
  expect player.is_at(10, 2)
  _ = player.press("x")
  expect player.is_at(9, 5)
}

test "she isn't stranded while she can plant the stake" {
  var player = Player.new()
  expect player.advice_after("nnnnllllj1hkljjhllz1jhhhkkllzz1")
    == ["3 cells of the rim left to saw. She can't get there on firm ice."]
  expect player.is_at(8, 5)
}
