// The game's own page and its animations, the help, and watching a solution.
import /src/levels
import /src/screens { lines_on }
import /test/notation { first_stake, first_win_on_foot }
import ./player { Player, screen_after }

test "the first screen names the lake, and says what to do" {
  expect screen_after("")
    .contains(each("1/11 First Cut", "Huts 0/1", "Day 1 of 4", "onto the winch.", "q quit"))
}

test "the README's first lake plays as it says" {
  (up, right, down) = ("\x1b[A", "\x1b[C", "\x1b[B")
  var player = Player.new()
  between = player.play("{up}{right.repeat(8)}{down}")
  expect between.contains("▟██▙ () ┏  ┓    ╔()╗") and between.contains("▐▛▜▌/▛▜\\┗  ┛⠉⠉⠉⠉╩══╩")
  expect player.play("2").contains("12 cells of the rim left to saw.")
  expect player.play("_").contains("The disc is free.")
  expect player.play("xx").contains("It's on the hook.")
  won = player.play("_")
  expect won.contains("All ashore in 1 day.") and won.contains("★ best 1")
}

test "huts and boats are counted apart" { expect screen_after("p").contains("Huts 0/2  Boats 0/1") }

test "the arrows walk as h, j, k and l do" {
  expect screen_after("\x1b[C\x1b[C\x1b[A\x1b[D\x1b[B") == screen_after("llkhj")
  expect screen_after("llkhj") != screen_after("")
}

// The view recovers from a panic, so only a Session shows one.
test "any keys on any lake can be drawn" (lake: u8, choices: [u8; 12]) {
  set_time_limit(120s)
  keys = ["llll", "hh", "jj", "kk", "l", "1_", "2_", "3_", "x", "z", "u", "r"]
  var player = Player.new()
  _ = player.press("n".repeat(Int(lake) % levels.all.size) + "lll")
  for choice in choices {
    expect player.press(keys[Int(choice) % keys.size]).contains("q quit")
  }
}

test "sawing, turning and hauling are shown in motion, and then the screen rests" {
  var player = Player.new()
  _ = player.press(first_stake)
  for keys in ["_", "x", "xllllkl"] {
    _ = player.press(keys)
    expect Set.of(player.watch()).size > 4
    expect player.session.next_timeout() is none
  }
}

test "a turn is shown in motion even if it changes nothing" {
  var player = Player.new()
  _ = player.play("lll1_hjx")
  before = copy player.app.history()
  _ = player.press("x")
  expect player.app.is_animating() and player.app.history() == before
}

test "keys that are typed ahead do the same as keys that wait for the film" {
  var patient = Player.new(), hasty = Player.new()
  for key in first_win_on_foot.chars {
    _ = patient.press("{key}")
    _ = patient.watch()
  }

  _ = hasty.press(first_win_on_foot)
  _ = hasty.watch()
  expect hasty.screen() == patient.screen()
}

test "even a key that does nothing cuts an animation short, or closes the help or a solution" {
  var player = Player.new()
  _ = player.press("{first_stake}_" + each("", "x", "?", "w"))
  before = copy player.app.now()
  _ = player.press(each("a", "\r", "\x1b[1;2C"))  // The last is Shift and the right arrow.
  expect not player.app.is_animating() and player.app.showing is :game(_)
  expect player.app.now() == before
}

test "the help fits on the screen, and any key closes it" {
  text = screen_after("?")
  expect text.contains("Circles in the Lake")
    and text.contains("go back")
    and not text.contains("…")
  expect screen_after("?l") == screen_after("")
}

test "the help says that Space hauls" {
  expect lines_on(screen_after("?"))
    .has("Space Saw the rim on firm ice, or else walk to the winch and haul a load.")
}

test "the help and the line of keys both show m, and the line of keys is whole" {
  expect lines_on(screen_after("?")).any(line => line.starts_with("m List the lakes"))
  expect lines_on(screen_after("")).last()
    == "←↑↓→ walk 123 stake Space saw z x turn u undo m n p lake ? help q quit"
}

test "w shows a solution, and any key goes back to the game as it was" {
  var player = Player.new()
  before = player.press("lll")
  expect player.press("w").contains("how the old keeper did it")
  expect player.press(each("l", "q", "w", "\r")) == before and not player.session.has_quit()
}

test "watching a solution to its end wins nothing" {
  var player = Player.new()
  _ = player.press("w")
  expect player.watch().any(screen => screen.contains("Huts 1/1"))
  expect player.screen() == screen_after("")
}
