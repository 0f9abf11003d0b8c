// What shows on terminals with few colors, and of odd sizes.
import /src/helpers { invisible_text }
import /src/screens { lines_on }
import /test/notation { first_stake, first_win_on_foot, last_disc, wasted_day_keys }
import ./player { Player, screen_after }

test "all of the first screen shows on a terminal with 16 colors" {
  var player = Player.new()
  expect invisible_text(player.frame_after(""), :ansi16) == ""
}

test "every page, score and kind of advice shows in every palette" {
  var player = Player.new()
  frame = player.frame_after(
    each(
      "",
      "?",
      "w",
      "x",
      first_win_on_foot,
      "{first_win_on_foot}m",
      "{first_win_on_foot}mj",
      wasted_day_keys.repeat(3) + "lll1",
    )
  )
  expect invisible_text(frame, each(:ansi16, :ansi256, :true_color)) == ""
}

test "Not saved shows on every page, in every palette, and hides nothing but one hint" {
  keys = each("", "p", "?", "m", "w", first_win_on_foot, "{last_disc}xx")
  var player = Player { ..Player.new(), is_unsaved: true }
  frame = player.frame_after(keys)
  expect invisible_text(frame, each(:ansi16, :ansi256, :true_color)) == ""
  expect frame.text().contains("Not saved")
  expect lines_on(frame.text().replace("Not saved", ""))
    == lines_on(screen_after(keys).replace("←↑↓→ walk", ""))
}

test "Not saved shows on a terminal of any size that has room for it" {
  var player = Player { ..Player.new(), is_unsaved: true }
  player.session.resize((each(40, 80, 81, 250), each(10, 24, 25, 70)))
  screen = player.screen()
  expect screen.contains("Not saved") and screen.contains("q")
}

test "a small terminal is told what's needed" {
  var player = Player.new()
  player.session.resize(each((79, 24), (80, 23)))
  expect player.screen().contains("80 by 24")
}

test "q quits from a terminal that shrank during the help or a solution, as it says" {
  var player = Player.new()
  _ = player.press(each("?", "w"))
  player.session.resize((70, 20))
  expect player.screen().contains("or press q")
  _ = player.press("q")
  expect player.session.has_quit()
}

test "no key reaches a page that the terminal is too small to show, and q always quits" {
  var player = Player.new()
  before = player.press(first_stake + each("", "_", "?", "w", "m"))
  small = each((79, 24), (80, 23))
  for key in "hjkl123_zxurnpwm?a\r".chars {
    player.session.resize(small)
    _ = player.press("{key}")
    player.session.resize((80, 24))
    expect player.screen() == before
  }

  player.session.resize(small)
  _ = player.press("q")
  expect player.session.has_quit()
}

test "a screen of any size can be drawn" {
  var player = Player.new()
  player.session.resize((each(0, 1, 80, 81, 250), each(0, 1, 24, 25, 70)))
  expect player.screen() succeeds
}
