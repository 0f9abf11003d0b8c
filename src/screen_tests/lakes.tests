// Going from lake to lake, the list of them, and their scores.
import /src/screens { lines_on }
import /test/notation { first_win_on_foot, obey_all, wasted_day_keys }
import ./player { Player, last_day_warning, screen_after }

fn marked_on(screen: Str) -> List<Text> { lines_on(screen).filter(line => line.starts_with(">")) }

test "n and p go round the lakes, and a best score is kept" {
  expect screen_after("p").contains("11/11")
  expect screen_after("{first_win_on_foot}n").contains("2/11 Overlap")
  expect screen_after("{first_win_on_foot}np").contains("★ best 1")
}

test "each lake waits as she left it, and has its own undo history" {
  var player = Player.new()
  expect player.press("lllnllp").contains("First Cut") and player.is_at(7, 5)
  expect player.press("lu").contains("First Cut") and player.is_at(7, 5)
  expect player.press("u") == screen_after("") and player.is_at(4, 5)
  expect player.press("u") == screen_after("")
  expect player.press("n").contains("Overlap") and player.is_at(3, 5)
}

test "a win over par has no star, until a later win matches par" {
  days = each(2, 3, 4)
  var player = Player.new()
  slow = player.press(wasted_day_keys.repeat(days - 1) + first_win_on_foot)
  expect slow.contains("All ashore in {days} days. The old keeper took 1.")
  expect slow.contains("best {days}") and not slow.contains("★")
  expect player.press("r{first_win_on_foot}").contains("★ best 1")
}

test "the list gives each lake's state, and goes to the one that's marked" {
  var player = Player.new()
  expect lines_on(player.press("klllj1_xhk1_xhk1_xhk1_xhk1nllnm")) == [
    "The lakes",
    "1 First Cut par 1 thawed",
    "2 Overlap par 3 day 1",
    "> 3 Skerries par 5",
    "4 Neighbours par 2",
    "5 The Skiff par 2",
    "6 The Lead par 3",
    "7 Rotten Ice par 2",
    "8 Stepping Stone par 3",
    "9 The Way Home par 3",
    "10 The Floe par 4",
    "11 Break-Up par 5",
    "Cleared 0 of 11. Stars 0.",
    "Choose with ↑ and ↓, and press Enter or Space. Any other key goes back.",
  ]

  expect marked_on(player.press("kkk")) == ["> 11 Break-Up par 5"]
  expect player.advice_after("j" + each("\r", "_") + "u") == [last_day_warning]
  screen = player.screen()
  expect screen.contains("First Cut") and screen.contains("Day 4 of 4") and player.is_at(7, 5)
}

test "the arrows move the mark as k and j do" {
  expect marked_on(screen_after("m\x1b[A")) == ["> 11 Break-Up par 5"]
  expect marked_on(screen_after("m\x1b[B")) == ["> 2 Overlap par 3"]
}

test "a lake is cleared once it has a best score, whatever its state now" {
  var player = Player.new()
  _ = player.press("p")
  obey_all(edit player.app, player.app.level().solution)
  (keys, state) = each(("", " won"), ("u", " day 2"), ("r", ""), ("rlh", ""))
  lines = lines_on(player.press("n{wasted_day_keys}{first_win_on_foot}{keys}m"))
  expect lines[1] == "> 1 First Cut par 1 best 2{state}"
  expect lines[11] == "11 Break-Up par 5 ★ best 5 won"
  expect lines[12] == "Cleared 2 of 11. Stars 1."
}

test "in the list, any other key only goes back" {
  var player = Player.new()
  before = player.press("lll")
  _ = player.press("mj")
  expect player.press(each("q", "l", "m", "n", "u", "?", "\x1b", "\x1b[1;2B")) == before
  expect not player.session.has_quit()
}

test "picking another lake ends a stroll, but picking her own doesn't" {
  expect screen_after("llmj\rmk\rlu") == screen_after("ll")
  expect screen_after("llm\rlu") == screen_after("")
}
