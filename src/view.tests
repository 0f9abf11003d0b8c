import /test/notation { as_typed, first_hook, first_stake, first_win, first_win_on_foot }
import /test/notation { obey_all, wasted_day_keys }
import ./grid { Spot }
import ./helpers { invisible_text }
import ./lake
import ./screens { cell_on, her_coat, lines_on }

// A Session runs the view with no terminal.
type Player { app: App, session: ui.Session, is_unsaved: Bool = false }

fn Player.new() -> Player { Player { app: App.new(), session: ui.Session.new((80, 24)) } }

// Returns the screen just after these keys are typed.
fn Player.frame_after(edit self, keys: Str) -> tui.Frame {
  @session.send_keys(as_typed(keys))
  @session.render((edit provider) => with ui.View = edit provider { show(edit @app, @is_unsaved) })
}

fn Player.press(edit self, keys: Str) -> Text { @frame_after(keys).text() }

fn Player.screen(edit self) -> Text { @press("") }

// Returns the lines under the lake, just after these keys are typed.
fn Player.advice_after(edit self, keys: Str) -> List<Text> {
  screen = @press(keys)
  screen.lines()[1 + canvas.rows..rows - 1]
    .filter(line => not line.is_blank())
    .map(line => "{line.trim()}")
}

// The color of the first letter on this line of the advice.
fn Player.advice_color(edit self, line: Int) -> tui.Color? {
  runs = @frame_after("").runs()
  runs[1 + canvas.rows + line].first_where(run => not run.text.is_blank())?.style.color
}

fn Player.is_at(self, x: Int, y: Int) -> Bool { @app.now.game.keeper == Spot { x, y } }

// Returns the screens that follow, until nothing moves.
fn Player.watch(edit self) -> List<Text> {
  var screens = List<Text>()
  while @app.is_animating() {
    @session.advance(film.shot_time)
    screens.push(@screen())
  }

  screens
}

fn screen_after(keys: Str) -> Text {
  var player = Player.new()
  player.press(keys)
}

test "the first screen names the lake, and says what to do" {
  expect screen_after("")
    .contains(each("1/11 First Cut", "Huts 0/1", "Day 1 of 4", "onto the winch.", "q quit"))
}

test "the advice follows a lake from its stake to its winch" {
  var player = Player.new()
  expect player.press("_").contains("Plant the stake first")
  expect player.press("l2").contains("rock or shore")
  expect player.press("llllll").contains("won't budge")
  expect player.press("kllj2").contains("12 cells of the rim left to saw")
  expect player.press("x").contains("whole rim")
  expect player.press("_").contains("The disc is free")
  expect player.press("x").contains("a new day")
  expect player.press("x").contains("on the hook")
  expect player.press("lllllkl").contains("All ashore in 1 day. The old keeper did no better.")
}

test "the advice says whether Space can finish the rim, and if not, why" {
  expect screen_after(first_stake).contains("Walk the rim, or press Space.")
  expect screen_after("llllll1").contains("A hut is on the rim")

  // On Rotten Ice, this circle's rim crosses one cell of thin ice.
  expect screen_after("nnnnnnkllllll1_")
    .contains("1 cell of the rim left to saw. She can't get there on firm ice.")
}

test "on thin ice Space does nothing, and the advice is to step off" {
  var player = Player.new()
  said = player.advice_after("nnnnnnkllllll1l")
  before = player.app.now
  expect player.is_at(8, 3)

  refusal = player.advice_after("_")
  expect player.app.now == before
  expect refusal == ["She's on thin ice. Step off it yourself first."]
  expect said == ["4 cells of the rim left to saw. Step off the thin ice first."]

  expect player.advice_after("u")
    == ["5 cells of the rim left to saw. Walk the rim, or press Space."]
  expect player.is_at(7, 3) and player.app.now.game.lake.at(Spot { x: 8, y: 3 }) is :thin
}

test "Space works again once she's off the thin ice" {
  expect screen_after("nnnnnnkllllll1lh_").contains("The disc is free")
}

test "on thin ice with no stake, Space asks for the stake" {
  expect screen_after("nnnnnnklllllll_").contains("Plant the stake first, with 1, 2 or 3.")
}

test "huts and boats are counted apart" { expect screen_after("p").contains("Huts 0/2  Boats 0/1") }

test "the arrows walk as h, j, k and l do" {
  expect screen_after("\x1b[C\x1b[C\x1b[A\x1b[D\x1b[B") == screen_after("llkhj")
  expect screen_after("llkhj") != screen_after("")
}

test "n and p go round the lakes, and a best score is kept" {
  expect screen_after("p").contains("11/11")
  expect screen_after("{first_win_on_foot}n").contains("2/11 Overlap")
  expect screen_after("{first_win_on_foot}np").contains("★ best 1")
}

test "each lake waits as she left it, and has its own undo history" {
  var player = Player.new()
  expect player.press("lllnllp").contains("First Cut") and player.is_at(7, 5)
  expect player.press("lu").contains("First Cut") and player.is_at(7, 5)
  expect player.press("u") == screen_after("") and player.is_at(4, 5)
  expect player.press("u") == screen_after("")
  expect player.press("n").contains("Overlap") and player.is_at(3, 5)
}

test "a win over par has no star, until a later win matches par" {
  days = each(2, 3, 4)
  var player = Player.new()
  slow = player.press(wasted_day_keys.repeat(days - 1) + first_win_on_foot)
  expect slow.contains("All ashore in {days} days. The old keeper took 1.")
  expect slow.contains("best {days}") and not slow.contains("★")
  expect player.press("r{first_win_on_foot}").contains("★ best 1")
}

test "spring is only welcomed once every lake is won" {
  var player = Player.new()
  for index, level in levels.all {
    obey_all(edit player.app, level.solution)
    screen = player.screen()
    expect screen.contains("★ best {level.par()}")
    expect screen.contains("Every lake is cleared") == (index == levels.all.size - 1)
    player.app.obey(:next_lake)
  }
}

test "the thaw comes when the days run out" {
  var player = Player.new()
  _ = player.press("lllll")
  for _ in 0..3 { _ = player.press("1_xzhj") }
  expect player.press("1_xz").contains("This is the last day")
  expect player.press("1").contains("The thaw has come")
  expect player.press("u").contains("Day 4 of 4")
  expect player.press("r") == screen_after("")
}

// On the first lake, this frees a disc around the hut on the last day.
const last_disc = "klllj1_xhk1_xhk1_xhkklllllj2_"
const last_day_warning = "This is the last day. Plant the stake again, and the thaw comes."
const space_hauls = "It's on the hook. Walk onto the winch, or press Space, to haul it in."
const only_walking_hauls = "It's on the hook. Walk onto the winch to haul it in."

test "the last day's warning stays, under a load on the hook or a refusal, until she wins" {
  var player = Player.new()
  expect player.advice_after(last_disc) == ["The disc is free. Turn it with z or x."]
  expect player.screen().contains("Day 4 of 4")
  expect player.advice_after("xx") == [space_hauls, last_day_warning]
  expect player.advice_after("klll")
    == ["The hut won't budge. Nothing here can be pushed.", last_day_warning]
  expect player.advice_after("jlllk") == [
    "All ashore in 4 days. The old keeper took 1.",
    "Press n for the next lake, or r to play this one again.",
  ]
}

test "the last day's warning stands alone otherwise, and isn't shown over a solution" {
  var player = Player.new()
  expect player.advice_after("{last_disc}x") == [last_day_warning]
  expect player.advice_after("w")
    == ["This is how the old keeper did it. Press any key to go back."]
}

test "a load on the hook is still good news, above a warning in its own color" {
  var player = Player.new()
  _ = player.press("{last_disc}xx")
  expect player.advice_color(0) == style_of(:good).color
  expect player.advice_color(1) == style_of(:bad).color
}

test "every refusal leaves a line for the last day's warning" {
  expect each(game.Refusal.all).message.char_count() <= canvas.columns - 2
}

// Types the keys, and returns the screen once it has come to rest.
fn Player.play(edit self, keys: Str) -> Text {
  _ = @press(keys)
  _ = @watch()
  @screen()
}

fn Player.cell_at(self, x: Int, y: Int) -> lake.Cell { @app.now.game.lake.at(Spot { x, y }) }

test "Space walks her to the winch and wins the lake, and one undo takes that back" {
  var player = Player.new()
  _ = player.play(first_hook)
  expect player.is_at(10, 6) and player.advice_after("") == [space_hauls]

  won = player.play("_")
  expect player.is_at(15, 5) and won.contains("All ashore in 1 day.") and won.contains("★ best 1")
  expect player.play("u").contains("★ best 1")
  expect player.is_at(10, 6) and player.cell_at(13, 5) is :hut
}

test "the player sees each of her steps to the winch, and then the haul" {
  var player = Player.new()
  _ = player.play(first_hook)
  _ = player.press("_")

  var shots = List<film.Shot>()
  while player.app.is_animating() {
    shots.push(player.app.shot())
    player.app.advance_film()
  }

  expect shots[..7].map(shot => (shot.game.keeper.x, shot.game.keeper.y))
    == [(10, 6), (11, 6), (12, 6), (13, 6), (14, 6), (14, 5), (15, 5)]
  expect shots.last()?.motion is some(:haul(:hut, _))
}

test "a press of Space that has rim to saw hauls nothing, and the next one does" {
  var player = Player.new()
  expect player.play("{first_hook}1").contains("Day 2 of 4")
  expect player.advice_after("") == [only_walking_hauls]
  expect player.play("_").contains("Huts 0/1") and player.is_at(11, 5)
  expect player.advice_after("") == [space_hauls]
  won = player.play("_")
  expect won.contains("All ashore") and won.contains("best 2") and not won.contains("★")
}

test "Space can win on the last day" {
  var player = Player.new()
  expect player.advice_after("{last_disc}xx") == [space_hauls, last_day_warning]
  expect player.play("_").contains("All ashore in 4 days.")
}

test "after the thaw, Space leaves a load on its hook" {
  var player = Player.new()
  thawed = player.play("{last_disc}xx1")
  before = player.app.history_of(0)
  expect player.play("_") == thawed and player.app.history_of(0) == before
}

test "once the hook is empty, Space does nothing, and leaves nothing more to undo" {
  var player = Player.new()
  hauled = player.play("nnnkllllllllllj3_xxlllllk2_x_")
  expect hauled.contains("Neighbours") and hauled.contains("Huts 1/2  Day 2 of")
  expect player.is_at(17, 4)
  expect player.play("_") == hauled and player.app.refusal is none
  expect player.play("u").contains("Huts 0/2")
  expect player.is_at(15, 6) and player.cell_at(15, 4) is :hut
}

test "Space hauls in a boat, which leaves open water" {
  var player = Player.new()
  won = player.play("nnnnklklklllllljjj2lljjhhhlkkkklljkhhhxxllkk1ljhkklxx_")
  expect won.contains("The Skiff") and won.contains("All ashore in 2 days.")
  expect player.is_at(16, 4) and player.cell_at(14, 4) is :hole
}

// On The Floe, this leaves the hut on the hook, and her cut off by open water.
const adrift = "ppklllll3hhhkklkljjjjjjkhkhxxl2lljjhhhkhkkxhjjhhjh3jjjkklllkkkhhhkxxkkhhhk2"
  + "jllkkjjjhklkkklkkhhhjhjhjjjjlxxll1hjlkkxxx"

test "with no way to the winch, Space is refused, and changes nothing" {
  var player = Player.new()
  _ = player.play(adrift[..adrift.size - 1])
  before_turn = player.app.now
  expect player.play("x").contains("The Floe") and player.is_at(7, 3)
  expect player.advice_after("") == [only_walking_hauls]
  before = player.app.now

  expect player.advice_after("_") == ["She can't get to the winch."] and player.app.now == before
  _ = player.play("u")
  expect player.app.now == before_turn
}

// On Break-Up, this leaves a hut on the western hook, and the boat on the eastern one.
const two_hooks = "pkkllllll3hhhkkllkllljjjhjjjhhkhkhxllljjljlljl2lljhjhhkhkklkllljxklkk2"
  + "lljjhhhhkkkklllljxxkllll2lljjhhhkhkkklllljxkklklhxkhhhhhhhhhhhhhhk2_xx"

test "of two loads, Space hauls in the nearer, and the other waits for another press" {
  var player = Player.new()
  _ = player.play(two_hooks)
  expect player.is_at(1, 3) and player.cell_at(2, 4) is :hut and player.cell_at(17, 3) is :boat
  expect player.play("_").contains("Huts 2/2  Boats 0/1") and player.is_at(0, 4)
  won = player.play("_")
  expect player.is_at(19, 3) and won.contains("All ashore in 5 days.") and won.contains("★ best 5")
}

test "the help says that Space hauls" {
  expect lines_on(screen_after("?"))
    .has("Space Saw the rim on firm ice, or else walk to the winch and haul a load.")
}

// On Break-Up, this leaves her on thin ice with water all round.
const dead_end = "pkkkkllllllllll"
const stranded = "She's stranded. Press u to undo, or r to start again."

test "the advice says when she's stranded, whatever key is refused, until she undoes it" {
  var player = Player.new()
  expect player.advice_after(dead_end) == [stranded] and player.is_at(10, 2)
  expect player.advice_color(0) == style_of(:bad).color
  for key in "l1x_".chars { expect player.advice_after("{key}") == [stranded] }
  expect player.advice_after("u") == [player.app.level().tip] and player.is_at(9, 2)
}

test "being stranded outranks the last day's warning" {
  var player = Player.new()
  expect player.advice_after("p{wasted_day_keys.repeat(8)}kkkklllllllll") == [last_day_warning]
  expect player.advice_after("l") == [stranded]
}

test "a solution that she watches while stranded has its own caption" {
  var player = Player.new()
  expect player.advice_after("{dead_end}w")
    == ["This is how the old keeper did it. Press any key to go back."]
  expect player.advice_after("u") == [stranded]
}

test "she isn't stranded while she can turn a disc" {
  var player = Player.new()
  expect player.advice_after("pklkklllllll2hhkjjljkkkkljll")
    == ["The disc is free. Turn it with z or x."]
  expect player.is_at(10, 2)
  _ = player.press("x")
  expect player.is_at(9, 5)
}

test "she isn't stranded while she can plant the stake" {
  var player = Player.new()
  expect player.advice_after("nnnnllllj1hkljjhllz1jhhhkkllzz1")
    == ["3 cells of the rim left to saw. She can't get there on firm ice."]
  expect player.is_at(8, 5)
}

test "at the thaw she's drawn on the nearest shore with no stake, and undo puts her back" {
  var player = Player.new()
  screen = player.press("klllj1_xhk1_xhk1_xhk1_xhk1")
  expect screen.contains("The thaw has come") and player.is_at(7, 5)
  expect cell_on(screen, 5, 3)[1] == her_coat and screen.count(her_coat) == 1

  // The stake and the whole of its circle are plain water.
  for x in 6..=8 {
    for y in 4..=6 { expect cell_on(screen, x, y) == ["~~  ", "  ~~"] }
  }

  expect player.advice_after("u") == [last_day_warning]
  undone = player.screen()
  expect undone.contains("Day 4 of 4") and cell_on(undone, 7, 5)[1] == her_coat
}

test "of two cells of shore in a row that are as near, she's drawn on the left one" {
  var player = Player.new()
  screen = player.press("{last_disc}xx1")
  expect screen.contains("The thaw has come") and player.is_at(10, 6)
  expect cell_on(screen, 8, 8)[1] == her_coat and screen.count(her_coat) == 1
}

test "all of the first screen shows on a terminal with 16 colors" {
  var player = Player.new()
  expect invisible_text(player.frame_after(""), :ansi16) == ""
}

test "every page, score and kind of advice shows in every palette" {
  var player = Player.new()
  frame = player.frame_after(
    each(
      "",
      "?",
      "w",
      "x",
      first_win_on_foot,
      "{first_win_on_foot}m",
      "{first_win_on_foot}mj",
      wasted_day_keys.repeat(3) + "lll1",
    )
  )
  expect invisible_text(frame, each(:ansi16, :ansi256, :true_color)) == ""
}

test "a small terminal is told what's needed" {
  var player = Player.new()
  player.session.resize(each((79, 24), (80, 23)))
  expect player.screen().contains("80 by 24")
}

test "q quits from a terminal that shrank during the help or a solution, as it says" {
  var player = Player.new()
  _ = player.press(each("?", "w"))
  player.session.resize((70, 20))
  expect player.screen().contains("or press q")
  _ = player.press("q")
  expect player.session.has_quit()
}

test "no key reaches a page that the terminal is too small to show, and q always quits" {
  var player = Player.new()
  before = player.press(first_stake + each("", "_", "?", "w", "m"))
  small = each((79, 24), (80, 23))
  for key in "hjkl123_zxurnpwm?a\r".chars {
    player.session.resize(small)
    _ = player.press("{key}")
    player.session.resize((80, 24))
    expect player.screen() == before
  }

  player.session.resize(small)
  _ = player.press("q")
  expect player.session.has_quit()
}

test "a screen of any size can be drawn" {
  var player = Player.new()
  player.session.resize((each(0, 1, 80, 81, 250), each(0, 1, 24, 25, 70)))
  expect player.screen() succeeds
}

test "sawing, turning and hauling are shown in motion, and then the screen rests" {
  var player = Player.new()
  _ = player.press(first_stake)
  for keys in ["_", "x", "xllllkl"] {
    _ = player.press(keys)
    expect Set.of(player.watch()).size > 4
    expect player.session.next_timeout() is none
  }
}

test "keys that are typed ahead do the same as keys that wait for the film" {
  var patient = Player.new(), hasty = Player.new()
  for key in first_win_on_foot.chars {
    _ = patient.press("{key}")
    _ = patient.watch()
  }

  _ = hasty.press(first_win_on_foot)
  _ = hasty.watch()
  expect hasty.screen() == patient.screen()
}

test "even a key that does nothing cuts an animation short, or closes the help or a solution" {
  var player = Player.new()
  _ = player.press("{first_stake}_" + each("", "x", "?", "w"))
  before = player.app.now
  _ = player.press(each("a", "\r", "\x1b[1;2C"))  // The last is Shift and the right arrow.
  expect not player.app.is_animating() and not player.app.is_reading_help
  expect player.app.now == before
}

test "a second restart leaves nothing more to undo" {
  var player = Player.new()
  _ = player.play("lllrr")
  expect player.is_at(4, 5)
  _ = player.play("u")
  expect player.is_at(7, 5)
}

test "of the turns of a plain disc that she rides at its stake, only the first is there to undo" {
  var player = Player.new()
  _ = player.play("lll1_hjxxx")
  expect player.is_at(7, 5)
  expect player.advice_after("u") == ["The disc is free. Turn it with z or x."]
}

test "after a win, no move changes the screen or leaves anything to undo" {
  var player = Player.new()
  won = player.play(first_win)
  for key in "h1x_".chars { expect player.play("{key}") == won }
  _ = player.play("u")
  expect player.is_at(10, 6)
}

test "Backspace undoes as u does" {
  expect screen_after("lll1" + each("u", "\x7f")) == screen_after("lll")
}

test "w shows a solution, and any key goes back to the game as it was" {
  var player = Player.new()
  before = player.press("lll")
  expect player.press("w").contains("how the old keeper did it")
  expect player.press(each("l", "q", "w", "\r")) == before and not player.session.has_quit()
}

test "watching a solution to its end wins nothing" {
  var player = Player.new()
  _ = player.press("w")
  expect player.watch().any(screen => screen.contains("Huts 1/1"))
  expect player.screen() == screen_after("")
}

test "the help fits on the screen, and any key closes it" {
  text = screen_after("?")
  expect text.contains("Circles in the Lake")
    and text.contains("go back")
    and not text.contains("…")
  expect screen_after("?l") == screen_after("")
}

fn marked_on(screen: Str) -> List<Text> { lines_on(screen).filter(line => line.starts_with(">")) }

test "the help and the line of keys both show m, and the line of keys is whole" {
  expect lines_on(screen_after("?")).any(line => line.starts_with("m List the lakes"))
  expect lines_on(screen_after("")).last()
    == "←↑↓→ walk 123 stake Space saw z x turn u undo m n p lake ? help q quit"
}

test "the list gives each lake's state, and goes to the one that's marked" {
  var player = Player.new()
  expect lines_on(player.press("klllj1_xhk1_xhk1_xhk1_xhk1nllnm")) == [
    "The lakes",
    "1 First Cut par 1 thawed",
    "2 Overlap par 3 day 1",
    "> 3 Skerries par 5",
    "4 Neighbours par 2",
    "5 The Skiff par 2",
    "6 The Lead par 3",
    "7 Rotten Ice par 2",
    "8 Stepping Stone par 3",
    "9 The Way Home par 3",
    "10 The Floe par 4",
    "11 Break-Up par 5",
    "Cleared 0 of 11. Stars 0.",
    "Choose with ↑ and ↓, and press Enter or Space. Any other key goes back.",
  ]

  expect marked_on(player.press("kkk")) == ["> 11 Break-Up par 5"]
  expect player.advice_after("j" + each("\r", "_") + "u") == [last_day_warning]
  screen = player.screen()
  expect screen.contains("First Cut") and screen.contains("Day 4 of 4") and player.is_at(7, 5)
}

test "the arrows move the mark as k and j do" {
  expect marked_on(screen_after("m\x1b[A")) == ["> 11 Break-Up par 5"]
  expect marked_on(screen_after("m\x1b[B")) == ["> 2 Overlap par 3"]
}

test "a lake is cleared once it has a best score, whatever its state now" {
  var player = Player.new()
  _ = player.press("p")
  obey_all(edit player.app, player.app.level().solution)
  (keys, state) = each(("", " won"), ("u", " day 2"), ("r", ""), ("rlh", ""))
  lines = lines_on(player.press("n{wasted_day_keys}{first_win_on_foot}{keys}m"))
  expect lines[1] == "> 1 First Cut par 1 best 2{state}"
  expect lines[11] == "11 Break-Up par 5 ★ best 5 won"
  expect lines[12] == "Cleared 2 of 11. Stars 1."
}

test "in the list, any other key only goes back" {
  var player = Player.new()
  before = player.press("lll")
  _ = player.press("mj")
  expect player.press(each("q", "l", "m", "n", "u", "?", "\x1b", "\x1b[1;2B")) == before
  expect not player.session.has_quit()
}

test "picking another lake ends a run of steps, but picking her own doesn't" {
  expect screen_after("llmj\rmk\rlu") == screen_after("ll")
  expect screen_after("llm\rlu") == screen_after("")
}

test "news of a damaged logbook stays until the first key, even one that does nothing" {
  var player = Player { ..Player.new(), app: App.after_damage() }
  player.session.advance(1m)
  expect player.advice_after("") == ["The logbook was damaged, so it's been set aside."]
  key = each("l", "a", "u", "\x1b[1;2C")
  expect player.press(key) == screen_after(key)
}

test "Not saved shows on every page, in every palette, and hides nothing but one hint" {
  keys = each("", "p", "?", "m", "w", first_win_on_foot, "{last_disc}xx")
  var player = Player { ..Player.new(), is_unsaved: true }
  frame = player.frame_after(keys)
  expect invisible_text(frame, each(:ansi16, :ansi256, :true_color)) == ""
  expect frame.text().contains("Not saved")
  expect lines_on(frame.text().replace("Not saved", ""))
    == lines_on(screen_after(keys).replace("←↑↓→ walk", ""))
}

test "Not saved shows on a terminal of any size that has room for it" {
  var player = Player { ..Player.new(), is_unsaved: true }
  player.session.resize((each(40, 80, 81, 250), each(10, 24, 25, 70)))
  screen = player.screen()
  expect screen.contains("Not saved") and screen.contains("q")
}

test "every lake's tip fits under it" {
  index = each(0..levels.all.size)
  expect screen_after("n".repeat(index)).words().list().join(" ").contains(levels.all[index].tip)
}

// The view recovers from a panic, so only a Session shows one.
test "any keys on any lake can be drawn" (lake: u8, choices: [u8; 12]) {
  set_time_limit(120s)
  keys = ["llll", "hh", "jj", "kk", "l", "1_", "2_", "3_", "x", "z", "u", "r"]
  var player = Player.new()
  _ = player.press("n".repeat(Int(lake) % levels.all.size) + "lll")
  for choice in choices {
    expect player.press(keys[Int(choice) % keys.size]).contains("q quit")
  }
}
