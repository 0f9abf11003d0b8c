// These tests run whole games, one after another or side by side, on a simulated machine.
import codec
import file_details
import io
import system { OpenFile }
import unix { FileControl }
import extra/tui
import server/scenarios { HostProcess, becomes_true, start_command }
import /test/notation { as_typed, first_hook, first_win, first_win_on_foot, last_disc }
import ./main
import ./screens { hut_on, keeper_on, lines_on }

with scenarios

const logbook_file = "state/circles/logbook"

// A scene's working folder is /here.
fn with_state_folder(scene: fn()) {
  scenarios.run(main.main, autostart: false, settings: ["XDG_STATE_HOME=/here/state"], scene)
}

fn screen_of(game: HostProcess) -> Text {
  var pane = tui.Pane.new(80, 24, 0)
  _ = pane.push(game.terminal_output().bytes)
  pane.frame(0).text()
}

fn open_game() -> HostProcess {
  game = start_command("", has_terminal: true)
  expect becomes_true(1s, () => screen_of(game).contains("q quit"))
  game
}

fn press(game: HostProcess, keys: Str) { game.type_text(as_typed(keys)) }

// Returns the screen once it has come to rest, and a quick disk has saved the game.
fn settle(game: HostProcess) -> Text {
  scenarios.wait(900ms)
  screen_of(game)
}

// Types the keys, and returns the screen once it has come to rest.
fn play(game: HostProcess, keys: Str) -> Text {
  press(game, keys)
  settle(game)
}

fn quit(game: HostProcess, after: Str = "") {
  press(game, "{after}q")
  expect game.wait_for_exit(10s) == 0
}

fn reopen_after(keys: Str) -> HostProcess {
  quit(open_game(), after: keys)
  open_game()
}

fn shows_win(screen: Str) -> Bool {
  screen.contains("First Cut  ★ best 1") and keeper_on(screen) == (15, 5)
}

fn opens_won() -> Bool {
  opened = settle(open_game())
  shows_win(opened) and not opened.contains("Not saved")
}

type Exit = quit | ctrl_c | terminate | hang_up | kill | power_cut

fn end_by(game: HostProcess, exit: Exit) {
  match exit {
    :quit => press(game, "q")
    :ctrl_c => press(game, "\x03")
    :terminate => game.signal(:term)
    :hang_up => game.signal(:hup)
    :kill => game.signal(:kill)
    :power_cut => {
      scenarios.power_loss()
      scenarios.main_host().start()
    }
  }
}

test "however the game ends, it opens where she stopped, with her undo history" {
  exit = each(Exit.all)
  with_state_folder(() => {
    first = open_game()
    press(first, "nkllllllllllj2_xx")
    scenarios.wait(if exit is :kill | :power_cut { 1s } else { 1ms })
    if exit is :quit { quit(first) } else { end_by(first, exit) }
    expect first.wait_for_exit(10s) is not none

    second = open_game()
    opened = screen_of(second)
    expect opened.contains("Overlap") and opened.contains("Day 1 of")
    expect keeper_on(opened) == (9, 6) and hut_on(opened) == (12, 5)
    expect lines_on(opened)
      .has("Turn it as often as you like, or plant the stake again to start a new day.")

    undone = play(second, "uu")
    expect keeper_on(undone) == (13, 4) and hut_on(undone) == (10, 5)
    expect lines_on(undone).has("The disc is free. Turn it with z or x.")
  })
}

test "a change that's made during a slow save is saved before the game ends" {
  exit = each(Exit.quit, :ctrl_c, :terminate, :hang_up)
  with_state_folder(() => {
    first = open_game()
    scenarios.set_disk_fault(:slow(200ms))
    press(first, "l")
    scenarios.wait(50ms)
    press(first, if exit is :quit { "llq" } else if exit is :ctrl_c { "ll\x03" } else { "ll" })
    expect becomes_true(1s, () => exit is :quit | :ctrl_c or keeper_on(screen_of(first)) == (7, 5))
    if exit is :terminate | :hang_up { end_by(first, exit) }
    expect first.wait_for_exit(10s) is not none
    scenarios.set_disk_fault(:ok)
    expect keeper_on(screen_of(open_game())) == (7, 5)
  })
}

test "on a very slow disk, a win is saved after the terminal closes or a request to terminate" {
  exit = each(Exit.hang_up, :terminate)
  with_state_folder(() => {
    quit(open_game())
    scenarios.set_disk_fault(:slow(2s))
    game = start_command("", has_terminal: true)
    _ = play(game, first_hook)
    scenarios.wait(15s)
    press(game, "k")
    scenarios.wait(100ms)
    press(game, "_")
    expect becomes_true(1s, () => screen_of(game).contains("★ best 1"))
    end_by(game, exit)
    expect game.wait_for_exit(15s) is not none
    scenarios.set_disk_fault(:ok)
    expect opens_won()
  })
}

const ctrl_z = "\x1a"
const off_screen = "\x1b[?1049l"

// Returns how long it took the game to end, or to give the terminal back as it's suspended.
// A scene resumes a game at once, so this then stops it.
fn stop_once_off_screen(game: HostProcess) -> Duration {
  var waited = 0s
  while game.exit_code() is none and not game.terminal_output().contains(off_screen) {
    expect waited < 2m
    scenarios.wait(50ms)
    waited += 50ms
  }

  game.signal(:stop)
  waited
}

test "a win that comes together with Ctrl-Z is saved before the game is suspended" {
  with_state_folder(() => {
    first = open_game()
    _ = play(first, first_hook)
    scenarios.set_disk_fault(:slow(200ms))
    press(first, "_{ctrl_z}")
    expect stop_once_off_screen(first) < 1s
    scenarios.set_disk_fault(:ok)

    second = open_game()
    opened = settle(second)
    expect shows_win(opened) and opened.contains("Not saved")
    quit(second)
    end_by(first, :kill)
    expect first.wait_for_exit(1s) is not none and opens_won()
  })
}

// How the disk treats the last of her play. It works by the time that she leaves.
type DiskState = quick | slow(Duration) | mended

// She takes two steps, the second of them during any slow save of the first, and then leaves.
fn check_leaving(disk: DiskState, leave: fn(HostProcess)) {
  with_state_folder(() => {
    game = open_game()
    _ = settle(game)
    if disk is :slow(sync) { scenarios.set_disk_fault(:slow(sync)) }
    if disk is :mended { scenarios.set_disk_fault(:full) }
    for _ in 0..2 {
      press(game, "l")
      scenarios.wait(50ms)
    }

    if disk is :mended { scenarios.set_disk_fault(:ok) }
    leave(game)

    // It takes no longer than those two saves, and they survive a power cut.
    saving = if disk is :slow(sync) { sync * 4 } else { 0s }
    expect stop_once_off_screen(game) <= saving + 100ms
    scenarios.set_disk_fault(:ok)
    end_by(game, :power_cut)
    expect keeper_on(screen_of(open_game())) == (6, 5)
  })
}

// On the slowest of these, the two saves take almost a minute.
const working_disks: List<DiskState> = [:quick, :slow(200ms), :slow(2s), :slow(14s), :mended]

test "on any disk that works, all her play is saved however she ends the game" {
  exit = each(Exit.quit, :ctrl_c, :terminate, :hang_up)
  check_leaving(each(working_disks), game => end_by(game, exit))
}

test "on any page and any disk that works, all her play is saved before Ctrl-Z suspends" {
  (page, is_too_small) = each(("", false), ("?", false), ("m", false), ("w", false), ("", true))
  check_leaving(each(working_disks), game => {
    if is_too_small { game.resize(40, 10) }
    press(game, "{page}{ctrl_z}")
  })
}

test "Ctrl-Z waits no longer than a failing save takes, or a minute, and play then resumes" {
  (fault, wait) = each((scenarios.DiskFault.error, 0s), (scenarios.DiskFault.slow(90s), 1m))
  with_state_folder(() => {
    game = open_game()
    _ = settle(game)
    scenarios.set_disk_fault(fault)
    press(game, "l{ctrl_z}")
    expect wait <= stop_once_off_screen(game) <= wait + 100ms
    scenarios.set_disk_fault(:ok)
    game.signal(:cont)
    scenarios.wait(1m)
    resumed = play(game, "l")
    expect keeper_on(resumed) == (6, 5) and not resumed.contains("Not saved")
    quit(game)
    expect keeper_on(screen_of(open_game())) == (6, 5)
  })
}

test "a game whose last save outlasts its minute is ended then" {
  exit = each(Exit.terminate, :hang_up)
  with_state_folder(() => {
    game = open_game()
    _ = settle(game)
    scenarios.set_disk_fault(:slow(90s))
    _ = play(game, "l")
    end_by(game, exit)
    expect game.wait_for_exit(59s) is none and game.wait_for_exit(2s) is not none
  })
}

test "a signal that comes while Ctrl-Z is waiting ends the game, and doesn't suspend it" {
  exit = each(Exit.terminate, :hang_up)
  check_leaving(:slow(1s), game => {
    press(game, ctrl_z)
    scenarios.wait(50ms)
    end_by(game, exit)
    expect game.wait_for_exit(5s) is not none and game.terminal_output().count(off_screen) == 1
  })
}

test "a restart can still be undone after she reopens the game, and keeps her best score" {
  with_state_folder(() => {
    game = reopen_after("{first_win_on_foot}r")
    opened = screen_of(game)
    expect opened.contains("First Cut  ★ best 1") and keeper_on(opened) == (4, 5)
    expect lines_on(play(game, "u")).has("Press n for the next lake, or r to play this one again.")
    undone = play(game, "u")
    expect keeper_on(undone) == (14, 5) and undone.contains("It's on the hook.")
    expect undone.contains("★ best 1")
  })
}

test "a win by Space is saved, and one undo takes back the whole press after she reopens" {
  with_state_folder(() => {
    game = reopen_after(first_win)
    opened = screen_of(game)
    expect opened.contains("All ashore in 1 day.") and opened.contains("★ best 1")
    expect keeper_on(opened) == (15, 5)
    undone = play(game, "u")
    expect keeper_on(undone) == (10, 6) and hut_on(undone) == (13, 5)
    expect undone.contains("★ best 1")
  })
}

// What an earlier version of the game wrote after a win of First Cut and the keys nllr.
const won_logbook_hex = """
  16851c178261162f3e01ab02f583058766c134076ac13682c0eb49c13682c06f72c13682c06f72c1
  3682c06f72c13682c06f72c13682c06f72c13682c06f72c13682c06f72c13682c06f72c13682c05d
  23c1340761c1585e02c1340771c13682c06f72c13682c06f72c13682c05d23c13682c05d23c13682
  c047a3c13682c047a3c13682c047a3c13682c0eb49c13682c047a3c13682c0eb49c13682c0eb49c1
  3682c0eb49c13682c06f72c13682c06f72c13682c06f72c13682c06f72c13682c05d23c1340761c1
  3143c08d5ac1340761c13143c08d5ac1340766c13682c06f72c13682c06f72c13682c06f72c13682
  c06f72c13682c0eb49c13682c06f720162c1340762c13682c06f72c13682c06f72c070efe060e060
  e060e060e060e060e060e060e060e0
  """

fn won_logbook() -> List<u8> {
  codec.from_hex(won_logbook_hex.replace("\n", "")) else panic("it's written in hex")
}

test "the same keys still write the same logbook" {
  with_state_folder(() => {
    quit(open_game(), after: "{first_win}nllr")
    expect scenarios.read_file_bytes(logbook_file) == won_logbook()
  })
}

test "an earlier version's logbook opens, with each lake's score and undo history" {
  with_state_folder(() => {
    scenarios.write_file(logbook_file, won_logbook())
    game = open_game()
    expect screen_of(game).contains("Overlap") and keeper_on(screen_of(game)) == (1, 5)
    expect keeper_on(play(game, "u")) == (3, 5)
    expect shows_win(play(game, "p"))
    undone = play(game, "u")
    expect keeper_on(undone) == (10, 6) and hut_on(undone) == (13, 5)
  })
}

test "an undo or a change of lake is saved too" {
  with_state_folder(() => {
    quit(reopen_after("lll1"), after: "uu")
    game = open_game()
    expect keeper_on(screen_of(game)) == (4, 5)
    quit(game, after: "mk\r")
    expect screen_of(open_game()).contains("Break-Up")
  })
}

test "a solution that she watched isn't recorded as hers" {
  with_state_folder(() => {
    first = open_game()
    expect play(first, "{last_disc}xxkllljlllk").contains("All ashore in 4 days")
    expect play(first, "nw").contains("how the old keeper did it")
    scenarios.wait(30s)
    quit(first)

    second = open_game()
    list = play(second, "m")
    expect lines_on(list).has("1 First Cut par 1 best 4 won")
      and lines_on(list).has("> 2 Overlap par 3")
    expect lines_on(list).has("Cleared 1 of 11. Stars 0.")
    expect play(second, "jq").contains("2/11 Overlap") and second.exit_code() is none
  })
}

test "each damaged logbook is set aside, and she's told once" {
  with_state_folder(() => {
    news = "The logbook was damaged, so it's been set aside."
    quit(open_game(), after: "lll")
    scenarios.write_file(logbook_file, "rubbish")
    afresh = open_game()
    expect lines_on(screen_of(afresh)).has(news) and keeper_on(screen_of(afresh)) == (4, 5)
    quit(afresh, after: "ll")

    mended = open_game()
    expect not lines_on(screen_of(mended)).has(news) and keeper_on(screen_of(mended)) == (6, 5)
    quit(mended)

    scenarios.write_file(logbook_file, "more rubbish")
    expect lines_on(screen_of(open_game())).has(news)
    expect scenarios.read_file("{logbook_file}.damaged-1") == "rubbish"
    expect scenarios.read_file("{logbook_file}.damaged-2") == "more rubbish"
  })
}

test "she's told of a damaged logbook even if the sync after its renaming fails" {
  with_state_folder(() => {
    quit(open_game())
    scenarios.write_file(logbook_file, "rubbish")

    // Two syncs and the renaming come before it.
    scenarios.main_host().edit_disk(disk => { disk.failing_changes = [3] })
    game = open_game()
    expect scenarios.read_file("{logbook_file}.damaged-1") == "rubbish"
    expect lines_on(screen_of(game)).has("The logbook was damaged, so it's been set aside.")
    quit(game, after: first_win)
    expect opens_won() and scenarios.read_file("{logbook_file}.damaged-1") == "rubbish"
  })
}

// A disk on which setting a file aside reports an error, and yet has happened.
type DoubtfulRenames {}

DoubtfulRenames is FileControl {
  forward reopen, check_write_access_in, open_append, append, set_crash_log, set_crash_file
  forward make_pipe_in, remove_in, remove_folder_in, swap_in, link_in, symlink_in, any_link_in
  forward chmod_in, chown_in, set_times_in, flock, sync_filesystem, send_to_drive, set_attribute
  forward clone_file

  fn rename_new_in(
    self,
    from_folder: OpenFile,
    from: [u8],
    to_folder: OpenFile,
    to: [u8],
  ) -> FileControl.rename_new_in {
    renamed = FileControl.rename_new_in(from_folder, from, to_folder, to)
    if renamed is :done { :failed(:other) } else { renamed }
  }
}

fn main_with_doubtful_renames() -> u8 {
  with FileControl = DoubtfulRenames {} { main.main() }
}

test "she's told of a damaged logbook even if its renaming reports an error, and yet has happened" {
  settings: List<Str> = ["XDG_STATE_HOME=/here/state"]
  scenarios.run(main_with_doubtful_renames, autostart: false, settings: settings, () => {
    quit(open_game())
    scenarios.write_file(logbook_file, "rubbish")
    game = open_game()
    expect lines_on(screen_of(game)).has("The logbook was damaged, so it's been set aside.")
    quit(game, after: first_win)
    expect opens_won() and scenarios.read_file("{logbook_file}.damaged-1") == "rubbish"
  })
}

test "a logbook that's a symbolic link is left alone, and she plays afresh" {
  with_state_folder(() => {
    quit(open_game(), after: first_win)
    io.rename("state/circles/logbook", "state/circles/real")
    file_details.make_symlink("real", "state/circles/logbook")
    real = io.read("state/circles/real")

    game = open_game()
    opened = settle(game)
    expect keeper_on(opened) == (4, 5) and opened.contains("Not saved")
    expect not opened.contains("★") and not opened.contains("damaged")
    expect play(game, "l").contains("Not saved")
    quit(game)
    expect file_details.link_target("state/circles/logbook") == "real".bytes
    expect io.read("state/circles/real") == real
    expect io.list_names("state/circles") == ["logbook", "real"]
  })
}

test "quitting doesn't remake a logbook that was removed after the last save" {
  with_state_folder(() => {
    game = open_game()
    _ = play(game, "l")
    io.remove("state/circles/logbook")
    quit(game)
    expect io.list_names("state/circles").is_empty()
    expect keeper_on(screen_of(open_game())) == (4, 5)
  })
}

test "--help and a stray operand need no terminal, and don't make the logbook's folder" {
  with_state_folder(() => {
    help = scenarios.run_command("--help")
    expect help.exit_code == 0 and help.stdout.starts_with("usage: circles")
    refused = scenarios.run_command("3")
    expect refused.exit_code == 2 and refused.stderr.contains("doesn't take any operands")
    expect not io.exists("state")
  })
}

test "the logbook is under HOME if XDG_STATE_HOME is unset or empty, and not if it's a full path" {
  (variable, is_under_home) = each(
    ("UNRELATED=state", true),
    ("XDG_STATE_HOME=", true),
    ("XDG_STATE_HOME=/here/state", false),
  )
  scenarios.run(main.main, autostart: false, settings: ["HOME=/here/home", variable], () => {
    expect keeper_on(screen_of(reopen_after("lll"))) == (7, 5)
    expect (scenarios.read_file_bytes("home/.local/{logbook_file}") is not none) == is_under_home
    expect (scenarios.read_file_bytes(logbook_file) is none) == is_under_home
  })
}

test "a quoted ~ in XDG_STATE_HOME leaves the logbook under HOME" {
  settings: List<Str> = ["HOME=/home", "XDG_STATE_HOME=~/.local/state"]
  scenarios.run(main.main, autostart: false, settings: settings, () => {
    names = io.list_names(".")
    quit(open_game(), after: first_win)
    expect opens_won() and io.exists("/home/.local/state/circles/logbook")
    expect io.list_names(".") == names
  })
}

test "with only relative paths, she can win, but nothing is saved" {
  scenarios.run(
    main.main,
    autostart: false,
    settings: ["XDG_STATE_HOME=state", "HOME=home"],
    () => {
      names = io.list_names(".")
      game = open_game()
      expect screen_of(game).contains("Not saved")
      won = play(game, first_win)
      expect shows_win(won) and won.contains("Not saved")
      quit(game)
      expect io.list_names(".") == names
    },
  )
}

test "with nowhere to save, it says so, and she can still win and quit" {
  settings: List<Str> = each([], ["XDG_STATE_HOME=/here/plain"])
  scenarios.run(
    main.main,
    autostart: false,
    settings: settings,
    files: [("plain", "a file")],
    () => {
      game = open_game()
      expect screen_of(game).contains("Not saved")
      won = play(game, first_win_on_foot)
      expect won.contains("All ashore in 1 day.") and won.contains("Not saved")
      quit(game)
      expect scenarios.read_file("plain") == "a file"
    },
  )
}

test "a failed save shows until one works, at the next change or as she quits" {
  (fault, is_changed) = (each(scenarios.DiskFault.full, :error), each(true, false))
  with_state_folder(() => {
    game = open_game()
    expect not play(game, "l").contains("Not saved")
    scenarios.set_disk_fault(fault)
    expect play(game, "l").contains("Not saved")
    scenarios.set_disk_fault(:ok)
    expect settle(game).contains("Not saved")
    if is_changed { expect not play(game, "k").contains("Not saved") }
    quit(game)
    expect keeper_on(screen_of(open_game())) == (6, if is_changed { 4 } else { 5 })
  })
}

test "a backup that's put back during play is kept, and the next game opens from it" {
  is_moved = each(false, true)
  with_state_folder(() => {
    quit(open_game(), after: first_win)
    io.rename("state/circles/logbook", "backup")
    backup = io.read("backup")
    game = open_game()
    expect not play(game, "l").contains("Not saved")
    if is_moved {
      io.rename("backup", "state/circles/logbook")
    } else {
      scenarios.write_file(logbook_file, backup)
    }

    stepped = play(game, "l")
    expect keeper_on(stepped) == (6, 5) and stepped.contains("Not saved")
    quit(game)
    expect scenarios.read_file_bytes(logbook_file) == backup and opens_won()
  })
}

test "a backup is kept even if it lands while a save is waiting for a slow disk" {
  delay = 500ms + 1s * each(0..5)
  with_state_folder(() => {
    game = open_game()
    _ = settle(game)
    backup = io.read("state/circles/logbook")
    _ = play(game, "l")
    scenarios.set_disk_fault(:slow(2s))
    press(game, "l")
    scenarios.wait(delay)
    scenarios.write_file(logbook_file, backup)
    press(game, "l")
    expect becomes_true(10s, () => screen_of(game).contains("Not saved"))
    quit(game)
    expect scenarios.read_file_bytes(logbook_file) == backup
  })
}

test "a logbook that's damaged during play is left alone, and saving goes on once it's removed" {
  with_state_folder(() => {
    game = open_game()
    expect not play(game, "l").contains("Not saved")
    scenarios.write_file(logbook_file, "rubbish")
    expect play(game, "l").contains("Not saved") and scenarios.read_file(logbook_file) == "rubbish"
    scenarios.remove_file(logbook_file)
    expect not play(game, "l").contains("Not saved")
    quit(game)
    expect keeper_on(screen_of(open_game())) == (7, 5)
    expect io.list_names("state/circles") == ["logbook"]
  })
}

test "a game still knows its own logbook after either sync of a save has failed" {
  good_syncs = each(0, 1)
  with_state_folder(() => {
    game = open_game()
    expect not settle(game).contains("Not saved")
    scenarios.set_disk_fault(:error_after(good_syncs))
    expect play(game, "l").contains("Not saved")
    scenarios.set_disk_fault(:ok)
    expect not play(game, "l").contains("Not saved")
    quit(game)
    expect keeper_on(screen_of(open_game())) == (6, 5)
  })
}

test "a second game opens from the logbook, but never writes it" {
  with_state_folder(() => {
    first = open_game()
    expect not play(first, "lll").contains("Not saved")
    second = open_game()
    expect keeper_on(screen_of(second)) == (7, 5) and screen_of(second).contains("Not saved")
    quit(first, after: "k")
    expect play(second, "jj").contains("Not saved")
    quit(second)

    third = settle(open_game())
    expect keeper_on(third) == (7, 4) and not third.contains("Not saved")
  })
}

test "of games that start at the same moment, just one saves" {
  set_time_limit(120s)
  with_state_folder(() => {
    games = simulate(only: [], () => {
      started = List.filled_by(3, _ => start_command("", has_terminal: true))
      for steps, game in started { press(game, "l".repeat(steps + 1)) }
      scenarios.wait(1m)
      started
    })

    [saver] =
      games.filter(game => not screen_of(game).contains("Not saved")) else panic("one game saves")
    place = keeper_on(screen_of(saver))
    for game in games { quit(game) }
    expect keeper_on(screen_of(open_game())) == place
  })
}

test "no crash, power cut or failing disk spoils the logbook, or loses what was saved before" {
  set_time_limit(120s)
  with_state_folder(() => {
    quit(open_game(), after: "l")
    simulate(() => {
      game = start_command("", has_terminal: true)
      for keys in ["l", "lq"] {
        scenarios.wait(100ms)
        press(game, keys)
      }

      if game.wait_for_exit(1m) is none { end_by(game, :kill) }
    })

    opened = screen_of(open_game())
    expect keeper_on(opened) is some((5..=7, 5)) and not opened.contains("damaged")
  })
}
