// That her play is saved however the game ends or is suspended.
import server/scenarios { HostProcess, becomes_true, start_command }
import /src/screens { hut_on, keeper_on, lines_on }
import /test/notation { first_hook }
import ./machine { Exit, end_by, open_game, opens_won, play, press, quit, screen_of, settle }
import ./machine { shows_win, with_state_folder }

with scenarios

const ctrl_z = "\x1a"
const off_screen = "\x1b[?1049l"

// How the disk treats the last of her play. It works by the time that she leaves.
type DiskState = quick | slow(Duration) | mended

// On the slowest of these, the two saves take almost a minute.
const working_disks: List<DiskState> = [:quick, :slow(200ms), :slow(2s), :slow(14s), :mended]

// Returns how long it took the game to end, or to give the terminal back as it's suspended.
// A scene resumes a game at once, so this then stops it.
fn stop_once_off_screen(game: HostProcess) -> Duration {
  var waited = 0s
  while game.exit_code() is none and not game.terminal_output().contains(off_screen) {
    expect waited < 2m
    scenarios.wait(50ms)
    waited += 50ms
  }

  game.signal(:stop)
  waited
}

// She takes two steps, the second of them during any slow save of the first, and then leaves.
fn check_leaving(disk: DiskState, leave: fn(HostProcess)) {
  with_state_folder(() => {
    game = open_game()
    _ = settle(game)
    if disk is :slow(sync) { scenarios.set_disk_fault(:slow(sync)) }
    if disk is :mended { scenarios.set_disk_fault(:full) }
    for _ in 0..2 {
      press(game, "l")
      scenarios.wait(50ms)
    }

    if disk is :mended { scenarios.set_disk_fault(:ok) }
    leave(game)

    // It takes no longer than those two saves, and they survive a power cut.
    saving = if disk is :slow(sync) { sync * 4 } else { 0s }
    expect stop_once_off_screen(game) <= saving + 100ms
    scenarios.set_disk_fault(:ok)
    end_by(game, :power_cut)
    expect keeper_on(screen_of(open_game())) == (6, 5)
  })
}

test "however the game ends, it opens where she stopped, with her undo history" {
  exit = each(Exit.all)
  with_state_folder(() => {
    first = open_game()
    press(first, "nkllllllllllj2_xx")
    scenarios.wait(if exit is :kill | :power_cut { 1s } else { 1ms })
    if exit is :quit { quit(first) } else { end_by(first, exit) }
    expect first.wait_for_exit(10s) is not none

    second = open_game()
    opened = screen_of(second)
    expect opened.contains("Overlap") and opened.contains("Day 1 of")
    expect keeper_on(opened) == (9, 6) and hut_on(opened) == (12, 5)
    expect lines_on(opened)
      .has("Turn it as often as you like, or plant the stake again to start a new day.")

    undone = play(second, "uu")
    expect keeper_on(undone) == (13, 4) and hut_on(undone) == (10, 5)
    expect lines_on(undone).has("The disc is free. Turn it with z or x.")
  })
}

test "a change that's made during a slow save is saved before the game ends" {
  exit = each(Exit.quit, :ctrl_c, :terminate, :hang_up)
  with_state_folder(() => {
    first = open_game()
    scenarios.set_disk_fault(:slow(200ms))
    press(first, "l")
    scenarios.wait(50ms)
    press(first, if exit is :quit { "llq" } else if exit is :ctrl_c { "ll\x03" } else { "ll" })
    expect becomes_true(1s, () => exit is :quit | :ctrl_c or keeper_on(screen_of(first)) == (7, 5))
    if exit is :terminate | :hang_up { end_by(first, exit) }
    expect first.wait_for_exit(10s) is not none
    scenarios.set_disk_fault(:ok)
    expect keeper_on(screen_of(open_game())) == (7, 5)
  })
}

test "on a very slow disk, a win is saved after the terminal closes or a request to terminate" {
  exit = each(Exit.hang_up, :terminate)
  with_state_folder(() => {
    quit(open_game())
    scenarios.set_disk_fault(:slow(2s))
    game = start_command("", has_terminal: true)
    _ = play(game, first_hook)
    scenarios.wait(15s)
    press(game, "k")
    scenarios.wait(100ms)
    press(game, "_")
    expect becomes_true(1s, () => screen_of(game).contains("★ best 1"))
    end_by(game, exit)
    expect game.wait_for_exit(15s) is not none
    scenarios.set_disk_fault(:ok)
    expect opens_won()
  })
}

test "on any disk that works, all her play is saved however she ends the game" {
  exit = each(Exit.quit, :ctrl_c, :terminate, :hang_up)
  check_leaving(each(working_disks), game => end_by(game, exit))
}

test "a game whose last save outlasts its minute is ended then" {
  exit = each(Exit.terminate, :hang_up)
  with_state_folder(() => {
    game = open_game()
    _ = settle(game)
    scenarios.set_disk_fault(:slow(90s))
    _ = play(game, "l")
    end_by(game, exit)
    expect game.wait_for_exit(59s) is none and game.wait_for_exit(2s) is not none
  })
}

test "a win that comes together with Ctrl-Z is saved before the game is suspended" {
  with_state_folder(() => {
    first = open_game()
    _ = play(first, first_hook)
    scenarios.set_disk_fault(:slow(200ms))
    press(first, "_{ctrl_z}")
    expect stop_once_off_screen(first) < 1s
    scenarios.set_disk_fault(:ok)

    second = open_game()
    opened = settle(second)
    expect shows_win(opened) and opened.contains("Not saved")
    quit(second)
    end_by(first, :kill)
    expect first.wait_for_exit(1s) is not none and opens_won()
  })
}

test "on any page and any disk that works, all her play is saved before Ctrl-Z suspends" {
  (page, is_too_small) = each(("", false), ("?", false), ("m", false), ("w", false), ("", true))
  check_leaving(each(working_disks), game => {
    if is_too_small { game.resize(40, 10) }
    press(game, "{page}{ctrl_z}")
  })
}

test "Ctrl-Z waits no longer than a failing save takes, or a minute, and play then resumes" {
  (fault, wait) = each((scenarios.DiskFault.error, 0s), (scenarios.DiskFault.slow(90s), 1m))
  with_state_folder(() => {
    game = open_game()
    _ = settle(game)
    scenarios.set_disk_fault(fault)
    press(game, "l{ctrl_z}")
    expect wait <= stop_once_off_screen(game) <= wait + 100ms
    scenarios.set_disk_fault(:ok)
    game.signal(:cont)
    scenarios.wait(1m)
    resumed = play(game, "l")
    expect keeper_on(resumed) == (6, 5) and not resumed.contains("Not saved")
    quit(game)
    expect keeper_on(screen_of(open_game())) == (6, 5)
  })
}

test "a signal that comes while Ctrl-Z is waiting ends the game, and doesn't suspend it" {
  exit = each(Exit.terminate, :hang_up)
  check_leaving(:slow(1s), game => {
    press(game, ctrl_z)
    scenarios.wait(50ms)
    end_by(game, exit)
    expect game.wait_for_exit(5s) is not none and game.terminal_output().count(off_screen) == 1
  })
}
