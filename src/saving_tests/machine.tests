// The helpers for the tests in this folder, which run whole games, one after another or side by
// side, on a simulated machine.
import extra/tui
import server/scenarios { HostProcess, becomes_true, start_command }
import /src/main
import /src/screens { keeper_on }
import /test/notation { as_typed }

pub const logbook_file = "state/circles/logbook"

// A scene's working folder is /here.
pub const state_setting = "XDG_STATE_HOME=/here/state"

pub fn with_state_folder(scene: fn()) {
  scenarios.run(main.main, autostart: false, settings: [state_setting], scene)
}

pub fn screen_of(game: HostProcess) -> Text {
  var pane = tui.Pane.new(80, 24, 0)
  _ = pane.push(game.terminal_output().bytes)
  pane.frame(0).text()
}

pub fn open_game() -> HostProcess {
  game = start_command("", has_terminal: true)
  expect becomes_true(1s, () => screen_of(game).contains("q quit"))
  game
}

pub fn press(game: HostProcess, keys: Str) { game.type_text(as_typed(keys)) }

// Returns the screen once it has come to rest, and a quick disk has saved the game.
pub fn settle(game: HostProcess) -> Text {
  scenarios.wait(900ms)
  screen_of(game)
}

// Types the keys, and returns the screen once it has come to rest.
pub fn play(game: HostProcess, keys: Str) -> Text {
  press(game, keys)
  settle(game)
}

pub fn quit(game: HostProcess, after: Str = "") {
  press(game, "{after}q")
  expect game.wait_for_exit(10s) == 0
}

pub type Exit = quit | ctrl_c | terminate | hang_up | kill | power_cut

pub fn end_by(game: HostProcess, exit: Exit) {
  match exit {
    :quit => press(game, "q")
    :ctrl_c => press(game, "\x03")
    :terminate => game.signal(:term)
    :hang_up => game.signal(:hup)
    :kill => game.signal(:kill)
    :power_cut => {
      scenarios.power_loss()
      scenarios.main_host().start()
    }
  }
}

pub fn reopen_after(keys: Str) -> HostProcess {
  quit(open_game(), after: keys)
  open_game()
}

pub fn shows_win(screen: Str) -> Bool {
  screen.contains("First Cut  ★ best 1") and keeper_on(screen) == (15, 5)
}

pub fn opens_won() -> Bool {
  opened = settle(open_game())
  shows_win(opened) and not opened.contains("Not saved")
}
