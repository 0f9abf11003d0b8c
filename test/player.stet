// Runs the built program, PROGRAM, on a terminal of its own, for the scripts in this folder.
import exec
import net
import settings
import tasks
import extra/tui
import ./notation { as_typed }

// `screen` is a terminal emulator, which plays the program's output.
pub type Player { child: exec.Child, terminal: net.ConnId, screen: tui.Pane }

// A script starts in an empty folder, so the program keeps its logbook in state/circles there.
pub fn Player.new() -> Player {
  program = settings.program("PROGRAM") else panic("PROGRAM isn't set")
  here = exec.output("pwd") catch e { panic("{e}") }
  options = exec.Start {
    input: :terminal,
    output: :terminal,
    rows: 24,
    columns: 80,
    settings: [exec.any_env("XDG_STATE_HOME", "{here.trim()}/state")],
    input_permit: exec.any_input(),
  }

  :started(child) = exec.start(program, options) else panic("it didn't start")
  terminal = Exec.stream(child, :input) else panic("it has no terminal")
  Player { child, terminal, screen: tui.Pane.new(80, 24, 0) }
}

pub fn Player.press(edit self, keys: Str) { @terminal.add(as_typed(keys).bytes) }

pub fn Player.wait_for(edit self, text: Str) {
  while not @screen.frame(0).text().contains(text) {
    output = tasks.limit_waits(10s, () => @terminal.next()) catch _ { none }
    _ = @screen.push(output else panic("it didn't show {text}, but {@screen.frame(0).text()}"))
  }
}

pub fn Player.quit(take self) {
  @press("q")

  // Read to the end, since it can't end while the terminal's buffer is full.
  while tasks.limit_waits(10s, () => @terminal.next()) is not none {}
  if not exec.wait_for_end(@child) is :exited(0) { panic("it didn't end cleanly") }
}

// Closes the terminal under it, as closing a window does.
pub fn Player.hang_up(take self) {
  Net.close(@terminal)
  _ = exec.wait_for_end(@child)
}
