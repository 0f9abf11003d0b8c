// Wins every lake in the built program, PROGRAM, on a terminal of its own, and then quits.
import exec
import net
import settings
import tasks
import extra/tui
import /src/levels

// Plays the program's output on `screen`, which is a terminal emulator, until that shows `text`.
fn wait_for(terminal: net.Conn, edit screen: tui.Pane, text: Str) {
  while not screen.frame(0).text().contains(text) {
    output = tasks.limit_waits(10s, () => terminal.next()) catch _ { none }
    _ = screen.push(output else panic("it didn't show {text}, but {screen.frame(0).text()}"))
  }
}

fn keys_for(solution: Str) -> Text {
  solution.replace("\n", "").replace("^", "k").replace(">", "l").replace("v", "j").replace("<", "h")
}

fn main() {
  program = settings.program("PROGRAM") else panic("PROGRAM isn't set")
  options = exec.Start {
    input: :terminal,
    output: :terminal,
    rows: 24,
    columns: 80,
    // A script starts in an empty folder, so this leaves the player's own logbook alone.
    settings: [exec.EnvVar { name: "XDG_STATE_HOME", value: "state" }],
    input_permit: exec.any_input(),
  }

  :started(child) = exec.start(program, options) else panic("it didn't start")
  terminal = Exec.stream(child, :input) else panic("it has no terminal")
  var screen = tui.Pane.new(80, 24, 0)
  for level in levels.all {
    wait_for(terminal, edit screen, level.name)
    terminal.add(keys_for(level.solution).bytes)
    wait_for(terminal, edit screen, "All ashore in {level.par()} day")
    terminal.add("n".bytes)
  }

  wait_for(terminal, edit screen, "★ best 1")
  terminal.add("q".bytes)

  // Read to the end, since it can't end while the terminal's buffer is full.
  while tasks.limit_waits(10s, () => terminal.next()) is not none {}
  if not exec.wait_for_end(child) is :exited(0) { panic("it didn't end cleanly") }
}
