// Wins every lake in the built program, and finds them all won after closing its terminal.
import /src/levels
import ./player { Player }

fn keys_for(solution: Str) -> Text {
  solution.replace("\n", "").replace("^", "k").replace(">", "l").replace("v", "j").replace("<", "h")
}

fn main() {
  var first = Player.new()
  for level in levels.all {
    first.wait_for(level.name)
    first.press(keys_for(level.solution))
    first.wait_for("All ashore in {level.par()} day")
    first.press("n")
  }

  first.wait_for("First Cut  ★ best 1")
  first.hang_up()

  var second = Player.new()
  second.wait_for("First Cut  ★ best 1")
  second.press("m")
  second.wait_for("Cleared 11 of 11. Stars 11.")
  second.press("q")
  second.wait_for("All ashore in 1 day")
  second.quit()
}
