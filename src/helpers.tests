import colors { ColorSupport }
import extra/tui { Frame, Run }
import ./game { Game }
import ./grid { Spot }
import ./lake { Lake }
import ./levels

// A hut stands in the far corner, so that a lake with no loads of its own isn't won already.
pub fn lake_of(drawing: Str) -> Lake {
  var lake = Lake.parse(drawing)
  lake.set(Spot { x: 19, y: 9 }, :hut)
  lake
}

pub fn game_on(drawing: Str, x: Int, y: Int) -> Game {
  Game.new(lake_of(drawing), Spot { x, y }, last_day: 2)
}

pub fn play(edit game: Game, moves: Str) {
  for move in levels.parse_moves(moves) { game.play(move) }
}

// The row as a terminal with this palette shows it.
pub fn as_shown(row: [Run], palette: ColorSupport) -> List<Run> {
  var terminal = tui.Pane.new(80, 1, 0)
  _ = terminal.push(tui.format_runs(row, palette))
  terminal.row(0)
}

// All that such a terminal would draw in the color of its own background.
pub fn invisible_text(frame: Frame, palette: ColorSupport) -> Text {
  frame.runs()
    .flat_map(row => as_shown(row, palette))
    .filter(run => run.style.color == run.style.background)
    .map(run => run.text.words().list().join(""))
    .join("")
}
