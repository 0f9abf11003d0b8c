// The helpers for the tests in this folder, which type keys at the view and read its screen.
import extra/term_ui as ui
import extra/tui
import /src/app { App }
import /src/canvas
import /src/film
import /src/grid { Spot }
import /src/lake
import /src/view
import /test/notation { as_typed }

// Advice that several of those tests look for.
pub const last_day_warning = "This is the last day. Plant the stake again, and the thaw comes."
pub const space_hauls = "It's on the hook. Walk onto the winch, or press Space, to haul it in."

// The advice has two rows, below the header and the lake.
const advice_row = 1 + canvas.rows

// A Session runs the view with no terminal.
pub data Player { app: App, session: ui.Session, is_unsaved: Bool = false }

pub fn Player.new() -> Player { Player { app: App.new(), session: ui.Session.new((80, 24)) } }

// Returns the screen just after these keys are typed.
pub fn Player.frame_after(edit self, keys: Str) -> tui.Frame {
  @session.send_keys(as_typed(keys))
  @session.render((edit provider) => with ui.View = edit provider {
    view.show(edit @app, @is_unsaved)
  })
}

pub fn Player.press(edit self, keys: Str) -> Text { @frame_after(keys).text() }

pub fn Player.screen(edit self) -> Text { @press("") }

// Returns the screens that follow, until nothing moves.
pub fn Player.watch(edit self) -> List<Text> {
  var screens = List<Text>()
  while @app.is_animating() {
    @session.advance(film.shot_time)
    screens.push(@screen())
  }

  screens
}

// Types the keys, and returns the screen once it has come to rest.
pub fn Player.play(edit self, keys: Str) -> Text {
  _ = @press(keys)
  _ = @watch()
  @screen()
}

// Returns the lines under the lake, just after these keys are typed.
pub fn Player.advice_after(edit self, keys: Str) -> List<Text> {
  screen = @press(keys)
  screen.lines()[advice_row..advice_row + 2]
    .filter(line => not line.is_blank())
    .map(line => "{line.trim()}")
}

// The color of the first letter on this line of the advice.
pub fn Player.advice_color(edit self, line: Int) -> tui.Color? {
  runs = @frame_after("").runs()
  runs[advice_row + line].first_where(run => not run.text.is_blank())?.style.color
}

pub fn Player.is_at(self, x: Int, y: Int) -> Bool { @app.now().game.keeper == Spot { x, y } }

pub fn Player.cell_at(self, x: Int, y: Int) -> lake.Cell { @app.now().game.lake.at(Spot { x, y }) }

pub fn screen_after(keys: Str) -> Text {
  var player = Player.new()
  player.press(keys)
}
