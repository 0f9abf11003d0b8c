// What the screen shows, and what each key does.
import extra/term_ui as ui
import extra/tui { Key, Run, Style }
import ./advice { Mood }
import ./app { App, Command }
import ./canvas
import ./film
import ./game { Game, Tally }
import ./help
import ./lake_list
import ./levels
import ./picture

const advice_rows = 2
const rows = 1 + canvas.rows + advice_rows + 1

const page = Style { color: :rgb(226, 232, 226), background: picture.forest_color }
const muted = Style { color: :rgb(144, 164, 156) }
const strong = Style { color: :rgb(255, 214, 110), bold: true }
const alarm = Style { color: :rgb(255, 255, 255), background: :rgb(170, 30, 30), bold: true }

table style_of(mood: Mood) -> Style {
  :plain => Style {}
  :good  => Style { color: :rgb(140, 240, 170) }
  :bad   => Style { color: :rgb(255, 160, 140) }
}

table command_for(key: Key) -> Command? {
  :up or :char('k')        => :play(:walk(:north))
  :right or :char('l')     => :play(:walk(:east))
  :down or :char('j')      => :play(:walk(:south))
  :left or :char('h')      => :play(:walk(:west))
  :char('1')               => :play(:plant(1))
  :char('2')               => :play(:plant(2))
  :char('3')               => :play(:plant(3))
  :char('z')               => :play(:turn(:counterclockwise))
  :char('x')               => :play(:turn(:clockwise))
  :char(' ')               => :run_errand
  :char('u') or :backspace => :undo
  :char('r')               => :restart
  :char('w')               => :watch
  :char('?')               => :help
  :char('m')               => :list
  :char('n')               => :next_lake
  :char('p')               => :previous_lake
  _                        => none
}

const key_hints: List<(Text, Text)> = [
  ("←↑↓→", "walk"),
  ("123", "stake"),
  ("Space", "saw"),
  ("z x", "turn"),
  ("u", "undo"),
  ("m n p", "lake"),
  ("?", "help"),
  ("q", "quit"),
]

// This runs again after every key or timer, so it changes the state only inside a handler.
pub fn show(edit app: App, is_unsaved: Bool = false) {
  if ui.is_pressed(:char('q')) { ui.quit() }
  if app.is_animating() and ui.every("film", film.shot_time) { app.advance_film() }

  ui.with_size((screen_columns, screen_rows) => {
    if screen_columns < canvas.columns or screen_rows < rows {
      ui.text("The lake needs a terminal of {canvas.columns} by {rows}. Enlarge it, or press q.")
    } else {
      take_keys(edit app)
      margins = (Size((screen_columns - canvas.columns) / 2), Size((screen_rows - rows) / 2))
      ui.column(height: :fill, padding: margins, style: page, () => {
        match app.showing {
          :game(_) | :solution(_) => show_lake(app, is_unsaved)
          :help => help.show(strong)
          :list(marked) => lake_list.show(app, marked, strong, good: style_of(:good))
        }
      })
    }
  })

  if is_unsaved {
    ui.overlay(:bottom_right, () => ui.label(" Not saved ", style: alarm))
  }
}

// Gives each key to the page that's on the screen, so call this only where a page is drawn.
fn take_keys(edit app: App) {
  ui.intercept_keys(event => {
    :key(key, modifiers) = event else return false
    was_showing = app.showing
    app.back_to_game()

    // Keys such as Ctrl-C have to work on every page.
    if modifiers is not :plain { return false }

    match was_showing {
      :game(_) => app.obey(command_for(key) else return false)
      :list(marked) => take_key_in_list(edit app, key, marked)
      :help | :solution(_) => {}
    }

    true
  })
}

// The list has just been put away, so any other key only goes back.
fn take_key_in_list(edit app: App, key: Key, marked: levels.Index) {
  match key {
    :up | :char('k') => app.mark(levels.index_after(marked, -1))
    :down | :char('j') => app.mark(levels.index_after(marked, 1))
    :enter | :char(' ') => app.obey(:go_to(marked))
    else => {}
  }
}

fn show_lake(app: App, is_unsaved: Bool) {
  shot = app.shot()
  show_header(app, shot.game)
  ui.canvas(height: :fixed(canvas.rows), (edit frame) => picture.draw(shot).put_on(edit frame))

  ui.column(height: :fixed(advice_rows), padding: (1, 0), () => {
    for said in advice.for_app(app) { ui.text(said.text, style: style_of(said.mood)) }
  })

  // The line is full, so the first hint makes room for "Not saved".
  hints = if is_unsaved { key_hints[1..] } else { key_hints[..] }
  ui.styled_text(
    hints.flat_map(((keys, action)) => [
      Run { text: " {keys}", style: strong },
      Run { text: " {action} ", style: muted },
    ]),
    wraps: false,
  )
}

fn show_header(app: App, game: Game) {
  level = app.level()
  ui.row(gap: 2, padding: (1, 0), () => {
    ui.label("{app.level_index + 1}/{levels.all.size} {level.name}", style: strong)
    if app.score_of(app.level_index) is some(score) { ui.label(score, style: style_of(:good)) }

    ui.spacer()
    show_tally("Huts", game.huts)
    show_tally("Boats", game.boats)
    day = if game.status() is :thawed { "Thaw" } else { "Day {game.day} of {game.last_day}" }
    ui.label(day, style: style_of(if game.day < game.last_day { :plain } else { :bad }))
    ui.label("par {level.par()}", style: muted)
  })
}

fn show_tally(name: Str, tally: Tally) {
  if tally.total > 0 { ui.label("{name} {tally.ashore}/{tally.total}") }
}
