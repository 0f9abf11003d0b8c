// The page that lists the lakes, and how far she has got with each.
import extra/term_ui as ui
import extra/tui { Style }
import ./app { App }
import ./levels
import ./position { Position }

pub fn show(app: App, marked: Int, strong: Style, good: Style) {
  ui.column(gap: 1, padding: (1, 0), () => {
    ui.label("The lakes", style: strong)
    ui.column(() => {
      for index, level in levels.all {
        ui.row(gap: 2, style: if index == marked { strong } else { Style {} }, () => {
          ui.label(if index == marked { ">" } else { " " })
          ui.label("{index + 1}", align: :right, width: :fixed(2))
          ui.label(level.name, width: :fixed(16))
          ui.label("par {level.par()}", width: :fixed(7))
          ui.label(app.score_of(index) else "", style: good, align: :right, width: :fixed(8))
          ui.label(state_of(app.histories[index].now), align: :right, width: :fixed(8))
        })
      }
    })

    stars = app.best_days.count((index, best) => levels.all[index].earns_star(best))
    ui.label("Cleared {app.best_days.size} of {levels.all.size}. Stars {stars}.")
    ui.label("Choose with ↑ and ↓, and press Enter or Space. Any other key goes back.")
  })
}

fn state_of(position: Position) -> Text {
  match position.game.status() {
    :won => "won"
    :thawed => "thawed"
    :working if position == Position.start_of(position.level_index) => ""
    :working => "day {position.game.day}"
  }
}
