// The lines under the lake, which say what can be done next.
import ./app { App }
import ./errand
import ./game { Game }
import ./grid { Disc }
import ./levels
import ./route

pub type Mood = plain | good | bad
pub data Advice { text: Text, mood: Mood = :plain }

const last_day_warning = Advice {
  text: "This is the last day. Plant the stake again, and the thaw comes.",
  mood: :bad,
}

const stranded = Advice {
  text: "She's stranded. Press u to undo, or r to start again.",
  mood: :bad,
}

const haul_on_foot = Advice {
  text: "It's on the hook. Walk onto the winch to haul it in.",
  mood: :good,
}

const haul_by_space = Advice {
  text: "It's on the hook. Walk onto the winch, or press Space, to haul it in.",
  mood: :good,
}

// Each piece of advice starts a new line.
pub fn for_app(app: App) -> List<Advice> {
  // In play, it says that she's stranded exactly when she has no move, and then says nothing else.
  claim result.has(stranded)
    == (not app.is_watching()
      and app.now().game.status() is :working
      and not app.now().game.has_way_on())
  claim if result.has(stranded) { result == [stranded] }

  if app.is_watching() {
    return [Advice { text: "This is how the old keeper did it. Press any key to go back." }]
  }

  game = app.now().game
  match game.status() {
    :won => return [Advice { text: praise(app), mood: :good }]
    :thawed => return [
      Advice {
        text: "The thaw has come, and the ice is gone.\nPress u to undo, or r to start again.",
        mood: :bad,
      },
    ]
    :working => {}
  }

  if game.is_stranded() { return [stranded] }
  if game.day == game.last_day and game.has_turned_today {
    return if news(app) is some(first) { [first, last_day_warning] } else { [last_day_warning] }
  }

  [news(app) else next_job(app)]
}

// What she needs to hear before anything else. It fits on one line.
fn news(app: App) -> Advice? {
  // Unless there's other news, it offers Space exactly while a press would haul.
  claim if errand.next(app.now().game) returns next {
    (result == haul_by_space)
      == (not app.is_telling_of_damage and app.refusal is none and next is :haul(_))
  }

  if app.is_telling_of_damage {
    return Advice { text: "The logbook was damaged, so it's been set aside.", mood: :bad }
  }

  if app.refusal is some(refusal) { return Advice { text: refusal.message, mood: :bad } }
  if app.now().game.lake.has_load_on_hook() {
    return if errand.next(app.now().game) is :haul(_) { haul_by_space } else { haul_on_foot }
  }

  none
}

fn next_job(app: App) -> Advice {
  if app.now().game.circle is some(circle) {
    on_circle(app.now().game, circle)
  } else {
    Advice { text: app.level().tip }
  }
}

fn praise(app: App) -> Text {
  (days, par) = (app.now().game.day, app.level().par())
  verdict = if days < par {
    "That beats the old keeper's record!"
  } else if days == par {
    "The old keeper did no better."
  } else {
    "The old keeper took {par}."
  }

  onward = if app.best_days.size == levels.all.size {
    "Every lake is cleared. Let the spring come."
  } else {
    "Press n for the next lake, or r to play this one again."
  }

  "All ashore in {days.with_noun("day", "days")}. {verdict}\n{onward}"
}

fn on_circle(game: Game, circle: Disc) -> Advice {
  if game.lake.grounds(circle) {
    return Advice {
      text: "There's rock or shore in this circle. Plant the stake again.",
      mood: :bad,
    }
  }

  uncut = grid.spots.filter(spot => game.lake.is_uncut(circle, spot))
  if uncut.any(spot => game.lake.at(spot) is :hut) {
    return Advice {
      text: "A hut is on the rim, and she can't saw under it. Plant the stake again.",
      mood: :bad,
    }
  }

  if uncut.is_empty() { return on_free_disc(game) }

  how = if game.is_on_thin_ice() {
    "Step off the thin ice first."
  } else if route.around_rim(game).is_empty() {
    "She can't get there on firm ice."
  } else {
    "Walk the rim, or press Space."
  }

  Advice { text: "{uncut.size.with_noun("cell", "cells")} of the rim left to saw. {how}" }
}

fn on_free_disc(game: Game) -> Advice {
  if not game.has_turned_today {
    return Advice { text: "The disc is free. Turn it with z or x.", mood: :good }
  }

  Advice { text: "Turn it as often as you like, or plant the stake again to start a new day." }
}
