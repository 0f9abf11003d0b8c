// Times the built program with 10,000 things to undo, of each of the kinds that cost the most.
import /src/app { App }
import /src/levels
import /src/shelf { Shelf }
import ./notation { obey_all }
import ./player { Player }

const things_to_undo = 10_000

// On Skerries, this moves the hut out of the way, and then turns the largest disc on each day
// that's left. That leaves about as many old cuts on one disc as there can be.
fn scar_skerries(edit app: App) {
  obey_all(edit app, levels.all[2].solution.lines()[0])
  while app.now().game.day < app.now().game.last_day {
    while app.now().game.keeper.x != 10 {
      app.obey(:play(:walk(if app.now().game.keeper.x < 10 { :east } else { :west })))
    }

    while app.now().game.keeper.y != 4 {
      app.obey(:play(:walk(if app.now().game.keeper.y < 4 { :south } else { :north })))
    }

    obey_all(edit app, "3_x")
    if app.refusal is some(refusal) { panic("the disc didn't turn: {refusal.message}") }
  }
}

type Pastime = turning | sawing | passing_days

fn long_game(pastime: Pastime) -> App {
  var app = App.new()
  app.obey(:go_to(2))
  while app.histories[2].past.size < things_to_undo {
    if pastime is :passing_days or app.now().game.day == 1 {
      app.obey(:restart)
      scar_skerries(edit app)
    } else if pastime is :turning {
      app.obey(:play(:turn(:clockwise)))
    } else {
      if app.now().game.has_turned_today { app.obey(:undo) }
      obey_all(edit app, "3_")
    }
  }

  app
}

fn save(app: App) {
  var shelf = Shelf.new("state/circles")
  _ = shelf.open()
  shelf.save(app.logbook())
}

fn check(start: MonotonicTime, limit: Duration, what: Str) {
  taken = Clock.monotonic() - start
  Console.print("{what} took {taken}")
  if taken > limit { panic("{what} took over {limit}") }
}

fn main() {
  for pastime in Pastime.all {
    save(long_game(pastime))

    start = Clock.monotonic()
    var player = Player.new()
    player.wait_for("Skerries")
    check(start, 1s, "{pastime}: opening")

    // Each of these keys is saved, and waits for the screen to answer the one before.
    keys_start = Clock.monotonic()
    for _ in 0..20 {
      player.press("r")
      player.wait_for("Day 1 of 8")
      player.press("u")
      player.wait_for("Day 8 of 8")
    }

    check(keys_start, 2s, "{pastime}: 40 keys")
    player.quit()
  }
}
