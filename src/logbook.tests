import random
import /test/notation { commands_of, deed_of, obey_all }
import ./app { App, Command }
import ./levels

fn reopened(app: App) -> App { App.from_logbook(Logbook.decode(app.logbook().encode())) }

// She follows some or all of the solution on a few lakes, and then strays from it.
fn random_play(seed: u64) -> App {
  var rng = random.new(seed), app = App.new()
  commands = commands_of("^^>>vv<<123xz__") + [:undo, :undo, :restart, :help, :list]
  for _ in 0..3 {
    app.obey(:go_to(rng.below(levels.all.size)))
    solution = app.level().solution
    obey_all(edit app, solution.first_bytes(rng.below(2 * solution.size)))
    for _ in 0..rng.below(20) { app.obey(commands[rng.below(commands.size)]) }
  }

  app
}

test "she comes back to every position, old cut, score and undo that she left" (seed: u64) {
  left = random_play(seed)
  back = reopened(left)
  expect back.now() == left.now() and back.best_days == left.best_days
  for index, history in left.histories {
    expect back.histories[index].now == history.now and back.histories[index].past == history.past
  }
}

test "a refusal, an animation or an open page doesn't come back" {
  var app = App.new()
  obey_all(edit app, ">>>1")
  app.obey(each(:play(:turn(:clockwise)), :run_errand, :watch, :help, Command.list))
  back = reopened(app)
  expect back.now() == app.now() and back.refusal is none and not back.is_animating()
  expect back.showing is :game(_)
}

test "steps after she reopens the game begin a new stroll" {
  var app = App.new()
  obey_all(edit app, ">>>")
  var back = reopened(app)
  obey_all(edit back, ">")
  back.obey(:undo)
  expect back.now() == app.now()
}

test "any flipped bit, missing end or extra byte is damage" {
  saved =
    Logbook { level_index: 1, pages: [Page { deeds: [deed_of(">>>1")], best_days: 2 }] }.encode()
  expect Logbook.decode(saved + [0]) fails Damaged {}
  for at, byte in saved {
    expect Logbook.decode(saved[..at]) fails Damaged {}
    for bit in 0..8 {
      var spoiled = copy saved
      spoiled[at] = byte ^ u8(1 << bit)
      expect Logbook.decode(spoiled) fails Damaged {}
    }
  }
}

test "a logbook with an illegal move, an impossible score or too many lakes is damaged" {
  pages: List<Page> = each(
    [Page { deeds: [deed_of("1")], best_days: none }],
    [Page { deeds: [], best_days: 0 }],
    [Page { deeds: [], best_days: 5 }],
    List.filled(12, Page { deeds: [], best_days: none }),
  )
  expect App.from_logbook(Logbook { level_index: 0, pages }) fails Damaged {}
}

test "a logbook that's open at no lake is damaged" {
  expect App.from_logbook(Logbook { level_index: each(-1, 11), pages: [] }) fails Damaged {}
}

test "a logbook from before a lake was added still opens" {
  app = App.from_logbook(Logbook { level_index: 0, pages: [Page { deeds: [], best_days: 4 }] })
  expect app.best_days.get(0) == 4 and app.histories[10] == App.new().histories[10]
}

test "any logbook either opens or is damaged" (logbook: Logbook) {
  app = App.from_logbook(logbook) catch _ { return }
  expect reopened(app).now() == app.now()
}
