import random
import /test/notation { commands_of, wasted_day }
import ./app { Command }

fn lines_for(app: App) -> List<Text> {
  for_app(app).flat_map(said => said.text.lines().map(line => "{line}"))
}

fn after(app: App, commands: [Command]) -> App {
  var later = copy app
  for command in commands { later.obey(command) }
  later
}

// Each state in a random stretch of play, which starts somewhere along a lake's solution. She has
// wasted three days first, so that solution ends on the last day.
fn late_play(seed: u64) -> List<App> {
  var rng = random.new(seed)
  var app = after(App.new(), List.filled(rng.below(levels.all.size), Command.next_lake))
  for _ in 0..3 { app = after(app, commands_of("{wasted_day}>v<<<")) }
  expect app.now().game.day == 3 and app.now().game.has_turned_today

  // The last day's work matters most, so she's usually near the end.
  solution = commands_of(app.level().solution)
  app = after(app, solution[..solution.size - rng.below(1 + rng.below(solution.size))])

  commands = commands_of("^^>>vv<<123xz_") + [:undo]
  var states = List<App>()
  for _ in 0..20 {
    states.push(app)
    app.obey(commands[rng.below(commands.size)])
  }

  states
}

// Whether the game is on, and every key for a move is refused.
fn is_stuck(app: App) -> Bool {
  app.now().game.status() is :working
    and commands_of("^>v<123xz").all(command => after(app, [command]).refusal is not none)
}

test "the thaw never comes unannounced, and the warning is never a false alarm" (seed: u64) {
  for app in late_play(seed) {
    (game, lines) = (app.now().game, lines_for(app))
    is_warned = lines.last() == "This is the last day. Plant the stake again, and the thaw comes."
    if game.status() is :working and after(app, [:play(:plant(1))]).now().game.status() is :thawed {
      expect is_warned
    }

    // It also stays while she's somewhere that the stake won't go in.
    expect is_warned
      == (game.status() is :working
        and game.day == game.last_day
        and game.has_turned_today
        and not is_stuck(app))

    if is_warned and app.refusal is some(refusal) { expect lines[0] == refusal.message }
    expect lines.size <= 2
  }
}

fn loads_ashore(app: App) -> Int { app.now().game.huts.ashore + app.now().game.boats.ashore }

test "the advice offers Space exactly when a press would haul, unless it gives a refusal" (
  seed: u64,
) {
  for app in late_play(seed).filter(app => app.refusal is none) {
    is_offered =
      lines_for(app).has("It's on the hook. Walk onto the winch, or press Space, to haul it in.")
    expect loads_ashore(after(app, [:run_errand]))
      == loads_ashore(app) + (if is_offered { 1 } else { 0 })
  }
}
