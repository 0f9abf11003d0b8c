import random
import /test/notation { commands_of, obey_all, wasted_day }
import ./grid
import ./helpers { game_on }

fn app_on(name: Str) -> App {
  var app = App.new()
  while app.level().name != name { app.obey(:next_lake) }
  app
}

// A game whose first lake is this one.
fn app_with(drawing: Str, x: Int, y: Int) -> App {
  var app = App.new()
  app.histories[0] = History.new(Position { level_index: 0, game: game_on(drawing, x, y) })
  app
}

test "undo takes back a turn, a whole cut, a stake or a whole walk" {
  var app = App.new(), seen = List<Position>()
  for moves in ["^>>>>>>>>v", "2", "_", "x", "x", ">>>>^", ">"] {
    seen.push(app.now())
    obey_all(edit app, moves)
  }

  expect app.now().game.status() is :won
  for earlier in reverse seen {
    app.obey(:undo)
    expect app.now() == earlier
  }

  app.obey(:undo)
  expect app.now() == seen[0] and app.best_days.get(0) == 1
}

test "undo stops at the edge of thin ice" {
  var app = app_on("Rotten Ice")
  obey_all(edit app, "^>>>>>>")
  at_edge = copy app.now()
  obey_all(edit app, ">")
  expect app.now().game.lake.at(app.now().game.keeper) is :cracked
  app.obey(:undo)
  expect app.now() == at_edge
}

// Plays each group of moves, and then expects each undo to take back just one of them.
fn App.expect_undone_singly(edit self, groups: [Str]) {
  var seen = List<Position>()
  for moves in groups {
    seen.push(@now())
    obey_all(edit self, moves)
  }

  var undone = copy self
  for earlier in reverse seen {
    undone.obey(:undo)
    expect undone.now() == earlier
  }
}

test "each step onto, along and off thin ice is undone by itself" {
  var app = app_on("Rotten Ice")
  app.expect_undone_singly(["^>>>>>>", ">", ">", ">", ">>"])
  expect app.now().game.lake.count(:thin) == app.level().new_game().lake.count(:thin) - 2
}

test "hauling in a hut or a boat is undone apart from the steps around it" {
  var app = app_with(each(",\n,\nW.H\n,\n,", ",\n,\nW.B\n,\n,"), 0, 0)
  app.expect_undone_singly(["v", "v", "vv^^^^"])
  expect app.now().game.huts.ashore + app.now().game.boats.ashore == 1
}

test "a haul by Space needs no stake, and is undone apart from the steps around it" {
  var app = app_with(",,,,\nW.H.\n,,,,", 3, 0), seen = List<Position>()
  for command in [Command.play(:walk(:south)), :run_errand, :play(:walk(:south))] {
    seen.push(app.now())
    app.obey(command)
  }

  expect app.now().game.huts.ashore == 1
  for earlier in reverse seen {
    app.obey(:undo)
    expect app.now() == earlier
  }
}

test "Space hauls when the only rim that's left is out of her reach" {
  var app = app_with(".~.\n~.~\n~B~\n~.~\n~W~", 1, 1)
  obey_all(edit app, "1")
  app.obey(:run_errand)
  expect app.now().game.boats.ashore == 1 and app.now().game.keeper == grid.Spot { x: 1, y: 4 }
}

test "Space won't cross thin ice or leave it, even to haul" {
  var app = app_with(".=B.W", 0, 0)
  (moves, refusal) = each(("", Refusal.cut_off), (">", :on_thin_ice), ("1>", :on_thin_ice))
  obey_all(edit app, moves)
  before = app.histories[0]
  app.obey(:run_errand)
  expect app.refusal == refusal and app.histories[0] == before
}

test "steps that follow an undo begin a new stroll" {
  var app = App.new()
  obey_all(edit app, ">>>1")
  app.obey(:undo)
  app.expect_undone_singly(["^^"])
}

test "restarting a lake can be undone" {
  var app = App.new()
  obey_all(edit app, ">>>1")
  before = copy app.now()
  app.obey(:restart)
  expect app.now().game == app.level().new_game()
  app.obey(:undo)
  expect app.now() == before
}

test "a lake waits as she left it, even if won or thawed, whatever she does on another" {
  var app = App.new()
  obey_all(edit app, each(">>>1", app.level().solution, "{wasted_day}>v<<<".repeat(4) + ">>>1"))
  left = app.histories[0]
  (away, back) = each((Command.next_lake, Command.previous_lake), (:previous_lake, :next_lake))
  app.obey(away)
  obey_all(edit app, ">>>1")
  for command in [Command.restart, :undo, :undo, :undo, :undo] { app.obey(command) }
  expect app.level_index != 0 and app.now().game == app.level().new_game()

  app.obey(back)
  expect app.now() == left.now and app.history().past == left.past
}

test "steps after she comes back begin a new stroll" {
  var app = App.new()
  obey_all(edit app, ">>>")
  app.obey(:next_lake)
  obey_all(edit app, each("", ">>"))
  app.obey(:previous_lake)
  app.expect_undone_singly([">>"])
}

test "a restart, a change of lake and a solution each go by the lake that she's on" {
  (index, count) = (each(0..levels.all.size), levels.all.size)
  var app = app_on(levels.all[index].name)
  obey_all(edit app, ">>>1")
  (command, lakes_on) =
    each((Command.restart, 0), (:watch, 0), (:next_lake, 1), (Command.previous_lake, count - 1))
  app.obey(command)
  expect app.shot().game == levels.all[(index + lakes_on) % count].new_game()
}

test "a refused move leaves nothing to undo" {
  var app = App.new()
  obey_all(edit app, ">>>1xx")
  expect app.refusal == :uncut
  app.obey(:undo)
  expect app.now().game.circle is none
}

test "a slower win doesn't replace the best" {
  var app = App.new()
  obey_all(edit app, app.level().solution)
  app.obey(:restart)
  obey_all(edit app, "{wasted_day}>v1<<<{app.level().solution}")
  expect app.now().game.status() is :won and app.now().game.day == 2 and app.best_days.get(0) == 1
}

test "a quicker win replaces the best, and each lake has its own" {
  var app = App.new()
  obey_all(edit app, "{wasted_day}>v1<<<{app.level().solution}")
  expect app.best_days == Map.of_pairs([(0, 2)])
  app.obey(:next_lake)
  obey_all(edit app, app.level().solution)
  app.obey(:previous_lake)
  app.obey(:restart)
  obey_all(edit app, app.level().solution)
  expect app.best_days == Map.of_pairs([(0, 1), (1, 3)])
}

test "whatever is played can be undone, back to the start" (commands: List<Command>) {
  var app = App.new()
  obey_all(edit app, ">>>>")
  for command in commands { app.obey(command) }
  for _ in levels.all {
    for _ in 0..=commands.size { app.obey(:undo) }
    expect app.now() == Position.start_of(app.level_index)
    app.obey(:next_lake)
  }
}

// A plain model of undo, which records every change and only groups them as it takes them back.
data Record { before: Position, is_stroll_step: Bool, ends_stroll: Bool = false }

fn without_cuts(position: Position) -> List<Char> {
  position.game.lake.cells.map(cell => if cell is :sawn { '.' } else { cell.symbol })
}

// Each lake's changes, and where she left it.
data Model { changes: Map<Int, List<Record>> = Map(), left: Map<Int, Position> = Map() }

fn App.obey_beside(edit self, edit whole: Model, command: Command) {
  before = copy @now()
  @obey(command)
  replayed = History.replay(@level_index, @history().deeds())
  expect replayed.now == @now() and replayed.past == @history().past

  edit model = whole.changes.get_or_insert(before.level_index, [])
  if @level_index != before.level_index {
    expect command is :next_lake | :previous_lake | :go_to(_)
    if not model.is_empty() { model[model.size - 1].ends_stroll = true }
    whole.left[before.level_index] = before
    expect @now() == (whole.left.get(@level_index) else Position.start_of(@level_index))
    return
  }

  if command is not :undo {
    is_stroll_step = command is :play(:walk(_)) and without_cuts(@now()) == without_cuts(before)
    if @now() != before { model.push(Record { before, is_stroll_step }) }
    return
  }

  var undone = model.pop() else Record { before, is_stroll_step: false }
  while undone.is_stroll_step
      and model.last() is some(previous)
      and previous.is_stroll_step
      and not previous.ends_stroll {
    undone = model.remove(model.size - 1)
  }

  expect @now() == undone.before

  // An undo ends a stroll, so later steps don't join the ones before it.
  if not model.is_empty() { model[model.size - 1].ends_stroll = true }
}

fn App.undo_all_beside(edit self, edit model: Model) {
  for _ in levels.all {
    count = model.changes.get(@level_index)?.size else 0
    for _ in 0..=count { @obey_beside(edit model, :undo) }
    @obey_beside(edit model, :next_lake)
  }
}

test "every lake's solution is undone in the same stages as in the model" {
  level = levels.all[each(0..levels.all.size)]
  var app = App.new(), model = Model {}
  while app.level().name != level.name { app.obey_beside(edit model, :next_lake) }
  for command in commands_of(level.solution) { app.obey_beside(edit model, command) }
  app.undo_all_beside(edit model)
}

test "from any point on any lake, each undo agrees with the model" (seed: u64) {
  var rng = random.new(seed), model = Model {}
  var app = App { ..App.new(), level_index: rng.below(levels.all.size) }
  solution = commands_of(app.level().solution)
  for command in solution[..rng.below(solution.size + 1)] { app.obey_beside(edit model, command) }

  // She mostly keeps working, since a fresh start takes her away from the thin ice and the hooks.
  common = commands_of("^^>>vv<<123xz_") + [:undo, :undo]
  rare: List<Command> = [
    :watch,
    :help,
    :list,
    :restart,
    :next_lake,
    :previous_lake,
    :go_to(app.level_index),
  ]
  for _ in 0..40 {
    commands = if rng.below(20) == 0 { rare } else { common }
    app.obey_beside(edit model, commands[rng.below(commands.size)])
  }

  app.undo_all_beside(edit model)
}
