fn App.type_moves(edit self, moves: Str) {
  for move in levels.parse_moves(moves) { @obey(:play(move)) }
}

fn app_on(name: Str) -> App {
  var app = App.new()
  while app.level().name != name { app.obey(:next_lake) }
  app
}

test "undo takes back a turn, a whole cut, a stake or a whole walk" {
  var app = App.new(), seen = List<Position>()
  for moves in ["^>>>>>>>>v", "2", "saw", "x", "x", ">>>>^", ">"] {
    seen.push(app.now)
    if moves == "saw" { app.obey(:saw) } else { app.type_moves(moves) }
  }

  expect app.now.game.status() is :won
  for earlier in reverse seen {
    app.obey(:undo)
    expect app.now == earlier
  }

  app.obey(:undo)
  expect app.now == seen[0] and app.best_days.get(0) == 1
}

test "undo stops at the edge of thin ice" {
  var app = app_on("Rotten Ice")
  app.type_moves("^>>>>>>")
  at_edge = app.now
  app.type_moves(">")
  expect app.now.game.lake.at(app.now.game.keeper) is :cracked
  app.obey(:undo)
  expect app.now == at_edge
}

test "restarting and leaving a lake can be undone" {
  var app = App.new()
  app.type_moves(">>>1")
  before = app.now
  app.obey(each(:restart, :next_lake, :previous_lake))
  expect app.now.game == app.level().new_game()
  app.obey(:undo)
  expect app.now == before
}

test "a refused move leaves nothing to undo" {
  var app = App.new()
  app.type_moves(">>>1xx")
  expect app.refusal == :uncut
  app.obey(:undo)
  expect app.now.game.circle is none
}

test "a slower win doesn't replace the best" {
  var app = App.new()
  app.type_moves(app.level().solution)
  app.obey(:restart)
  app.type_moves(">>>1^>vv<<^^xz>v1<<<{app.level().solution}")
  expect app.now.game.status() is :won and app.now.game.day == 2 and app.best_days.get(0) == 1
}

test "whatever is played can be undone, back to the start" (commands: List<Command>) {
  var app = App.new()
  app.type_moves(">>>>")
  for command in commands { app.obey(command) }
  for _ in 0..=commands.size { app.obey(:undo) }
  expect app.now == App.new().now
}
