import system { FakeDisk }
import ./levels

with Fs, Disk, FileInfo, FileControl = FakeDisk.new()

const file = "state/circles/logbook"

// A game that's running, with whatever lock it took.
type Sitting { shelf: Shelf, app: App }

fn Sitting.new() -> Sitting {
  var shelf = Shelf.new("state/circles")
  app = shelf.open()
  Sitting { shelf, app }
}

// Makes the moves, and returns whether they were saved.
fn Sitting.play(edit self, moves: Str) -> Bool {
  for move in levels.parse_moves(moves) { @app.obey(:play(move)) }
  @shelf.save(@app.logbook()) catch _ { return false }
  true
}

fn Sitting.column(self) -> Int { @app.now.game.keeper.x }

fn play_and_quit(moves: Str) -> Bool {
  var sitting = Sitting.new()
  sitting.play(moves)
}

test "the folder is made, and the next game opens from it" {
  expect play_and_quit(">>>") and Sitting.new().column() == 7
  expect io.list_names("state/circles") == ["logbook"]
}

test "each damaged logbook is kept unchanged, under a name of its own" {
  expect play_and_quit(">>>")
  for number, rubbish in ["rubbish", "more rubbish", ""] {
    io.save("state/circles/logbook", rubbish)
    var sitting = Sitting.new()
    expect sitting.app.is_telling_of_damage and sitting.column() == 4 and sitting.play(">")
    expect io.read_text("state/circles/logbook.damaged-{number + 1}") == rubbish
  }

  expect io.read_text("state/circles/logbook.damaged-1") == "rubbish"
}

test "a logbook that can't be opened is left alone, even once it can be" {
  expect play_and_quit(">>>")
  Fs.denied = [file]
  var sitting = Sitting.new()
  Fs.denied = []
  expect sitting.column() == 4 and not sitting.app.is_telling_of_damage and not sitting.play(">")
  _ = take sitting
  expect Sitting.new().column() == 7
}

test "a folder in the logbook's place is left alone" {
  io.make_folders("state/circles/logbook")
  expect not play_and_quit(">") and io.list_names("state/circles") == ["logbook"]
}

test "a damaged logbook that can't be set aside is left alone" {
  expect play_and_quit(">>>")
  io.save("state/circles/logbook", "rubbish")
  Fs.denied = ["{file}.damaged-1"]
  var sitting = Sitting.new()
  expect not sitting.app.is_telling_of_damage and not sitting.play(">")
  expect io.read_text("state/circles/logbook") == "rubbish"
}

test "a second game opens from the logbook, and doesn't write even once the first has ended" {
  var first = Sitting.new()
  expect first.play(">>>")
  var second = Sitting.new()
  expect second.column() == 7 and not second.play(">")
  _ = take first
  expect not second.play(">") and Sitting.new().column() == 7
}

test "a second game doesn't set a damaged logbook aside" {
  _first = Sitting.new()
  io.save("state/circles/logbook", "rubbish")
  expect not Sitting.new().app.is_telling_of_damage
  expect io.list_names("state/circles") == ["logbook"]
}

test "a folder that couldn't be made, or was removed, is made by the next save" {
  io.save("state", "in the way")
  var sitting = Sitting.new()
  expect not sitting.play(">") and io.read_text("state") == "in the way"
  io.remove("state")
  expect sitting.play(">") and Sitting.new().column() == 6
  io.remove_tree("state")
  expect sitting.play(">") and not play_and_quit("<") and Sitting.new().column() == 7
}

test "a game that lost its folder doesn't replace the logbook of one that came after" {
  var first = Sitting.new()
  expect first.play(">")
  io.remove_tree("state")
  expect play_and_quit(">>>") and not first.play(">") and Sitting.new().column() == 7
}
