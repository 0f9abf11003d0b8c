import system { FakeDisk, FakeEnv }
import /test/notation { obey_all }

with Fs, Disk, FileInfo, FileControl = FakeDisk.new()

const file = "state/circles/logbook"

// A game that's running, with whatever lock it took.
type Sitting { shelf: Shelf, app: App }

fn Sitting.new() -> Sitting {
  var shelf = Shelf.new("state/circles")
  app = shelf.open()
  Sitting { shelf, app }
}

// Makes the moves, and returns whether they were saved.
fn Sitting.play(edit self, moves: Str) -> Bool {
  obey_all(edit @app, moves)
  @shelf.save(@app.logbook()) catch _ { return false }
  true
}

fn Sitting.column(self) -> Int { @app.now().game.keeper.x }

fn play_and_quit(moves: Str) -> Bool {
  var sitting = Sitting.new()
  sitting.play(moves)
}

test "the folder is made, and the next game opens from it" {
  expect play_and_quit(">>>") and Sitting.new().column() == 7
  expect io.list_names("state/circles") == ["logbook"]
}

// Ways to give no full path, where none leaves the variable unset.
const relative_paths: List<Text?> = [
  none,
  "",
  "state",
  ".",
  "..",
  "./state",
  "~",
  "~/.local/state",
  "$HOME/state",
  " /state",
]

test "the logbook's place comes only from a full path, whatever is in the working folder"
    with Env = FakeEnv.new() {
  (state, home) = (each(relative_paths + ["/state"]), each(relative_paths + ["/home"]))
  if state is some(value) { Env.vars["XDG_STATE_HOME"] = value }
  if home is some(value) { Env.vars["HOME"] = value }

  // An earlier game has left a logbook wherever a relative path could lead.
  expect play_and_quit(">>>")
  earlier = io.read("state/circles/logbook")
  for above in ["", "/", "state/", "~/", "~/.local/state/", "$HOME/state/", " /state/"] {
    for below in ["circles", ".local/state/circles"] {
      Fs.write_file("{above}{below}/logbook", earlier)
    }
  }

  var expected = copy Fs.files
  var shelf = Shelf.new(usual_path())
  app = shelf.open()
  var sitting = Sitting { shelf, app }
  expect sitting.column() == 4

  place: Text? = if state == "/state" {
    "/state/circles/logbook"
  } else if home == "/home" {
    "/home/.local/state/circles/logbook"
  } else {
    none
  }

  expect sitting.play(">") == (place is not none)
  if place is some(name) { expected[name] = sitting.app.logbook().encode() }
  expect Fs.files == expected
}

test "each damaged logbook is kept unchanged, under a name of its own" {
  expect play_and_quit(">>>")
  for number, rubbish in ["rubbish", "more rubbish", ""] {
    io.save("state/circles/logbook", rubbish)
    var sitting = Sitting.new()
    expect sitting.app.is_telling_of_damage and sitting.column() == 4 and sitting.play(">")
    expect io.read_text("state/circles/logbook.damaged-{number + 1}") == rubbish
  }

  expect io.read_text("state/circles/logbook.damaged-1") == "rubbish"
}

test "a logbook that can't be opened is left alone, even once it can be" {
  expect play_and_quit(">>>")
  Fs.denied = [file]
  var sitting = Sitting.new()
  Fs.denied = []
  expect sitting.column() == 4 and not sitting.app.is_telling_of_damage and not sitting.play(">")
  _ = take sitting
  expect Sitting.new().column() == 7
}

test "a folder in the logbook's place is left alone" {
  io.make_folders("state/circles/logbook")
  expect not play_and_quit(">") and io.list_names("state/circles") == ["logbook"]
}

test "a damaged logbook that can't be set aside is left alone" {
  expect play_and_quit(">>>")
  io.save("state/circles/logbook", "rubbish")
  Fs.denied = ["{file}.damaged-1"]
  var sitting = Sitting.new()
  expect not sitting.app.is_telling_of_damage and not sitting.play(">")
  expect io.read_text("state/circles/logbook") == "rubbish"
}

test "whichever call to the disk fails, she's told and can save exactly if the logbook has moved" {
  expect play_and_quit(">>>")
  io.save("state/circles/logbook", "rubbish")
  has_earlier = each(false, true)
  if has_earlier { io.save("state/circles/logbook.damaged-1", "rubbish") }
  new_name = "{file}.damaged-{if has_earlier { 2 } else { 1 }}"

  // One call fails, or two in a row.
  call = each(0..60)
  Fs.failing_calls = each([call], [call, 0])
  var sitting = Sitting.new()
  Fs.failing_calls = []

  has_moved = Fs.files.has(new_name)
  expect sitting.app.is_telling_of_damage == has_moved and sitting.play(">") == has_moved
  expect Fs.files.get(if has_moved { new_name } else { file }) == "rubbish".bytes
}

test "a second game opens from the logbook, and doesn't write even once the first has ended" {
  var first = Sitting.new()
  expect first.play(">>>")
  var second = Sitting.new()
  expect second.column() == 7 and not second.play(">")
  _ = take first
  expect not second.play(">") and Sitting.new().column() == 7
}

test "a second game doesn't set a damaged logbook aside" {
  _first = Sitting.new()
  io.save("state/circles/logbook", "rubbish")
  expect not Sitting.new().app.is_telling_of_damage
  expect io.list_names("state/circles") == ["logbook"]
}

test "a folder that couldn't be made, or was removed, is made by the next save" {
  io.save("state", "in the way")
  var sitting = Sitting.new()
  expect not sitting.play(">") and io.read_text("state") == "in the way"
  io.remove("state")
  expect sitting.play(">") and Sitting.new().column() == 6
  io.remove_tree("state")
  expect sitting.play(">") and not play_and_quit("<") and Sitting.new().column() == 7
}

test "a game that lost its folder doesn't replace the logbook of one that came after" {
  var first = Sitting.new()
  expect first.play(">")
  io.remove_tree("state")
  expect play_and_quit(">>>") and not first.play(">") and Sitting.new().column() == 7
}

test "a game that lost its folder doesn't keep later games from saving there" {
  var first = Sitting.new()
  expect first.play(">")
  io.remove_tree("state")
  expect play_and_quit(">>>") and not first.play(">")
  expect play_and_quit("^") and not first.play(">")
}

// What can happen to the logbook while a game is running.
type Event =
  | play
  | play_on_failing_disk(CallNumber)
  | back_up
  | copy_back(BackupNumber)
  | move_back(BackupNumber)
  | remove_logbook
  | remove_folder
  | reopen

// The call to the disk that fails. A save makes fewer than this allows.
type CallNumber = Int where 0 <= it < 60
type BackupNumber = Int where 0 <= it < 6

fn logbook_on_disk() -> List<u8>? { Fs.files.get(file) }

// Checks each save against what's on the disk before and after it.
fn check_saves(events: [Event]) {
  expect play_and_quit("^")
  var backups: List<List<u8>> = [io.read("state/circles/logbook"), copy "rubbish".bytes, []]
  var sitting = Sitting.new()
  var own = logbook_on_disk()
  for index, event in events {
    match event {
      :play | :play_on_failing_disk(_) => {
        before = logbook_on_disk()
        if event is :play_on_failing_disk(call) { Fs.failing_calls = [call] }

        // No two saves are alike, so a backup can't be the very bytes that a failed one left.
        is_saved = sitting.play("><".repeat(index) + ">1<1")
        Fs.failing_calls = []
        after = logbook_on_disk()

        if before is not none and before != own {
          expect not is_saved and after == before
        } else {
          expect is_saved or event is :play_on_failing_disk(_)
          if is_saved or after != before {
            expect after == sitting.app.logbook().encode()
            own = after
          }
        }
      }
      :back_up => if logbook_on_disk() is some(contents) { backups.push(contents) }
      :copy_back(number) => Fs.write_file(file, backups[number % backups.size])
      :move_back(number) => {
        io.make_folders("state/circles")
        io.save("state/circles/logbook", backups[number % backups.size])
      }
      :remove_logbook => io.remove("state/circles/logbook")
      :remove_folder => io.remove_tree("state")
      :reopen => {
        _ = take sitting
        sitting = Sitting.new()
        own = logbook_on_disk()
      }
    }
  }
}

test "a save works unless there's a logbook that the game didn't last open or write" (
  events: List<Event>,
) {
  check_saves(events)
}

test "wherever a save fails, the game still tells its own logbook from an earlier one" {
  failure = Event.play_on_failing_disk(each(0..60))
  check_saves(each([failure, :play], [failure, failure, :play], [failure, :copy_back(0), :play]))
}

test "a game knows its own logbook after renames that failed and yet happened" {
  var sitting = Sitting.new()
  for has_happened in each([true, true], [true, false], [false, true]) {
    Disk.publish.answer_next(:failed(:other))
    expect not sitting.play(">")
    if has_happened { Fs.write_file(file, sitting.app.logbook().encode()) }
  }

  expect sitting.play(">") and Sitting.new().column() == 7
}
