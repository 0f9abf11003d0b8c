// The folder where the logbook is kept. Only the game that holds its lock may change anything
// there.
import io { Folder }
import settings
import ./app { App }
import ./logbook { Logbook }

const logbook_name = "logbook"

// The lock is on the folder itself, since every save puts a new file in the logbook's place.
type Hold { folder: Folder, lock: io.Lock }

pub type Shelf {
  // This is none if this game must never write.
  path: Path?,
  hold: Hold? = none,
  // The logbook as this game last read or wrote it.
  known: List<u8>? = none,
}

pub data NotSaved {}

// Where the player's settings put the logbook, if anywhere.
pub fn usual_path() -> Path? {
  (settings.path("XDG_STATE_HOME/circles")
      else settings.path("HOME/.local/state/circles")) catch _ {
    none
  }
}

// Returns the game that's in the logbook. After any trouble, it returns a fresh one.
pub fn Shelf.open(edit self) -> App {
  claim Folder.save never called

  path = @path else return App.new()

  // After any other failure, the first save tries again.
  @hold = hold_folder(path) catch e {
    if e.reason is :busy { @path = none }
    none
  }

  @read_game(path) catch _ {
    @path = none
    App.new()
  }
}

pub fn Shelf.new(take path: Path?) -> Shelf { Shelf { path } }

fn hold_folder(path: Path) -> Hold {
  folder = Folder.open_or_create(path)
  lock = folder.lock(0s)
  Hold { folder, lock }
}

fn read_logbook(path: Path) -> List<u8>? {
  Folder.open_to_read(path).read(logbook_name) catch e {
    if e.reason is not :missing | :not_folder { fail e }
    none
  }
}

// Fails if there's a logbook that can neither be used nor set aside.
fn Shelf.read_game(edit self, path: Path) -> App {
  saved = read_logbook(path) else return App.new()
  app = App.from_logbook(Logbook.decode(saved)) catch damage {
    hold = @hold else fail damage
    set_aside(hold.folder)
    return App.after_damage()
  }

  @known = saved
  app
}

fn set_aside(folder: Folder) {
  var number = 1
  loop {
    folder.rename_new(logbook_name, "{logbook_name}.damaged-{number}") catch e {
      if e.reason is not :exists { fail e }
      number += 1
      continue
    }

    return
  }
}

// Replaces the logbook, all at once and durably, or fails.
pub fn Shelf.save(edit self, logbook: Logbook) {
  claim if old @path is none {
    fails and Folder.save never called and hold_folder never called
  }

  // It replaces a logbook only if its latest look found the one that this game last read or wrote.
  claim before Folder.save {
    last read_logbook returned found and (found is none or found == old @known)
  }

  path = @path else fail NotSaved {}
  if not @holds(path) {
    // The folder has been out of this game's hands, so another may have kept its logbook there.
    hold = hold_folder(path)
    if read_logbook(path) is some(found) and found != @known { fail NotSaved {} }
    @hold = hold
  }

  contents = logbook.encode()
  (@hold else panic("it holds the folder")).folder.save(logbook_name, contents)
  @known = contents
}

// Whether the folder that it locked is still the one at this path.
fn Shelf.holds(self, path: Path) -> Bool {
  @hold is some(hold)
    and hold.folder.stat() is some(held)
    and io.stat(path) is some(found)
    and held.is_same_file(found)
}
