// The folder where the logbook is kept. Only the game that holds its lock may change anything
// there.
import file_changes { PendingFile, SaveOptions, with_uncommitted_file_in }
import io { Folder }
import settings
import system
import ./app { App }
import ./logbook { Logbook }

const logbook_name = "logbook"

// The lock is on the folder itself, since every save puts a new file in the logbook's place.
type Hold { folder: Folder, lock: io.Lock }

// What tells this game's own logbook from any other.
type Own {
  // The logbook as this game last read or wrote it.
  known: List<u8>? = none,
  // What it then tried to put there, since a rename can fail and yet have happened.
  unconfirmed: List<u8>? = none,
}

pub type Shelf {
  // This is none if this game must never write.
  path: Path?,
  hold: Hold? = none,
  own: Own = Own {},
}

pub data NotSaved {}

// Where the player's settings put the logbook, if anywhere.
pub fn usual_path() -> Path? {
  if is_full_path(Env.get("XDG_STATE_HOME")) {
    settings.path("XDG_STATE_HOME/circles") catch _ { none }
  } else if is_full_path(Env.get("HOME")) {
    settings.path("HOME/.local/state/circles") catch _ { none }
  } else {
    none
  }
}

// Any other path would depend on where the game is started.
fn is_full_path(variable: system.Setting?) -> Bool {
  variable is some(value) and value.starts_with("/")
}

// Returns the game that's in the logbook. After any trouble, it returns a fresh one.
pub fn Shelf.open(edit self) -> App {
  claim Folder.save never called and with_uncommitted_file_in never called

  path = @path else return App.new()

  // After any other failure, the first save tries again.
  @hold = hold_folder(path) catch e {
    if e.reason is :busy { @path = none }
    none
  }

  @read_game(path) catch _ {
    @path = none
    App.new()
  }
}

pub fn Shelf.new(take path: Path?) -> Shelf { Shelf { path } }

fn hold_folder(path: Path) -> Hold {
  folder = Folder.open_or_create(path)
  lock = folder.lock(0s)
  Hold { folder, lock }
}

fn read_logbook(path: Path) -> List<u8>? {
  Folder.open_to_read(path).read(logbook_name) catch e {
    if e.reason is not :missing | :not_folder { fail e }
    none
  }
}

// Fails if there's a logbook that can neither be used nor set aside.
fn Shelf.read_game(edit self, path: Path) -> App {
  saved = read_logbook(path) else return App.new()
  app = App.from_logbook(Logbook.decode(saved)) catch damage {
    hold = @hold else fail damage
    set_aside(hold.folder, path)
    return App.after_damage()
  }

  @own = Own { known: saved }
  app
}

// Fails only if the logbook still has its old name.
fn set_aside(folder: Folder, path: Path) {
  folder.sync(logbook_name)
  var number = 1
  loop {
    folder.rename_new(logbook_name, "{logbook_name}.damaged-{number}", durable: false) catch e {
      if e.reason is :exists {
        number += 1
        continue
      }

      // A rename can fail and yet have happened.
      if e.reason is not :other or folder.exists(logbook_name) { fail e }
    }

    // It has moved whether or not this works, and every save syncs the folder again.
    io.sync(path) catch _ {}
    return
  }
}

// Replaces the logbook, all at once and durably, or fails.
pub fn Shelf.save(edit self, logbook: Logbook) {
  claim never uses files except [files.read, hold_folder, Own.replace]
  claim if old @path is none {
    fails and Own.replace never called and hold_folder never called
  }

  // It replaces a logbook only if its latest look found this game's own.
  claim before PendingFile.commit_unsynced {
    last read_logbook returned found
      and (found is none or found == old @own.known or found == old @own.unconfirmed)
  }

  path = @path else fail NotSaved {}
  if not @holds(path) {
    // The folder has been out of this game's hands, so another may have kept its logbook there.
    hold = hold_folder(path)
    if @own.is_foreign(read_logbook(path)) { fail NotSaved {} }
    @hold = hold
  }

  @own.replace(@hold else panic("it holds the folder"), path, logbook.encode())
}

fn Own.is_foreign(self, found: List<u8>?) -> Bool {
  found is not none and found != @known and found != @unconfirmed
}

// This takes the steps of `Folder.save` one at a time, so that it can look at the logbook after the
// slow one, and knows how far it got.
fn Own.replace(edit self, hold: Hold, path: Path, contents: [u8]) {
  with_uncommitted_file_in(hold.folder, logbook_name, SaveOptions { mode: 0o666 }, draft => {
    :done = Disk.write_at(draft.file, 0, contents) else fail NotSaved {}
    :done = Disk.sync_yielding(draft.file, whole: true) else fail NotSaved {}

    found = read_logbook(path)
    if @is_foreign(found) { fail NotSaved {} }

    self = Own { known: found else @known, unconfirmed: contents }
    draft.commit_unsynced()
    @known = @unconfirmed.take()
  })

  // One failed sync through the held folder would fail all later ones, so this opens it anew.
  io.sync(path)
}

// Whether the folder that it locked is still the one at this path.
fn Shelf.holds(self, path: Path) -> Bool {
  @hold is some(hold)
    and hold.folder.stat() is some(held)
    and io.stat(path) is some(found)
    and held.is_same_file(found)
}
