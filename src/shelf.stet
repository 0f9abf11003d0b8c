// The folder where the logbook is kept. Only the game that holds its lock may change anything
// there.
import file_changes { PendingFile, SaveOptions, with_uncommitted_file_in }
import io { Folder }
import settings
import system
import ./app { App }
import ./logbook { Logbook }

const logbook_name = "logbook"

// The lock is on the folder itself, since every save puts a new file in the logbook's place.
type Hold { folder: Folder, lock: io.Lock }

// What tells this game's own logbook from any other.
type Own {
  // The logbook as this game last read or wrote it.
  known: List<u8>? = none,
  // What it then tried to put there, since a rename can fail and yet have happened.
  unconfirmed: List<u8>? = none,
}

fn Own.is_foreign(self, found: List<u8>?) -> Bool {
  found is not none and found != @known and found != @unconfirmed
}

// Until the rename is confirmed, the logbook may hold either what was found or the new contents.
fn Own.begin_rename(edit self, take found: List<u8>?, contents: [u8]) {
  self = Own { known: found else @known, unconfirmed: contents }
}

fn Own.confirm_rename(edit self) { @known = @unconfirmed.take() }

// Whether this game may write the logbook, and if not, why not. It's settled once the game is open.
type Access =
  | writable(Path)
  | nowhere_to_save     // No setting gives a full path.
  | second_game         // Another game held the folder when this one began.
  | logbook_left_alone  // It couldn't be opened, or it's damaged and couldn't be set aside.

pub type Shelf { access: Access, hold: Hold? = none, own: Own = Own {} }

pub data NotSaved {}

// Where the player's settings put the logbook, if anywhere.
pub fn usual_path() -> Path? {
  if is_full_path(Env.get("XDG_STATE_HOME")) {
    settings.path("XDG_STATE_HOME/circles") catch _ { none }
  } else if is_full_path(Env.get("HOME")) {
    settings.path("HOME/.local/state/circles") catch _ { none }
  } else {
    none
  }
}

// Any other path would depend on where the game is started.
fn is_full_path(variable: system.Setting?) -> Bool {
  variable is some(value) and value.starts_with("/")
}

pub fn Shelf.new(take path: Path?) -> Shelf {
  Shelf { access: if path is some(folder) { :writable(folder) } else { :nowhere_to_save } }
}

// Returns the game that's in the logbook. After any trouble, it returns a fresh one.
pub fn Shelf.open(edit self) -> App {
  claim Folder.save never called and with_uncommitted_file_in never called

  :writable(path) = copy @access else return App.new()

  // After any other failure, the first save tries again.
  @hold = hold_folder(path) catch e {
    if e.reason is :busy { @access = :second_game }
    none
  }

  @read_game(path) catch _ {
    @access = :logbook_left_alone
    App.new()
  }
}

fn hold_folder(path: Path) -> Hold {
  folder = Folder.open_or_create(path)
  lock = folder.lock(0s)
  Hold { folder, lock }
}

fn read_logbook(path: Path) -> List<u8>? {
  Folder.open_to_read(path).read(logbook_name) catch e {
    if e.reason is not :missing | :not_folder { fail e }
    none
  }
}

// Fails if there's a logbook that can neither be used nor set aside.
fn Shelf.read_game(edit self, path: Path) -> App {
  saved = read_logbook(path) else return App.new()
  app = App.from_logbook(Logbook.decode(saved)) catch damage {
    hold = @hold else fail damage
    set_aside(hold.folder, path)
    return App.after_damage()
  }

  @own = Own { known: saved }
  app
}

// Fails only if the logbook still has its old name.
fn set_aside(folder: Folder, path: Path) {
  folder.sync(logbook_name)
  var number = 1
  loop {
    folder.rename_new(logbook_name, "{logbook_name}.damaged-{number}", durable: false) catch e {
      if e.reason is :exists {
        number += 1
        continue
      }

      // A rename can fail and yet have happened.
      if e.reason is not :other or folder.exists(logbook_name) { fail e }
    }

    // It has moved whether or not this works, and every save syncs the folder again.
    io.sync(path) catch _ {}
    return
  }
}

// Replaces the logbook, all at once and durably, or fails.
pub fn Shelf.save(edit self, logbook: Logbook) {
  claim never uses files except [files.read, hold_folder, write_logbook]
  claim if old @access is not :writable(_) {
    fails and write_logbook never called and hold_folder never called
  }

  // It replaces a logbook only if its latest look found this game's own.
  claim before PendingFile.commit_unsynced {
    last read_logbook returned found
      and (found is none or found == old @own.known or found == old @own.unconfirmed)
  }

  :writable(path) = copy @access else fail NotSaved {}
  if not @holds(path) { @take_hold(path) }

  hold = @hold else panic("it holds the folder")
  write_logbook(hold.folder, path, logbook.encode(), edit @own)
}

// Whether the folder that it locked is still the one at this path.
fn Shelf.holds(self, path: Path) -> Bool {
  @hold is some(hold)
    and hold.folder.stat() is some(held)
    and io.stat(path) is some(found)
    and held.is_same_file(found)
}

// Locks a folder that has been out of this game's hands, unless another game's logbook is in it.
// `write_logbook` would spare that logbook too, but by then this game would be keeping the lock,
// and so no later game could save while this one ran.
fn Shelf.take_hold(edit self, path: Path) {
  hold = hold_folder(path)
  if @own.is_foreign(read_logbook(path)) { fail NotSaved {} }
  @hold = hold
}

// This takes the steps of `Folder.save` one at a time, so that it can look at the logbook after the
// slow one, and can tell `own` how far it got.
fn write_logbook(folder: Folder, path: Path, contents: [u8], edit own: Own) {
  with_uncommitted_file_in(folder, logbook_name, SaveOptions { mode: 0o666 }, draft => {
    :done = Disk.write_at(draft.file, 0, contents) else fail NotSaved {}
    :done = Disk.sync_yielding(draft.file, whole: true) else fail NotSaved {}

    // A backup may have been put there at any time until now, lock or no lock.
    found = read_logbook(path)
    if own.is_foreign(found) { fail NotSaved {} }

    own.begin_rename(found, contents)
    draft.commit_unsynced()
    own.confirm_rename()
  })

  // One failed sync through the held folder would fail all later ones, so this opens it anew.
  io.sync(path)
}
