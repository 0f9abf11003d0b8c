// Saves the game as it changes, in a task of its own, so that a key never waits for the disk.
import tasks
import ./app { App }
import ./shelf { Shelf }

// Woken when there's something for the saving task to do.
const work_waiting = tasks.Notify.new()

// Woken when a save has ended, since the screen says whether it worked, and Ctrl-Z waits for it.
pub const save_ended = tasks.Notify.new()

pub shared port Autosave = Tray { offer, retry, close, next, finish, has_failed, is_idle }

// Where the screen leaves the game for the saving task.
pub type Tray {
  latest: App,
  is_due: Bool = true,
  is_saving: Bool = false,
  is_closed: Bool = false,
  was_last_save_lost: Bool = false,
}

type Job = save(App) | stop

// The game is saved as it opens, so that any trouble shows before she has played.
pub fn Tray.new(take app: App) -> Tray { Tray { latest: app } }

// Has the game saved if it has changed. This is cheap if it hasn't.
pub fn Tray.offer(edit self, app: App) {
  if app.revision == @latest.revision { return }

  (@latest, @is_due) = (app, true)
  work_waiting.wake_all()
}

// Has the game saved again if its last save failed.
fn Tray.retry(edit self) {
  @is_due = @is_due or @was_last_save_lost
  work_waiting.wake_all()
}

// Ends `keep_saving`, once it has had a last try at whatever isn't saved.
pub fn Tray.close(edit self) {
  @is_closed = true
  @retry()
}

pub fn Tray.has_failed(self) -> Bool { @was_last_save_lost }

fn Tray.is_idle(self) -> Bool { not @is_due and not @is_saving }

fn Tray.next(edit self) -> Job? {
  @is_saving = replace(edit @is_due, false)
  if @is_saving { return :save(@latest) }
  if @is_closed { :stop } else { none }
}

fn Tray.finish(edit self, is_saved: Bool) {
  (@is_saving, @was_last_save_lost) = (false, not is_saved)
  save_ended.wake_all()
}

// Runs until the tray is closed. A signal doesn't stop it, since that's when it matters most.
pub fn keep_saving(edit shelf: Shelf) {
  tasks.uncanceled(forever, () => {
    while work_waiting.wait_for_item(() => Autosave.next()) is :ok(:save(app)) {
      Autosave.finish(is_saved: try_to_save(edit shelf, app))
    }
  })
}

// Waits until all her play is saved, or that save has failed. The limit or a signal ends it sooner.
pub fn catch_up(limit: Duration) {
  Autosave.retry()
  _ = save_ended.wait_until(limit, () => Autosave.is_idle())
}

fn try_to_save(edit shelf: Shelf, app: App) -> Bool {
  shelf.save(app.logbook()) catch _ { return false }
  true
}
