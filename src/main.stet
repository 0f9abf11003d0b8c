// circles
//
// Circles in the Lake, a puzzle game for the terminal.
import cli
import io
import screen_io { ScreenIo }
import tasks
import terminal
import extra/term_ui as ui
import ./app { App }
import ./autosave { Autosave, Tray }
import ./shelf { Shelf }
import ./view

// Saw turning discs out of a frozen lake, and bring its huts ashore before the thaw.
data Options is cli.Cli {}

// How long the last save may take after Ctrl-Z, or a signal such as SIGTERM.
const time_to_save = 1m

// The terminal, except that it saves before it suspends, since a suspended game may be killed.
type SavingScreen {}

SavingScreen is ScreenIo {
  forward size, palette, is_full_screen, hold, release, draw, write, read, wait_for_resize

  fn suspend(self) -> ScreenIo.suspend {
    autosave.catch_up(time_to_save)
    ScreenIo.suspend()
  }
}

// Opens the game from the logbook, and returns once it has ended and the last save is over.
fn play() -> ui.Ending {
  var logbook_shelf = Shelf.new(shelf.usual_path())
  app = logbook_shelf.open()
  with Autosave = Tray.new(app), ScreenIo = SavingScreen {} {
    (_, ending) = tasks.all(() => autosave.keep_saving(edit logbook_shelf), () => run_view(app))
    ending
  }
}

fn run_view(take app: App) -> ui.Ending {
  ending = ui.run(
    edit app,
    ui.Options { uses_mouse: false, redraw_on: autosave.save_ended },
    (edit draft, edit provider) => with ui.View = edit provider {
      view.show(edit draft, is_unsaved: Autosave.has_failed())
      Autosave.offer(draft)
    },
  )

  Autosave.close()
  ending
}

// Takes over the terminal for the game, and then puts it back. The last save comes before that, so
// that a second Ctrl-C can't cut it short.
fn run_on_screen() -> ui.Ending {
  (ending, received) =
    terminal.full_screen(time_to_save, screen => with ScreenIo = screen.io() { play() })

  // If a signal stopped the program, it exits by that signal once main has returned.
  if received is some(signal) { Signals.exit_with_signal(signal) }
  ending
}

fn main() -> u8 {
  _ = cli.read<Options>("circles") catch e { return cli.report(e) }
  ending = run_on_screen() catch e { return io.report(1, "circles: can't use the terminal: {e}") }

  match ending {
    :quit => 0
    :interrupted => 130  // as a shell reports Ctrl-C
  }
}
