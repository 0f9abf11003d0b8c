// A logbook that's damaged.
import io
import system { OpenFile }
import unix { FileControl }
import server/scenarios
import /src/main
import /src/screens { keeper_on, lines_on }
import /test/notation { first_win }
import ./machine { logbook_file, open_game, opens_won, play, quit, screen_of, state_setting }
import ./machine { with_state_folder }

with scenarios

const news = "The logbook was damaged, so it's been set aside."

// A disk on which setting a file aside reports an error, and yet has happened.
type DoubtfulRenames {}

DoubtfulRenames is FileControl {
  forward reopen, check_write_access_in, open_append, append, set_crash_log, set_crash_file
  forward make_pipe_in, remove_in, remove_folder_in, swap_in, link_in, symlink_in, any_link_in
  forward chmod_in, chown_in, set_times_in, flock, sync_filesystem, send_to_drive, set_attribute
  forward clone_file

  fn rename_new_in(
    self,
    from_folder: OpenFile,
    from: [u8],
    to_folder: OpenFile,
    to: [u8],
  ) -> FileControl.rename_new_in {
    renamed = FileControl.rename_new_in(from_folder, from, to_folder, to)
    if renamed is :done { :failed(:other) } else { renamed }
  }
}

fn main_with_doubtful_renames() -> u8 {
  with FileControl = DoubtfulRenames {} { main.main() }
}

test "each damaged logbook is set aside, and she's told once" {
  with_state_folder(() => {
    quit(open_game(), after: "lll")
    scenarios.write_file(logbook_file, "rubbish")
    afresh = open_game()
    expect lines_on(screen_of(afresh)).has(news) and keeper_on(screen_of(afresh)) == (4, 5)
    quit(afresh, after: "ll")

    mended = open_game()
    expect not lines_on(screen_of(mended)).has(news) and keeper_on(screen_of(mended)) == (6, 5)
    quit(mended)

    scenarios.write_file(logbook_file, "more rubbish")
    expect lines_on(screen_of(open_game())).has(news)
    expect scenarios.read_file("{logbook_file}.damaged-1") == "rubbish"
    expect scenarios.read_file("{logbook_file}.damaged-2") == "more rubbish"
  })
}

test "she's told of a damaged logbook even if the sync after its renaming fails" {
  with_state_folder(() => {
    quit(open_game())
    scenarios.write_file(logbook_file, "rubbish")

    // Two syncs and the renaming come before it.
    scenarios.main_host().edit_disk(disk => { disk.failing_changes = [3] })
    game = open_game()
    expect scenarios.read_file("{logbook_file}.damaged-1") == "rubbish"
    expect lines_on(screen_of(game)).has(news)
    quit(game, after: first_win)
    expect opens_won() and scenarios.read_file("{logbook_file}.damaged-1") == "rubbish"
  })
}

test "she's told of a damaged logbook even if its renaming reports an error, and yet has happened" {
  scenarios.run(main_with_doubtful_renames, autostart: false, settings: [state_setting], () => {
    quit(open_game())
    scenarios.write_file(logbook_file, "rubbish")
    game = open_game()
    expect lines_on(screen_of(game)).has(news)
    quit(game, after: first_win)
    expect opens_won() and scenarios.read_file("{logbook_file}.damaged-1") == "rubbish"
  })
}

test "a logbook that's damaged during play is left alone, and saving goes on once it's removed" {
  with_state_folder(() => {
    game = open_game()
    expect not play(game, "l").contains("Not saved")
    scenarios.write_file(logbook_file, "rubbish")
    expect play(game, "l").contains("Not saved") and scenarios.read_file(logbook_file) == "rubbish"
    scenarios.remove_file(logbook_file)
    expect not play(game, "l").contains("Not saved")
    quit(game)
    expect keeper_on(screen_of(open_game())) == (7, 5)
    expect io.list_names("state/circles") == ["logbook"]
  })
}
