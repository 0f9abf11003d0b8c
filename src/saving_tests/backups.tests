// A backup that's put in the logbook's place during play.
import io
import server/scenarios { becomes_true }
import /src/screens { keeper_on }
import /test/notation { first_win }
import ./machine { logbook_file, open_game, opens_won, play, press, quit, screen_of, settle }
import ./machine { with_state_folder }

with scenarios

test "a backup that's put back during play is kept, and the next game opens from it" {
  is_moved = each(false, true)
  with_state_folder(() => {
    quit(open_game(), after: first_win)
    io.rename("state/circles/logbook", "backup")
    backup = io.read("backup")
    game = open_game()
    expect not play(game, "l").contains("Not saved")
    if is_moved {
      io.rename("backup", "state/circles/logbook")
    } else {
      scenarios.write_file(logbook_file, backup)
    }

    stepped = play(game, "l")
    expect keeper_on(stepped) == (6, 5) and stepped.contains("Not saved")
    quit(game)
    expect scenarios.read_file_bytes(logbook_file) == backup and opens_won()
  })
}

test "a backup is kept even if it lands while a save is waiting for a slow disk" {
  delay = 500ms + 1s * each(0..5)
  with_state_folder(() => {
    game = open_game()
    _ = settle(game)
    backup = io.read("state/circles/logbook")
    _ = play(game, "l")
    scenarios.set_disk_fault(:slow(2s))
    press(game, "l")
    scenarios.wait(delay)
    scenarios.write_file(logbook_file, backup)
    press(game, "l")
    expect becomes_true(10s, () => screen_of(game).contains("Not saved"))
    quit(game)
    expect scenarios.read_file_bytes(logbook_file) == backup
  })
}
