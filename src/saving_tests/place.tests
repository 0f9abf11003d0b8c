// Where the logbook is kept, and what happens when it can't be kept there.
import file_details
import io
import server/scenarios
import /src/main
import /src/screens { keeper_on }
import /test/notation { first_win, first_win_on_foot }
import ./machine { logbook_file, open_game, opens_won, play, quit, reopen_after, screen_of, settle }
import ./machine { shows_win, with_state_folder }

with scenarios

test "the logbook is under HOME if XDG_STATE_HOME is unset or empty, and not if it's a full path" {
  (variable, is_under_home) = each(
    ("UNRELATED=state", true),
    ("XDG_STATE_HOME=", true),
    ("XDG_STATE_HOME=/here/state", false),
  )
  scenarios.run(main.main, autostart: false, settings: ["HOME=/here/home", variable], () => {
    expect keeper_on(screen_of(reopen_after("lll"))) == (7, 5)
    expect (scenarios.read_file_bytes("home/.local/{logbook_file}") is not none) == is_under_home
    expect (scenarios.read_file_bytes(logbook_file) is none) == is_under_home
  })
}

test "a quoted ~ in XDG_STATE_HOME leaves the logbook under HOME" {
  settings: List<Str> = ["HOME=/home", "XDG_STATE_HOME=~/.local/state"]
  scenarios.run(main.main, autostart: false, settings: settings, () => {
    names = io.list_names(".")
    quit(open_game(), after: first_win)
    expect opens_won() and io.exists("/home/.local/state/circles/logbook")
    expect io.list_names(".") == names
  })
}

test "with only relative paths, she can win, but nothing is saved" {
  scenarios.run(
    main.main,
    autostart: false,
    settings: ["XDG_STATE_HOME=state", "HOME=home"],
    () => {
      names = io.list_names(".")
      game = open_game()
      expect screen_of(game).contains("Not saved")
      won = play(game, first_win)
      expect shows_win(won) and won.contains("Not saved")
      quit(game)
      expect io.list_names(".") == names
    },
  )
}

test "with nowhere to save, it says so, and she can still win and quit" {
  settings: List<Str> = each([], ["XDG_STATE_HOME=/here/plain"])
  scenarios.run(
    main.main,
    autostart: false,
    settings: settings,
    files: [("plain", "a file")],
    () => {
      game = open_game()
      expect screen_of(game).contains("Not saved")
      won = play(game, first_win_on_foot)
      expect won.contains("All ashore in 1 day.") and won.contains("Not saved")
      quit(game)
      expect scenarios.read_file("plain") == "a file"
    },
  )
}

test "a logbook that's a symbolic link is left alone, and she plays afresh" {
  with_state_folder(() => {
    quit(open_game(), after: first_win)
    io.rename("state/circles/logbook", "state/circles/real")
    file_details.make_symlink("real", "state/circles/logbook")
    real = io.read("state/circles/real")

    game = open_game()
    opened = settle(game)
    expect keeper_on(opened) == (4, 5) and opened.contains("Not saved")
    expect not opened.contains("★") and not opened.contains("damaged")
    expect play(game, "l").contains("Not saved")
    quit(game)
    expect file_details.link_target("state/circles/logbook") == "real".bytes
    expect io.read("state/circles/real") == real
    expect io.list_names("state/circles") == ["logbook", "real"]
  })
}

test "quitting doesn't remake a logbook that was removed after the last save" {
  with_state_folder(() => {
    game = open_game()
    _ = play(game, "l")
    io.remove("state/circles/logbook")
    quit(game)
    expect io.list_names("state/circles").is_empty()
    expect keeper_on(screen_of(open_game())) == (4, 5)
  })
}

test "--help and a stray operand need no terminal, and don't make the logbook's folder" {
  with_state_folder(() => {
    help = scenarios.run_command("--help")
    expect help.exit_code == 0 and help.stdout.starts_with("usage: circles")
    refused = scenarios.run_command("3")
    expect refused.exit_code == 2 and refused.stderr.contains("doesn't take any operands")
    expect not io.exists("state")
  })
}
