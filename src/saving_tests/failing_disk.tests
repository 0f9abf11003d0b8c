// Saves that fail, or are cut short.
import server/scenarios { start_command }
import /src/screens { keeper_on }
import ./machine { end_by, open_game, play, press, quit, screen_of, settle, with_state_folder }

with scenarios

test "a failed save shows until one works, at the next change or as she quits" {
  (fault, is_changed) = (each(scenarios.DiskFault.full, :error), each(true, false))
  with_state_folder(() => {
    game = open_game()
    expect not play(game, "l").contains("Not saved")
    scenarios.set_disk_fault(fault)
    expect play(game, "l").contains("Not saved")
    scenarios.set_disk_fault(:ok)
    expect settle(game).contains("Not saved")
    if is_changed { expect not play(game, "k").contains("Not saved") }
    quit(game)
    expect keeper_on(screen_of(open_game())) == (6, if is_changed { 4 } else { 5 })
  })
}

test "a game still knows its own logbook after either sync of a save has failed" {
  good_syncs = each(0, 1)
  with_state_folder(() => {
    game = open_game()
    expect not settle(game).contains("Not saved")
    scenarios.set_disk_fault(:error_after(good_syncs))
    expect play(game, "l").contains("Not saved")
    scenarios.set_disk_fault(:ok)
    expect not play(game, "l").contains("Not saved")
    quit(game)
    expect keeper_on(screen_of(open_game())) == (6, 5)
  })
}

test "no crash, power cut or failing disk spoils the logbook, or loses what was saved before" {
  set_time_limit(120s)
  with_state_folder(() => {
    quit(open_game(), after: "l")
    simulate(() => {
      game = start_command("", has_terminal: true)
      for keys in ["l", "lq"] {
        scenarios.wait(100ms)
        press(game, keys)
      }

      if game.wait_for_exit(1m) is none { end_by(game, :kill) }
    })

    opened = screen_of(open_game())
    expect keeper_on(opened) is some((5..=7, 5)) and not opened.contains("damaged")
  })
}
