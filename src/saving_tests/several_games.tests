// Games that run at the same time.
import server/scenarios { start_command }
import /src/screens { keeper_on }
import ./machine { open_game, play, press, quit, screen_of, settle, with_state_folder }

with scenarios

test "a second game opens from the logbook, but never writes it" {
  with_state_folder(() => {
    first = open_game()
    expect not play(first, "lll").contains("Not saved")
    second = open_game()
    expect keeper_on(screen_of(second)) == (7, 5) and screen_of(second).contains("Not saved")
    quit(first, after: "k")
    expect play(second, "jj").contains("Not saved")
    quit(second)

    third = settle(open_game())
    expect keeper_on(third) == (7, 4) and not third.contains("Not saved")
  })
}

test "of games that start at the same moment, just one saves" {
  set_time_limit(120s)
  with_state_folder(() => {
    games = simulate(only: [], () => {
      started = List.filled_by(3, _ => start_command("", has_terminal: true))
      for steps, game in started { press(game, "l".repeat(steps + 1)) }
      scenarios.wait(1m)
      started
    })

    [saver] =
      games.filter(game => not screen_of(game).contains("Not saved")) else panic("one game saves")
    place = keeper_on(screen_of(saver))
    for game in games { quit(game) }
    expect keeper_on(screen_of(open_game())) == place
  })
}
