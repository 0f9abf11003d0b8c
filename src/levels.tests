import ./grid
import ./helpers { play }

test "every lake can be won in its par, before the thaw" {
  level = all[each(0..all.size)]
  var game = level.new_game()
  expect game.status() is :working
  play(edit game, level.solution)
  expect game.status() is :won and game.day == level.par()
}

test "every winch has a hook, and she starts on shore" {
  game = all[each(0..all.size)].new_game()
  expect game.lake.at(game.keeper) is :shore
  for spot in grid.spots {
    expect (game.lake.hook_of(spot) is not none) == (game.lake.at(spot) is :winch)
  }
}

test "every lake starts with its ice whole, and lasts three days longer than its par" {
  level = all[each(0..all.size)]
  game = level.new_game()
  expect game.lake.count(:sawn) == 0 and game.lake.count(:cracked) == 0
  expect game.day == 1 and game.last_day == level.par() + 3
}

test "matching or beating par earns the star, and nothing slower does" {
  (level, days_over) = (all[each(0..all.size)], each(-1..=3))
  expect level.earns_star(level.par() + days_over) == (days_over <= 0)
}
