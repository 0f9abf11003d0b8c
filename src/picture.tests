import colors
import random
import ./helpers { as_shown, game_on, invisible_text, lake_of, play }

// The top left corner of the picture, in characters.
fn corner(game: Game, columns: Int, rows: Int) -> List<Text> {
  var frame = tui.Frame.new((columns, rows))
  draw(Shot { game }).put_on(edit frame)
  frame.text().lines().map(line => "{line}")
}

test "each thing can be told apart without color" {
  expect corner(game_on(".HBR~=#,", 0, 0), 32, 2)
    == [" () ▟██▙ ▐▙  ▄▖ ~~  \\/ / ▟▙  ,", "/▛▜\\▐▛▜▌▜██▛▟██▙  ~~ /\\ ▝▜▛▘  \""]
}

test "the rim shows what's left to saw, and what holds the disc" {
  var game = game_on("H..\n...\n..R", 1, 1)
  play(edit game, "1^")
  expect circle_tint(game, Spot { x: 1, y: 0 }) == disc_color
  expect circle_tint(game, Spot { x: 2, y: 0 }) == uncut_color
  expect circle_tint(game, Spot { x: 0, y: 0 }) == snag_color
  expect circle_tint(game, Spot { x: 2, y: 2 }) == snag_color
  expect circle_tint(game, Spot { x: 3, y: 1 }) is none
}

test "a circle that reaches off the map can be drawn" {
  var game = game_on(".", 0, 0)
  play(edit game, each("1", "2", "3"))
  expect corner(game, 4, 2)[1] == "/▛▜\\"
}

test "a turn's film starts where the hut was, and ends where it is" {
  var game = game_on(".....\n.....\n...H.\n.....\n.....", 2, 2)
  play(edit game, "2^^>>vvvv<<<<^^^^>")
  before = copy game
  (spin, hut_spot) = each(
    (grid.Spin.clockwise, Spot { x: 2, y: 3 }),
    (grid.Spin.counterclockwise, Spot { x: 2, y: 1 }),
  )
  game.play(:turn(spin))
  expect game.lake.at(hut_spot) is :hut

  places = film.between(before, :turn(spin), Shot { game })
    .map(shot => shown_at(shot, Point.of(hut_spot)).spot())
  expect places[0] == Spot { x: 3, y: 2 } and places[places.size - 1] == hut_spot
}

test "whatever is drawn on whatever ground, it shows in every palette" (seed: u64) {
  var rng = random.new(seed), pond = lake_of("")
  for spot in grid.spots {
    pond.set(spot, if rng.below(2) == 0 { :ice } else { Cell.all[rng.below(Cell.all.size)] })
  }

  stake_spot = grid.spots[rng.below(grid.area)]
  pond.set(stake_spot, :ice)
  var game = Game.new(pond, stake_spot, last_day: 1)
  game.play(:plant(1 + rng.below(3)))
  for _ in 0..30 {
    game.play(:walk(grid.Direction.all[rng.below(4)])) catch _ {}
  }

  if rng.below(8) == 0 { game = Game.new(game.lake, game.keeper, last_day: 0) }  // It has thawed.

  old_disc = Disc { center: grid.spots[rng.below(grid.area)], radius: 3 }
  var frame = tui.Frame.new((canvas.columns, canvas.rows))
  draw(Shot { game, scars: canvas.outline(old_disc).map(((point, _)) => point) }).put_on(edit frame)
  for palette in [colors.ColorSupport.ansi16, :ansi256, :true_color] {
    expect invisible_text(frame, palette) == ""
  }
}

test "a hook is green, as the help says, even with 16 colors" {
  run = tui.Run { text: hook.top, style: tui.Style { color: hook.top_ink } }
  expect as_shown([run], :ansi16)[0].style.color == :green
}

test "the ground turns with its disc" {
  var game = game_on(".....\n.....\n...~.\n.....\n.....", 2, 2)
  play(edit game, "2^^>>vvvv<<<<^^^^>x")
  (before, after) = (Point { x: 3.0, y: 2.0 }, Point { x: 2.0, y: 3.0 })
  shots = film.between(game, :turn(:clockwise), Shot { game })
  expect ground_under(shots[0], before) == water and ground_under(shots[0], after) != water
  expect ground_under(shots[shots.size - 1], after) == water
}

test "the thaw leaves no ice" {
  game = Game.new(lake_of(",.="), Spot { x: 0, y: 0 }, last_day: 0)
  expect ground_at(game, Spot { x: each(1, 2), y: 0 }) == water
}
