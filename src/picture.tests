import colors
import random
import ./helpers { as_shown, game_on, invisible_text, lake_of, play }

// The top left corner of the picture, in characters.
fn corner(game: Game, columns: Int, rows: Int) -> List<Text> {
  var frame = tui.Frame.new((columns, rows))
  draw(Shot { game }).put_on(edit frame)
  frame.text().lines().map(line => "{line}")
}

test "each thing can be told apart without color" {
  expect corner(game_on(".HBR~=#,", 0, 0), 32, 2)
    == [" () ▟██▙ ▐▙  ▄▖ ~~  \\/ / ▟▙  ,", "/▛▜\\▐▛▜▌▜██▛▟██▙  ~~ /\\ ▝▜▛▘  \""]
}

test "the rim shows what's left to saw, and what holds the disc" {
  var game = game_on("H..\n...\n..R", 1, 1)
  play(edit game, "1^")
  expect circle_tint(game, Spot { x: 1, y: 0 }) == disc_color
  expect circle_tint(game, Spot { x: 2, y: 0 }) == uncut_color
  expect circle_tint(game, Spot { x: 0, y: 0 }) == snag_color
  expect circle_tint(game, Spot { x: 2, y: 2 }) == snag_color
  expect circle_tint(game, Spot { x: 3, y: 1 }) is none
}

test "a circle that reaches off the map can be drawn" {
  var game = game_on(".", 0, 0)
  play(edit game, each("1", "2", "3"))
  expect corner(game, 4, 2)[1] == "/▛▜\\"
}

test "a turn's film starts where the hut was, and ends where it is" {
  var game = game_on(".....\n.....\n...H.\n.....\n.....", 2, 2)
  play(edit game, "2^^>>vvvv<<<<^^^^>")
  before = copy game
  (spin, hut_spot) = each(
    (grid.Spin.clockwise, Spot { x: 2, y: 3 }),
    (grid.Spin.counterclockwise, Spot { x: 2, y: 1 }),
  )
  game.play(:turn(spin))
  expect game.lake.at(hut_spot) is :hut

  places = film.between(before, :turn(spin), Shot { game })
    .map(shot => shown_at(shot, Point.of(hut_spot)).spot())
  expect places[0] == Spot { x: 3, y: 2 } and places[places.size - 1] == hut_spot
}

// A lake with every kind of cell, where she has planted the stake and then wandered.
fn random_game(edit rng: random.Rng) -> Game {
  var pond = lake_of("")
  for spot in grid.spots {
    pond.set(spot, if rng.below(2) == 0 { :ice } else { Cell.all[rng.below(Cell.all.size)] })
  }

  stake_spot = grid.spots[rng.below(grid.area)]
  pond.set(stake_spot, :ice)
  var game = Game.new(pond, stake_spot, last_day: 1)
  game.play(:plant(1 + rng.below(3)))
  for _ in 0..30 {
    game.play(:walk(grid.Direction.all[rng.below(4)])) catch _ {}
  }

  game
}

fn frame_of(shot: Shot) -> tui.Frame {
  var frame = tui.Frame.new((canvas.columns, canvas.rows))
  draw(shot).put_on(edit frame)
  frame
}

test "whatever is drawn on whatever ground, it shows in every palette" (seed: u64) {
  var rng = random.new(seed)
  var game = random_game(edit rng)
  if rng.below(8) == 0 { game = Game.new(game.lake, game.keeper, last_day: 0) }  // It has thawed.

  old_disc = Disc { center: grid.spots[rng.below(grid.area)], radius: 3 }
  frame = frame_of(Shot { game, scars: canvas.outline(old_disc).map(((point, _)) => point) })
  for palette in [colors.ColorSupport.ansi16, :ansi256, :true_color] {
    expect invisible_text(frame, palette) == ""
  }
}

test "a hook is green, as the help says, even with 16 colors" {
  run = tui.Run { text: hook.top, style: tui.Style { color: hook.top_ink } }
  expect as_shown([run], :ansi16)[0].style.color == :green
}

test "the ground turns with its disc" {
  var game = game_on(".....\n.....\n...~.\n.....\n.....", 2, 2)
  play(edit game, "2^^>>vvvv<<<<^^^^>x")
  (before, after) = (Point { x: 3.0, y: 2.0 }, Point { x: 2.0, y: 3.0 })
  shots = film.between(game, :turn(:clockwise), Shot { game })
  expect ground_under(shots[0], before) == water and ground_under(shots[0], after) != water
  expect ground_under(shots[shots.size - 1], after) == water
}

test "the thaw leaves no ice" {
  game = Game.new(lake_of(",.="), Spot { x: 0, y: 0 }, last_day: 0)
  expect ground_at(game, Spot { x: each(1, 2), y: 0 }) == water
}

// She works a small disc where she stands, and plants the stake again after the last day.
fn thaw_on(take pond: lake.Lake, center: Spot, radius: grid.Radius) -> Game {
  pond.set(Spot { x: 19, y: 0 }, :shore)  // Every real lake has some.
  for spot in grid.spots.filter(spot => Disc { center, radius: 1 }.contains(spot)) {
    pond.set(spot, :ice)
  }

  var game = Game.new(pond, center, last_day: 1)
  play(edit game, "1^>vv<<^^xz>v{radius}")
  expect game.status() is :thawed
  game
}

// A spot with room for that disc, clear of the last column.
fn inner_spot(edit rng: random.Rng) -> Spot {
  Spot { x: 1 + rng.below(grid.width - 3), y: 1 + rng.below(grid.height - 2) }
}

test "at rest she's drawn once, and never in open water" (seed: u64) {
  var rng = random.new(seed)
  working = random_game(edit rng)
  for game in [working, thaw_on(working.lake, inner_spot(edit rng), 1 + rng.below(3))] {
    frame = frame_of(Shot { game })
    is_aboard = game.lake.at(game.keeper) is :boat
    expect frame.text().count(keeper.bottom) == if is_aboard { 0 } else { 1 }
    if is_aboard { expect frame.text().count(keeper_aboard.top) == 1 }

    // The color behind her coat is that of whatever she's standing on.
    coats = frame.runs().flat_map(row => row.filter(run => run.text.contains("▜\\")))
    expect coats.size == frame.text().count(keeper.bottom)
    expect coats.all(run => run.style.background != water.paper)
  }
}

test "the thaw looks as if she had stayed on the nearest shore, and planted no stake" (seed: u64) {
  var rng = random.new(seed), pond = lake_of("")

  // Shore is scarce, so that the nearest is often far off, or behind a winch.
  others: List<Cell> = [:ice, :thin, :hole, :hut, :boat, :rock, :forest, :winch]
  for spot in grid.spots {
    pond.set(spot, if rng.below(20) == 0 { :shore } else { others[rng.below(others.size)] })
  }

  game = thaw_on(pond, inner_spot(edit rng), 1 + rng.below(3))

  // The sort is stable, so cells that tie stay in reading order.
  shores = grid.spots
    .filter(spot => game.lake.at(spot) is :shore)
    .sorted_by(spot => (spot.x - game.keeper.x).pow(2) + (spot.y - game.keeper.y).pow(2))
  ashore = Game.new(game.lake, shores[0], last_day: 0)
  expect frame_of(Shot { game }).runs() == frame_of(Shot { game: ashore }).runs()
}
