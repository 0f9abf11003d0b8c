import ./helpers { game_on, lake_of, play }

fn saw(edit game: Game) {
  for direction in around_rim(game) { game.play(:walk(direction)) }
}

test "on clear ice she frees a disc of any size" {
  var game = game_on(".......\n".repeat(7), 3, 3)
  play(edit game, each("1", "2", "3"))
  saw(edit game)
  expect around_rim(game).is_empty()
  play(edit game, "x")
}

test "she goes round clockwise, without a wasted step" {
  var game = game_on("...\n...\n...", 1, 1)
  play(edit game, "1")
  expect around_rim(game) == [:east, :south, :west, :west, :north, :north, :east, :east]
}

test "she leaves thin ice, and whatever is beyond it" {
  var game = game_on(".=.\n~..\n...", 1, 1)
  play(edit game, "1")
  saw(edit game)
  expect game.lake == lake_of(".=o\n~.o\nooo")
}

test "she doesn't keep trying to saw the shore" {
  var game = game_on(",,,\n...\n...", 1, 1)
  play(edit game, "1")
  saw(edit game)
  expect game.lake == lake_of(",,,\no.o\nooo")
}

test "there's nothing to saw without a stake" { expect around_rim(game_on("...", 1, 0)).is_empty() }

test "on any ice, sawing changes nothing but the cut" (
  cells: [lake.Cell; 49],
  radius: grid.Radius,
) {
  var pond = lake_of("")
  for index, cell in cells { pond.set(Spot { x: index % 7, y: index / 7 }, cell) }
  middle = Spot { x: 3, y: 3 }
  pond.set(middle, :ice)

  var game = Game.new(pond, middle, last_day: 1)
  game.play(:plant(radius))
  before = game.lake
  saw(edit game)

  var after = copy game.lake
  after.refreeze()
  expect after == before
}
