import random
import ./helpers { game_on, lake_of, play }

fn saw(edit game: Game) {
  for direction in around_rim(game) { game.play(:walk(direction)) }
}

test "on clear ice she frees a disc of any size" {
  var game = game_on(".......\n".repeat(7), 3, 3)
  play(edit game, each("1", "2", "3"))
  saw(edit game)
  expect around_rim(game).is_empty()
  play(edit game, "x")
}

test "she goes round clockwise, without a wasted step" {
  var game = game_on("...\n...\n...", 1, 1)
  play(edit game, "1")
  expect around_rim(game) == [:east, :south, :west, :west, :north, :north, :east, :east]
}

test "she leaves thin ice, and whatever is beyond it" {
  var game = game_on(".=.\n~..\n...", 1, 1)
  play(edit game, "1")
  saw(edit game)
  expect game.lake == lake_of(".=o\n~.o\nooo")
}

test "she doesn't keep trying to saw the shore" {
  var game = game_on(",,,\n...\n...", 1, 1)
  play(edit game, "1")
  saw(edit game)
  expect game.lake == lake_of(",,,\no.o\nooo")
}

test "she stays on thin ice, whether or not there's rim that she could saw" {
  var game = game_on(each(".=.\n...\n...", "~=~\n~.~\n.=.", ".=.\n~.~\n~~~"), 1, 1)
  play(edit game, "1^")
  expect around_rim(game).is_empty()
}

test "from a winch between two stretches of rim, she saws only the clockwise one" {
  var game = game_on(".W.\n~.~\n~~~", 1, 1)
  play(edit game, "1^")
  saw(edit game)
  expect game.lake == lake_of(".Wo\n~.~\n~~~")
}

test "from a boat she saws one stretch of rim, and crosses it again for the other" {
  var game = game_on(".B.\n~.~\n~~~", 1, 1)
  play(edit game, "1^")
  saw(edit game)
  expect game.lake == lake_of("oBo\n~.~\n~~~")
}

test "from the shore she goes along it to reach the rim" {
  var game = game_on("...~,\n...~,\n...,,", 1, 1)
  play(edit game, "1>v>>^^")
  saw(edit game)
  expect game.lake == lake_of("ooo~,\no.o~,\nooo,,")
}

test "she leaves a winch, but won't cross one" {
  var game = game_on("...#\n...W,\n...#", 1, 1)
  play(edit game, "1>>>")
  expect around_rim(game).is_empty()
  play(edit game, "<")
  saw(edit game)
  expect game.lake == lake_of("ooo#\no.oW,\nooo#")
}

test "there's nothing to saw without a stake" { expect around_rim(game_on("...", 1, 0)).is_empty() }

test "on any ice, sawing changes nothing but the cut" (
  cells: [lake.Cell; 49],
  radius: grid.Radius,
) {
  var pond = lake_of("")
  for index, cell in cells { pond.set(Spot { x: index % 7, y: index / 7 }, cell) }
  middle = Spot { x: 3, y: 3 }
  pond.set(middle, :ice)

  var game = Game.new(pond, middle, last_day: 1)
  game.play(:plant(radius))
  before = game.lake
  saw(edit game)

  var after = copy game.lake
  after.refreeze()
  expect after == before
}

// Where she could get to without stepping onto a winch, or onto or off thin ice, found the slow
// way.
fn within_reach(game: Game) -> List<Spot> {
  if game.lake.at(game.keeper) is :cracked { return [game.keeper] }

  firm = grid.spots.filter(spot => game.lake.at(spot) is :ice | :sawn | :shore | :boat)
  var reached: List<Spot> = [game.keeper]
  loop {
    further = firm.filter(spot => {
      not reached.has(spot)
        and reached.any(near => (near.x - spot.x).abs() + (near.y - spot.y).abs() == 1)
    })

    if further.is_empty() { return reached }
    reached.append(further)
  }
}

test "from wherever she has wandered to, she saws just the rim that she can reach" (seed: u64) {
  var rng = random.new(seed), pond = lake_of("")
  others: List<lake.Cell> = [:thin, :boat, :shore, :winch, :hole, :hut, :rock]
  for spot in grid.spots.filter(spot => spot.x < 8 and spot.y < 8) {
    pond.set(spot, if rng.below(2) == 0 { :ice } else { others[rng.below(others.size)] })
  }

  stake = Spot { x: rng.below(8), y: rng.below(8) }
  circle = Disc { center: stake, radius: 1 + rng.below(3) }
  pond.set(stake, :ice)
  var before = Game.new(pond, stake, last_day: 1)
  before.play(:plant(circle.radius))

  for _ in 0..20 {
    before.play(:walk(Direction.all[rng.below(4)])) catch _ { continue }
    var after = copy before
    saw(edit after)

    var expected = copy before.lake
    for spot in within_reach(after) {
      if circle.has_on_rim(spot) and expected.at(spot) is :ice { expected.set(spot, :sawn) }
    }

    if expected == before.lake { expect after == before }
    expect after.lake == expected
  }
}

// Where she ends up after the walk to a winch, and how many steps it takes.
fn winch_walk(game: Game) -> (Int, Int, Int)? {
  steps = try to_winch(game)
  var after = copy game
  for direction in steps { after.play(:walk(direction)) }
  (after.keeper.x, after.keeper.y, steps.size)
}

test "she goes round a hut to its winch, and straight across a boat" {
  expect winch_walk(game_on(".H.W\n...,", 0, 0)) == (3, 0, 5)
  expect winch_walk(game_on(".B.W\n...,", 0, 0)) == (3, 0, 3)
}

test "she takes a longer way to the winch to keep off thin ice" {
  expect winch_walk(game_on(".B=W\n...,", 0, 0)) == (3, 0, 5)
}

test "there's no way to a winch over water or thin ice, or off thin ice" {
  expect to_winch(game_on(each(".B~W", ".B=W", ".H.W"), 0, 0)) is none

  var game = game_on(".=B.W", 0, 0)
  play(edit game, ">")
  expect to_winch(game) is none
}

test "a winch with an empty hook is no goal, but she may cross it" {
  expect to_winch(game_on("...W", 0, 0)) is none
  expect winch_walk(game_on(",W,,\n#~#,\n#~#,\n#B.W", 0, 0)) == (3, 3, 6)
}

test "of two winches she goes to the one that's fewer steps away, however near the other looks" {
  expect winch_walk(game_on("W.B..B.W", 4, 0)) == (7, 0, 3)
  expect winch_walk(game_on("W.B..H.W\n,......,", 4, 0)) == (0, 0, 4)
}

test "a tie between winches goes to the topmost, and then the leftmost" {
  expect winch_walk(game_on("W.B.B.W", 3, 0)) == (0, 0, 3)
  expect winch_walk(game_on("###..B.W\nW.B..###", 3, 0)) == (7, 0, 4)

  // It's the winch's place that counts, and not its hook's.
  expect winch_walk(game_on("##B\n##.\nW,W\n.##\nB##", 1, 2)) == (0, 2, 1)
}

test "if she starts on a winch with a load on its hook, she steps off it and back" {
  expect winch_walk(game_on("H.W", 2, 0)) == (2, 0, 2)
}

// The winch that she should go to and how far off it is, found the slow way: by making every step
// in every game that fewer steps lead to, until one of them hauls something in.
fn nearest_haul(game: Game) -> (Int, Int, Int)? {
  var games: List<Game> = [game]
  for steps in 1..=64 {
    var further = List<Game>()
    for before in games {
      for direction in Direction.all {
        var after = copy before
        after.play(:walk(direction)) catch _ { continue }
        breaks_ice = [before, after].any(at => at.lake.at(at.keeper) is :cracked)
        if not breaks_ice and not further.any(other => other.keeper == after.keeper) {
          further.push(after)
        }
      }
    }

    hauled = further.filter(after => after.huts != game.huts or after.boats != game.boats)
    for spot in grid.spots {
      if hauled.any(after => after.keeper == spot) { return (spot.x, spot.y, steps) }
    }

    games = further
  }

  none
}

test "from anywhere, she goes to the nearest winch that has a load, by the shortest way" (
  seed: u64,
) {
  var rng = random.new(seed), pond = lake_of("")
  others: List<lake.Cell> = [:thin, :boat, :boat, :shore, :winch, :winch, :hole, :hut, :rock]
  for spot in grid.spots.filter(spot => spot.x < 8 and spot.y < 8) {
    pond.set(spot, if rng.below(3) == 0 { :ice } else { others[rng.below(others.size)] })
  }

  for _ in 0..5 {
    start = Spot { x: rng.below(8), y: rng.below(8) }
    if not pond.at(start).bears_keeper or pond.at(start) is :thin { continue }

    game = Game.new(pond, start, last_day: 1)
    expect winch_walk(game) == nearest_haul(game)
  }
}
