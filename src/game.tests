import ./helpers { game_on, play }

const pond = """
  ......
  .H....
  ......
  ......
  ......
  """

// From the stake, this walks the whole rim of the smallest circle.
const small_circle = "^>vv<<^^"

test "a sawn disc carries a hut and the keeper" {
  var game = game_on(pond, 2, 2)
  play(edit game, "2")
  expect play(edit game, "x") fails :uncut

  play(edit game, ">>v<v<<^<^^")
  expect play(edit game, ">") fails :too_heavy
  expect play(edit game, "x") fails :uncut

  play(edit game, "^>>>v>x")
  expect game.lake.at(Spot { x: 3, y: 1 }) is :hut and game.lake.at(Spot { x: 1, y: 1 }) is :ice
  expect game.keeper == Spot { x: 3, y: 4 }
}

test "planting the stake again refreezes the old cut" {
  var game = game_on("...\n...\n...", 1, 1)
  play(edit game, "1{small_circle}>v")
  expect game.lake == Lake.parse("ooo\no.o\nooo")
  play(edit game, "1")
  expect game.lake == Lake.parse("...\n...\n...")
  expect play(edit game, "x") fails :uncut
}

test "open water needs no sawing, so ice can be swung out across it" {
  var game = game_on("..~.\n..~.\n..~.", 1, 1)
  expect play(edit game, ">") fails :open_water
  play(edit game, "1^<vv>xx>>")
  expect game.lake == Lake.parse("~oo.\n~.o.\n~oo.") and game.keeper == Spot { x: 3, y: 0 }
}

test "thin ice bears her once" {
  var game = game_on(".=.", 0, 0)
  play(edit game, ">")
  expect play(edit game, "1") fails :soft_ground
  play(edit game, ">")
  expect game.lake == Lake.parse(".~.")
  expect play(edit game, "<") fails :open_water
}

test "thin ice that she rides on holds until she steps off" {
  var game = game_on("=..\n...\n...", 1, 1)
  play(edit game, "1{small_circle}xxxx")
  expect game.lake == Lake.parse("xoo\no.o\nooo")
}

test "she can cross a boat as often as she likes" {
  var game = game_on(".B.", 0, 0)
  play(edit game, ">><<")
  expect game.lake == Lake.parse(".B.")
}

test "rocks, trees and the edge of the map stop her" {
  var game = game_on(".R\n#", 0, 0)
  expect play(edit game, each("^", ">", "v", "<")) fails :no_way
}

test "a turn needs a stake, a disc clear of rock, and the keeper aboard" {
  var game = game_on(".....\n.....\n..R..\n.....\n.....", 1, 1)
  expect play(edit game, "x") fails :no_stake
  expect play(edit game, "1x") fails :aground
  expect play(edit game, ">>x") fails :off_disc
}

test "the stake doesn't go in on shore" {
  var game = game_on(",.", 0, 0)
  expect play(edit game, "1") fails :soft_ground
}
