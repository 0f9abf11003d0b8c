import ./helpers { game_on, lake_of, play }

const pond = """
  ......
  .H....
  ......
  ......
  ......
  """

// From the stake, this walks the whole rim of the smallest circle.
const small_circle = "^>vv<<^^"

test "a sawn disc carries a hut and the keeper" {
  var game = game_on(pond, 2, 2)
  play(edit game, "2")
  expect play(edit game, "x") fails :uncut

  play(edit game, ">>v<v<<^<^^")
  expect play(edit game, ">") fails :too_heavy
  expect play(edit game, "x") fails :uncut

  play(edit game, "^>>>v>x")
  expect game.lake.at(Spot { x: 3, y: 1 }) is :hut and game.lake.at(Spot { x: 1, y: 1 }) is :ice
  expect game.keeper == Spot { x: 3, y: 4 }
}

test "planting the stake again refreezes the old cut" {
  var game = game_on("...\n...\n...", 1, 1)
  play(edit game, "1{small_circle}>v")
  expect game.lake == lake_of("ooo\no.o\nooo")
  play(edit game, "1")
  expect game.lake == lake_of("...\n...\n...")
  expect play(edit game, "x") fails :uncut
}

test "open water needs no sawing, so ice can be swung out across it" {
  var game = game_on("..~.\n..~.\n..~.", 1, 1)
  expect play(edit game, ">") fails :open_water
  play(edit game, "1^<vv>xx>>")
  expect game.lake == lake_of("~oo.\n~.o.\n~oo.") and game.keeper == Spot { x: 3, y: 0 }
}

test "thin ice bears her once" {
  var game = game_on(".=.", 0, 0)
  play(edit game, ">")
  expect play(edit game, "1") fails :soft_ground
  play(edit game, ">")
  expect game.lake == lake_of(".~.")
  expect play(edit game, "<") fails :open_water
}

test "thin ice that she rides on holds until she steps off" {
  var game = game_on("=..\n...\n...", 1, 1)
  play(edit game, "1{small_circle}xxxx")
  expect game.lake == lake_of("xoo\no.o\nooo")
}

test "she can cross a boat as often as she likes" {
  var game = game_on(".B.", 0, 0)
  play(edit game, ">><<")
  expect game.lake == lake_of(".B.")
}

test "rocks, trees and the edge of the map stop her" {
  var game = game_on(".R\n#", 0, 0)
  expect play(edit game, each("^", ">", "v", "<")) fails :no_way
}

test "a turn needs a stake, a disc clear of rock, and the keeper aboard" {
  var game = game_on(".....\n.....\n..R..\n.....\n.....", 1, 1)
  expect play(edit game, "x") fails :no_stake
  expect play(edit game, "1x") fails :aground
  expect play(edit game, ">>x") fails :off_disc
}

test "the stake doesn't go in on shore, on a winch, in a boat or in thin ice" {
  var game = game_on(each(",.", "W.", "B.", "=.", "x."), 0, 0)
  expect play(edit game, each("1", "2", "3")) fails :soft_ground
}

test "a winch hauls in only what's on its hook, and a boat leaves its hole" {
  var game = game_on(",.H\nW.H\nW.B\nWB.H", 0, 0)
  play(edit game, "vvv")
  expect game.lake == lake_of(",.H\nW..\nW.~\nWB.H")
  expect game.huts == Tally { total: 4, ashore: 1 } and game.boats == Tally { total: 2, ashore: 1 }
}

test "a winch hauls from whichever side faces the lake, but not across a rock" {
  (drawing, hauled) = each(
    ("##H\n##.\n#,W", 1),
    ("\n\n#,W.H", 1),
    ("\n\n#,W\n##~\n##H", 1),
    ("\n\nH.W", 1),
    ("\n\n#,WRH", 0),
  )
  var game = game_on(drawing, 1, 2)
  play(edit game, "><>")
  expect game.huts == Tally { total: 2, ashore: hauled }
}

test "the lake is won when the last load is ashore" {
  var game = Game.new(Lake.parse(",\nW.H\nW.B"), Spot { x: 0, y: 0 }, last_day: 1)
  play(edit game, "v")
  expect game.status() is :working
  play(edit game, "v")
  expect game.status() is :won
  expect play(edit game, "^") fails :over
}

test "only a circle that has turned costs a day, and the thaw follows the last" {
  var game = game_on("...\n...\n...", 1, 1)
  play(edit game, "321{small_circle}>v1")
  expect game.day == 1
  play(edit game, "{small_circle}xzxxxx>v1")
  expect game.day == 2
  play(edit game, "{small_circle}xz>v")
  expect game.status() is :working
  play(edit game, "1")
  expect game.status() is :thawed
  expect play(edit game, "^") fails :over
}
