const disc = Disc { center: Spot { x: 2, y: 2 }, radius: 2 }

const freed = """
  R~oo.
  o.H=B
  o...o
  o~..o
  ,ooo=
  """

test "a quarter turn carries what's on the disc, and leaves the corners" {
  var lake = Lake.parse(freed)
  lake.turn(disc, :clockwise)
  expect lake == Lake.parse("""
    Rooo.
    o~..~
    o..Ho
    o..=o
    ,ooB=
    """)

  lake.turn(disc, :counterclockwise)
  expect lake == Lake.parse(freed)
}

test "one uncut cell anywhere on the rim holds the disc" {
  var lake = Lake.parse(freed)
  spot = each(grid.spots.filter(spot => disc.has_on_rim(spot)))
  lake.set(spot, each(Cell.ice, Cell.thin, Cell.hut))
  expect lake.turn(disc, :clockwise) fails :uncut
}

test "land anywhere in the disc holds it" {
  var lake = Lake.parse(freed)
  spot = each(grid.spots.filter(spot => disc.contains(spot)))
  lake.set(spot, each(Cell.rock, Cell.shore, Cell.winch, Cell.forest))
  expect lake.turn(disc, :clockwise) fails :aground
}

test "a disc that reaches off the map doesn't turn" {
  var lake = Lake.parse("oo\n.o\noo")
  expect lake.turn(Disc { center: Spot { x: 0, y: 1 }, radius: 1 }, :clockwise) fails :aground
}

test "four quarter turns restore the lake" {
  expect four_turns_restore(Lake.parse(freed), disc, each(Spin.all))
}

test "a drawing with a strange symbol, or too large for the map, is refused" {
  expect Lake.parse("..?") fails BadDrawing {}
  expect Lake.parse(".".repeat(21)) fails BadDrawing {}
}
