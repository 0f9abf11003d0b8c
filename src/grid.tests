const middle = Spot { x: 5, y: 5 }

// The disc's rim as `o` and the rest of it as `.`, without the blanks around it.
fn shape(radius: Radius) -> List<Text> {
  disc = Disc { center: middle, radius }
  marks = spots.map(spot => {
    if disc.has_on_rim(spot) { "o" } else if disc.contains(spot) { "." } else { "" }
  })

  marks.chunks(width).map(row => row.join("")).filter(row => not row.is_empty())
}

test "the three ropes draw three discs" {
  expect shape(1) == ["ooo", "o.o", "ooo"]
  expect shape(2) == ["ooo", "o...o", "o...o", "o...o", "ooo"]
  expect shape(3) == ["ooo", "o...o", "o.....o", "o.....o", "o.....o", "o...o", "ooo"]
}

test "clockwise carries north to east, and counterclockwise carries it to west" {
  disc = Disc { center: middle, radius: 2 }
  expect disc.carry(Spot { x: 5, y: 3 }, :clockwise) == Spot { x: 7, y: 5 }
  expect disc.carry(Spot { x: 5, y: 3 }, :counterclockwise) == Spot { x: 3, y: 5 }
  expect disc.carry(Spot { x: 7, y: 7 }, :clockwise) == Spot { x: 7, y: 7 }
}

test "a step off the map leads nowhere" {
  expect Spot { x: 0, y: 0 }.step(:west) is none
  expect Spot { x: 19, y: 9 }.step(:south) is none
  expect middle.step(:north) == Spot { x: 5, y: 4 }
}
