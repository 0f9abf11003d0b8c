// What's on the map, and what turning a disc does to it.
import ./grid { Direction, Disc, Spin, Spot }

pub table Cell | symbol: Char | is_land: Bool | bears_keeper: Bool | is_cut_through: Bool {
  shore        | ','          | true          | true               | false
  winch        | 'W'          | true          | true               | false
  forest       | '#'          | true          | false              | false
  rock         | 'R'          | true          | false              | false
  ice          | '.'          | false         | true               | false
  sawn         | 'o'          | false         | true               | true  // ice with a fresh cut
  thin         | '='          | false         | true               | false
  cracked      | 'x'          | false         | true               | true  // thin ice underfoot
  hole         | '~'          | false         | false              | true
  boat         | 'B'          | false         | true               | true  // afloat in its own hole
  hut          | 'H'          | false         | false              | false  // on firm ice
}

pub fn Cell.is_load(self) -> Bool { self is :hut | :boat }

// The cells are in reading order.
pub type Lake { pub readonly cells: List<Cell> } where cells.size == grid.area

// Why a disc won't turn.
pub type Snag = aground | uncut

pub data BadDrawing {}

// Reads a map that's drawn with the cells' symbols. Whatever the drawing doesn't reach is forest.
pub fn Lake.parse(drawing: Str) -> Lake {
  var lake = Lake { cells: List.filled(grid.area, Cell.forest) }
  for y, line in drawing.lines() {
    for x, symbol in line.char_list() {
      cell = Cell.all.first_where(cell => cell.symbol == symbol) else fail BadDrawing {}
      lake.set(Spot.of(x, y) else fail BadDrawing {}, cell)
    }
  }

  lake
}

pub fn Lake.at(self, spot: Spot) -> Cell { @cells[spot.index()] }

pub fn Lake.set(edit self, spot: Spot, cell: Cell) { @cells[spot.index()] = cell }

pub fn Lake.count(self, cell: Cell) -> Int { @cells.count(other => other == cell) }

// The kind of land that's at this spot, or none if it's a part of the lake.
pub spec fn Lake.land_at(self, spot: Spot) -> Cell? {
  if @at(spot) is :rock | :shore | :winch | :forest { @at(spot) } else { none }
}

// The cell of plain shore that's nearest in a straight line, or none if the lake has no shore.
pub fn Lake.nearest_shore(self, from: Spot) -> Spot? {
  claim if result is some(nearest) { @at(nearest) is :shore }
  claim every spot: Spot {
    if @at(spot) is :shore { result is some(nearest) and is_as_near(nearest, spot, from) }
  }

  proof grid.spots_are_listed()
  grid.spots.filter(spot => @at(spot) is :shore).min_by(spot => {
    (across, down) = (spot.x - from.x, spot.y - from.y)
    (across * across + down * down, spot.y, spot.x)
  })
}

// Whether `a` is at least as near as `b`. A tie goes to the topmost, and then to the leftmost.
spec fn is_as_near(a: Spot, b: Spot, from: Spot) -> Bool {
  (to_a, to_b) = (grid.squared_distance(a, from), grid.squared_distance(b, from))
  to_a < to_b or (to_a == to_b and a.index() <= b.index())
}

// Where the hook of a winch at this spot lies: two cells out, on the side that faces the lake.
pub fn Lake.hook_of(self, winch: Spot) -> Spot? {
  claim if result is some(hook) {
    @at(winch) is :winch and (hook.x - winch.x).abs() + (hook.y - winch.y).abs() == 2
  }

  // Every winch that faces the lake has a hook.
  claim if @at(winch) is :winch {
    result
      == (@hook_toward(winch, :north)
        else @hook_toward(winch, :east)
        else @hook_toward(winch, :south)
        else @hook_toward(winch, :west))
  }

  if @at(winch) is not :winch { return none }

  for direction in Direction.all {
    if winch.step(direction) is some(near) and near.step(direction) is some(far) {
      if not @at(near).is_land and not @at(far).is_land { return far }
    }
  }

  none
}

// Whether there's a winch at this spot, with a hut or a boat on its hook.
pub fn Lake.has_loaded_winch_at(self, spot: Spot) -> Bool {
  @hook_of(spot) is some(hook) and @at(hook).is_load()
}

pub fn Lake.has_load_on_hook(self) -> Bool {
  claim result == any spot: Spot { @hook_of(spot) is some(hook) and @at(hook) is :hut | :boat }

  proof grid.spots_are_listed()
  grid.spots.any(spot => @has_loaded_winch_at(spot))
}

// The spot two cells from a winch in this direction, unless the cable would lie on land.
spec fn Lake.hook_toward(self, winch: Spot, direction: Direction) -> Spot? {
  near = try winch.step(direction)
  far = try near.step(direction)
  if @land_at(near) is none and @land_at(far) is none { far } else { none }
}

// No move changes the land, so no hook ever moves.
pub proof fn hooks_depend_only_on_land(a: Lake, b: Lake, winch: Spot) {
  require every spot: Spot { a.land_at(spot) == b.land_at(spot) }
  claim a.hook_of(winch) == b.hook_of(winch)
}

pub fn Lake.refreeze(edit self) {
  claim @count(:hut) == (old self).count(:hut) and @count(:boat) == (old self).count(:boat)
  claim every spot: Spot {
    @at(spot) == if (old self).at(spot) is :sawn { :ice } else { (old self).at(spot) }
  }

  for edit cell in @cells {
    if cell is :sawn { cell = :ice }
  }
}

// Whether the disc holds any rock or shore, or reaches off the map.
pub fn Lake.grounds(self, disc: Disc) -> Bool {
  not disc.is_on_map() or grid.spots.any(spot => disc.contains(spot) and @at(spot).is_land)
}

// Whether this is a part of the rim that still holds the disc to the lake.
pub fn Lake.is_uncut(self, disc: Disc, spot: Spot) -> Bool {
  disc.has_on_rim(spot) and not @at(spot).is_cut_through
}

pub fn Lake.snag(self, disc: Disc) -> Snag? {
  claim (result is none) == is_free(self, disc)

  proof grid.spots_are_listed()
  if @grounds(disc) { return :aground }
  if grid.spots.any(spot => @is_uncut(disc, spot)) { return :uncut }
  none
}

// The spec's words for a disc that may turn.
pub spec fn is_free(lake: Lake, disc: Disc) -> Bool {
  disc.is_on_map() and every spot: Spot {
    (if disc.contains(spot) { lake.at(spot) is not :rock | :shore | :winch | :forest })
      and (if disc.has_on_rim(spot) { lake.at(spot) is :sawn | :cracked | :hole | :boat })
  }
}

// Whether the spot is in the disc's south-east quadrant, which has one of each four spots that
// take each other's places.
fn leads(disc: Disc, spot: Spot) -> Bool {
  disc.contains(spot) and spot.x > disc.center.x and spot.y >= disc.center.y
}

// The spot in that quadrant that turns would bring this one to, if it moves at all.
spec fn leader(disc: Disc, spot: Spot) -> Spot {
  if not disc.is_on_map() or not disc.contains(spot) { return spot }

  (dx, dy) = (spot.x - disc.center.x, spot.y - disc.center.y)
  if dx > 0 and dy >= 0 { return spot }
  if dx >= 0 and dy < 0 { return disc.carry(spot, :clockwise) }
  if dx <= 0 and dy > 0 { return disc.carry(spot, :counterclockwise) }
  Spot { x: disc.center.x - dx, y: disc.center.y - dy }
}

// Gives the disc a quarter turn, or fails with the Snag that holds it.
pub fn Lake.turn(edit self, disc: Disc, spin: Spin) {
  claim succeeds == is_free(old self, disc)
  claim if fails { self == old self }

  // Everything on the disc is carried round, and everything else stays.
  claim if succeeds {
    every spot: Spot { @at(disc.carry(spot, spin)) == (old self).at(spot) }
  }

  claim if succeeds {
    every spot: Spot {
      @at(spot) == (old self).at(disc.carry(spot, spin.opposite()))
    }
  } by {
    grid.carry_is_undone(disc, spin)
  }

  claim if succeeds { is_free(self, disc) }

  // Nothing is created or destroyed.
  claim is_permutation(@cells, old @cells)

  if @snag(disc) is some(snag) { fail snag }

  // Each cell of one quadrant changes places with its partners in the other three.
  for index in 0..grid.area {
    invariant every spot: Spot {
      if leader(disc, spot).index() < index {
        @at(disc.carry(spot, spin)) == (old self).at(spot)
      } else {
        @at(spot) == (old self).at(spot)
      }
    }

    first = Spot.from_index(index)
    if leads(disc, first) {
      second = disc.carry(first, spin)
      third = disc.carry(second, spin)
      fourth = disc.carry(third, spin)
      @cells.swap(first.index(), second.index())
      @cells.swap(first.index(), third.index())
      @cells.swap(first.index(), fourth.index())
    }
  }
}

pub proof fn equal_by_spots(a: Lake, b: Lake) {
  require every spot: Spot { a.at(spot) == b.at(spot) }
  claim a == b

  prove every index in 0..grid.area { a.cells[index] == b.cells[index] } by {
    equal_at(a, b, Spot.from_index(index))
  }
}

proof fn equal_at(a: Lake, b: Lake, spot: Spot) {
  require every other: Spot { a.at(other) == b.at(other) }
  claim a.cells[spot.index()] == b.cells[spot.index()]
}

// A disc that turns once can turn four times, and that restores every cell.
pub fn four_turns_restore(lake: Lake, disc: Disc, spin: Spin) -> Bool {
  claim succeeds and result

  var turned = lake
  turned.turn(disc, spin) catch _ { return turned == lake }
  turned.turn(disc, spin)
  turned.turn(disc, spin)
  turned.turn(disc, spin)
  proof equal_by_spots(turned, lake)
  turned == lake
}
