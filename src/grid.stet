// Places on the map, and the discs that can be drawn on it. Row 0 is at the top.

// The map is as large as an 80 by 24 terminal can show.
pub const width = 20
pub const height = 10
pub const area = width * height

pub type Column = Int where 0 <= it < width
pub type Row = Int where 0 <= it < height
pub data Spot { x: Column, y: Row }

pub table Direction | dx: Int | dy: Int {
  north             | 0       | -1
  east              | 1       | 0
  south             | 0       | 1
  west              | -1      | 0
}

pub type Spin = clockwise | counterclockwise

// Every spot, in reading order.
pub const spots: List<Spot> = List.filled_by(area, index => Spot.from_index(index))

// The spot at this column and row, or none if that's off the map.
pub fn Spot.of(x: Int, y: Int) -> Spot? { Spot { x: try Column.of(x), y: try Row.of(y) } }

pub fn Spot.from_index(index: Int) -> Spot {
  require 0 <= index < area

  Spot { x: index % width, y: index / width }
}

pub fn Spot.index(self) -> Int { @y * width + @x }

pub proof fn spots_are_listed() {
  claim every spot: Spot { spots[spot.index()] == spot and spots.has(spot) }
}

// Whether the spot lies this many cells from another, straight in this direction.
pub spec fn lies(spot: Spot, cells: Int, direction: Direction, from: Spot) -> Bool {
  match direction {
    :north => spot.x == from.x and spot.y == from.y - cells
    :east => spot.y == from.y and spot.x == from.x + cells
    :south => spot.x == from.x and spot.y == from.y + cells
    :west => spot.y == from.y and spot.x == from.x - cells
  }
}

// The next spot in this direction, or none at the edge of the map.
pub fn Spot.step(self, direction: Direction) -> Spot? {
  claim every next: Spot { (result == next) == lies(next, 1, direction, from: self) }

  Spot.of(@x + direction.dx, @y + direction.dy)
}

pub fn Spin.opposite(self) -> Spin {
  if self is :clockwise { :counterclockwise } else { :clockwise }
}

// The length of the keeper's rope, in cells.
pub type Radius = Int where 1 <= it <= 3

pub data Disc { center: Spot, radius: Radius }

// How many cells from the center a spot is, to the nearest whole cell, or 4 if it's beyond the
// longest rope. It takes the distances along the two axes, the longer one first.
table ring_of(longer: Int, shorter: Int) -> Int {
  0 | _     => 0
  1 | _     => 1
  2 | 0..=1 => 2
  2 | _     => 3
  3 | 0..=1 => 3
  _ | _     => 4
}

fn Disc.ring(self, spot: Spot) -> Int {
  (across, down) = ((spot.x - @center.x).abs(), (spot.y - @center.y).abs())
  ring_of(max(across, down), min(across, down))
}

// The square of the distance between two spots.
pub spec fn squared_distance(a: Spot, b: Spot) -> Int {
  (a.x - b.x) * (a.x - b.x) + (a.y - b.y) * (a.y - b.y)
}

pub fn Disc.contains(self, spot: Spot) -> Bool {
  // A disc is round: it holds the spots within its radius and a half.
  claim result == (4 * squared_distance(spot, @center) < (2 * @radius + 1) * (2 * @radius + 1))

  @ring(spot) <= @radius
}

// The rim is the disc's outermost ring of cells, which the keeper walks with her saw.
pub fn Disc.has_on_rim(self, spot: Spot) -> Bool {
  claim result
    == (@contains(spot)
      and 4 * squared_distance(spot, @center) > (2 * @radius - 1) * (2 * @radius - 1))

  @ring(spot) == @radius
}

pub fn Disc.is_on_map(self) -> Bool {
  // A disc may touch the edge of the map.
  claim result == every direction: Direction {
    Spot.of(@center.x + direction.dx * @radius, @center.y + direction.dy * @radius) is not none
  }

  @radius <= @center.x < width - @radius and @radius <= @center.y < height - @radius
}

// Where whatever is at `spot` ends up after a quarter turn.
pub fn Disc.carry(self, spot: Spot, spin: Spin) -> Spot {
  require @is_on_map()

  if not @contains(spot) { return spot }

  (dx, dy) = (spot.x - @center.x, spot.y - @center.y)
  match spin {
    :clockwise => Spot { x: @center.x - dy, y: @center.y + dx }
    :counterclockwise => Spot { x: @center.x + dy, y: @center.y - dx }
  }
}

pub proof fn carry_is_undone(disc: Disc, spin: Spin) {
  claim if disc.is_on_map() {
    every spot: Spot { disc.carry(disc.carry(spot, spin.opposite()), spin) == spot }
  }
}

// Whether the short way round `center` is clockwise on the screen, where rows count downward.
spec fn is_clockwise(center: Spot, from: Spot, to: Spot) -> Bool {
  (from.x - center.x) * (to.y - center.y) > (from.y - center.y) * (to.x - center.x)
}

pub proof fn carry_is_a_quarter_turn(disc: Disc, spot: Spot, spin: Spin) {
  require disc.is_on_map()

  // What's off the disc stays. What's on it keeps its distance, and goes round by a right angle.
  claim if not disc.contains(spot) { disc.carry(spot, spin) == spot }
  claim squared_distance(disc.carry(spot, spin), disc.center) == squared_distance(spot, disc.center)
  claim if disc.contains(spot) {
    squared_distance(disc.carry(spot, spin), spot) == 2 * squared_distance(spot, disc.center)
  }

  // It goes the way that was asked for.
  claim if disc.contains(spot) and spot != disc.center {
    is_clockwise(disc.center, spot, disc.carry(spot, spin)) == (spin is :clockwise)
  }

  // The help says that a load keeps to squares of one color.
  claim (disc.carry(spot, spin).x + disc.carry(spot, spin).y) % 2 == (spot.x + spot.y) % 2
}
