// A surface of colored characters that can be drawn on in layers.
import math { tau }
import extra/tui { Color }
import ./grid { Disc, Spot }

// A cell of the map is this many characters, which makes it about square.
pub const cell_columns = 4
pub const cell_rows = 2
pub const columns = grid.width * cell_columns
pub const rows = grid.height * cell_rows

// A place on the map, in cells. A Spot's middle has whole coordinates.
pub data Point { x: F64, y: F64 }

pub fn Point.of(spot: Spot) -> Point { Point { x: F64(spot.x), y: F64(spot.y) } }

// The middle of a character.
pub fn Point.of_character(column: Int, row: Int) -> Point {
  Point {
    x: (F64(column) + 0.5) / F64(cell_columns) - 0.5,
    y: (F64(row) + 0.5) / F64(cell_rows) - 0.5,
  }
}

fn nearest(value: F64) -> Int { value.round().to_int() else panic("a point is near the map") }

pub fn Point.spot(self) -> Spot? { Spot.of(nearest(@x), nearest(@y)) }

pub fn Point.is_on(self, disc: Disc) -> Bool { @spot() is some(spot) and disc.contains(spot) }

pub fn Point.distance(self, other: Point) -> F64 { (@x - other.x).hypot(@y - other.y) }

// The point that's this fraction of the way to another.
pub fn Point.toward(self, other: Point, fraction: F64) -> Point {
  Point { x: @x + (other.x - @x) * fraction, y: @y + (other.y - @y) * fraction }
}

// The angle is clockwise, in radians.
pub fn Point.turned(self, center: Point, angle: F64) -> Point {
  (dx, dy, cos, sin) = (@x - center.x, @y - center.y, angle.cos(), angle.sin())
  Point { x: center.x + dx * cos - dy * sin, y: center.y + dx * sin + dy * cos }
}

// Points all around the edge of a disc, each with the cell of the rim that it's nearest to.
pub fn outline(circle: Disc) -> List<(Point, Spot)> {
  center = Point.of(circle.center)
  east = Point { x: center.x + F64(circle.radius) + 0.35, y: center.y }
  rim = grid.spots.filter(spot => circle.has_on_rim(spot))
  count = 72 * circle.radius + 24
  List.filled_by(count, step => {
    point = east.turned(center, tau * F64(step) / F64(count))
    (point, rim.min_by(spot => Point.of(spot).distance(point)) else panic("a disc has a rim"))
  })
}

pub data Tile { glyph: Char, ink: Color, paper: Color }

// The two rows of characters that fill a cell. Its blanks are transparent.
pub data Sprite { top: Str, top_ink: Color, bottom: Str, bottom_ink: Color }

pub type Canvas { tiles: List<Tile> } where tiles.size == columns * rows

pub fn Canvas.new(tile_at: fn(Int, Int) -> Tile) -> Canvas {
  Canvas { tiles: List.filled_by(columns * rows, at => tile_at(at % columns, at / columns)) }
}

fn index_of(column: Int, row: Int) -> Int? {
  if 0 <= column < columns and 0 <= row < rows { row * columns + column } else { none }
}

pub fn Canvas.stamp(edit self, middle: Point, sprite: Sprite) {
  (column, row) = (nearest(middle.x * F64(cell_columns)), nearest(middle.y * F64(cell_rows)))
  @write(column, row, sprite.top, sprite.top_ink)
  @write(column, row + 1, sprite.bottom, sprite.bottom_ink)
}

fn Canvas.write(edit self, column: Int, row: Int, text: Str, ink: Color) {
  for offset, glyph in text.char_list() {
    if glyph != ' ' and index_of(column + offset, row) is some(at) {
      @tiles[at] = Tile { ..@tiles[at], glyph, ink }
    }
  }
}

// Fine lines are drawn in braille, whose characters have two columns of four dots.
const no_dots: u32 = 0x2800
const dot_bits: [[u32; 2]; 4] = [[0x01, 0x08], [0x02, 0x10], [0x04, 0x20], [0x40, 0x80]]
const dots_per_cell = 8.0

// A character has one color, so a dot replaces any of another color that it shares one with.
pub fn Canvas.dot(edit self, point: Point, ink: Color) {
  x = nearest((point.x + 0.5) * dots_per_cell - 0.5)
  y = nearest((point.y + 0.5) * dots_per_cell - 0.5)
  at = index_of(x.floor_div(2), y.floor_div(4)) else return

  edit tile = @tiles[at]
  code = u32(Int(tile.glyph))
  dots = if tile.ink == ink and (code >> 8) == (no_dots >> 8) { code } else { no_dots }
  tile.glyph = Char.of(dots | dot_bits[y.floor_mod(4)][x.floor_mod(2)]) else panic("it's braille")
  tile.ink = ink
}

pub fn Canvas.line(edit self, from: Point, to: Point, ink: Color) {
  count = nearest(from.distance(to) * dots_per_cell)
  for step in 0..count { @dot(from.toward(to, F64(step) / F64(count)), ink) }
}

pub fn Canvas.put_on(self, edit frame: tui.Frame) {
  for at, tile in @tiles {
    style = tui.Style { color: tile.ink, background: tile.paper }
    frame.put(at % columns, at / columns, "{tile.glyph}", style)
  }
}
