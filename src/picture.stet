// Draws a game. Everything has its own characters, so it can be played without color too.
import extra/tui { Color }
import ./canvas { Canvas, Point, Sprite, Tile }
import ./film { Shot }
import ./game { Game }
import ./grid { Disc, Spot }
import ./lake { Cell }

// A cell's background, and the eight characters of its texture.
data Ground { paper: Color, ink: Color = :black, texture: Str = "        " }

// A terminal with 16 colors shows each of these by its hue, or as a gray if it has little. So an
// ink has to differ from its paper by more than a shade.
pub const forest_color: Color = :rgb(20, 40, 38)

const forest = Ground { paper: forest_color, ink: :rgb(44, 98, 68), texture: " ▟▙ ▝▜▛▘" }
const clearing = Ground { paper: forest_color }
const shore = Ground { paper: :rgb(112, 106, 88), ink: :rgb(160, 156, 142), texture: " ,    \" " }
const water = Ground { paper: :rgb(20, 62, 120), ink: :rgb(88, 144, 214), texture: "~~    ~~" }

const thin_ice = Ground {
  paper: :rgb(122, 170, 206),
  ink: :rgb(226, 242, 255),
  texture: "\\/ / /\\ ",
}

const cracked_ice = Ground { ..thin_ice, paper: :rgb(78, 126, 178) }
const boat_hole = Ground { paper: water.paper }

// Ice is faintly checkered, which helps in counting cells. No turn changes a load's color.
const light_ice: Color = :rgb(228, 239, 247)
const dark_ice: Color = :rgb(216, 230, 241)
const disc_color: Color = :rgb(250, 253, 255)
const uncut_color: Color = :rgb(252, 228, 170)
const snag_color: Color = :rgb(240, 138, 126)
const cut_color: Color = :rgb(44, 48, 66)
const scar_color: Color = :rgb(150, 182, 222)
const rope_color: Color = :rgb(178, 108, 46)
const hook_color: Color = :rgb(0, 140, 66)

const hut = Sprite {
  top: "▟██▙",
  top_ink: :rgb(70, 44, 38),
  bottom: "▐▛▜▌",
  bottom_ink: :rgb(200, 48, 40),
}

const boat = Sprite {
  top: " ▐▙ ",
  top_ink: :rgb(250, 250, 240),
  bottom: "▜██▛",
  bottom_ink: :rgb(222, 140, 54),
}

const rock = Sprite {
  top: " ▄▖ ",
  top_ink: :rgb(126, 128, 136),
  bottom: "▟██▙",
  bottom_ink: :rgb(88, 90, 100),
}

const winch = Sprite {
  top: "╔()╗",
  top_ink: :rgb(120, 255, 180),
  bottom: "╩══╩",
  bottom_ink: :rgb(120, 255, 180),
}

const hook = Sprite { top: "┏  ┓", top_ink: hook_color, bottom: "┗  ┛", bottom_ink: hook_color }

const stake = Sprite {
  top: "  ┏╸",
  top_ink: :rgb(226, 70, 30),
  bottom: "  ╹ ",
  bottom_ink: :rgb(110, 70, 30),
}

const keeper = Sprite {
  top: " () ",
  top_ink: :rgb(40, 16, 60),
  bottom: "/▛▜\\",
  bottom_ink: :rgb(170, 30, 190),
}

const keeper_in_white = Sprite {
  ..keeper,
  top_ink: :rgb(255, 255, 255),
  bottom_ink: :rgb(255, 176, 255),
}

const keeper_aboard = Sprite { ..boat, top: "\\()/", top_ink: keeper_in_white.bottom_ink }

// She has to stand out from whatever she's on.
table keeper_on(cell: Cell) -> Sprite {
  :boat                        => keeper_aboard
  :shore or :winch or :cracked => keeper_in_white
  _                            => keeper
}

table sprite_of(cell: Cell) -> Sprite? {
  :hut   => hut
  :boat  => boat
  :rock  => rock
  :winch => winch
  _      => none
}

pub fn draw(shot: Shot) -> Canvas {
  game = shot.game
  var picture = Canvas.new((column, row) => ground_tile(shot, column, row))
  for scar in shot.scars {
    if scar.spot() is some(spot)
        and game.lake.at(spot) is :ice | :sawn | :hut
        and game.status() is not :thawed {
      picture.dot(shown_at(shot, scar), scar_color)
    }
  }

  if shown_circle(game) is some(circle) { draw_circle(edit picture, shot, circle) }

  for spot in grid.spots {
    if game.lake.hook_of(spot) is some(end) {
      ink = if game.lake.at(end) is :hole | :boat { winch.top_ink } else { hook_color }
      picture.line(Point.of(end).toward(Point.of(spot), 0.25), Point.of(spot), ink)
      picture.stamp(Point.of(end), Sprite { ..hook, top_ink: ink, bottom_ink: ink })
    }
  }

  for spot in grid.spots {
    if sprite_of(game.lake.at(spot)) is some(sprite) {
      picture.stamp(shown_at(shot, Point.of(spot)), sprite)
    }
  }

  if shot.motion is :haul(load, place) and sprite_of(load) is some(sprite) {
    picture.stamp(place, sprite)
  }

  if shown_keeper(game) is some(spot) {
    picture.stamp(shown_at(shot, Point.of(spot)), keeper_on(game.lake.at(spot)))
  }

  picture
}

// The thaw takes the ice from under her, so she's shown ashore.
fn shown_keeper(game: Game) -> Spot? {
  if game.status() is :thawed { game.lake.nearest_shore(game.keeper) } else { game.keeper }
}

// The stake and its circle go with the ice.
fn shown_circle(game: Game) -> Disc? {
  if game.status() is :thawed { none } else { game.circle }
}

// Where a point of the map is drawn, which is somewhere else if it's on a disc in mid-turn.
fn shown_at(shot: Shot, point: Point) -> Point {
  if shot.motion is :swing(angle) and shot.game.circle is some(circle) and point.is_on(circle) {
    point.turned(Point.of(circle.center), angle)
  } else {
    point
  }
}

// The ground that's seen at a point. A disc in mid-turn uncovers some water at its edge.
fn ground_under(shot: Shot, point: Point) -> Ground {
  var source = point
  if shot.motion is :swing(angle) and shot.game.circle is some(circle) {
    at_rest = point.turned(Point.of(circle.center), -angle)
    if at_rest.is_on(circle) { source = at_rest } else if point.is_on(circle) { return water }
  }

  ground_at(shot.game, source.spot() else panic("the canvas is the size of the map"))
}

fn ground_tile(shot: Shot, column: Int, row: Int) -> Tile {
  ground = ground_under(shot, Point.of_character(column, row))
  place = row % canvas.cell_rows * canvas.cell_columns + column % canvas.cell_columns
  glyph = ground.texture.chars.get(place) else panic("a texture fills its cell")
  Tile { glyph, ink: ground.ink, paper: ground.paper }
}

fn ground_at(game: Game, spot: Spot) -> Ground {
  cell = game.lake.at(spot)
  if game.status() is :thawed and cell is :ice | :thin { return water }

  plain = match cell {
    :forest => if (spot.x + spot.y) % 2 == 0 { forest } else { clearing }
    :shore => shore
    :winch => Ground { paper: shore.paper }
    :hole => water
    :boat => boat_hole
    :thin => thin_ice
    :cracked => cracked_ice
    :ice | :sawn | :hut | :rock => Ground {
      paper: if (spot.x + spot.y) % 2 == 0 { light_ice } else { dark_ice },
    }
  }

  Ground { ..plain, paper: circle_tint(game, spot) else plain.paper }
}

// Shows the disc, what's left to saw, and what would hold it however much she sawed.
fn circle_tint(game: Game, spot: Spot) -> Color? {
  circle = try shown_circle(game)
  if not circle.contains(spot) { return none }

  cell = game.lake.at(spot)
  if cell.is_land or (cell is :hut and circle.has_on_rim(spot)) { return snag_color }
  if cell is :ice and circle.has_on_rim(spot) { return uncut_color }
  if cell is :ice | :sawn | :hut { disc_color } else { none }
}

// The line around the disc is dashed until it's cut.
fn draw_circle(edit picture: Canvas, shot: Shot, circle: Disc) {
  game = shot.game
  center = Point.of(circle.center)
  for step, (at_rest, rim) in canvas.outline(circle) {
    point = if shot.motion is :swing(angle) { at_rest.turned(center, angle) } else { at_rest }
    if game.lake.at(rim).is_cut_through {
      picture.dot(point, if game.lake.at(rim) is :hole | :boat { water.ink } else { cut_color })
    } else if step % 6 == 0 {
      picture.dot(point, rope_color)
    }
  }

  if circle.contains(game.keeper) {
    picture.line(center, shown_at(shot, Point.of(game.keeper)), rope_color)
  }

  picture.stamp(center, stake)
}
