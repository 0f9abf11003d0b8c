import ./game { Game }
import ./grid { Spot }
import ./lake { Lake }
import ./levels

// A hut stands in the far corner, so that a lake with no loads of its own isn't won already.
pub fn lake_of(drawing: Str) -> Lake {
  var lake = Lake.parse(drawing)
  lake.set(Spot { x: 19, y: 9 }, :hut)
  lake
}

pub fn game_on(drawing: Str, x: Int, y: Int) -> Game {
  Game.new(lake_of(drawing), Spot { x, y }, last_day: 2)
}

pub fn play(edit game: Game, moves: Str) {
  for move in levels.parse_moves(moves) { game.play(move) }
}
