import ./game { Game, Move }
import ./grid { Spot }
import ./lake { Lake }

// A hut stands in the far corner, so that a lake with no loads of its own isn't won already.
pub fn lake_of(drawing: Str) -> Lake {
  var lake = Lake.parse(drawing)
  lake.set(Spot { x: 19, y: 9 }, :hut)
  lake
}

pub fn game_on(drawing: Str, x: Int, y: Int) -> Game {
  Game.new(lake_of(drawing), Spot { x, y }, last_day: 2)
}

// Plays moves that are written as the arrows ^ > v <, a rope's length, or x and z for turns.
pub fn play(edit game: Game, moves: Str) {
  for symbol in moves.chars {
    move: Move = match symbol {
      '^' => :walk(:north)
      '>' => :walk(:east)
      'v' => :walk(:south)
      '<' => :walk(:west)
      '1' => :plant(1)
      '2' => :plant(2)
      '3' => :plant(3)
      'x' => :turn(:clockwise)
      'z' => :turn(:counterclockwise)
      else => panic("that isn't a move")
    }

    game.play(move)
  }
}
