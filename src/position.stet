// A game in progress, with the marks that it has left on the ice. This is what undo brings back.
import ./canvas { Point }
import ./film { Shot }
import ./game { Game, Move }
import ./levels

// How many shots the replay rests for, after a step and after anything worth a closer look.
const step_pause = 2
const long_pause = 18

pub data Position {
  level_index: Int,
  game: Game,
  // The lines where old discs have refrozen. They're only for show, and no rule looks at them.
  scars: List<Point> = [],
}

pub fn Position.start_of(level_index: Int) -> Position {
  Position { level_index, game: levels.all[level_index].new_game() }
}

pub fn Position.shot(self) -> Shot { Shot { game: @game, scars: @scars } }

// Makes the move and returns the shots that show it, or fails with a Refusal.
pub fn Position.play(edit self, move: Move) -> List<Shot> {
  before = @game
  @make(move)
  film.between(before, move, @shot())
}

// Makes the move with nothing to show for it, or fails with a Refusal.
pub fn Position.make(edit self, move: Move) {
  (old_circle, old_day) = (@game.circle, @game.day)
  @game.play(move)

  if old_circle is some(circle) {
    if @game.day > old_day {
      @scars.append(canvas.outline(circle).map(((point, _)) => point))
    }

    if move is :turn(spin) {
      for edit scar in @scars {
        if scar.is_on(circle) {
          scar = scar.turned(Point.of(circle.center), film.quarter_turn(spin))
        }
      }
    }
  }
}

// A film of a lake's solution, from its start.
pub fn replay_of(level_index: Int) -> List<Shot> {
  var position = Position.start_of(level_index)
  var shots = List.filled(long_pause, position.shot())
  for move in levels.parse_moves(levels.all[level_index].solution) {
    shots.append(position.play(move) catch _ { panic("a level's solution is legal") })
    is_step = move is :walk(_) and position.game.status() is :working
    shots.grow_by(if is_step { step_pause } else { long_pause }, position.shot())
  }

  shots
}
