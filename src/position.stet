// A game in progress, with the marks that it has left on the ice. This is what undo brings back.
import ./canvas { Point }
import ./film { Shot }
import ./game { Game, Move }
import ./grid { Disc }
import ./levels

// How many shots a solution rests for, after a step and after anything worth a closer look.
const step_pause = 2
const long_pause = 18

pub data Position {
  level_index: Int,
  game: Game,
  // The lines where old discs have refrozen. They're only for show, and no rule looks at them.
  // They're kept as they lay when the stake went in, so that all of a day's positions share them.
  scars_at_dawn: Frozen<List<Point>> = Frozen.of([]),
  // How many clockwise quarter turns the disc has given the ones on it since then.
  scar_turns: Int = 0,
}

pub fn Position.start_of(level_index: Int) -> Position {
  Position { level_index, game: levels.all[level_index].new_game() }
}

pub fn Position.shot(self) -> Shot { Shot { game: @game, scars: @scars() } }

fn Position.scars(self) -> List<Point> {
  circle = @game.circle else return @scars_at_dawn.value
  turned(@scars_at_dawn.value, circle, @scar_turns)
}

fn turned(scars: [Point], circle: Disc, turns: Int) -> List<Point> {
  angle = F64(turns) * film.quarter_turn(:clockwise)
  scars.map(scar => if scar.is_on(circle) {
    scar.turned(Point.of(circle.center), angle)
  } else {
    scar
  })
}

// Makes the move and returns the shots that show it, or fails with a Refusal.
pub fn Position.play(edit self, move: Move) -> List<Shot> {
  before = @game
  @make(move)
  film.between(before, move, @shot())
}

// Makes the move with nothing to show for it, or fails with a Refusal.
pub fn Position.make(edit self, move: Move) {
  (old_circle, old_day) = (@game.circle, @game.day)
  @game.play(move)

  circle = old_circle else return
  if @game.day > old_day {
    outline = canvas.outline(circle).map(((point, _)) => point)
    @scars_at_dawn = Frozen.of(turned(@scars_at_dawn.value, circle, @scar_turns) + outline)
    @scar_turns = 0
  }

  // A turn that moves nothing has to leave the position as it was, or there'd be one more to undo.
  if move is :turn(spin) and @scars_at_dawn.value.any(scar => scar.is_on(circle)) {
    @scar_turns = (@scar_turns + if spin is :clockwise { 1 } else { -1 }).floor_mod(4)
  }
}

pub fn Position.make_all(edit self, moves: [Move]) {
  claim @level_index == old @level_index
  claim if succeeds { (old @game).after_all(moves) == @game }

  for made, move in moves {
    invariant (old @game).after_all(moves[..made]) == @game

    @make(move)
  }
}

// The shots that show a lake's solution, from its start.
pub fn solution_shots(level_index: Int) -> List<Shot> {
  var position = Position.start_of(level_index)
  var shots = List.filled(long_pause, position.shot())
  for move in levels.parse_moves(levels.all[level_index].solution) {
    shots.append(position.play(move) catch _ { panic("a level's solution is legal") })
    is_step = move is :walk(_) and position.game.status() is :working
    shots.grow_by(if is_step { step_pause } else { long_pause }, position.shot())
  }

  shots
}
