// Animation. A command takes effect at once, and a film then shows how it happened, so a key never
// has to wait for one.
import math { pi }
import ./canvas { Point }
import ./game { Game, Move }
import ./grid { Spin }
import ./lake { Cell }

pub const shot_time = 35ms

const shots_per_turn = 9
const shots_per_haul = 12

pub type Motion =
  | still
  // The disc is drawn this far clockwise of where it will come to rest, in radians.
  | swing(F64)
  // This load is on its way up the winch's cable.
  | haul(Cell, Point)

pub data Shot { game: Game, scars: List<Point> = [], motion: Motion = :still }

pub type Film { shots: Frozen<List<Shot>>, shown: Int = 0 }

pub fn Film.of(take shots: List<Shot>) -> Film { Film { shots: Frozen.of(shots) } }

// What's on the screen, or none once the film has ended.
pub fn Film.shot(self) -> read Shot? { @shots.value.get(@shown) }

pub fn Film.advance(edit self) { @shown += 1 }

pub fn quarter_turn(spin: Spin) -> F64 {
  if spin is :clockwise { pi / 2.0 } else { -pi / 2.0 }
}

// The shots that come between the game before a move and the shot after it. Most moves need none.
pub fn between(before: Game, move: Move, after: Shot) -> List<Shot> {
  if move is :turn(spin) {
    return progress(shots_per_turn)
      .map(done => Shot { ..after, motion: :swing((done - 1.0) * quarter_turn(spin)) })
  }

  if before.lake.hook_of(after.game.keeper) is some(hook) and before.lake.at(hook).is_load() {
    return progress(shots_per_haul).map(done => {
      place = Point.of(hook).toward(Point.of(after.game.keeper), done)
      Shot { ..after, motion: :haul(before.lake.at(hook), place) }
    })
  }

  []
}

// Fractions between 0 and 1, for something heavy that's slow to start and to stop.
fn progress(count: Int) -> List<F64> {
  List.filled_by(count, step => (1.0 - (pi * F64(step + 1) / F64(count + 1)).cos()) / 2.0)
}
