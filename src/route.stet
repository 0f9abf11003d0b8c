// Finds the keeper's way round a circle, so that the player doesn't have to steer every step.
import math { tau }
import ./game { Game }
import ./grid { Direction, Disc, Spot }
import ./lake { Lake }

type Trail { end: Spot, steps: List<Direction> }

// The steps that saw all of the rim that she can reach safely, clockwise where there's a choice.
pub fn around_rim(game: Game) -> List<Direction> {
  circle = game.circle else return []
  var rehearsal = copy game, steps = List<Direction>()
  while rehearsal.status() is :working and next_cut(rehearsal, circle) is some(trail) {
    for direction in trail.steps {
      rehearsal.play(:walk(direction)) catch _ { panic("a trail only crosses safe ground") }
      steps.push(direction)
    }
  }

  steps
}

// Breaking thin ice and hauling in a load can't be taken back, so they're left to the player.
fn is_safe(lake: Lake, spot: Spot) -> Bool { lake.at(spot) is :ice | :sawn | :shore | :boat }

// The shortest safe trail to ice that's still to be sawn.
fn next_cut(game: Game, circle: Disc) -> Trail? {
  var seen = Set.of([game.keeper]), trails: List<Trail> = [Trail { end: game.keeper, steps: [] }]
  while not trails.is_empty() {
    var longer = List<Trail>()
    for trail in trails {
      for direction in Direction.all {
        end = trail.end.step(direction) else continue
        if is_safe(game.lake, end) and not seen.has(end) {
          seen.add(end)
          longer.push(Trail { end, steps: trail.steps + [direction] })
        }
      }
    }

    arrivals =
      longer.filter(trail => circle.has_on_rim(trail.end) and game.lake.at(trail.end) is :ice)
    if arrivals.min_by(trail => clockwise_angle(circle, game.keeper, trail.end)) is some(best) {
      return best
    }

    trails = longer
  }

  none
}

fn clockwise_angle(circle: Disc, from: Spot, to: Spot) -> F64 {
  angle = bearing(circle, to) - bearing(circle, from)
  if angle < 0.0 { angle + tau } else { angle }
}

fn bearing(circle: Disc, spot: Spot) -> F64 {
  F64(spot.y - circle.center.y).atan2(F64(spot.x - circle.center.x))
}
