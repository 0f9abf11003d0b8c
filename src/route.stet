// Finds the keeper's way round a circle or to a winch, so that the player doesn't have to steer
// every step.
import math { tau }
import ./game { Game }
import ./grid { Direction, Disc, Spot }
import ./lake { Lake }

type Trail { end: Spot, steps: List<Direction> }

// Where a trail is to lead: to ice that's still to be sawn, or to a winch with a load on its hook.
type Goal = cut(Disc) | winch

// What a walk is for, which decides where she may step.
pub spec type Purpose = sawing | hauling

// The steps that saw all of the rim that she can reach safely, clockwise where there's a choice.
pub fn around_rim(game: Game) -> List<Direction> {
  claim end_of_safe_walk(game.lake, game.keeper, result, :sawing) is not none
  claim if game.is_on_thin_ice() or game.status() is not :working { result.is_empty() }

  circle = game.circle else return []
  var rehearsal = copy game, steps = List<Direction>()
  while rehearsal.status() is :working and next_cut(rehearsal, circle) is some(trail) {
    invariant if game.is_on_thin_ice() { steps.is_empty() and rehearsal == game }

    spec start = rehearsal.keeper
    for taken, direction in trail.steps {
      invariant is_as_firm(rehearsal.lake, game.lake)
      invariant end_of_safe_walk(game.lake, game.keeper, steps, :sawing) == rehearsal.keeper
      invariant end_of_safe_walk(game.lake, start, trail.steps[..taken], :sawing)
        == rehearsal.keeper

      proof walk_begins_safely(game.lake, start, trail.steps, :sawing, taken + 1)
      rehearsal.play(:walk(direction)) catch _ { panic("a trail only crosses safe ground") }
      steps.push(direction)
    }
  }

  steps
}

// The shortest safe trail to ice that's still to be sawn.
fn next_cut(game: Game, circle: Disc) -> Trail? {
  claim if result is some(trail) { trail.is_safe(game, :cut(circle)) }

  shortest_trails(game, :cut(circle))
    .min_by(trail => clockwise_angle(circle, game.keeper, trail.end))
}

// The shortest safe way to a winch that has a load on its hook, or none if she can't get to one.
// Of winches that are as near, it goes to the topmost, and then the leftmost.
pub fn to_winch(game: Game) -> List<Direction>? {
  claim if result is some(steps) { leads_to_haul(game, steps) }

  shortest_trails(game, :winch).min_by(trail => (trail.end.y, trail.end.x))?.steps
}

// Breaking thin ice is left to the player, and she keeps off the winches while she's sawing.
fn Goal.is_safe(self, lake: Lake, spot: Spot) -> Bool {
  lake.at(spot) is :ice | :sawn | :shore | :boat or (self is :winch and lake.at(spot) is :winch)
}

fn Goal.is_at(self, lake: Lake, spot: Spot) -> Bool {
  match self {
    :cut(circle) => circle.has_on_rim(spot) and lake.at(spot) is :ice
    :winch => lake.has_loaded_winch_at(spot)
  }
}

// A safe trail to each of the goals that are the fewest steps away. Only a step saws or hauls, so
// to reach a goal that she's standing on, she has to leave it and come back.
fn shortest_trails(game: Game, goal: Goal) -> List<Trail> {
  claim every trail in result { trail.is_safe(game, goal) and trail.reaches(game, goal) }
  claim if game.is_on_thin_ice() { result.is_empty() }

  // Any step would sink the ice that she's on, so no trail is safe.
  if game.is_on_thin_ice() { return [] }

  var seen = Set<Spot>(), trails: List<Trail> = [Trail { end: game.keeper, steps: [] }]
  while not trails.is_empty() {
    invariant every trail in trails { trail.is_safe(game, goal) and not trail.reaches(game, goal) }

    var longer = List<Trail>()
    for trail in trails {
      // The proof is much quicker when it's told this.
      invariant every further in longer { further.is_safe(game, goal) and further.steps.size > 0 }

      for direction in Direction.all {
        end = trail.end.step(direction) else continue
        if goal.is_safe(game.lake, end) and not seen.has(end) {
          seen.add(end)
          longer.push(Trail { end, steps: trail.steps + [direction] })
        }
      }
    }

    arrivals = longer.filter(trail => goal.is_at(game.lake, trail.end))
    if not arrivals.is_empty() { return arrivals }

    trails = longer
  }

  []
}

fn clockwise_angle(circle: Disc, from: Spot, to: Spot) -> F64 {
  angle = bearing(circle, to) - bearing(circle, from)
  if angle < 0.0 { angle + tau } else { angle }
}

fn bearing(circle: Disc, spot: Spot) -> F64 {
  F64(spot.y - circle.center.y).atan2(F64(spot.x - circle.center.x))
}

// Whether she can step on and off this spot without breaking or hauling anything.
pub spec fn is_firm(lake: Lake, spot: Spot) -> Bool {
  lake.at(spot) is not :thin | :cracked | :winch | :hole | :hut | :rock | :forest
}

// Where these steps lead, or none unless each of them is safe. To saw, she keeps to firm spots. To
// haul, she may also step onto a winch, but goes no farther if it has a load.
pub spec fn end_of_safe_walk(
  lake: Lake,
  start: Spot,
  steps: [Direction],
  purpose: Purpose,
) -> Spot? {
  last = steps.last() else return start
  previous = try end_of_safe_walk(lake, start, steps[..steps.size - 1], purpose)
  end = try previous.step(last)
  is_safe = match purpose {
    :sawing => is_firm(lake, end)
    :hauling => (is_firm(lake, end) or lake.at(end) is :winch)
      and not (steps.size > 1 and lake.has_loaded_winch_at(previous))
  }

  if is_safe { end } else { none }
}

// Whether the last of these steps, and no other, hauls in a load.
pub spec fn leads_to_haul(game: Game, steps: [Direction]) -> Bool {
  steps.size > 0
    and end_of_safe_walk(game.lake, game.keeper, steps, :hauling) is some(winch)
    and game.lake.has_loaded_winch_at(winch)
}

spec fn Trail.is_safe(self, game: Game, goal: Goal) -> Bool {
  purpose: Purpose = if goal is :winch { :hauling } else { :sawing }
  end_of_safe_walk(game.lake, game.keeper, @steps, purpose) == @end
}

spec fn Trail.reaches(self, game: Game, goal: Goal) -> Bool {
  @steps.size > 0 and goal.is_at(game.lake, @end)
}

spec fn is_as_firm(a: Lake, b: Lake) -> Bool {
  every spot: Spot { is_firm(a, spot) == is_firm(b, spot) }
}

// The first steps of a safe walk are a safe walk too.
pub proof fn walk_begins_safely(
  lake: Lake,
  start: Spot,
  steps: [Direction],
  purpose: Purpose,
  count: Int,
) {
  require end_of_safe_walk(lake, start, steps, purpose) is not none, 0 <= count <= steps.size
  claim end_of_safe_walk(lake, start, steps[..count], purpose) is not none
}
