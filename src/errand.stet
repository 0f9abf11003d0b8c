// What a press of Space does: she saws the rim, or else walks to a winch and hauls in its load.
import ./film { Shot }
import ./game { Game, Move, Refusal }
import ./grid { Direction, Spot }
import ./lake { Cell }
import ./position { Position }
import ./route

pub type Errand = saw(List<Direction>) | haul(List<Direction>) | refused(Refusal)

// The steps that she took on an errand, and the shots that show them.
pub data Trip { moves: List<Move>, shots: List<Shot> }

// Sawing comes first, and then a load that's on a hook.
pub fn next(game: Game) -> Errand {
  claim if game.is_on_thin_ice() { result is :refused(_) }
  claim if result is :saw(steps) {
    route.end_of_safe_walk(game.lake, game.keeper, steps, :sawing) is not none
  }

  claim if result is :haul(steps) {
    game.status() is :working
      and route.around_rim(game).is_empty()
      and route.leads_to_haul(game, steps)
  }

  has_load_waiting = game.status() is :working and game.lake.has_load_on_hook()
  if game.circle is none and not has_load_waiting { return :refused(:no_stake) }

  // `route` finds no way off thin ice in any case. This is here to tell her why.
  if game.is_on_thin_ice() { return :refused(:on_thin_ice) }

  cut = route.around_rim(game)
  if not cut.is_empty() or not has_load_waiting { return :saw(cut) }
  if route.to_winch(game) is some(way) { :haul(way) } else { :refused(:cut_off) }
}

// Walks her round the rim or to a winch, or fails with a Refusal.
pub fn run(edit position: Position) -> Trip {
  claim is_press_of_space(old position, position)
  claim if fails { identical(position, old position) }

  errand = next(position.game)
  steps = match errand {
    :saw(steps) | :haul(steps) => steps
    :refused(refusal) => fail refusal
  }

  var shots = List<Shot>()
  spec start = position.game
  spec purpose: route.Purpose = if errand is :haul(_) { :hauling } else { :sawing }
  for taken, direction in steps {
    invariant if errand is :haul(_) and taken == steps.size {
      is_hauling(start, position.game)
    } else {
      is_sawing(start, position.game)
    }

    invariant route.end_of_safe_walk(start.lake, start.keeper, steps[..taken], purpose)
      == position.game.keeper

    // This step lands safely, and if another follows, it isn't onto a winch that has a load.
    proof route.walk_begins_safely(start.lake, start.keeper, steps, purpose, taken + 1)
    proof route.walk_begins_safely(
      start.lake,
      start.keeper,
      steps,
      purpose,
      min(taken + 2, steps.size),
    )
    spec reached = position.game.keeper.step(direction) else position.game.keeper
    proof lake.hooks_depend_only_on_land(start.lake, position.game.lake, reached)
    shots.push(position.shot())
    shots.append(take_step(edit position, direction))
  }

  Trip { moves: steps.map(direction => Move.walk(direction)), shots }
}

fn take_step(edit position: Position, direction: Direction) -> List<Shot> {
  spec before = (old position).game
  claim position.game.last_day == before.last_day
  claim if before.status() is not :working { position.game == before }

  // A step onto firm ground is always made while the game is on. Unless it's from thin ice, it does
  // no more than saw.
  claim if before.status() is :working
      and before.keeper.step(direction) is some(reached)
      and route.is_firm(before.lake, reached) {
    succeeds
      and position.game.keeper == reached
      and (before.lake.at(before.keeper) is :cracked or is_sawing(before, position.game))
  }

  // So is a step onto a winch, which also hauls in any load that's on its hook.
  claim if before.status() is :working
      and not before.is_on_thin_ice()
      and before.keeper.step(direction) is some(reached)
      and before.lake.at(reached) is :winch {
    succeeds
      and position.game.keeper == reached
      and if before.lake.has_loaded_winch_at(reached) {
        is_hauling(before, position.game)
      } else {
        is_sawing(before, position.game)
      }
  }

  position.play(:walk(direction))
}

// All that's claimed of Space, whether or not it's refused.
pub spec fn is_press_of_space(start: Position, end: Position) -> Bool {
  (before, after) = (start.game, end.game)

  // It only walks and saws, unless its errand is to haul, and then it does haul.
  does_its_errand = match next(before) {
    :saw(_) => is_sawing(before, after)
    :haul(_) => is_hauling(before, after)
    :refused(_) => after == before
  }

  // Sawing comes first, and there's no hauling without a load on a hook.
  may_haul = route.around_rim(before).is_empty() and before.lake.has_load_on_hook()

  does_its_errand
    and (may_haul or is_sawing(before, after))
    and does_no_harm(before, after)
    and if before.lake.at(before.keeper) is :thin | :cracked { identical(end, start) }
}

// Whether it has cost no day, hauled one load at most, and neither cracked nor sunk any thin ice.
spec fn does_no_harm(before: Game, after: Game) -> Bool {
  after.day == before.day
    and after.huts.ashore + after.boats.ashore <= before.huts.ashore + before.boats.ashore + 1
    and every spot: Spot {
      if before.lake.at(spot) is :thin | :cracked { after.lake.at(spot) == before.lake.at(spot) }
    }
}

// Whether she has done no more than walk, and saw the rim.
spec fn is_sawing(before: Game, after: Game) -> Bool {
  after.day == before.day
    and after.circle == before.circle
    and after.has_turned_today == before.has_turned_today
    and after.huts == before.huts
    and after.boats == before.boats
    and every spot: Spot { is_at_most_sawn(before, after, spot) }
}

spec fn is_at_most_sawn(before: Game, after: Game, spot: Spot) -> Bool {
  (was, now) = (before.lake.at(spot), after.lake.at(spot))
  now == was
    or (was is :ice and now is :sawn and before.circle is some(circle) and circle.has_on_rim(spot))
}

// Whether she has walked to a winch, and the load that was on its hook is now ashore.
spec fn is_hauling(before: Game, after: Game) -> Bool {
  hook = before.lake.hook_of(after.keeper) else return false
  load = before.lake.at(hook)
  load is :hut | :boat
    and after.day == before.day
    and after.circle == before.circle
    and after.has_turned_today == before.has_turned_today
    and after.huts.ashore == before.huts.ashore + (if load is :hut { 1 } else { 0 })
    and after.boats.ashore == before.boats.ashore + (if load is :boat { 1 } else { 0 })
    and after.lake.at(hook) == (if load is :hut { Cell.ice } else { Cell.hole })
    and every spot: Spot { spot == hook or is_at_most_sawn(before, after, spot) }
}
