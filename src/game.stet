// The keeper at work on one lake. This module knows nothing about keys or the screen.
import ./grid { Direction, Disc, Radius, Spin, Spot }
import ./lake { Cell, Lake }

pub type Move = walk(Direction) | plant(Radius) | turn(Spin)

pub table Refusal | message: Str {
  too_heavy       | "The hut won't budge. Nothing here can be pushed."
  open_water      | "That's open water."
  no_way          | "There's no way through."
  soft_ground     | "The stake only holds in firm ice."
  no_stake        | "Plant the stake first, with 1, 2 or 3."
  on_thin_ice     | "She's on thin ice. Step off it yourself first."
  cut_off         | "She can't get to the winch."
  aground         | "There's rock or shore in this circle, so it can never turn."
  uncut           | "The disc won't turn until its whole rim is cut."
  off_disc        | "Step onto the disc to turn it."
  over            | "The work on this lake is over."
}

pub type Status = working | won | thawed

// How many of one kind of load the lake started with, and how many of those have been hauled in.
pub data Tally { total: Int, ashore: Int = 0 }

pub type Game {
  pub readonly lake: Lake,
  pub readonly keeper: Spot,
  // The circle around the stake, once that's planted.
  pub readonly circle: Disc? = none,
  // Once a disc has turned, the next circle has to wait for the night's frost.
  pub readonly has_turned_today: Bool = false,
  pub readonly day: Int = 1,
  pub readonly last_day: Int,
  pub readonly huts: Tally,
  pub readonly boats: Tally,
}
  // She never stands in open water, on a rock or inside a hut.
  claim @lake.at(@keeper) is not :hole | :rock | :hut | :forest
  // Every hut and boat is either on the lake or ashore.
  claim @lake.count(:hut) + @huts.ashore == @huts.total
  claim @lake.count(:boat) + @boats.ashore == @boats.total

pub fn Game.new(take lake: Lake, keeper: Spot, last_day: Int) -> Game {
  require lake.at(keeper).bears_keeper

  (huts, boats) = (Tally { total: lake.count(:hut) }, Tally { total: lake.count(:boat) })
  Game { lake, keeper, last_day, huts, boats }
}

pub fn Game.status(self) -> Status {
  claim (result is :won)
    == (@day <= @last_day and not @lake.cells.has(:hut) and not @lake.cells.has(:boat))
  claim (result is :thawed) == (@day > @last_day)

  if @day > @last_day { return :thawed }
  if @huts.ashore == @huts.total and @boats.ashore == @boats.total { :won } else { :working }
}

pub fn Game.is_on_thin_ice(self) -> Bool { @lake.at(@keeper) is :thin | :cracked }

// Makes the move, or fails with a Refusal.
pub fn Game.play(edit self, move: Move) {
  // The rules: when each kind of move is allowed, and all that it does.
  claim succeeds == ((old self).status() is :working and is_legal(old self, move))
  claim if fails { self == old self }
  claim if succeeds and move is :walk(direction) { is_step(old self, self, direction) }
  claim if succeeds and move is :plant(radius) { is_planting(old self, self, radius) }
  claim if succeeds and move is :turn(spin) { is_turning(old self, self, spin) }

  // The harms, which are worded without those rules. No move of any kind makes, moves or removes
  // land, puts off the thaw, or brings a load back from shore.
  claim every spot: Spot { @lake.land_at(spot) == (old @lake).land_at(spot) }
  claim @last_day == old @last_day
  claim @huts.total == old @huts.total and @boats.total == old @boats.total
  claim @huts.ashore >= old @huts.ashore and @boats.ashore >= old @boats.ashore

  // A turn creates and destroys nothing, and nothing else shifts a load, a hole or thin ice.
  claim if move is :turn(_) { is_permutation(@lake.cells, old @lake.cells) }
  claim if move is not :turn(_) { pushes_nothing(old self, self) }
  claim if move is not :turn(_) { keeps_holes_and_thin_ice(old self, self) }

  // Thin ice bears her once: it's never whole under her, and she never leaves it merely cracked.
  claim if is_cracked_only_underfoot(old self) { is_cracked_only_underfoot(self) }

  if @status() is not :working { fail Refusal.over }

  match move {
    :walk(direction) => @walk(direction)
    :plant(radius) => @plant(radius)
    :turn(spin) => @turn(spin)
  }
}

// Whether the game is still on, but every move would be refused.
pub fn Game.is_stranded(self) -> Bool {
  claim result == (@status() is :working and not @has_way_on())
  claim result == (@status() is :working and every move: Move { not @allows(move) })

  @status() is :working
    and not Direction.all.any(direction => @allows(:walk(direction)))
    and not @allows(:plant(1))  // The rope's length makes no difference.
    and not Spin.all.any(spin => @allows(:turn(spin)))
}

fn Game.allows(self, move: Move) -> Bool {
  var trial = copy self
  trial.play(move) catch _ { return false }
  true
}

fn Game.after(self, move: Move) -> Game? {
  var trial = copy self
  trial.play(move) catch _ { return none }
  trial
}

// She saws each cell of the rim that she steps on. Thin ice cracks, and sinks when she leaves it.
fn Game.walk(edit self, direction: Direction) {
  next = @keeper.step(direction) else fail Refusal.no_way
  cell = @lake.at(next)
  if cell is :hut { fail Refusal.too_heavy }
  if cell is :hole { fail Refusal.open_water }
  if not cell.bears_keeper { fail Refusal.no_way }

  if @lake.at(@keeper) is :cracked { @lake.set(@keeper, :hole) }
  if cell is :thin { @lake.set(next, :cracked) }
  if cell is :ice and @circle is some(circle) and circle.has_on_rim(next) { @lake.set(next, :sawn) }
  @keeper = next
  proof lake.hooks_depend_only_on_land(old @lake, @lake, next)
  @work_winch()
}

// If she's at a winch, it hauls in whatever is on its hook.
fn Game.work_winch(edit self) {
  hook = @lake.hook_of(@keeper) else return
  match @lake.at(hook) {
    :hut => {
      @lake.set(hook, :ice)
      @huts.ashore += 1
    }
    :boat => {
      @lake.set(hook, :hole)
      @boats.ashore += 1
    }
    else => {}
  }
}

// Moves the stake to where she stands, and lets the old cuts refreeze.
fn Game.plant(edit self, radius: Radius) {
  if @lake.at(@keeper) is not :ice | :sawn { fail Refusal.soft_ground }

  if @has_turned_today { @day += 1 }
  @has_turned_today = false
  @lake.refreeze()
  @circle = Disc { center: @keeper, radius }
}

// She rides the disc as she poles it round.
fn Game.turn(edit self, spin: Spin) {
  circle = @circle else fail Refusal.no_stake
  if not circle.contains(@keeper) { fail Refusal.off_disc }

  @lake.turn(circle, spin) catch snag {
    fail if snag is :aground { Refusal.aground } else { Refusal.uncut }
  }

  @keeper = circle.carry(@keeper, spin)
  @has_turned_today = true
}

// The rest of this file is what the claims mean.

// She can step onto a cell that bears her, plant the stake in firm ice, and turn a free disc that
// she's on.
spec fn is_legal(game: Game, move: Move) -> Bool {
  match move {
    :walk(direction) => game.keeper.step(direction) is some(next)
      and game.lake.at(next) is not :hole | :rock | :hut | :forest
    :plant(_) => game.lake.at(game.keeper) is :ice | :sawn
    :turn(_) =>
      game.circle is some(disc) and lake.is_free(game.lake, disc) and disc.contains(game.keeper)
  }
}

// All that a step does: she goes one cell, and changes only the cell that she leaves, the one that
// she reaches, and a winch's hook. A load that was on that hook goes ashore.
spec fn is_step(before: Game, after: Game, direction: Direction) -> Bool {
  hauled: Cell? = if before.lake.hook_of(after.keeper) is some(hook) {
    before.lake.at(hook)
  } else {
    none
  }

  grid.lies(after.keeper, 1, direction, from: before.keeper)
    and after.circle == before.circle
    and after.day == before.day
    and after.has_turned_today == before.has_turned_today
    and after.huts.ashore == before.huts.ashore + (if hauled is some(:hut) { 1 } else { 0 })
    and after.boats.ashore == before.boats.ashore + (if hauled is some(:boat) { 1 } else { 0 })
    and every spot: Spot {
      after.lake.at(spot) == cell_after_step(before, after.keeper, spot)
    }
}

// What's at `spot` once she has stepped onto `reached`.
spec fn cell_after_step(before: Game, reached: Spot, spot: Spot) -> Cell {
  match before.lake.at(spot) {
    :cracked if spot == before.keeper => :hole
    :thin if spot == reached => :cracked
    :ice if spot == reached and before.circle is some(circle) and circle.has_on_rim(spot) => :sawn
    :hut if before.lake.hook_of(reached) == spot => :ice
    :boat if before.lake.hook_of(reached) == spot => :hole
    else => before.lake.at(spot)
  }
}

// All that planting does: the circle is drawn round her, the old cut refreezes, and a night passes
// if the last disc has turned.
spec fn is_planting(before: Game, after: Game, radius: Radius) -> Bool {
  after.keeper == before.keeper
    and after.circle == Disc { center: before.keeper, radius }
    and after.day == before.day + (if before.has_turned_today { 1 } else { 0 })
    and not after.has_turned_today
    and after.huts == before.huts
    and after.boats == before.boats
    and every spot: Spot {
      after.lake.at(spot) == if before.lake.at(spot) is :sawn { :ice } else { before.lake.at(spot) }
    }
}

// All that a turn does: it carries her and every cell of the disc round, and uses up the day.
spec fn is_turning(before: Game, after: Game, spin: Spin) -> Bool {
  disc = before.circle else return false
  disc.is_on_map()
    and after.keeper == disc.carry(before.keeper, spin)
    and after.circle == before.circle
    and after.day == before.day
    and after.has_turned_today
    and after.huts == before.huts
    and after.boats == before.boats
    and every spot: Spot {
      after.lake.at(disc.carry(spot, spin)) == before.lake.at(spot)
    }
}

// Each load stays where it is, or goes up the winch that she's on, and none appears anywhere else.
spec fn pushes_nothing(before: Game, after: Game) -> Bool {
  every spot: Spot {
    (was, now) = (before.lake.at(spot), after.lake.at(spot))
    (if was is :hut | :boat and before.lake.hook_of(after.keeper) != spot { now == was })
      and (if now is :hut | :boat { was == now })
  }
}

// A hole stays open, and thin ice stays whole until she steps on it.
spec fn keeps_holes_and_thin_ice(before: Game, after: Game) -> Bool {
  every spot: Spot {
    if before.lake.at(spot) is :hole | :thin and spot != after.keeper {
      after.lake.at(spot) == before.lake.at(spot)
    }
  }
}

spec fn is_cracked_only_underfoot(game: Game) -> Bool {
  game.lake.at(game.keeper) is not :thin and every spot: Spot {
    if game.lake.at(spot) is :cracked { spot == game.keeper }
  }
}

// Where these moves lead, or none if one of them is refused.
pub spec fn Game.after_all(self, moves: [Move]) -> Game? {
  last = moves.last() else return self
  (try @after_all(moves[..moves.size - 1])).after(last)
}

// Whether there's a cell to step onto, ice to plant the stake in, or a free disc under her.
pub spec fn Game.has_way_on(self) -> Bool {
  can_step = any direction: Direction {
    @keeper.step(direction) is some(next) and @lake.at(next) is not :hole | :rock | :hut | :forest
  }

  can_step
    or @lake.at(@keeper) is :ice | :sawn
    or (@circle is some(disc) and lake.is_free(@lake, disc) and disc.contains(@keeper))
}
