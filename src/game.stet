// The keeper at work on one lake. This module knows nothing about keys or the screen.
import ./grid { Direction, Disc, Radius, Spin, Spot }
import ./lake { Cell, Lake }

pub type Move = walk(Direction) | plant(Radius) | turn(Spin)

pub table Refusal | message: Str {
  too_heavy       | "The hut won't budge. Nothing here can be pushed."
  open_water      | "That's open water."
  no_way          | "There's no way through."
  soft_ground     | "The stake only holds in firm ice."
  no_stake        | "Plant the stake first, with 1, 2 or 3."
  on_thin_ice     | "She's on thin ice. Step off it yourself first."
  cut_off         | "She can't get to the winch."
  aground         | "There's rock or shore in this circle, so it can never turn."
  uncut           | "The disc won't turn until its whole rim is cut."
  off_disc        | "Step onto the disc to turn it."
  over            | "The work on this lake is over."
}

pub type Status = working | won | thawed

// How many of one kind of load the lake started with, and how many of those have been hauled in.
pub data Tally { total: Int, ashore: Int = 0 }

pub type Game {
  pub readonly lake: Lake,
  pub readonly keeper: Spot,
  // The circle around the stake, once that's planted.
  pub readonly circle: Disc? = none,
  // Once a disc has turned, the next circle has to wait for the night's frost.
  pub readonly has_turned_today: Bool = false,
  pub readonly day: Int = 1,
  pub readonly last_day: Int,
  pub readonly huts: Tally,
  pub readonly boats: Tally,
}
  // She never stands in open water, on a rock or inside a hut.
  claim @lake.at(@keeper) is not :hole | :rock | :hut | :forest
  // Every hut and boat is either on the lake or ashore.
  claim @lake.count(:hut) + @huts.ashore == @huts.total
  claim @lake.count(:boat) + @boats.ashore == @boats.total

pub fn Game.new(take lake: Lake, keeper: Spot, last_day: Int) -> Game {
  require lake.at(keeper).bears_keeper

  (huts, boats) = (Tally { total: lake.count(:hut) }, Tally { total: lake.count(:boat) })
  Game { lake, keeper, last_day, huts, boats }
}

pub fn Game.status(self) -> Status {
  claim (result is :won)
    == (@day <= @last_day and not @lake.cells.has(:hut) and not @lake.cells.has(:boat))
  claim (result is :thawed) == (@day > @last_day)

  if @day > @last_day { return :thawed }
  if @huts.ashore == @huts.total and @boats.ashore == @boats.total { :won } else { :working }
}

pub fn Game.is_on_thin_ice(self) -> Bool { @lake.at(@keeper) is :thin | :cracked }

// Makes the move, or fails with a Refusal.
pub fn Game.play(edit self, move: Move) {
  claim if fails { self == old self }
  claim if (old self).status() is not :working { fails }
  claim @huts.total == old @huts.total and @boats.total == old @boats.total

  // Nothing can be pushed. Unless a disc turns, a load stays where it is, or goes up a winch.
  claim if move is not :turn(_) {
    every spot: Spot {
      if (old @lake).at(spot) is :hut | :boat and (old @lake).hook_of(@keeper) != spot {
        @lake.at(spot) == (old @lake).at(spot)
      }
    }
  }

  // Unless a disc turns, no load appears where there wasn't one. None ever comes back from shore.
  claim if move is not :turn(_) {
    every spot: Spot {
      if @lake.at(spot) is :hut | :boat { (old @lake).at(spot) == @lake.at(spot) }
    }
  }

  claim @huts.ashore >= old @huts.ashore and @boats.ashore >= old @boats.ashore

  // A load goes ashore exactly when she steps onto the winch whose hook it's on.
  claim if succeeds and move is :walk(_) and (old @lake).hook_of(@keeper) is some(hook) {
    @lake.at(hook) is not :hut | :boat
      and @huts.ashore == old @huts.ashore + (if (old @lake).at(hook) is :hut { 1 } else { 0 })
      and @boats.ashore == old @boats.ashore + (if (old @lake).at(hook) is :boat { 1 } else { 0 })
  } else {
    @huts == old @huts and @boats == old @boats
  }

  // No move of any kind makes, moves or removes land.
  claim every spot: Spot { @lake.land_at(spot) == (old @lake).land_at(spot) }

  // Unless a disc turns, a hole stays open, and thin ice stays whole until she steps on it.
  claim if move is not :turn(_) {
    every spot: Spot {
      if (old @lake).at(spot) is :hole | :thin and spot != @keeper {
        @lake.at(spot) == (old @lake).at(spot)
      }
    }
  }

  // Thin ice bears her once: it's never whole under her, and she never leaves it merely cracked.
  claim if is_cracked_only_underfoot(old self) { is_cracked_only_underfoot(self) }

  // Ice is only ever sawn under her feet, and no cut outlasts its stake.
  claim if move is :walk(_) {
    every spot: Spot {
      if @lake.at(spot) is :sawn { spot == @keeper or (old @lake).at(spot) is :sawn }
    }
  }

  claim if succeeds and move is :plant(_) {
    every spot: Spot { @lake.at(spot) is not :sawn }
  }

  // She can step onto the next cell exactly when it's one that bears her, and goes no farther.
  claim if move is :walk(direction) and (old self).status() is :working {
    succeeds
      == ((old @keeper).step(direction) is some(next)
        and (old @lake).at(next) is not :hole | :rock | :hut | :forest)
  }

  claim if succeeds and move is :walk(direction) {
    grid.lies(@keeper, 1, direction, from: old @keeper)
  }

  // A step changes only the cell that she leaves, the one that she reaches, and a winch's hook.
  claim if succeeds and move is :walk(_) {
    every spot: Spot { @lake.at(spot) == cell_after_step(old self, @keeper, spot) }
  }

  // The stake goes into firm ice and nothing else.
  claim if move is :plant(_) and (old self).status() is :working {
    succeeds == ((old @lake).at(old @keeper) is :ice | :sawn)
  }

  claim if succeeds and move is :plant(radius) { is_planting(old self, self, radius) }

  // She turns a disc exactly when it's free and she's on it, and it takes her along.
  claim if move is :turn(_) and (old self).status() is :working {
    succeeds
      == (old @circle is some(disc)
        and lake.is_free(old @lake, disc)
        and disc.contains(old @keeper))
  }

  claim if succeeds and move is :turn(spin) and @circle is some(disc) {
    @keeper == disc.carry(old @keeper, spin)
      and every spot: Spot { @lake.at(disc.carry(spot, spin)) == (old @lake).at(spot) }
  }

  claim if move is :turn(_) { is_permutation(@lake.cells, old @lake.cells) }

  // A day passes only when the stake is planted after a turn, and nothing puts off the thaw.
  claim @last_day == old @last_day
  claim if move is not :plant(_) { @day == old @day and @circle == old @circle }
  claim if move is :walk(_) { @has_turned_today == old @has_turned_today }
  claim if succeeds and move is :turn(_) { @has_turned_today }

  if @status() is not :working { fail Refusal.over }

  match move {
    :walk(direction) => @walk(direction)
    :plant(radius) => @plant(radius)
    :turn(spin) => @turn(spin)
  }
}

// Whether the game is still on, but every move would be refused.
pub fn Game.is_stranded(self) -> Bool {
  claim result == (@status() is :working and not @has_way_on())
  claim result == (@status() is :working and every move: Move { not @allows(move) })

  @status() is :working
    and not Direction.all.any(direction => @allows(:walk(direction)))
    and not @allows(:plant(1))  // The rope's length makes no difference.
    and not Spin.all.any(spin => @allows(:turn(spin)))
}

fn Game.allows(self, move: Move) -> Bool {
  var trial = copy self
  trial.play(move) catch _ { return false }
  true
}

fn Game.after(self, move: Move) -> Game? {
  var trial = copy self
  trial.play(move) catch _ { return none }
  trial
}

// Where these moves lead, or none if one of them is refused.
pub spec fn Game.after_all(self, moves: [Move]) -> Game? {
  last = moves.last() else return self
  (try @after_all(moves[..moves.size - 1])).after(last)
}

// Whether there's a cell to step onto, ice to plant the stake in, or a free disc under her.
pub spec fn Game.has_way_on(self) -> Bool {
  can_step = any direction: Direction {
    @keeper.step(direction) is some(next) and @lake.at(next) is not :hole | :rock | :hut | :forest
  }

  can_step
    or @lake.at(@keeper) is :ice | :sawn
    or (@circle is some(disc) and lake.is_free(@lake, disc) and disc.contains(@keeper))
}

spec fn is_cracked_only_underfoot(game: Game) -> Bool {
  game.lake.at(game.keeper) is not :thin and every spot: Spot {
    if game.lake.at(spot) is :cracked { spot == game.keeper }
  }
}

// What's at `spot` once she has stepped onto `reached`.
spec fn cell_after_step(before: Game, reached: Spot, spot: Spot) -> Cell {
  match before.lake.at(spot) {
    :cracked if spot == before.keeper => :hole
    :thin if spot == reached => :cracked
    :ice if spot == reached and before.circle is some(circle) and circle.has_on_rim(spot) => :sawn
    :hut if before.lake.hook_of(reached) == spot => :ice
    :boat if before.lake.hook_of(reached) == spot => :hole
    else => before.lake.at(spot)
  }
}

// All that planting does: the circle is drawn round her, the old cut refreezes, and a night passes
// if the last disc has turned.
spec fn is_planting(before: Game, after: Game, radius: Radius) -> Bool {
  after.keeper == before.keeper
    and after.circle == Disc { center: before.keeper, radius }
    and after.day == before.day + (if before.has_turned_today { 1 } else { 0 })
    and not after.has_turned_today
    and every spot: Spot {
      after.lake.at(spot) == if before.lake.at(spot) is :sawn { :ice } else { before.lake.at(spot) }
    }
}

// She saws each cell of the rim that she steps on. Thin ice cracks, and sinks when she leaves it.
fn Game.walk(edit self, direction: Direction) {
  next = @keeper.step(direction) else fail Refusal.no_way
  cell = @lake.at(next)
  if cell is :hut { fail Refusal.too_heavy }
  if cell is :hole { fail Refusal.open_water }
  if not cell.bears_keeper { fail Refusal.no_way }

  if @lake.at(@keeper) is :cracked { @lake.set(@keeper, :hole) }
  if cell is :thin { @lake.set(next, :cracked) }
  if cell is :ice and @circle is some(circle) and circle.has_on_rim(next) { @lake.set(next, :sawn) }
  @keeper = next
  proof lake.hooks_depend_only_on_land(old @lake, @lake, next)
  @work_winch()
}

// If she's at a winch, it hauls in whatever is on its hook.
fn Game.work_winch(edit self) {
  hook = @lake.hook_of(@keeper) else return
  match @lake.at(hook) {
    :hut => {
      @lake.set(hook, :ice)
      @huts.ashore += 1
    }
    :boat => {
      @lake.set(hook, :hole)
      @boats.ashore += 1
    }
    else => {}
  }
}

// Moves the stake to where she stands, and lets the old cuts refreeze.
fn Game.plant(edit self, radius: Radius) {
  if @lake.at(@keeper) is not :ice | :sawn { fail Refusal.soft_ground }

  if @has_turned_today { @day += 1 }
  @has_turned_today = false
  @lake.refreeze()
  @circle = Disc { center: @keeper, radius }
}

// She rides the disc as she poles it round.
fn Game.turn(edit self, spin: Spin) {
  circle = @circle else fail Refusal.no_stake
  if not circle.contains(@keeper) { fail Refusal.off_disc }

  @lake.turn(circle, spin) catch snag {
    fail if snag is :aground { Refusal.aground } else { Refusal.uncut }
  }

  @keeper = circle.carry(@keeper, spin)
  @has_turned_today = true
}
