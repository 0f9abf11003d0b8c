// The keeper at work on one lake. This module knows nothing about keys or the screen.
import ./grid { Direction, Disc, Radius, Spin, Spot }
import ./lake { Cell, Lake }

pub type Move = walk(Direction) | plant(Radius) | turn(Spin)

pub table Refusal | message: Str {
  too_heavy       | "The hut won't budge. Nothing here can be pushed."
  open_water      | "That's open water."
  no_way          | "There's no way through."
  soft_ground     | "The stake only holds in firm ice."
  no_stake        | "Plant the stake first, with 1, 2 or 3."
  aground         | "There's rock or shore in this circle, so it can never turn."
  uncut           | "The disc won't turn until its whole rim is cut."
  off_disc        | "Step onto the disc to turn it."
}

pub type Game {
  pub readonly lake: Lake,
  pub readonly keeper: Spot,
  // The circle around the stake, once that's planted.
  pub readonly circle: Disc? = none,
}
  // She never stands in open water, on a rock or inside a hut.
  claim @lake.at(@keeper) is not :hole | :rock | :hut | :forest

pub fn Game.new(take lake: Lake, keeper: Spot) -> Game {
  require lake.at(keeper).bears_keeper

  Game { lake, keeper }
}

// Makes the move, or fails with a Refusal.
pub fn Game.play(edit self, move: Move) {
  claim if fails { self == old self }

  match move {
    :walk(direction) => @walk(direction)
    :plant(radius) => @plant(radius)
    :turn(spin) => @turn(spin)
  }
}

// She saws each cell of the rim that she steps on. Thin ice cracks, and sinks when she leaves it.
fn Game.walk(edit self, direction: Direction) {
  next = @keeper.step(direction) else fail Refusal.no_way
  cell = @lake.at(next)
  if cell is :hut { fail Refusal.too_heavy }
  if cell is :hole { fail Refusal.open_water }
  if not cell.bears_keeper { fail Refusal.no_way }

  if @lake.at(@keeper) is :cracked { @lake.set(@keeper, :hole) }
  if cell is :thin { @lake.set(next, :cracked) }
  if cell is :ice and @circle is some(circle) and circle.has_on_rim(next) { @lake.set(next, :sawn) }
  @keeper = next
}

// Moves the stake to where she stands, and lets the old cuts refreeze.
fn Game.plant(edit self, radius: Radius) {
  if @lake.at(@keeper) is not :ice | :sawn { fail Refusal.soft_ground }

  @lake.refreeze()
  @circle = Disc { center: @keeper, radius }
}

// She rides the disc as she poles it round.
fn Game.turn(edit self, spin: Spin) {
  circle = @circle else fail Refusal.no_stake
  if not circle.contains(@keeper) { fail Refusal.off_disc }

  @lake.turn(circle, spin) catch snag {
    fail if snag is :aground { Refusal.aground } else { Refusal.uncut }
  }

  @keeper = circle.carry(@keeper, spin)
}
