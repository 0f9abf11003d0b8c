// One lake as it stands, with all that can be undone on it.
//
// A stroll is a row of steps that one undo takes back together. A step that touches thin ice or
// hauls in a load is never part of one, and nor is a step that Space takes.
import ./errand
import ./film { Shot }
import ./game { Game, Move }
import ./grid { Spot }
import ./levels
import ./position { Position }

// What she did, between one place where undo stops and the next.
pub type Deed = moves(List<Move>) | restart

// What one undo takes back.
pub data Change { before: Position, deed: Deed }

pub type History {
  pub readonly now: Position,
  pub readonly past: List<Frozen<Change>> = [],
  // Whether the last change is a stroll that her next step could join.
  pub readonly is_strolling: Bool = false,
}
  // Undo never leaves the lake.
  claim every change in @past { change.before.level_index == @now.level_index }
  // Undoing the present stroll would take back only walking and sawing.
  claim if @is_strolling {
    @past.last() is some(stroll) and is_stroll_from(stroll.before, @now)
  }

pub fn History.new(take start: Position) -> History { History { now: start } }

// Makes the move and returns the shots that show it, or fails with a Refusal.
pub fn History.play(edit self, move: Move) -> List<Shot> {
  claim @is_work_after(old self, is_step: move is :walk(_))

  var after = copy @now
  shots = after.play(move)
  if move is :walk(_) and can_be_in_stroll(@now.game, after.game) {
    @record_stroll(after, move)
  } else {
    _ = @record(after, :moves([move]))
  }

  shots
}

// Does what Space asks for and returns the shots that show it, or fails with a Refusal.
pub fn History.run_errand(edit self) -> List<Shot> {
  claim @is_work_after(old self, is_step: false)
  claim errand.is_press_of_space(old @now, @now)

  var after = copy @now
  trip = errand.run(edit after)
  _ = @record(after, :moves(trip.moves))
  trip.shots
}

// Returns false if the lake was already as at its start.
pub fn History.restart(edit self) -> Bool {
  claim @is_work_after(old self, is_step: false)

  @record(Position.start_of(@now.level_index), :restart)
}

// Returns false if there was nothing to undo.
pub fn History.undo(edit self) -> Bool {
  claim @is_undo_of(old self)

  @end_stroll()
  change = @past.pop() else return false
  @now = change.before
  true
}

pub fn History.end_stroll(edit self) { @is_strolling = false }

// Moves on to this position, and keeps the present one. Returns false if they're the same, since
// that leaves nothing to undo.
fn History.record(edit self, take after: Position, take deed: Deed) -> Bool {
  proved require after.level_index == @now.level_index

  if after == @now { return false }

  before = replace(edit @now, after)
  @past.push(Frozen.of(Change { before, deed }))
  @is_strolling = false
  true
}

// Adds this step to the present stroll, or begins one with it.
fn History.record_stroll(edit self, take after: Position, step: Move) {
  proved require is_stroll_from(@now, after)

  if not @is_strolling {
    @is_strolling = @record(after, :moves([step]))
    return
  }

  @past[@past.size - 1].edit_value(stroll => {
    :moves(steps) = stroll.deed else panic("a stroll is made of steps")
    stroll.deed = :moves(steps + [step])
  })

  @now = after
}

// Whether a step neither touched thin ice nor hauled anything in.
fn can_be_in_stroll(before: Game, after: Game) -> Bool {
  before.lake.at(before.keeper) is not :cracked
    and after.lake.at(after.keeper) is not :cracked
    and before.huts == after.huts
    and before.boats == after.boats
}

// All that it takes to make this history again.
pub fn History.deeds(self) -> List<Deed> { @past.map(change => change.deed) }

// Does each deed in turn from a lake's start, or fails with a Refusal if the rules forbid a move.
pub fn History.replay(level_index: Int, deeds: [Deed]) -> History {
  claim if succeeds { result.now.level_index == level_index }
  claim if succeeds { result.follows(levels.all[level_index].new_game(), deeds) }

  start = Position.start_of(level_index)
  var now = start, past = List<Frozen<Change>>()
  for done, deed in deeds {
    invariant now.level_index == level_index and past.size == done
    invariant game_after(start.game, deeds[..done]) == now.game

    past.push(Frozen.of(Change { before: now, deed }))
    match deed {
      :moves(moves) => now.make_all(moves)
      :restart => now = start
    }
  }

  History { now, past }
}

// The rest of this file is what the claims mean.

// The positions that undo would bring back, from the earliest.
pub spec fn History.stops(self) -> [Position] { @past.map(change => change.before) }

// Undo brings back the last position that was kept, leaves the ones before it, and ends any stroll.
pub spec fn History.is_undo_of(self, before: History) -> Bool {
  not @is_strolling
    and if before.past.last() is some(kept) {
      identical(@now, kept.before) and identical(@past + [kept], before.past)
    } else {
      identical(@now, before.now) and @past.is_empty()
    }
}

// Work either changes nothing at all, or changes the position. Then it keeps the old one, unless
// it's a step that joins a stroll.
pub spec fn History.is_work_after(self, before: History, is_step: Bool) -> Bool {
  if identical(self, before) { return true }

  kept = if before.is_strolling and @is_strolling { [] } else { [before.now] }
  @now != before.now
    and @is_strolling == (is_step and is_stroll_step(before.now, @now))
    and identical(@stops(), before.stops() + kept)
}

pub spec fn is_stroll_step(before: Position, after: Position) -> Bool {
  is_stroll_from(before, after) and after.game.lake.at(after.game.keeper) is not :cracked
}

// Whether all that has happened between two positions is that she has walked, and perhaps sawn.
spec fn is_stroll_from(start: Position, end: Position) -> Bool {
  (before, after) = (start.game, end.game)
  end.level_index == start.level_index
    and after.day == before.day
    and after.circle == before.circle
    and after.has_turned_today == before.has_turned_today
    and after.huts == before.huts
    and after.boats == before.boats
    and every spot: Spot {
      after.lake.at(spot) == before.lake.at(spot)
        or (before.lake.at(spot) is :ice and after.lake.at(spot) is :sawn)
    }
}

// Whether the lake, and each position that undo would bring back, is where these deeds lead.
pub spec fn History.follows(self, start: Game, deeds: [Deed]) -> Bool {
  game_after(start, deeds) == @now.game
    and @past.size == deeds.size
    and every done, change in @past { game_after(start, deeds[..done]) == change.before.game }
}

// Where these deeds lead from a lake's start, or none if the rules refuse one of their moves.
spec fn game_after(start: Game, deeds: [Deed]) -> Game? {
  last = deeds.last() else return start
  before = try game_after(start, deeds[..deeds.size - 1])
  match last {
    :moves(moves) => before.after_all(moves)
    :restart => start
  }
}
