// One lake as she left it, with all that can be undone on it.
import ./game { Game, Move }
import ./levels
import ./position { Position }

// What she did, between one place where undo stops and the next.
pub type Deed = moves(List<Move>) | restart

// What one undo takes back.
pub data Change { before: Position, deed: Deed }

pub data History { now: Position, past: List<Frozen<Change>> = [] }

pub fn History.new(level_index: Int) -> History { History { now: Position.start_of(level_index) } }

pub spec fn History.is_all_on(self, level_index: Int) -> Bool {
  @now.level_index == level_index
    and every change in @past { change.before.level_index == level_index }
}

// All that it takes to make this history again.
pub fn History.deeds(self) -> List<Deed> { @past.map(change => change.deed) }

// Does each deed in turn from a lake's start, or fails with a Refusal if the rules forbid a move.
pub fn History.replay(level_index: Int, deeds: [Deed]) -> History {
  claim if succeeds { result.is_all_on(level_index) }

  claim if succeeds { result.follows(levels.all[level_index].new_game(), deeds) }

  start = Position.start_of(level_index)
  var history = History { now: start }
  for done, deed in deeds {
    invariant history.is_all_on(level_index) and history.past.size == done
    invariant game_after(start.game, deeds[..done]) == history.now.game

    history.past.push(Frozen.of(Change { before: history.now, deed }))
    match deed {
      :moves(moves) => history.now.make_all(moves)
      :restart => history.now = start
    }
  }

  history
}

// Whether the lake, and each position that undo would bring back, is where these deeds lead.
pub spec fn History.follows(self, start: Game, deeds: [Deed]) -> Bool {
  game_after(start, deeds) == @now.game
    and @past.size == deeds.size
    and every done, change in @past { game_after(start, deeds[..done]) == change.before.game }
}

// Where these deeds lead from a lake's start, or none if the rules refuse one of their moves.
spec fn game_after(start: Game, deeds: [Deed]) -> Game? {
  last = deeds.last() else return start
  before = try game_after(start, deeds[..deeds.size - 1])
  match last {
    :moves(moves) => before.after_all(moves)
    :restart => start
  }
}
