// One lake as she left it, with all that can be undone on it.
import ./game { Move }
import ./position { Position }

// What she did, between one place where undo stops and the next.
pub type Deed = moves(List<Move>) | restart

// What one undo takes back.
pub data Change { before: Position, deed: Deed }

pub data History { now: Position, past: List<Frozen<Change>> = [] }

pub fn History.new(level_index: Int) -> History { History { now: Position.start_of(level_index) } }

// All that it takes to make this history again.
pub fn History.deeds(self) -> List<Deed> { @past.map(change => change.deed) }

// Does each deed in turn from a lake's start, or fails with a Refusal if the rules forbid a move.
pub fn History.replay(level_index: Int, deeds: [Deed]) -> History {
  start = Position.start_of(level_index)
  var history = History { now: start }
  for deed in deeds {
    history.past.push(Frozen.of(Change { before: history.now, deed }))
    match deed {
      :moves(moves) => for move in moves { history.now.make(move) }
      :restart => history.now = start
    }
  }

  history
}
