// One lake as she left it, with all that can be undone on it.
import ./position { Position }

pub data History { now: Position, past: List<Frozen<Position>> = [] }

pub fn History.new(level_index: Int) -> History { History { now: Position.start_of(level_index) } }
