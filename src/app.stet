// A session of play: which lake is up, and what the player's commands do. It knows nothing about
// the screen.
import ./film { Film, Shot }
import ./game { Game, Move, Refusal }
import ./levels { Level }
import ./position { Position }
import ./route

pub type Command = play(Move) | saw | undo | watch | help | restart | next_lake | previous_lake

pub type App {
  pub readonly now: Position,
  past: List<Frozen<Position>> = [],
  // Whether the last change was a harmless step. A run of those is undone as one.
  is_strolling: Bool = false,
  film: Film = Film.of([]),
  is_film_a_replay: Bool = false,
  pub readonly is_reading_help: Bool = false,
  // Why the last command did nothing.
  pub readonly refusal: Refusal? = none,
  // The fewest days that each lake has been won in, by its index.
  pub readonly best_days: Map<Int, Int> = Map(),
}

pub fn App.new() -> App { App { now: Position.start_of(0) } }

pub fn App.level(self) -> read Level { levels.all[@now.level_index] }

pub fn App.is_animating(self) -> Bool { @film.shot() is not none }

pub fn App.is_watching(self) -> Bool { @is_film_a_replay and @is_animating() }

// Puts away the help or the film, so that the game is shown as it stands.
pub fn App.back_to_game(edit self) {
  (@film, @is_film_a_replay, @is_reading_help) = (Film.of([]), false, false)
}

pub fn App.advance_film(edit self) { @film.advance() }

// What the lake looks like at this moment.
pub fn App.shot(self) -> Shot { @film.shot() else @now.shot() }

pub fn App.obey(edit self, command: Command) {
  @refusal = none
  @back_to_game()
  before = @now
  match command {
    :play(move) => @film = Film.of(@play(move))
    :saw => @film = Film.of(@saw())
    :undo => return @undo()
    :watch => (@film, @is_film_a_replay) = (Film.of(position.replay_of(@now.level_index)), true)
    :help => @is_reading_help = true
    :restart => @go_by(0)
    :next_lake => @go_by(1)
    :previous_lake => @go_by(-1)
  }

  if @now == before { return }

  is_stroll = command is :play(:walk(_)) and is_harmless(before.game, @now.game)
  if not (is_stroll and @is_strolling) { @past.push(Frozen.of(before)) }
  @is_strolling = is_stroll
}

// Whether a step neither touched thin ice nor hauled anything in.
fn is_harmless(before: Game, after: Game) -> Bool {
  before.lake.at(before.keeper) is not :cracked
    and after.lake.at(after.keeper) is not :cracked
    and before.huts == after.huts
    and before.boats == after.boats
}

fn App.undo(edit self) {
  if @past.pop() is some(earlier) { @now = earlier.into_owned() }
  @is_strolling = false
}

// Makes the move if it's allowed, and returns the shots that show it.
fn App.play(edit self, move: Move) -> List<Shot> {
  shots = @now.play(move) catch refusal {
    @refusal = refusal
    return []
  }

  if @now.game.status() is :won {
    edit best = @best_days.get_or_insert(@now.level_index, @now.game.day)
    best = min(best, @now.game.day)
  }

  shots
}

fn App.saw(edit self) -> List<Shot> {
  if @now.game.circle is none { @refusal = :no_stake }

  var shots = List<Shot>()
  for direction in route.around_rim(@now.game) {
    shots.push(@now.shot())
    shots.append(@play(:walk(direction)))
  }

  shots
}

// Starts the lake that's this many after the present one. The first follows the last.
fn App.go_by(edit self, lakes: Int) {
  @now = Position.start_of((@now.level_index + lakes).floor_mod(levels.all.size))
}
