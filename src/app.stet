// A session of play: which lake is up, and what the player's commands do. It knows nothing about
// the screen.
import ./game { Game, Move, Refusal }
import ./levels { Level }
import ./route

pub type Command = play(Move) | saw | next_lake | previous_lake

pub type App {
  pub readonly level_index: Int,
  pub readonly game: Game,
  // Why the last command did nothing.
  pub readonly refusal: Refusal? = none,
  // The fewest days that each lake has been won in, by its index.
  pub readonly best_days: Map<Int, Int> = Map(),
}

pub fn App.new() -> App { App { level_index: 0, game: levels.all[0].new_game() } }

pub fn App.level(self) -> read Level { levels.all[@level_index] }

pub fn App.obey(edit self, command: Command) {
  @refusal = none
  match command {
    :play(move) => @play(move)
    :saw => @saw()
    :next_lake => @go_to(@level_index + 1)
    :previous_lake => @go_to(@level_index - 1)
  }
}

fn App.play(edit self, move: Move) {
  @game.play(move) catch refusal {
    @refusal = refusal
    return
  }

  if @game.status() is :won {
    edit best = @best_days.get_or_insert(@level_index, @game.day)
    best = min(best, @game.day)
  }
}

fn App.saw(edit self) {
  if @game.circle is none { @refusal = :no_stake }
  for direction in route.around_rim(@game) { @play(:walk(direction)) }
}

// The first lake follows the last.
fn App.go_to(edit self, index: Int) {
  self = App {
    level_index: index.floor_mod(levels.all.size),
    game: levels.all[index.floor_mod(levels.all.size)].new_game(),
    best_days: @best_days,
  }
}
