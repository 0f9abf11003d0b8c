// A session of play: which lake is up, which page is showing, and where each command goes. It knows
// nothing about keys or drawing.
import ./errand
import ./film { Film, Shot }
import ./game { Move, Refusal }
import ./history { History }
import ./levels { Level }
import ./logbook { Damaged, Logbook, Page }
import ./position { Position }

pub type Command =
  | play(Move)
  | run_errand
  | undo
  | watch
  | help
  | list
  | restart
  | next_lake
  | previous_lake
  | go_to(levels.Index)

// The page that's on the screen.
pub type Showing =
  | game(Film)  // The film shows her last command, until it runs out.
  | solution(Film)
  | help
  | list(marked: levels.Index)

pub type App {
  // Every lake, in the order of `levels.all`.
  pub readonly histories: List<History>,
  // The lake that she's on.
  pub readonly level_index: levels.Index = 0,
  // The fewest days that each lake has been won in, by its index.
  pub readonly best_days: Map<Int, Int> = Map(),
  // This goes up whenever there's something new for the logbook.
  pub readonly revision: Int = 0,
  pub readonly showing: Showing = :game(Film.of([])),
  // Why the last command did nothing.
  pub readonly refusal: Refusal? = none,
  // Whether she has yet to press a key since a damaged logbook was set aside.
  pub readonly is_telling_of_damage: Bool = false,
}
  claim @histories.size == levels.all.size
  claim every index, history in @histories { history.now.level_index == index }

pub fn App.new() -> App {
  App { histories: List.filled_by(levels.all.size, index => History.new(Position.start_of(index))) }
}

pub fn App.after_damage() -> App { App { ..App.new(), is_telling_of_damage: true } }

// Takes up every lake where she left it, or fails with Damaged if no play could have written this.
pub fn App.from_logbook(logbook: Logbook) -> App {
  claim if succeeds { result.level_index == logbook.level_index }

  // Each lake is where legal moves lead from its start, and has its page's score.
  claim if succeeds {
    every index, page in logbook.pages {
      result.histories[index].follows(levels.all[index].new_game(), page.deeds)
        and result.best_days.get(index) == page.best_days
    }
  }

  // A lake that has no page is at its start.
  claim if succeeds {
    every index in logbook.pages.size..levels.all.size {
      result.histories[index].follows(levels.all[index].new_game(), [])
    }
  }

  level_index = levels.Index.of(logbook.level_index) else fail Damaged {}
  if logbook.pages.size > levels.all.size { fail Damaged {} }

  var histories = App.new().histories, best_days = Map<Int, Int>()
  for index, page in logbook.pages {
    invariant every later: Int {
      if later >= index { not best_days.has(later) }
    }

    invariant every done, done_page in logbook.pages[..index] {
      histories[done].follows(levels.all[done].new_game(), done_page.deeds)
        and best_days.get(done) == done_page.best_days
    }

    histories[index] = History.replay(index, page.deeds) catch _ { fail Damaged {} }
    if page.best_days is some(best) {
      if not 1 <= best <= histories[index].now.game.last_day { fail Damaged {} }
      best_days[index] = best
    }
  }

  App { histories, level_index, best_days }
}

pub fn App.logbook(self) -> Logbook {
  pages = List.filled_by(levels.all.size, index => Page {
    deeds: @histories[index].deeds(),
    best_days: @best_days.get(index),
  })

  Logbook { level_index: @level_index, pages }
}

pub fn App.level(self) -> read Level { levels.all[@level_index] }

pub fn App.history(self) -> read History { @histories[@level_index] }

pub fn App.now(self) -> read Position { @history().now }

// A lake's best score and its star, if it has been won.
pub fn App.score_of(self, level_index: Int) -> Text? {
  best = try @best_days.get(level_index)
  if levels.all[level_index].earns_star(best) { "★ best {best}" } else { "best {best}" }
}

// What the lake looks like at this moment.
pub fn App.shot(self) -> Shot { @film_shot() else @now().shot() }

fn App.film_shot(self) -> read Shot? {
  match @showing {
    :game(film) | :solution(film) => film.shot()
    :help | :list(_) => none
  }
}

pub fn App.is_animating(self) -> Bool { @film_shot() is not none }

pub fn App.is_watching(self) -> Bool { @showing is :solution(_) }

// Puts away the help, the list, the film or news of damage, so that the game is shown as it stands.
pub fn App.back_to_game(edit self) {
  claim @has_progress_of(old self)

  (@showing, @is_telling_of_damage) = (:game(Film.of([])), false)
}

// Opens the list of lakes, with this one marked.
pub fn App.mark(edit self, level_index: levels.Index) {
  claim @has_progress_of(old self)

  @showing = :list(level_index)
}

// At the end of a solution, this goes back to the game.
pub fn App.advance_film(edit self) {
  claim @has_progress_of(old self)

  if edit @showing is :game(film) | :solution(film) { film.advance() }
  if @is_watching() and not @is_animating() { @back_to_game() }
}

pub fn App.obey(edit self, command: Command) {
  claim @has_obeyed(command, old self)
  claim leaves_lake(command) or @has_other_lakes_of(old self)
  claim @keeps_best_scores(old self, has_moved: command is :play(_) | :run_errand)
  claim @marks_changes_since(old self)

  @refusal = none
  @back_to_game()
  match command {
    :play(move) => @work(history => history.play(move))
    :run_errand => @work(history => history.run_errand())
    :restart => if @histories[@level_index].restart() { @revision += 1 }
    :undo => if @histories[@level_index].undo() { @revision += 1 }
    :watch => @showing = :solution(Film.of(position.solution_shots(@level_index)))
    :help => @showing = :help
    :list => @mark(@level_index)
    :next_lake => @go_to(levels.index_after(@level_index, 1))
    :previous_lake => @go_to(levels.index_after(@level_index, -1))
    :go_to(level_index) => @go_to(level_index)
  }
}

// Has her make moves on this lake. It shows them or their refusal, and scores a win.
fn App.work(edit self, make_moves: fn(edit History) -> List<Shot> fails Refusal) {
  before = copy @now()
  shots = make_moves(edit @histories[@level_index]) catch refusal {
    @refusal = refusal
    return
  }

  // A turn is shown even if it changes nothing.
  @showing = :game(Film.of(shots))
  if @now() != before { @revision += 1 }
  if before.game.status() is :working and @now().game.status() is :won {
    day = @now().game.day
    @best_days[@level_index] = min(day, @best_days.get(@level_index) else day)
  }
}

fn App.go_to(edit self, level_index: levels.Index) {
  if level_index == @level_index { return }

  @level_index = level_index
  @histories[level_index].end_stroll()
  @revision += 1
}

// The rest of this file is what the claims mean.

// What each kind of command does to her lakes.
spec fn App.has_obeyed(self, command: Command, before: App) -> Bool {
  (was, now) = (before.history(), @history())
  match command {
    :play(move) => now.is_work_after(was, is_step: move is :walk(_))
    :run_errand =>
      now.is_work_after(was, is_step: false) and errand.is_press_of_space(was.now, now.now)
    :restart => now.is_work_after(was, is_step: false)
    :undo => now.is_undo_of(was)
    :watch | :help | :list => @has_progress_of(before)
    :next_lake | :previous_lake => @is_change_of_lake(before)
    :go_to(level_index) => @is_change_of_lake(before) and @level_index == level_index
  }
}

spec fn leaves_lake(command: Command) -> Bool { command is :next_lake | :previous_lake | :go_to(_) }

// Every lake is left as it was, with all that can be undone on it, and steps begin a new stroll.
spec fn App.is_change_of_lake(self, before: App) -> Bool {
  (@level_index == before.level_index or not @history().is_strolling)
    and every index, history in @histories {
      identical(history.now, before.histories[index].now)
        and identical(history.past, before.histories[index].past)
    }
}

// Nothing that she does on one lake changes another.
spec fn App.has_other_lakes_of(self, before: App) -> Bool {
  @level_index == before.level_index and every index, history in @histories {
    index == @level_index or identical(history, before.histories[index])
  }
}

// Whether the two differ only in what they're showing.
spec fn App.has_progress_of(self, other: App) -> Bool {
  identical(@histories, other.histories)
    and @level_index == other.level_index
    and identical(@best_days, other.best_days)
    and @revision == other.revision
}

// A winning move makes its day the lake's best, unless there's a better. Nothing else changes one.
spec fn App.keeps_best_scores(self, before: App, has_moved: Bool) -> Bool {
  game = @now().game
  has_won = has_moved and before.now().game.status() is :working and game.status() is :won
  every index: Int {
    if has_won and index == @level_index {
      @best_days.get(index) == min(game.day, before.best_days.get(index) else game.day)
    } else {
      @best_days.get(index) == before.best_days.get(index)
    }
  }
}

// Nothing changes without being marked for saving.
spec fn App.marks_changes_since(self, before: App) -> Bool {
  if @revision != before.revision { return @revision > before.revision }

  @has_other_lakes_of(before)
    and @now().game == before.now().game
    and identical(@history().past, before.history().past)
}

// One undo takes back any command that changed a lake's position, and leaves the rest to be undone.
// It goes further only for a step, to the start of the stroll that it belongs to.
pub fn undo_takes_back(app: App, command: Command) -> ProofOnly<Bool> {
  proved require command is :play(_) | :run_errand | :restart
  claim result

  var after = copy app
  after.obey(command)
  spec is_unchanged = identical(after.now(), app.now())
  spec joins_stroll = app.history().is_strolling
    and command is :play(:walk(_))
    and history.is_stroll_step(app.now(), after.now())
  after.obey(:undo)
  proof_only(
    is_unchanged
      or if joins_stroll {
        identical(after.history().stops() + [after.now()], app.history().stops())
      } else {
        identical(after.now(), app.now()) and identical(after.history().past, app.history().past)
      }
  )
}
