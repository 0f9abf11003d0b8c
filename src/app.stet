// A session of play: which lake is up, and what the player's commands do. It knows nothing about
// the screen.
import ./errand
import ./film { Film, Shot }
import ./game { Game, Move, Refusal }
import ./grid { Spot }
import ./history { Change, Deed, History }
import ./levels { Level }
import ./logbook { Damaged, Logbook, Page }
import ./position { Position }

pub type Command =
  | play(Move)
  | run_errand
  | undo
  | watch
  | help
  | list
  | restart
  | next_lake
  | previous_lake
  | go_to(levels.Index)

// The page that's on the screen.
pub type Showing =
  | game(Film)  // The film shows her last command, until it runs out.
  | solution(Film)
  | help
  | list(marked: levels.Index)

pub type App {
  pub readonly now: Position,
  past: List<Frozen<Change>> = [],
  // The other lakes that she has been to, by their indexes.
  waiting: Map<Int, History> = Map(),
  // Whether the last change was a harmless step. A run of those is undone as one.
  is_strolling: Bool = false,
  pub readonly showing: Showing = :game(Film.of([])),
  // Why the last command did nothing.
  pub readonly refusal: Refusal? = none,
  // Whether she has yet to press a key since a damaged logbook was set aside.
  pub readonly is_telling_of_damage: Bool = false,
  // This goes up whenever there's something new for the logbook.
  pub readonly revision: Int = 0,
  // The fewest days that each lake has been won in, by its index.
  pub readonly best_days: Map<Int, Int> = Map(),
}
  // Undo never leaves the lake, and each lake waits under its own index.
  claim every change in @past { change.before.level_index == @now.level_index }
  claim every level_index, left in @waiting { left.is_all_on(level_index) }

pub fn App.new() -> App {
  claim result.has_ordinary_run()

  App { now: Position.start_of(0) }
}

pub fn App.after_damage() -> App { App { ..App.new(), is_telling_of_damage: true } }

// Takes up every lake where she left it, or fails with Damaged if no play could have written this.
pub fn App.from_logbook(logbook: Logbook) -> App {
  claim if succeeds {
    result.now.level_index == logbook.level_index and result.has_ordinary_run()
  }

  // Each lake is where legal moves lead from its start, and has its page's score.
  claim if succeeds {
    every index, page in logbook.pages {
      result.visit_to(index) is some(lake)
        and lake.follows(levels.all[index].new_game(), page.deeds)
        and result.best_days.get(index) == page.best_days
    }
  }

  // A lake that has no page is at its start.
  claim if succeeds {
    every index in logbook.pages.size..levels.all.size {
      if result.visit_to(index) is some(lake) { lake.follows(levels.all[index].new_game(), []) }
    }
  }

  level_index = levels.Index.of(logbook.level_index) else fail Damaged {}
  if logbook.pages.size > levels.all.size { fail Damaged {} }

  var waiting = Map<Int, History>(), best_days = Map<Int, Int>()
  for index, page in logbook.pages {
    invariant every done, lake in waiting { done < index and lake.is_all_on(done) }
    invariant every later: Int {
      if later >= index { not best_days.has(later) }
    }

    invariant every done, done_page in logbook.pages[..index] {
      waiting.get(done) is some(lake)
        and lake.follows(levels.all[done].new_game(), done_page.deeds)
        and best_days.get(done) == done_page.best_days
    }

    waiting[index] = History.replay(index, page.deeds) catch _ { fail Damaged {} }
    if page.best_days is some(best) {
      if not 1 <= best <= levels.all[index].new_game().last_day { fail Damaged {} }
      best_days[index] = best
    }
  }

  here = waiting.swap_remove(level_index) else History.new(level_index)
  App { now: here.now, past: here.past, waiting, best_days }
}

pub fn App.logbook(self) -> Logbook {
  pages = List.filled_by(levels.all.size, index => Page {
    deeds: @history_of(index).deeds(),
    best_days: @best_days.get(index),
  })

  Logbook { level_index: @now.level_index, pages }
}

pub fn App.level(self) -> read Level { levels.all[@now.level_index] }

pub fn App.history_of(self, level_index: Int) -> History {
  if level_index == @now.level_index { return History { now: @now, past: @past } }
  @waiting.get(level_index) else History.new(level_index)
}

// A lake's best score and its star, if it has been won.
pub fn App.score_of(self, level_index: Int) -> Text? {
  best = try @best_days.get(level_index)
  if levels.all[level_index].earns_star(best) { "★ best {best}" } else { "best {best}" }
}

// What the lake looks like at this moment.
pub fn App.shot(self) -> Shot { @film_shot() else @now.shot() }

fn App.film_shot(self) -> read Shot? {
  match @showing {
    :game(film) | :solution(film) => film.shot()
    :help | :list(_) => none
  }
}

pub fn App.is_animating(self) -> Bool { @film_shot() is not none }

pub fn App.is_watching(self) -> Bool { @showing is :solution(_) }

// Puts away the help, the list, the film or news of damage, so that the game is shown as it stands.
pub fn App.back_to_game(edit self) {
  claim @has_progress_of(old self)

  (@showing, @is_telling_of_damage) = (:game(Film.of([])), false)
}

// Opens the list of lakes, with this one marked.
pub fn App.mark(edit self, level_index: levels.Index) {
  claim @has_progress_of(old self)

  @showing = :list(level_index)
}

// At the end of a solution, this goes back to the game.
pub fn App.advance_film(edit self) {
  claim @has_progress_of(old self)

  if edit @showing is :game(film) | :solution(film) { film.advance() }
  if @is_watching() and not @is_animating() { @back_to_game() }
}

// Whether the two differ only in what they're showing.
spec fn App.has_progress_of(self, other: App) -> Bool {
  identical(@now, other.now)
    and identical(@past, other.past)
    and identical(@waiting, other.waiting)
    and @revision == other.revision
    and @is_strolling == other.is_strolling
    and identical(@best_days, other.best_days)
}

pub fn App.obey(edit self, command: Command) {
  // Undo brings back the last position that was kept, and leaves the ones before it.
  claim if command is :undo {
    if (old @past).last() is some(kept) {
      identical(@now, kept.before) and identical(@past + [kept], old @past)
    } else {
      identical(@now, old @now) and @past.is_empty()
    }
  }

  // Work that changes this lake's position keeps the old one, unless it adds to a run of steps.
  claim if is_work(command) {
    if @now == old @now {
      identical(@past, old @past)
    } else if old @is_strolling and is_ordinary_step(command, old @now, @now) {
      identical(@stops(), (old self).stops())
    } else {
      identical(@stops(), (old self).stops() + [old @now])
    }
  }

  claim if is_work(command) {
    @is_strolling
      == if @now == old @now {
        old @is_strolling
      } else {
        is_ordinary_step(command, old @now, @now)
      }
  }

  // Steps begin a new run after an undo or a change of lake.
  claim if command is :undo or @now.level_index != old @now.level_index { not @is_strolling }

  // Looking at a solution, the help or the list changes nothing.
  claim if command is :watch | :help | :list { @has_progress_of(old self) }

  // Nothing that she does on one lake changes another.
  claim if not leaves_lake(command) {
    @now.level_index == old @now.level_index and identical(@waiting, old @waiting)
  }

  // A change of lake leaves every lake as it was, with all that can be undone on it.
  claim if leaves_lake(command) { @has_lakes_of(old self) }
  claim if command is :go_to(level_index) { @now.level_index == level_index }

  // Nothing changes without being marked for saving.
  claim @revision >= old @revision
  claim if @revision == old @revision {
    @now.level_index == old @now.level_index
      and @now.game == old @now.game
      and identical(@past, old @past)
      and identical(@waiting, old @waiting)
  }

  claim if (old self).has_ordinary_run() { @has_ordinary_run() }

  claim if command is :run_errand { errand.is_press_of_space(old @now, @now) }
  claim @keeps_best_scores(old self, has_moved: command is :play(_) | :run_errand)

  @refusal = none
  @back_to_game()
  before = @now
  deed: Deed = match command {
    :play(move) => {
      @showing = :game(Film.of(@play(move)))
      :moves([move])
    }
    :run_errand => :moves(@run_errand())
    :restart => {
      @now = Position.start_of(@now.level_index)
      :restart
    }
    :undo => return @undo()
    :watch => return @watch()
    :help => return @open_help()
    :list => return @mark(@now.level_index)
    :next_lake => return @go_to(levels.index_after(@now.level_index, 1))
    :previous_lake => return @go_to(levels.index_after(@now.level_index, -1))
    :go_to(level_index) => return @go_to(level_index)
  }

  if @now == before { return }

  is_stroll = command is :play(:walk(_)) and is_harmless(before.game, @now.game)
  if is_stroll and @is_strolling and command is :play(step) {
    @extend_run(step)
  } else {
    @past.push(Frozen.of(Change { before, deed }))
  }

  @is_strolling = is_stroll
  @revision += 1
}

fn App.extend_run(edit self, step: Move) {
  @past[@past.size - 1].edit_value(run => {
    :moves(steps) = run.deed else panic("a run is made of steps")
    run.deed = :moves(steps + [step])
  })
}

fn App.watch(edit self) {
  @showing = :solution(Film.of(position.solution_shots(@now.level_index)))
}

fn App.open_help(edit self) { @showing = :help }

// The positions that undo would bring back on this lake, from the earliest.
spec fn App.stops(self) -> [Position] { @past.map(change => change.before) }

spec fn is_work(command: Command) -> Bool { command is :play(_) | :run_errand | :restart }

spec fn leaves_lake(command: Command) -> Bool { command is :next_lake | :previous_lake | :go_to(_) }

// Whether a step neither touched thin ice nor hauled anything in.
fn is_harmless(before: Game, after: Game) -> Bool {
  before.lake.at(before.keeper) is not :cracked
    and after.lake.at(after.keeper) is not :cracked
    and before.huts == after.huts
    and before.boats == after.boats
}

// Whether all that has happened between two positions is that she has walked, and perhaps sawn.
spec fn is_stroll_from(start: Position, end: Position) -> Bool {
  (before, after) = (start.game, end.game)
  end.level_index == start.level_index
    and after.day == before.day
    and after.circle == before.circle
    and after.has_turned_today == before.has_turned_today
    and after.huts == before.huts
    and after.boats == before.boats
    and every spot: Spot {
      after.lake.at(spot) == before.lake.at(spot)
        or (before.lake.at(spot) is :ice and after.lake.at(spot) is :sawn)
    }
}

spec fn is_ordinary_step(command: Command, before: Position, after: Position) -> Bool {
  command is :play(:walk(_))
    and is_stroll_from(before, after)
    and after.game.lake.at(after.game.keeper) is not :cracked
}

// Whether undoing the present run of steps, if any, would take back only walking and sawing.
spec fn App.has_ordinary_run(self) -> Bool {
  not @is_strolling or (@past.last() is some(start) and is_stroll_from(start.before, @now))
}

// One undo takes back any command that changed a lake's position, and leaves the rest to be undone.
// It goes further only for a step, to the start of the run of ordinary steps that it belongs to.
pub fn undo_takes_back(app: App, command: Command) -> ProofOnly<Bool> {
  proved require app.has_ordinary_run() and is_work(command)
  claim result

  var after = copy app
  after.obey(command)
  if after.now == app.now { return proof_only(true) }

  spec joins_run = app.is_strolling and is_ordinary_step(command, app.now, after.now)
  after.obey(:undo)
  proof_only(
    if joins_run {
      identical(after.stops() + [after.now], app.stops())
    } else {
      identical(after.now, app.now) and identical(after.past, app.past)
    }
  )
}

fn App.undo(edit self) {
  if @past.pop() is some(earlier) { (@now, @revision) = (earlier.before, @revision + 1) }
  @is_strolling = false
}

// A winning move makes its day the lake's best, unless there's a better. Nothing else changes one.
spec fn App.keeps_best_scores(self, before: App, has_moved: Bool) -> Bool {
  has_won = has_moved and before.now.game.status() is :working and @now.game.status() is :won
  every index: Int {
    if has_won and index == @now.level_index {
      @best_days.get(index) == min(@now.game.day, before.best_days.get(index) else @now.game.day)
    } else {
      @best_days.get(index) == before.best_days.get(index)
    }
  }
}

// Makes the move if it's allowed, and returns the shots that show it.
fn App.play(edit self, move: Move) -> List<Shot> {
  claim @keeps_best_scores(old self, has_moved: true)

  shots = @now.play(move) catch refusal {
    @refusal = refusal
    return []
  }

  @note_any_win()
  shots
}

// Does what Space asks for, and returns the steps that she took.
fn App.run_errand(edit self) -> List<Move> {
  was_working = @now.game.status() is :working
  trip = errand.run(edit @now) catch refusal {
    @refusal = refusal
    return []
  }

  if was_working { @note_any_win() }
  @showing = :game(Film.of(trip.shots))
  trip.moves
}

fn App.note_any_win(edit self) {
  if @now.game.status() is :won {
    edit best = @best_days.get_or_insert(@now.level_index, @now.game.day)
    best = min(best, @now.game.day)
  }
}

// A lake as it stands, or none if she hasn't been to it.
spec fn App.visit_to(self, level_index: Int) -> History? {
  if level_index == @now.level_index { return History { now: @now, past: @past } }
  @waiting.get(level_index)
}

spec fn App.has_lakes_of(self, before: App) -> Bool {
  every level_index: Int {
    if before.visit_to(level_index) is some(left) {
      @visit_to(level_index) is some(found) and identical(found, left)
    }
  }
}

// Leaves this lake waiting, and takes up another where she left it.
fn App.go_to(edit self, level_index: Int) {
  if level_index == @now.level_index { return }

  next = @waiting.swap_remove(level_index) else History.new(level_index)
  @waiting[@now.level_index] = History { now: @now, past: @past }
  (@now, @past, @is_strolling) = (next.now, next.past, false)
  @revision += 1
}
