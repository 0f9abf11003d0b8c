// How the tests and the scripts write down play. Moves are written as in a lake's solution, with
// ^ > v < for steps, and keys as she'd type them. In both, _ stands for Space.
import /src/app { App, Command }
import /src/history { Deed }
import /src/levels

// From any lake's start, these moves turn a small disc to no purpose. She ends on its rim.
pub const wasted_day = ">>>1^>vv<<^^xz"

// The same as keys, except that Space does the sawing, and she goes back to where she started.
pub const wasted_day_keys = "lll1_xzhjhhh"

// These keys play First Cut, as far as the stake, the hut on its hook, and the win.
pub const first_stake = "kllllllllj2"
pub const first_hook = "{first_stake}_xx"
pub const first_win = "{first_hook}_"
pub const first_win_on_foot = "{first_hook}llllkl"

// These play it slowly, so that the disc around the hut comes free on the last day.
pub const last_disc = "klllj1_xhk1_xhk1_xhkklllllj2_"

// What the terminal sends for these keys.
pub fn as_typed(keys: Str) -> Text { keys.replace("_", " ") }

pub fn commands_of(moves: Str) -> List<Command> {
  var commands = List<Command>()
  for index, between_spaces in moves.split('_').list() {
    if index > 0 { commands.push(:run_errand) }
    for move in levels.parse_moves(between_spaces) { commands.push(:play(move)) }
  }

  commands
}

pub fn obey_all(edit app: App, moves: Str) {
  for command in commands_of(moves) { app.obey(command) }
}

// A logbook has only the steps that Space took, so these moves can't include a _.
pub fn deed_of(moves: Str) -> Deed { :moves(levels.parse_moves(moves)) }
