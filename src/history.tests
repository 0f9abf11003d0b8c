import ./grid { Spot }
import ./levels

fn moves(written: Str) -> Deed { :moves(levels.parse_moves(written)) }

test "a replay keeps the position before each deed, to be undone" {
  history = History.replay(0, [moves(">>>"), moves("1"), :restart, moves("^")])
  expect history.now.game.keeper == Spot { x: 4, y: 4 } and history.now.game.circle is none
  expect history.past.map(change => change.before.game.keeper.x) == [4, 7, 7, 4]
}

test "a replay fails at a move that the rules refuse" {
  expect History.replay(0, [moves(">>>"), moves("1x")]) fails :uncut
  expect History.replay(0, [moves(levels.all[0].solution), moves("<")]) fails :over
}
