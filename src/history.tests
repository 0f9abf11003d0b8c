import /test/notation { deed_of }
import ./grid { Spot }
import ./levels

test "a replay keeps the position before each deed, to be undone" {
  history = History.replay(0, [deed_of(">>>"), deed_of("1"), :restart, deed_of("^")])
  expect history.now.game.keeper == Spot { x: 4, y: 4 } and history.now.game.circle is none
  expect history.past.map(change => change.before.game.keeper.x) == [4, 7, 7, 4]
}

test "a replay fails at a move that the rules refuse" {
  expect History.replay(0, [deed_of(">>>"), deed_of("1x")]) fails :uncut
  expect History.replay(0, [deed_of(levels.all[0].solution), deed_of("<")]) fails :over
}
