import /test/notation { wasted_day }
import ./grid { Spot }

fn Position.play_all(edit self, moves: Str) {
  for move in levels.parse_moves(moves) { _ = @play(move) }
}

fn Position.has_scar_at(self, x: Int, y: Int) -> Bool {
  @scars().any(scar => scar.spot() == Spot { x, y })
}

test "a disc that has turned leaves a scar, which the next disc carries" {
  var position = Position.start_of(0)
  position.play_all(">>>1^>vv<<^^>v1")
  expect position.scars().is_empty()

  // The first disc is around (7, 5), and the second is around (9, 5).
  position.play_all("^>vv<<^^xz>>>v1")
  expect position.has_scar_at(8, 5) and not position.has_scar_at(9, 4)
  position.play_all("^>vv<<^^x")
  expect position.has_scar_at(9, 4)
    and position.has_scar_at(6, 5)
    and not position.has_scar_at(8, 5)
}

test "a scar is carried either way round, and stays where it was left on the next day" {
  var position = Position.start_of(0)
  position.play_all("{wasted_day}>>>v1^>vv<<^^")
  (turns, x, y) = each(("z", 9, 6), ("xxx", 9, 6), ("zz", 10, 5), ("xxxxx", 9, 4))
  position.play_all(turns)
  expect position.has_scar_at(x, y) and position.has_scar_at(6, 5)
  before = position.scars()
  position.play_all("2")
  expect position.game.day == 3
    and before.all(scar => position.scars().any(now => now.distance(scar) < 0.001))
}

test "a turn that moves nothing leaves the position as it was" {
  var position = Position.start_of(0)
  position.play_all(">>>1^>vv<<^^>vx")
  before = position
  position.play_all("x")
  expect position == before
}

test "the film of every lake's solution runs from its start to a win" {
  index = each(0..levels.all.size)
  shots = solution_shots(index)
  expect shots[0].game == levels.all[index].new_game()
  expect shots[shots.size - 1].game.status() is :won
}
