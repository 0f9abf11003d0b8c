// What a press of Space does, and what she's told about it.
import /src/film
import /src/grid { Spot }
import /test/notation { first_hook, last_disc }
import ./player { Player, last_day_warning, screen_after, space_hauls }

const only_walking_hauls = "It's on the hook. Walk onto the winch to haul it in."

// On The Floe, this leaves the hut on the hook, and her cut off by open water.
const adrift = "ppklllll3hhhkklkljjjjjjkhkhxxl2lljjhhhkhkkxhjjhhjh3jjjkklllkkkhhhkxxkkhhhk2"
  + "jllkkjjjhklkkklkkhhhjhjhjjjjlxxll1hjlkkxxx"

// On Break-Up, this leaves a hut on the western hook, and the boat on the eastern one.
const two_hooks = "pkkllllll3hhhkkllkllljjjhjjjhhkhkhxllljjljlljl2lljhjhhkhkklkllljxklkk2"
  + "lljjhhhhkkkklllljxxkllll2lljjhhhkhkkklllljxkklklhxkhhhhhhhhhhhhhhk2_xx"

test "on thin ice Space does nothing, and the advice is to step off" {
  var player = Player.new()
  said = player.advice_after("nnnnnnkllllll1l")
  before = copy player.app.now()
  expect player.is_at(8, 3)

  refusal = player.advice_after("_")
  expect player.app.now() == before
  expect refusal == ["She's on thin ice. Step off it yourself first."]
  expect said == ["4 cells of the rim left to saw. Step off the thin ice first."]

  expect player.advice_after("u")
    == ["5 cells of the rim left to saw. Walk the rim, or press Space."]
  expect player.is_at(7, 3) and player.app.now().game.lake.at(Spot { x: 8, y: 3 }) is :thin
}

test "Space works again once she's off the thin ice" {
  expect screen_after("nnnnnnkllllll1lh_").contains("The disc is free")
}

test "on thin ice with no stake, Space asks for the stake" {
  expect screen_after("nnnnnnklllllll_").contains("Plant the stake first, with 1, 2 or 3.")
}

test "Space walks her to the winch and wins the lake, and one undo takes that back" {
  var player = Player.new()
  _ = player.play(first_hook)
  expect player.is_at(10, 6) and player.advice_after("") == [space_hauls]

  won = player.play("_")
  expect player.is_at(15, 5) and won.contains("All ashore in 1 day.") and won.contains("★ best 1")
  expect player.play("u").contains("★ best 1")
  expect player.is_at(10, 6) and player.cell_at(13, 5) is :hut
}

test "the player sees each of her steps to the winch, and then the haul" {
  var player = Player.new()
  _ = player.play(first_hook)
  _ = player.press("_")

  var shots = List<film.Shot>()
  while player.app.is_animating() {
    shots.push(player.app.shot())
    player.app.advance_film()
  }

  expect shots[..7].map(shot => (shot.game.keeper.x, shot.game.keeper.y))
    == [(10, 6), (11, 6), (12, 6), (13, 6), (14, 6), (14, 5), (15, 5)]
  expect shots.last()?.motion is some(:haul(:hut, _))
}

test "a press of Space that has rim to saw hauls nothing, and the next one does" {
  var player = Player.new()
  expect player.play("{first_hook}1").contains("Day 2 of 4")
  expect player.advice_after("") == [only_walking_hauls]
  expect player.play("_").contains("Huts 0/1") and player.is_at(11, 5)
  expect player.advice_after("") == [space_hauls]
  won = player.play("_")
  expect won.contains("All ashore") and won.contains("best 2") and not won.contains("★")
}

test "Space can win on the last day" {
  var player = Player.new()
  expect player.advice_after("{last_disc}xx") == [space_hauls, last_day_warning]
  expect player.play("_").contains("All ashore in 4 days.")
}

test "after the thaw, Space leaves a load on its hook" {
  var player = Player.new()
  thawed = player.play("{last_disc}xx1")
  before = player.app.histories[0]
  expect player.play("_") == thawed and player.app.histories[0] == before
}

test "once the hook is empty, Space does nothing, and leaves nothing more to undo" {
  var player = Player.new()
  hauled = player.play("nnnkllllllllllj3_xxlllllk2_x_")
  expect hauled.contains("Neighbours") and hauled.contains("Huts 1/2  Day 2 of")
  expect player.is_at(17, 4)
  expect player.play("_") == hauled and player.app.refusal is none
  expect player.play("u").contains("Huts 0/2")
  expect player.is_at(15, 6) and player.cell_at(15, 4) is :hut
}

test "Space hauls in a boat, which leaves open water" {
  var player = Player.new()
  won = player.play("nnnnklklklllllljjj2lljjhhhlkkkklljkhhhxxllkk1ljhkklxx_")
  expect won.contains("The Skiff") and won.contains("All ashore in 2 days.")
  expect player.is_at(16, 4) and player.cell_at(14, 4) is :hole
}

test "with no way to the winch, Space is refused, and changes nothing" {
  var player = Player.new()
  _ = player.play(adrift[..adrift.size - 1])
  before_turn = copy player.app.now()
  expect player.play("x").contains("The Floe") and player.is_at(7, 3)
  expect player.advice_after("") == [only_walking_hauls]
  before = copy player.app.now()

  expect player.advice_after("_") == ["She can't get to the winch."] and player.app.now() == before
  _ = player.play("u")
  expect player.app.now() == before_turn
}

test "of two loads, Space hauls in the nearer, and the other waits for another press" {
  var player = Player.new()
  _ = player.play(two_hooks)
  expect player.is_at(1, 3) and player.cell_at(2, 4) is :hut and player.cell_at(17, 3) is :boat
  expect player.play("_").contains("Huts 2/2  Boats 0/1") and player.is_at(0, 4)
  won = player.play("_")
  expect player.is_at(19, 3) and won.contains("All ashore in 5 days.") and won.contains("★ best 5")
}
