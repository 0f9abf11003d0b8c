// What she finds when she opens the game again.
import codec
import server/scenarios
import /src/screens { hut_on, keeper_on, lines_on }
import /test/notation { first_win, first_win_on_foot, last_disc }
import ./machine { logbook_file, open_game, play, quit, reopen_after, screen_of, shows_win }
import ./machine { with_state_folder }

with scenarios

// What an earlier version of the game wrote after a win of First Cut and the keys nllr.
const won_logbook_hex = """
  16851c178261162f3e01ab02f583058766c134076ac13682c0eb49c13682c06f72c13682c06f72c1
  3682c06f72c13682c06f72c13682c06f72c13682c06f72c13682c06f72c13682c06f72c13682c05d
  23c1340761c1585e02c1340771c13682c06f72c13682c06f72c13682c05d23c13682c05d23c13682
  c047a3c13682c047a3c13682c047a3c13682c0eb49c13682c047a3c13682c0eb49c13682c0eb49c1
  3682c0eb49c13682c06f72c13682c06f72c13682c06f72c13682c06f72c13682c05d23c1340761c1
  3143c08d5ac1340761c13143c08d5ac1340766c13682c06f72c13682c06f72c13682c06f72c13682
  c06f72c13682c0eb49c13682c06f720162c1340762c13682c06f72c13682c06f72c070efe060e060
  e060e060e060e060e060e060e060e0
  """

fn won_logbook() -> List<u8> {
  codec.from_hex(won_logbook_hex.replace("\n", "")) else panic("it's written in hex")
}

test "a restart can still be undone after she reopens the game, and keeps her best score" {
  with_state_folder(() => {
    game = reopen_after("{first_win_on_foot}r")
    opened = screen_of(game)
    expect opened.contains("First Cut  ★ best 1") and keeper_on(opened) == (4, 5)
    expect lines_on(play(game, "u")).has("Press n for the next lake, or r to play this one again.")
    undone = play(game, "u")
    expect keeper_on(undone) == (14, 5) and undone.contains("It's on the hook.")
    expect undone.contains("★ best 1")
  })
}

test "a win by Space is saved, and one undo takes back the whole press after she reopens" {
  with_state_folder(() => {
    game = reopen_after(first_win)
    opened = screen_of(game)
    expect opened.contains("All ashore in 1 day.") and opened.contains("★ best 1")
    expect keeper_on(opened) == (15, 5)
    undone = play(game, "u")
    expect keeper_on(undone) == (10, 6) and hut_on(undone) == (13, 5)
    expect undone.contains("★ best 1")
  })
}

test "an undo or a change of lake is saved too" {
  with_state_folder(() => {
    quit(reopen_after("lll1"), after: "uu")
    game = open_game()
    expect keeper_on(screen_of(game)) == (4, 5)
    quit(game, after: "mk\r")
    expect screen_of(open_game()).contains("Break-Up")
  })
}

test "a solution that she watched isn't recorded as hers" {
  with_state_folder(() => {
    first = open_game()
    expect play(first, "{last_disc}xxkllljlllk").contains("All ashore in 4 days")
    expect play(first, "nw").contains("how the old keeper did it")
    scenarios.wait(30s)
    quit(first)

    second = open_game()
    list = play(second, "m")
    expect lines_on(list).has("1 First Cut par 1 best 4 won")
      and lines_on(list).has("> 2 Overlap par 3")
    expect lines_on(list).has("Cleared 1 of 11. Stars 0.")
    expect play(second, "jq").contains("2/11 Overlap") and second.exit_code() is none
  })
}

test "the same keys still write the same logbook" {
  with_state_folder(() => {
    quit(open_game(), after: "{first_win}nllr")
    expect scenarios.read_file_bytes(logbook_file) == won_logbook()
  })
}

test "an earlier version's logbook opens, with each lake's score and undo history" {
  with_state_folder(() => {
    scenarios.write_file(logbook_file, won_logbook())
    game = open_game()
    expect screen_of(game).contains("Overlap") and keeper_on(screen_of(game)) == (1, 5)
    expect keeper_on(play(game, "u")) == (3, 5)
    expect shows_win(play(game, "p"))
    undone = play(game, "u")
    expect keeper_on(undone) == (10, 6) and hut_on(undone) == (13, 5)
  })
}
