# Circles in the Lake

Circles in the Lake is a puzzle game for the terminal. You play a lake keeper who has to bring heavy fishing huts ashore before the thaw, and none of them can be pushed. So she plants a stake, walks a circle around it with her saw, and turns the freed disc with everything on it. The cut refreezes overnight, so tomorrow's circle can overlap today's and carry a hut farther. There are eleven lakes.

## Building it
The game is written in Stet, so you need `stet` on your PATH. From this folder, build it and then start it:

    stet build
    tmp/main

It needs a UTF-8 terminal of at least 80 columns by 24 rows, and looks best with 256 colors or more.

## Your first lake
A new game opens on a lake called First Cut, with the keeper on its western shore. To the east are a hut, a green hook, and the winch that the hook belongs to. The job is to get the hut onto the hook, and then haul it in.

1. Press ↑ once, → eight times and ↓ once. She walks round the hut, and stands between it and the hook:

       ▟██▙ () ┏  ┓    ╔()╗
       ▐▛▜▌/▛▜\┗  ┛⠉⠉⠉⠉╩══╩

2. Press `2` to plant the stake, with a rope two cells long. A dotted circle appears around her, and the advice under the lake says "12 cells of the rim left to saw."
3. Press Space. She walks the rim with her saw, and the advice says "The disc is free."
4. Press `x` twice. Each press gives the disc a quarter turn, so the hut swings round to the other side of the stake. The advice says "It's on the hook."
5. Press Space again. She walks to the winch and hauls the hut in. The advice says "All ashore in 1 day.", and "★ best 1" appears at the top.

Then press `n` for the next lake. If you go wrong, `u` undoes the mistake, and `w` shows a solution.

## How to play
A lake is won when every hut and boat is ashore. A disc turns only when its whole rim is cut and it holds no rock or shore. Open water needs no sawing, and she can't walk on it, but she can cross a boat, which floats in its own hole. Thin ice bears her once, and becomes a hole when she steps off.

A day passes when she plants the stake after turning a disc. Each lake has a par, which is a number of days, and lasts three days longer than that. The game says when she's stranded with no move at all, but not when a lake can no longer be won.

| Key | What it does |
|-|-|
| arrows, or `h` `j` `k` `l` | She walks, and saws each cell of the rim that she steps on. Stepping onto a winch hauls in whatever is on its hook. |
| `1` `2` `3` | She plants the stake where she stands, with a rope of that length. |
| Space | She saws the rim that she can reach on firm ice. If there's none, and a hut or a boat is on a hook, she takes the shortest safe way to its winch and hauls it in. She keeps off thin ice, so if she's on it, step off first. |
| `z` `x` | These give the disc under her a quarter turn, counterclockwise or clockwise. |
| `u` or Backspace | This undoes. Each lake has its own undo history. |
| `r` | This restarts the lake. |
| `n` `p` | These go to the next lake, or the previous one. Each waits as she left it. |
| `m` | This lists the lakes, with their scores. Up and down, or `k` and `j`, move the mark, and Enter or Space goes to its lake. |
| `w` | This shows a solution. |
| `?` | This shows the help. |
| `q` | This quits. |

## The logbook
The game saves itself as she plays, and opens where she stopped. Its logbook is the file `circles/logbook` under XDG_STATE_HOME, or if that's unset, `.local/state/circles/logbook` under HOME. Either one counts as unset unless it begins with `/`, and nothing in it is expanded, not even `~`. To start afresh, quit the game and delete that file. A damaged logbook is kept beside it, as `logbook.damaged-1` and so on.

A backup that's put in the logbook's place during play is left as it is. That game's saves fail while it's there, and the next game opens from it. But a copy that lands in the very instant of a save, between the game's last look at the logbook and replacing it, can go unnoticed, so it's safest to quit first.

Ctrl-Z suspends the game once all her play is saved, or that save has failed. It waits a minute at most, and then suspends anyway. After a request to terminate, or once its terminal is closed, the game has a minute for its last save, and doesn't wait for the disk once that save is over. On a disk that's slower still, the last of her play can be lost.

"Not saved" in the corner of the screen means that there's nowhere to save, that the last save failed, that the logbook couldn't be opened, or that another game was already running when this one began. Play goes on regardless.

## Known limits
- The logbook can't be a symbolic link. The game leaves one alone, and opens afresh with "Not saved".
- From a winch, Space may leave some rim that she could reach. It goes to the nearest, and won't cross the winch again for the rest.
- After a request to terminate, a terminal that has stopped taking output keeps the game from ending for about a minute, though her play is saved.
- If a relative XDG_STATE_HOME names a `circles` folder that holds HOME, and the logbook's folder is a link, the game can open afresh with "Not saved". The logbook is unharmed.

## What's proved
`stet prove` checks that the following hold for any lake, and not just the eleven. A move is a step, a planting or a turn, and a load is a hut or a boat. The game is on until the lake is won or thaws.

The proofs stop short of the keyboard, the screen and the disk. That a key makes the right move, and that the screen shows the right picture and advice, is only tested.

**Turning**
- A disc turns only when its whole rim is cut and it holds no rock or shore. While the game is on, such a disc always turns if she's on it. Open water, a boat and the thin ice under her feet count as cut.
- A turn carries her and every cell of the disc a quarter of the way round, in the direction that was asked for, and moves nothing else. Four quarter turns restore every cell.
- Turning never creates or destroys ice, holes, huts or boats. No move changes a rock, the shore, a winch or its hook's place.

**Walking, planting and hauling**
- She never stands in open water, or on a rock, a tree or a hut. While the game is on, she can step onto any other neighboring cell.
- A step moves her one cell. It saws firm ice on the rim, cracks thin ice, sinks the cracked ice that she leaves and works a winch. It changes no other cell.
- While the game is on, the stake goes into firm ice and nothing else. Planting it draws the circle round her, refreezes all sawn ice and changes no other cell. A day passes exactly when she plants it after a turn.
- Nothing can be pushed. A load moves only on a turning disc, or when she steps onto the winch whose hook it's on. Then it goes ashore, and no move brings it back.
- Every load is either on the lake or counted as ashore. A lake is won exactly when all of them are ashore before the thaw.
- A move that's refused changes nothing, and every move is refused after a win or the thaw.

**Space**
- One press hauls in one load at most, leaves the stake where it is and costs no day.
- It never steps onto thin ice, or cracks or sinks it. While she's on thin ice, it changes nothing.
- If it finds rim to saw, or no load is on a hook, it hauls nothing and steps onto no winch.
- If it sets out for a winch, she ends on that winch, and the load from its hook is ashore.
- Apart from that load, it changes a cell only by sawing the rim.

That Space finds the rim, or a way to the winch, is only tested.

**Undo, scores and changing lakes**
- One undo takes back the last move, press of Space or restart that changed the lake, and earlier ones can still be undone. Steps in a row, which the code calls a stroll, are taken back together, but only if none of them touched thin ice or hauled anything in.
- A win makes its day that lake's best score, unless there's a better one. Nothing else that she does changes a best score.
- Nothing that she does on one lake changes another, and undo never leaves the lake.
- Going to another lake leaves each lake exactly as it was, with its undo history, and her next step there begins a new stroll. Watching a solution, or opening the help or the list, changes no lake.

**The advice, and the thaw**
- In play, the advice says that she's stranded exactly when the game is on and every move would be refused. Then it says nothing else.
- The advice about a load on a hook offers Space exactly when a press would haul. When that advice is given is only tested, and other messages, such as a refusal, can take its place.
- At the thaw, the place that's picked for her is the nearest plain shore. A tie goes to the topmost, and then the leftmost.

**The logbook**
- If a logbook opens, each lake is where the logbook's moves lead by the rules, and so is each position that undo would bring back. That leaves out the old cuts, which are only for show.
- It opens on the lake that it names, with the best scores that it gives. Nothing checks that those were earned.
- Any change to a lake, its undo history or which lake is up marks the game for saving. A logbook's bytes, if they're unharmed, read back as they were written.
- A save replaces the logbook only if its latest look found none, or found the bytes that the game remembers as its own. That it remembers the right ones, and looks at the last moment, is only tested.

It isn't proved that she gets her game back. That the logbook has the moves that she made, reaches the disk and opens again, with the same things to undo, is only tested.

## What's only tested
`stet test --scripts` runs the tests. They check these things, which no proof covers.

- Every lake is read rightly from its drawing, starts with its ice whole and three days to spare, and can be won in its par. The tests play each solution through the built program too.
- Space comes to an end, goes clockwise, and leaves no rim that she could still reach from where it stops. The proofs would allow a Space that did nothing, so it's compared with a slow search on random lakes.
- With nothing to saw, Space finds a way to a winch whenever there's a safe one, takes the shortest, and picks the right one of two winches. That's compared with a slow search too.
- Each key gives the right command, a command makes the move that it names, `n` and `p` bring up the right lake, and a restart or a first visit finds a lake at its start. Undo is also compared with a plain model on all eleven lakes.
- She comes back to what she left. Random play is saved and reopened, and compared with the original, old cuts and undo history included. A logbook from an earlier version still opens, and the same keys still write its bytes.
- The logbook is kept in the right place, and is handled as described above. A simulated machine tries quitting, Ctrl-Z, signals, kills, power cuts, a full or failing disk, a damaged logbook, a backup that's put back and several games at once. The built program is reopened after its terminal is closed, and timed with 10,000 things to undo.
- The screen shows the right picture, list of lakes, star, reason for a refusal and other advice. The last day's warning is tested in random play on all eleven lakes. Pictures of random lakes test that at rest she's never shown in open water, and that nothing is drawn in its background's color, even with only 16 colors.

The proofs are about calls that return, so they don't rule out a panic. It's checked at run time that a lake's drawing is valid, that she starts on a cell that bears her, and that each move of a solution that's shown is legal.

## The code
| In src/ | What it has |
|-|-|
| grid, lake, game | The rules and their claims: geometry, turning, and the keeper's moves |
| levels | The lakes and their solutions |
| errand, route | What Space does, and the way round a rim or to a winch |
| position, film | A game with its old cuts, and animation |
| history | One lake with its undo, and replaying it from the logbook |
| app | The commands, the best scores, and which lake and page are showing |
| logbook, shelf, autosave | What's saved, the folder that it's kept in, and the task that saves it |
| canvas, picture | Drawing the lake |
| view, advice, help, lake_list, main | The keys, the text around the lake, the other pages, and the terminal |

A module's own tests are beside it, in a .tests file. The rest are sorted by subject.

| Where | What it has |
|-|-|
| src/screen_tests/ | Tests that type keys and read the screen |
| src/saving_tests/ | Tests that run whole games on a simulated machine |
| src/helpers.tests, src/screens.tests | Helpers that make small lakes, and read what's drawn |
| test/ | Scripts that run the built program, and in notation.stet, how all the tests write moves and keys |

NOTES.md lists the rules that must always hold, and the smaller ones that this page leaves out.
