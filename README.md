# Circles in the Lake

A puzzle game for the terminal. The lake keeper has to bring heavy fishing huts ashore before the thaw, and none of them can be pushed. So she plants a stake, walks a circle around it with her saw, and turns the freed disc with everything on it. The cut refreezes overnight, and tomorrow's circle can overlap today's. There are eleven lakes, with rocks, open water, thin ice and boats.

    stet build
    tmp/main

It needs a UTF-8 terminal of at least 80 by 24, and looks best with 256 colors or more.

| Key | What it does |
|-|-|
| arrows, or `h` `j` `k` `l` | Walk. She saws each cell of the rim that she steps on |
| `1` `2` `3` | Plant the stake where she stands, with a rope of that length |
| Space | Saw all of the rim that she can reach on firm ice. If there's none, and a load is on a hook, walk to its winch and haul it in. She keeps off thin ice, so if she's on it, step off first |
| `z` `x` | Give the disc under her a quarter turn, counterclockwise or clockwise |
| `u` `r` | Undo, or restart the lake. Each lake has its own undo history |
| `n` `p` | Go to the next lake, or the previous one. Each waits as she left it |
| `m` | List the lakes, with their scores. Up and down, or `k` and `j`, move the mark, and Enter or Space goes to its lake |
| `w` | Watch a solution |
| `?` `q` | Help, or quit |

Carry each hut and boat onto a green hook, and then walk onto its winch to haul it in, or let Space take her there. To win the first lake, type `kllllllllj2`, then Space, then `xx`, and Space again.

The game says when she's stranded with no move at all, but not when a lake can no longer be won.

## The logbook
The game saves itself as she plays, and opens where she stopped. Its logbook is the file `circles/logbook` under XDG_STATE_HOME, or if that's unset or empty, `~/.local/state/circles/logbook`. To start afresh, quit the game and delete that file. A damaged logbook is kept beside it, as `logbook.damaged-1` and so on.

"Not saved" in the corner of the screen means that there's nowhere to save, that the last save failed, that the logbook couldn't be opened, or that another game was already running when this one began. Play goes on regardless.

## What's proved
These hold for any lake, and not just the eleven.
- A disc turns only when its whole rim is cut and it holds no rock or shore. While the game is on, such a disc always turns if she's on it. Open water counts as cut.
- A turn carries the keeper and every cell of the disc a quarter of the way round, in the direction that was asked for, and moves nothing else. Four quarter turns restore every cell.
- Turning never creates or destroys ice, holes, huts or boats, and no move changes a rock, the shore, a winch or its hook's place.
- While the game is on, she can step onto any neighboring cell but open water, a rock, a tree or a hut, and she never stands on one of those. A step moves her one cell. It saws firm ice on the rim, cracks thin ice, sinks the cracked ice that she leaves and works a winch, and changes no other cell.
- While the game is on, the stake goes into firm ice and nothing else. Planting it draws the circle round her, refreezes all sawn ice and changes no other cell. A day passes exactly when she plants it after a turn.
- Nothing can be pushed. Unless a disc turns, no hut or boat appears anywhere, and each stays where it is until she steps onto the winch whose hook it's on. Then it goes ashore, and no move brings it back.
- Every hut and boat is either on the lake or counted as ashore, and a lake is won exactly when none is left on it before the thaw.
- A move that's refused changes nothing, and every move is refused after a win or the thaw.
- One undo takes back any move, press of Space or restart that changed the lake, and leaves all before it to be undone. It takes back a run of steps together only if none of them touched thin ice or hauled anything in.
- One press of Space hauls in one load at most, leaves the stake where it is and costs no day. It never steps onto thin ice, or cracks or sinks it. While she's on thin ice, it changes nothing.
- If Space finds rim to saw, or no load is on a hook, it hauls nothing, steps onto no winch, and changes a cell only by sawing the rim. If it sets out for a winch, she ends on it, the load from its hook is ashore, and no other cell changes except by sawing the rim. Finding the rim and the winch is only tested.
- The advice about a load on a hook offers Space exactly when a press would haul. Putting it on the screen is only tested.
- In play, the advice is that she's stranded exactly when the game is on and every step, planting and turn would be refused, and then it says nothing else. Putting the advice on the screen is only tested.
- The cell that's picked for her at the thaw is the nearest plain shore, and of those that tie, the topmost and then the leftmost. Drawing her there is only tested.
- A winning move or press of Space makes its day that lake's best score, unless there's a better one. No other command changes a best score.
- Nothing that she does on one lake changes another, and undo never leaves the lake. A change of lake leaves each one that she has been to exactly as it was, with its undo history, and ends a run of steps. Watching a solution, or opening the help or the list, changes no lake.
- Whatever a logbook holds, if it opens at all, then each lake, and each position that undo would bring back, is where the logbook's moves lead by the rules from that lake's start. It opens on the lake that it names, with its best scores. That leaves out the old cuts, which are only for show.
- A logbook's bytes read back as they were written, and a command that changes a lake, its undo history or which lake is up marks the game for saving. That the logbook has the moves that she made, and that it reaches the disk, is only tested.

## What's only tested
- That every lake can be won in its par, which the tests play through the built program too, and that it starts with its ice whole and three days to spare. Reading a lake from its drawing is only tested too.
- That Space comes to an end, saws all of the rim that she can reach, and goes clockwise. The proofs would allow a Space that did nothing, so it's compared with a slow search on random lakes.
- That with nothing to saw, Space finds a way to a winch whenever there's a safe one, takes the shortest, and picks the right one of two winches. That's compared with a slow search too.
- Which command a key gives, that a command makes the move that it names, and which lake `n` or `p` brings up, and that a restart or a first visit finds a lake at its start. Undo is also compared with a plain model on all eleven lakes.
- That she comes back to what she left. Random play is saved and reopened, and compared with the original, old cuts and undo history included.
- All that happens on the disk: quitting, signals, kills, power cuts, a full or failing disk, a damaged logbook and several games at once are tested on a simulated machine. The built program is reopened after its terminal is closed, and timed with 10,000 things to undo.
- The list of lakes, the star, the reason that's given for a refusal, the rest of the advice, and all that's drawn. The last day's warning is tested in random play on all eleven lakes. Pictures of random lakes test that at rest she's never shown in open water, and that nothing is drawn in its background's color, even with only 16 colors.

The proofs are about calls that return, so they don't rule out a panic. It's checked at run time that a lake's drawing is valid, that she starts on a cell that bears her, and that each move of a solution that's shown is legal.

## The code
| In src/ | What it has |
|-|-|
| grid, lake, game | The rules and their claims: geometry, turning, and the keeper's moves |
| levels | The lakes and their solutions |
| route | What Space does, and the way round a rim or to a winch |
| position, history, app, film | Scars on the ice, replaying a lake, commands and undo, and animation |
| logbook, shelf, autosave | What's saved, the folder that it's kept in, and the task that saves it |
| canvas, picture | Drawing the lake |
| view, advice, help, lake_list, main | The keys, the text around the lake, the other pages, and the terminal |
