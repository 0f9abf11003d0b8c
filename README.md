# Circles in the Lake

A puzzle game for the terminal. The lake keeper has to bring heavy fishing huts ashore before the thaw, and none of them can be pushed. So she plants a stake, walks a circle around it with her saw, and turns the freed disc with everything on it. The cut refreezes overnight, and tomorrow's circle can overlap today's. There are eleven lakes, with rocks, open water, thin ice and boats.

    stet build
    tmp/main

It needs a UTF-8 terminal of at least 80 by 24, and looks best with 256 colors or more.

| Key | What it does |
|-|-|
| arrows, or `h` `j` `k` `l` | Walk. She saws each cell of the rim that she steps on |
| `1` `2` `3` | Plant the stake where she stands, with a rope of that length |
| Space | Saw all of the rim that she can reach on firm ice. If there's none, and a load is on a hook, walk to its winch and haul it in. She keeps off thin ice, so if she's on it, step off first |
| `z` `x` | Give the disc under her a quarter turn, counterclockwise or clockwise |
| `u` `r` | Undo, or restart the lake. Backspace undoes too. Each lake has its own undo history |
| `n` `p` | Go to the next lake, or the previous one. Each waits as she left it |
| `m` | List the lakes, with their scores. Up and down, or `k` and `j`, move the mark, and Enter or Space goes to its lake |
| `w` | Watch a solution |
| `?` `q` | Help, or quit |

Carry each hut and boat onto a green hook, and then walk onto its winch to haul it in, or let Space take her there. To win the first lake, type `kllllllllj2`, then Space, then `xx`, and Space again.

The game says when she's stranded with no move at all, but not when a lake can no longer be won.

## The logbook
The game saves itself as she plays, and opens where she stopped. Its logbook is the file `circles/logbook` under XDG_STATE_HOME, or if that's unset, `.local/state/circles/logbook` under HOME. Either one counts as unset unless it begins with `/`, and nothing in it is expanded, not even `~`. To start afresh, quit the game and delete that file. A damaged logbook is kept beside it, as `logbook.damaged-1` and so on.

A backup that's put in the logbook's place during play is left as it is. That game's saves fail while it's there, and the next game opens from it. But a copy that lands in the very instant of a save, between the game's last look at the logbook and replacing it, can go unnoticed, so it's safest to quit first.

Ctrl-Z suspends the game once all her play is saved, or that save has failed. It waits a minute at most, and then suspends anyway. After a request to terminate, or once its terminal is closed, the game has a minute for its last save, and ends as soon as that's over. On a disk that's slower still, the last of her play can be lost.

"Not saved" in the corner of the screen means that there's nowhere to save, that the last save failed, that the logbook couldn't be opened, or that another game was already running when this one began. Play goes on regardless.

## What's proved
These hold for any lake, and not just the eleven. A move is a step, a planting or a turn, and a load is a hut or a boat. The game is on until the lake is won or thaws.

The proofs stop short of the keyboard, the screen and the disk. That a key makes the right move, and that the screen shows the right picture and advice, is only tested.

**Turning**
- A disc turns only when its whole rim is cut and it holds no rock or shore. While the game is on, such a disc always turns if she's on it. Open water, a boat and the thin ice under her feet count as cut.
- A turn carries her and every cell of the disc a quarter of the way round, in the direction that was asked for, and moves nothing else. Four quarter turns restore every cell.
- Turning never creates or destroys ice, holes, huts or boats. No move changes a rock, the shore, a winch or its hook's place.

**Walking, planting and hauling**
- She never stands in open water, or on a rock, a tree or a hut. While the game is on, she can step onto any other neighboring cell.
- A step moves her one cell. It saws firm ice on the rim, cracks thin ice, sinks the cracked ice that she leaves and works a winch. It changes no other cell.
- While the game is on, the stake goes into firm ice and nothing else. Planting it draws the circle round her, refreezes all sawn ice and changes no other cell. A day passes exactly when she plants it after a turn.
- Nothing can be pushed. A load moves only on a turning disc, or when she steps onto the winch whose hook it's on. Then it goes ashore, and no move brings it back.
- Every load is either on the lake or counted as ashore. A lake is won exactly when all of them are ashore before the thaw.
- A move that's refused changes nothing, and every move is refused after a win or the thaw.

**Space**
- One press hauls in one load at most, leaves the stake where it is and costs no day.
- It never steps onto thin ice, or cracks or sinks it. While she's on thin ice, it changes nothing.
- If it finds rim to saw, or no load is on a hook, it hauls nothing and steps onto no winch.
- If it sets out for a winch, she ends on that winch, and the load from its hook is ashore.
- Apart from that load, it changes a cell only by sawing the rim.

That Space finds the rim, or a way to the winch, is only tested.

**Undo, scores and changing lakes**
- One undo takes back the last move, press of Space or restart that changed the lake, and earlier ones can still be undone. A run of steps is taken back together, but only if none of them touched thin ice or hauled anything in.
- A win makes its day that lake's best score, unless there's a better one. Nothing else that she does changes a best score.
- Nothing that she does on one lake changes another, and undo never leaves the lake.
- Going to another lake ends a run of steps, and leaves each lake exactly as it was, with its undo history. Watching a solution, or opening the help or the list, changes no lake.

**The advice, and the thaw**
- In play, the advice says that she's stranded exactly when the game is on and every move would be refused. Then it says nothing else.
- The advice about a load on a hook offers Space exactly when a press would haul. When that advice is given is only tested, and other messages, such as a refusal, can take its place.
- At the thaw, the place that's picked for her is the nearest plain shore. A tie goes to the topmost, and then the leftmost.

**The logbook**
- If a logbook opens, each lake is where the logbook's moves lead by the rules, and so is each position that undo would bring back. That leaves out the old cuts, which are only for show.
- It opens on the lake that it names, with the best scores that it gives. Nothing checks that those were earned.
- Any change to a lake, its undo history or which lake is up marks the game for saving. A logbook's bytes, if they're unharmed, read back as they were written.
- A save replaces the logbook only if its latest look found none, or found the bytes that the game remembers as its own. That it remembers the right ones, and looks at the last moment, is only tested.

It isn't proved that she gets her game back. That the logbook has the moves that she made, reaches the disk and opens again, with the same things to undo, is only tested.

## What's only tested
- That every lake can be won in its par, which the tests play through the built program too, and that it starts with its ice whole and three days to spare. Reading a lake from its drawing is only tested too.
- That Space comes to an end, saws all of the rim that she can reach, and goes clockwise. The proofs would allow a Space that did nothing, so it's compared with a slow search on random lakes.
- That with nothing to saw, Space finds a way to a winch whenever there's a safe one, takes the shortest, and picks the right one of two winches. That's compared with a slow search too.
- Which command a key gives, that a command makes the move that it names, and which lake `n` or `p` brings up, and that a restart or a first visit finds a lake at its start. Undo is also compared with a plain model on all eleven lakes.
- That she comes back to what she left. Random play is saved and reopened, and compared with the original, old cuts and undo history included.
- All that happens on the disk: quitting, Ctrl-Z, signals, kills, power cuts, a full or failing disk, a damaged logbook, a backup that's put back and several games at once are tested on a simulated machine, and so is where the logbook is kept. The built program is reopened after its terminal is closed, and timed with 10,000 things to undo.
- The list of lakes, the star, the reason that's given for a refusal, the rest of the advice, and all that's drawn. The last day's warning is tested in random play on all eleven lakes. Pictures of random lakes test that at rest she's never shown in open water, and that nothing is drawn in its background's color, even with only 16 colors.

The proofs are about calls that return, so they don't rule out a panic. It's checked at run time that a lake's drawing is valid, that she starts on a cell that bears her, and that each move of a solution that's shown is legal.

## The code
| In src/ | What it has |
|-|-|
| grid, lake, game | The rules and their claims: geometry, turning, and the keeper's moves |
| levels | The lakes and their solutions |
| route | What Space does, and the way round a rim or to a winch |
| position, history, app, film | Scars on the ice, replaying a lake, commands and undo, and animation |
| logbook, shelf, autosave | What's saved, the folder that it's kept in, and the task that saves it |
| canvas, picture | Drawing the lake |
| view, advice, help, lake_list, main | The keys, the text around the lake, the other pages, and the terminal |
