# Circles in the Lake

A puzzle game for the terminal. The lake keeper has to bring heavy fishing huts ashore before the thaw, and none of them can be pushed. So she plants a stake, walks a circle around it with her saw, and turns the freed disc with everything on it. The cut refreezes overnight, and tomorrow's circle can overlap today's. There are eleven lakes, with rocks, open water, thin ice and boats.

    stet build
    tmp/main

It needs a UTF-8 terminal of at least 80 by 24, and looks best with 256 colors or more. It reads and writes no files.

| Key | What it does |
|-|-|
| arrows, or `h` `j` `k` `l` | Walk. She saws each cell of the rim that she steps on |
| `1` `2` `3` | Plant the stake where she stands, with a rope of that length |
| Space | Saw all of the rim that she can reach on firm ice |
| `z` `x` | Give the disc under her a quarter turn, counterclockwise or clockwise |
| `u` `r` | Undo, or restart the lake |
| `n` `p` | Go to the next lake, or the previous one |
| `w` | Watch a solution |
| `?` `q` | Help, or quit |

Carry each hut and boat onto a green hook, and then walk onto its winch to haul it in. To win the first lake, type `kllllllllj2`, then Space, and then `xxllllkl`.

## What's proved
These hold for any lake, and not just the eleven.
- A disc turns only when its whole rim is cut and it holds no rock or shore. While the game is on, such a disc always turns if she's on it. Open water counts as cut.
- A turn carries the keeper and every cell of the disc a quarter of the way round, and moves nothing else. Four quarter turns restore every cell.
- Turning never creates or destroys ice, holes, huts or boats.
- Nothing can be pushed. Unless a disc turns, a hut or a boat stays where it is, or is hauled in by the winch that she's standing on.
- Every hut and boat is either on the lake or counted as ashore, and a lake is won exactly when none is left on it before the thaw.
- Walking saws only the ice under her feet, and planting the stake refreezes all sawn ice.
- She never stands in open water, on a rock or inside a hut, and a move that's refused changes nothing.

## What's only tested
That every lake can be won in its par, which the tests play through the built program too. Also which way is clockwise, walking, thin ice, when a winch hauls, the count of days, the route that Space takes, undo, the keys, and all that's drawn.

## The code
| In src/ | What it has |
|-|-|
| grid, lake, game | The rules and their claims: geometry, turning, and the keeper's moves |
| levels | The lakes and their solutions |
| route | The way round a rim, for Space |
| position, app, film | Scars on the ice, commands and undo, and animation |
| canvas, picture | Drawing the lake |
| view, advice, help, main | The keys, the text around the lake, and the terminal |
