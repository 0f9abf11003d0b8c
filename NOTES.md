# Notes

## Open questions about the spec
None.

## Rules that must always hold
1. A disc turns only when its whole rim is cut and it contains no rock or shore.
2. A turn carries everything on the disc a quarter of the way round, and moves nothing else. Four quarter turns restore every cell.
3. Turning never creates or destroys ice, holes, huts or boats.
4. Nothing can be pushed or lost: a hut or a boat moves only on a disc or by a winch, and a lake is won only when all of them are ashore.
5. The keeper never stands in open water, on a rock or inside a hut.
6. Every lake can be won before its thaw.
7. Any mistake can be undone.
8. Space never cracks or sinks thin ice.
9. In play, the game says that she's stranded exactly when she has no move.
10. At rest, she's never shown in open water.
11. She comes back to exactly what she left, and any mistake that she could have undone then, she can undo now.
12. Whatever has happened to the logbook, the game never opens on a position that the rules couldn't reach.
13. Nothing that she does on one lake changes another, and no best score gets worse.
14. One press of Space hauls in one load at most, and costs no day.
15. One undo takes back a whole press of Space, walk and haul together, even after the game is reopened.
16. A save never replaces a logbook that this game didn't open or write, unless it lands in the very instant of that save.
17. Where the game is started from never changes which logbook it uses.
18. On a disk that works, however she ends or suspends the game, short of a kill or a power cut, all her play is saved, within the limits of a minute that README.md gives.

## Other rules that a player would notice
- The shore has winches, each with a hook two cells out on the lake. When the keeper steps onto a winch, it hauls in whatever is on its hook. Hauling is never part of a turn.
- Thin ice bears her once, and becomes a hole when she steps off.
- Boats have to come ashore like huts. Each floats in its own hole, and she can walk across it.
- A disc is the cells within its rope's length of the stake, to the nearest cell, and its rim is the outermost ring of them.
- She can't step into a hut, so a hut on the rim keeps a disc from being freed. A boat on the rim counts as cut, and so does thin ice that she's standing on.
- The stake goes only in firm ice. It may be planted where the disc can never turn, and what's in the way is shown in red.
- Cuts refreeze when the stake is planted again. That takes a night if the last disc has turned, and otherwise costs nothing. One disc can be turned any number of times in its day.
- A lake lasts three days longer than its par. Starting a day after the last brings the thaw, and the lake is lost.
- At the thaw she's drawn on the nearest cell of plain shore, not a winch, by straight-line distance from where she stood. A tie goes to the topmost, and then the leftmost. No stake, rope or circle is drawn, and undo shows her back where she stood.
- Once a disc has turned on the last day, the advice warns that planting will bring the thaw, even while she's somewhere that the stake won't go in. A refusal, or else a load on a hook, goes on the line above it in its own color, and other advice gives way. It isn't shown after a win, while she's stranded or over a solution.
- Par is the quickest solution that's known, and may not be the quickest there is. Matching it earns a star.
- Space never steps onto thin ice. While she's on thin ice it does nothing, even with a load on a hook, and asks her to step off, as the advice that counts the rim does. With no stake and no load on a hook, it asks for the stake first.
- Sawing comes first: a press of Space that has rim to saw hauls nothing, and never steps onto a winch. From a winch it goes to the nearest uncut rim, and leaves any that she could only have reached by stepping off another way.
- With a load on a hook and no rim that she can reach to saw, Space walks her to that hook's winch by the shortest way that keeps off thin ice. The way may cross a boat, or a winch whose hook is empty. Of two such winches she goes to the one that's fewer steps away, and a tie goes to the topmost winch, and then the leftmost. After the thaw it does nothing.
- If she has no such way, even if there's one over thin ice, Space is refused with "She can't get to the winch."
- The advice about a load on a hook offers Space exactly while a press would haul.
- Undo takes back a run of ordinary steps, or one press of Space, as a whole. A step onto or off thin ice, or one that hauls in a load, is taken back by itself, and steps that follow an undo begin a new run. It also takes back a restart, but not a change of lake or a best score.
- Each lake waits as she left it, even if won or thawed, with its own undo history. Steps begin a new run when she comes back, from another lake or by reopening the game. Picking the lake that she's on from the list isn't leaving it.
- She's stranded when the lake is neither won nor thawed, and every step, planting and turn would be refused. Any move that's allowed counts, however useless. The advice then says only that, even when a key is refused. A solution that's being watched isn't play, and keeps its own caption.
- Every lake is open from the start, and q ends the program without asking.
- The list gives each lake's state as "won", "thawed" or "day N", or as nothing if it stands as at its start, even with something to undo. A lake is cleared once it has a best score. The mark starts on the present lake and wraps round, and any key that doesn't move it or pick its lake only goes back.
- A key cuts any animation short. During the help or a solution, it only goes back to the game, though Ctrl-C still quits and Ctrl-Z suspends.
- While the terminal is too small, q quits and no other key reaches the game, the help, the list or a solution.
- The game opens on the lake where she stopped, with every lake's position, old cuts, best score and undo history, but no refusal, animation or open page. A solution that she watched is never recorded.
- Quitting and Ctrl-C wait for the last save however long it takes. After a signal, a terminal that has stopped taking output doesn't hold up that save, but keeps the game from ending until its minute is up.
- A kill or a power cut loses the last second's play at most, and never spoils the logbook. With 10,000 things to undo, the game opens within a second and keys don't lag.
- While Ctrl-Z waits for a save, the game answers no key, and a signal ends it without suspending it. A signal that stops the game from outside doesn't wait for a save.
- The game touches nothing outside the logbook's folder, except to create it. So a logbook that an earlier game left under a relative XDG_STATE_HOME or HOME is neither opened nor touched.
- "Not saved" shows on every page while there's nowhere to save or the last save failed. In the line of keys, it takes the place of the hint for walking. The game saves as it opens, and tries a failed save again at the next change, at Ctrl-Z and as it ends.
- A logbook that can't be opened, that's a symbolic link, or that's damaged and can't be set aside, is left alone. She plays afresh, with "Not saved" throughout.
- A damaged logbook is kept unchanged under a new name that replaces nothing, and the advice says so until the first key. Once it has that name, she's told and saves are tried as usual, even if the disk then fails. One whose end is missing counts as damaged.
- A game that's started while another is running opens from the logbook, never writes it or sets it aside, and shows "Not saved" throughout.
- If the folder is removed during play, or couldn't be made at first, the next save makes it. It makes a logbook that was removed too, but quitting doesn't remake one that was removed after the last save.
- A logbook is this game's own if it has the very bytes that the game last opened or wrote, even in a save that then failed. Any other, sound or damaged, fails each save and is left as it is, even if it's an earlier one of this game's.
