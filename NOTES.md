# Notes

## Open questions about the spec
None.

## Rules that must always hold
1. A disc turns only when its whole rim is cut and it contains no rock or shore.
2. A turn carries everything on the disc a quarter of the way round, and moves nothing else. It never creates or destroys ice, holes, huts or boats, and four quarter turns restore every cell.
3. Nothing can be pushed or lost: a hut or a boat moves only on a disc or by a winch, and a lake is won only when all of them are ashore.
4. The keeper never stands in open water, on a rock or inside a hut, and at rest she's never shown in open water.
5. Every lake can be won before its thaw.
6. Any mistake can be undone, and one undo takes back a whole press of Space. Reopening the game changes neither, since she comes back to exactly what she left.
7. One press of Space hauls in one load at most, costs no day, and never cracks or sinks thin ice.
8. In play, the game says that she's stranded exactly when she has no move.
9. Nothing that she does on one lake changes another, and no best score gets worse.
10. Whatever has happened to the logbook, the game never opens on a position that the rules couldn't reach.
11. A save never replaces a logbook that this game didn't open or write, unless it lands in the very instant of that save.
12. Where the game is started from never changes which logbook it uses, though README.md gives one setup in which it can fail to open it.
13. On a disk that works, however she ends or suspends the game, short of a kill or a power cut, all her play is saved, within the limits of a minute that README.md gives.

## Other rules that a player would notice

### The lake
- A winch's hook is two cells out on the lake.
- A disc is the cells within its rope's length of the stake, to the nearest cell, and its rim is the outermost ring of them. A hut on the rim keeps it from being freed. One disc can be turned any number of times in its day.
- The stake may be planted where the disc can never turn, and what's in the way is shown in red.
- Par is the quickest solution that's known, and may not be the quickest there is. Matching it earns a star.
- Starting a day after the last brings the thaw, and the lake is lost. She's then drawn on the nearest plain shore in a straight line, with no stake, rope or circle, and undo shows her back where she stood.

### Space
- Its way to a winch may cross a boat, or a winch whose hook is empty. Of two winches that have loads, it goes to the one that's fewer steps away, and a tie goes to the topmost, and then the leftmost.
- With no way that keeps off thin ice, it's refused with "She can't get to the winch." On thin ice it asks her to step off, as the advice that counts the rim does, but with no stake and no load on a hook, it asks for the stake first. After the thaw it does nothing.

### Undo and the lakes
- Steps begin a new stroll after an undo, and when she reopens the game. Picking the lake that she's on from the list isn't leaving it, so it ends no stroll.
- Every lake is open from the start. The list gives each one's state as "won", "thawed" or "day N", or as nothing if it stands as at its start, even with something to undo. A lake is cleared once it has a best score. The mark starts on the present lake and wraps round, and any key that doesn't move it or pick its lake only goes back.

### The advice and the keys
- Once a disc has turned on the last day, the advice warns that planting will bring the thaw, even while she's somewhere that the stake won't go in. A refusal, or else a load on a hook, goes on the line above it in its own color, and other advice gives way. It isn't shown after a win, while she's stranded or over a solution.
- Any move that's allowed, however useless, means that she isn't stranded. A solution that's being watched isn't play, and keeps its own caption.
- A key cuts any animation short. During the help or a solution, it only goes back to the game, though Ctrl-C still quits and Ctrl-Z suspends. In the game, q quits without asking.
- While the terminal is too small, q quits and no other key reaches the game, the help, the list or a solution.

### Saving
- The game reopens with every lake's position, old cuts, best score and undo history, but no refusal, animation or open page. A solution that she watched is never recorded. With 10,000 things to undo, it opens within a second and keys don't lag.
- It saves as it opens, and tries a failed save again at the next change, at Ctrl-Z and as it ends. "Not saved" shows on every page, and in the line of keys it takes the place of the hint for walking.
- Quitting and Ctrl-C wait for the last save however long it takes. While Ctrl-Z waits for one, the game answers no key, and a signal ends it without suspending it. A signal that stops the game from outside doesn't wait. A kill or a power cut loses the last second's play at most, and never spoils the logbook.
- The game touches nothing outside the logbook's folder, except to create it. A save makes the folder or the logbook again if it's missing, but quitting doesn't remake one that was removed after the last save.
- A logbook is this game's own if it has the very bytes that the game last opened or wrote, even in a save that then failed. Any other, sound or damaged, fails each save and is left as it is, even if it's an earlier one of this game's.
- A damaged logbook, such as one whose end is missing, is kept unchanged under a new name that replaces nothing. Once it has that name, the advice says so until the first key, and saves are tried as usual, even if the disk then fails.
- A game never writes the logbook or sets it aside, and shows "Not saved" throughout, if another was running when it began, or if the logbook can't be opened, or is damaged and can't be set aside. In the first case it opens from the logbook, and in the others she plays afresh.
