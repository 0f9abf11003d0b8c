# Reviews
Nothing below is still open. Both bugs are fixed, and the ticket "Five ways to lose a game without being told" settled the six questions. README.md and NOTES.md have the answers.

## 2027-01-09, at d91304b
One minor bug, in saving to a very slow disk. None was found in the rules, Space, undo or the advice. `_` stands for Space.

### Bug: on a very slow disk, closing the terminal loses a win without warning
- **Input.** Play once and quit, so that there's a logbook. Start the game with every sync of the disk taking two seconds, as a busy disk's might:

      strace -D -f -o /dev/null -e trace=fsync,fdatasync -e inject=fsync,fdatasync:delay_enter=2s tmp/main

  Type `kllllllllj2_xx`, and wait 15 seconds. Press `k`, and `_` a moment later. As soon as "★ best 1" shows, close the terminal, or send SIGTERM. Then start the game as usual.
- **The right answer.** First Cut is won, with its star. NOTES.md says that "a request to terminate and closing the terminal lose nothing", and makes no exception for a slow disk.
- **What it did.** It never showed "Not saved", and ended about six seconds after the signal. It reopened with the hut still on the hook, and no best score. The logbook wasn't spoiled.
- **How far it goes.** Quitting with `q` or Ctrl-C keeps a win on that disk, and so do all four ways of ending when a sync takes one second. It was seen only with this injected delay.

### For the owner to decide
Each of these was seen, and the notes either allow it or don't say.
1. **Should Ctrl-Z wait for the last save?** Win with `_`, suspend before that's saved, and kill the game ten seconds later: the win is gone. A second game that's started meanwhile doesn't have it either. On a fast disk the two keys have to arrive together, but if a sync takes 0.2 s, they can be 0.1 s apart. That's only the last second's play, though it was played long before the kill. Resuming, terminating or closing the terminal loses nothing.
2. **Should a logbook that's copied in during play be kept?** Copy a backup over `logbook` while a game is running, and take a step. The backup is replaced by that game's logbook, with no warning and no copy set aside. README.md says to quit first only for starting afresh.
3. **Should quitting save again if the folder has gone?** Win a lake, remove `circles/`, and press `q`. "Not saved" never shows, and the next game starts afresh. Any change before `q` would have saved it all.
4. **Should `logbook` be allowed to be a symbolic link?** If it is, even to a good logbook in the same folder, every game starts afresh with "Not saved", and no reason is given. The link and its file are left alone. A link in place of the folder works.

### What was tried
All of it was in the built program, on a pseudo-terminal.
- **Play.** The ticket's seven cases, and about 130,000 random keys across the eleven lakes with 800 reopenings, against a separate model of the moves, Space, undo, scores and the main advice. They differed once: the game can undo a turn that moves only old cuts, which the model left out.
- **Ending.** `q`, Ctrl-C, Ctrl-Z, five signals, a closed terminal, 25 kills in a stream of saves, and a slow or full disk.
- **The logbook.** Empty, cut short, doubled, a link, a pipe, a folder, and replaced or removed in play. Two games at once, and odd values of XDG_STATE_HOME and HOME.
- **Size.** 20,000 turns, 2,000 wins and a run of 50,000 steps each reopened within 0.05 s, with no lag. Terminals from 0 by 0 to 500 by 200, and pipes in place of one.

## 2027-01-09, at 0bf9d64
A second look at the same code, in places that the review above left out. It found one very minor bug, which takes a damaged logbook and a failing disk together. The bug and the questions above are still open.

### Bug: if one sync fails, a damaged logbook is set aside and she's never told
- **Input.** Play once and quit, and put the word `rubbish` in place of what `circles/logbook` holds. Start the game with only the third sync of the disk failing:

      strace -D -f -o /dev/null -e trace=fsync -e inject=fsync:error=EIO:when=3 tmp/main

  Type `kllllllllj2_xx_`, which wins First Cut, and press `q`. Then start the game as usual.
- **The right answer.** NOTES.md allows two. Either the logbook is kept under a new name, the advice says "The logbook was damaged, so it's been set aside.", and later saves are tried. Or it's left alone, with "Not saved" throughout, and so the next game can tell her.
- **What it did.** It renamed the logbook to `logbook.damaged-1`, but the advice was the lake's tip. "Not saved" showed throughout, and the win wasn't saved, though the disk was working again. The next game started afresh with no message, so nothing ever said where her old scores went. The damaged file was unchanged.
- **How far it goes.** If the first, second or fourth sync fails instead, the game does as the notes say. It was seen only with this injected fault.

### For the owner to decide
Each of these was seen, and the notes either allow it or don't say.
1. **Should Backspace undo?** It does, but README.md, NOTES.md and the help don't say so, and there's no redo. Ten presses after winning First Cut take the lake back to its start for good, though the star stays.
2. **Should a relative XDG_STATE_HOME be ignored, as the XDG convention asks?** With a literal `~/.local/state`, as a quoted setting gives, the game makes a folder named `~` wherever it's started. Started from another folder, it opens afresh with no warning.

### What was tried
Except for the search for quicker wins, all of it was in the built program, on a pseudo-terminal.
- **The picture.** About 1,250 random positions across the eleven lakes, with the animations left to run. Each had one keeper and no text cut off, and looked the same, colors and old cuts included, after a resize and after reopening. The tints with 16, 256 and all colors, and play with none.
- **Other pages, and the end.** Every solution watched to its end, the help, the list, "Not saved" at seven sizes, and all eleven lakes won in one logbook.
- **Keys and the terminal.** Both kinds of arrow keys, modifiers, control keys and a terminal's replies. A paste is ignored. Ctrl-Z from each page, with a shell's `bg`, `fg`, `kill` and `exit`, and a start in the background. A slow or stalled terminal, a hangup that's ignored, and a kill while a key is held. Nothing that had been shown was lost.
- **The disk.** Failures of reading, locking, writing, syncing and renaming, and a kill inside a save. Links above the folder, dangling or changed in play, and the folder moved in play. One bit changed in each of a logbook's 276 bytes, in turn.
- **Pars.** A separate search that keeps off thin ice found no quicker win on ten lakes, and ran out of time on Break-Up. So the praise for beating a par wasn't seen.
