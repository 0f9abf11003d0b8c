# Reviews

## 2027-01-09, at d91304b
One minor bug, in saving to a very slow disk. None was found in the rules, Space, undo or the advice. `_` stands for Space.

### Bug: on a very slow disk, closing the terminal loses a win without warning
- **Input.** Play once and quit, so that there's a logbook. Start the game with every sync of the disk taking two seconds, as a busy disk's might:

      strace -D -f -o /dev/null -e trace=fsync,fdatasync -e inject=fsync,fdatasync:delay_enter=2s tmp/main

  Type `kllllllllj2_xx`, and wait 15 seconds. Press `k`, and `_` a moment later. As soon as "★ best 1" shows, close the terminal, or send SIGTERM. Then start the game as usual.
- **The right answer.** First Cut is won, with its star. NOTES.md says that "a request to terminate and closing the terminal lose nothing", and makes no exception for a slow disk.
- **What it did.** It never showed "Not saved", and ended about six seconds after the signal. It reopened with the hut still on the hook, and no best score. The logbook wasn't spoiled.
- **How far it goes.** Quitting with `q` or Ctrl-C keeps a win on that disk, and so do all four ways of ending when a sync takes one second. It was seen only with this injected delay.

### For the owner to decide
Each of these was seen, and the notes either allow it or don't say.
1. **Should Ctrl-Z wait for the last save?** Win with `_`, suspend before that's saved, and kill the game ten seconds later: the win is gone. A second game that's started meanwhile doesn't have it either. On a fast disk the two keys have to arrive together, but if a sync takes 0.2 s, they can be 0.1 s apart. That's only the last second's play, though it was played long before the kill. Resuming, terminating or closing the terminal loses nothing.
2. **Should a logbook that's copied in during play be kept?** Copy a backup over `logbook` while a game is running, and take a step. The backup is replaced by that game's logbook, with no warning and no copy set aside. README.md says to quit first only for starting afresh.
3. **Should quitting save again if the folder has gone?** Win a lake, remove `circles/`, and press `q`. "Not saved" never shows, and the next game starts afresh. Any change before `q` would have saved it all.
4. **Should `logbook` be allowed to be a symbolic link?** If it is, even to a good logbook in the same folder, every game starts afresh with "Not saved", and no reason is given. The link and its file are left alone. A link in place of the folder works.

### What was tried
All of it was in the built program, on a pseudo-terminal.
- **Play.** The ticket's seven cases, and about 130,000 random keys across the eleven lakes with 800 reopenings, against a separate model of the moves, Space, undo, scores and the main advice. They differed once: the game can undo a turn that moves only old cuts, which the model left out.
- **Ending.** `q`, Ctrl-C, Ctrl-Z, five signals, a closed terminal, 25 kills in a stream of saves, and a slow or full disk.
- **The logbook.** Empty, cut short, doubled, a link, a pipe, a folder, and replaced or removed in play. Two games at once, and odd values of XDG_STATE_HOME and HOME.
- **Size.** 20,000 turns, 2,000 wins and a run of 50,000 steps each reopened within 0.05 s, with no lag. Terminals from 0 by 0 to 500 by 200, and pipes in place of one.
