# Reviews

## 2027-01-06, at 4672769, after retries were added
No bug found.

### What I tried
All of it was on the built program in a terminal, apart from the generated games.
- **Retries.** The ticket's six cases, with `R`, repeated `r`, and `r` and Enter while the guide leads. Retries across `q`, Ctrl-C, a kill and a closed terminal, and after giving up one. Scores, "Best" and later mazes were right.
- **Generated games.** 400 seeds for 25 rounds, and four of them for 200, with some tries given up. Each first win was written as bytes, read back and retried, and equaled the round as it began. No round took over 40 ms to start.
- **The disk.** Six random walks at 90 rows, compared with my own model of the plane. About 2,400 sightings of chalk and ⌂, half of them three or more steps away, were in the right place. I didn't check distant doors or colors.
- **Windows.** 255 sizes after a win, from 4 by 1 to 120 by 24.
- **Saves.** 38 ways to name one, with links, `..`, odd names, a pipe and empty variables. One that's in use, moved, replaced or removed during play, or cut short. After 140 kills the save still opened, with nothing left beside it. Nothing was lost without a warning.
- **Size.** 6,000 rooms out, a step took about 30 ms, and the save opened within a second. At 480 by 135 cells, a step took 55 ms.

### For the owner to decide
1. **A forged save can hang the game,** as README.md says. I changed the seed in a won round's save, and put its checksum right. It opened, and after `r` the screen stayed as it was and `q` did nothing. Play can't write such a save, and one that's damaged by accident is refused. Should this one be refused too?
2. **"retry" can be missing when `r` would work.** That's so when the notice to enlarge the window takes every row (question 2 in NOTES.md), and below 7 columns, where 6 by 24 shows "r ret…". The maze can't be seen at those sizes.
3. **A save that's a link into a missing folder gets a misleading reason.** After `ln -s missing/real s`, `--save s` shows "Not saved", and `q` says "access is denied". Should it say that the folder is missing, or make it?

## 2027-01-06, at d84c7a6, looking where the review above didn't
No bug found, though one rule in NOTES.md says too much (1 below).

### What I tried
All of it was on the built program in a terminal. My model has its own geometry and route search, but takes the rules for addresses, walls and colors from the code.
- **Distant doors and colors.** 210 screens from 21 seeds, at 24 to 110 rows and up to 148 rings out. Walls, doors and floors matched my model up to six steps away. I also looked at neighbors in 256 colors, and at chalk and ⌂ in 256 and 16.
- **Hints, par and points.** Rounds 1 to 8 with seeds 0, 11 and the largest, with wrong turns, at 67 by 18, the smallest window with a panel. Every par and all 149 hints agreed with a breadth-first search. The scores added up, and no hint was cut short. A hint into home didn't hide the ⌂, from any side at 11 sizes.
- **Keys and options.** 37 odd inputs, such as arrows that arrive in pieces, function keys, pasted text and bad UTF-8. None made a move that wasn't meant. Also 16 odd command lines, redirected or closed streams, and a window that starts at 0 by 0.
- **Stopping.** Ctrl-Z and then `fg`, `bg`, `kill`, `exit` or closing the terminal lost nothing, and the guide didn't rush after `fg`. With a terminal that had stopped reading, saving went on, and SIGTERM took 14 seconds to end the game.
- **Saves.** Four games started at once with no save yet, 30 times: just one ran each time. A write past the limit on a file's size said "Not saved", and left the save whole.
- **Size.** With chalk in each of 3,000 rooms straight out, the save was 4.5 MB and opened in 0.1 seconds. `c` took about 40 ms, with or without saving.

### For the owner to decide
1. **In 256 colors, neighbors at the rim can have the same color,** though NOTES.md says that they differ. At 80 by 24, with `TERM=xterm-256color`, no `COLORTERM` and `--seed 7`, press `dwdw`. Column 26 of rows 22 and 23, counting from 0, shows neighbors three and four steps away, both in color 23. I saw none nearer than that, and don't count it as a bug, since colors are meant to fade there. Should the rule leave out the rim?
2. **Ctrl-Z doesn't save first.** In a saved game, press `w`, `c` and Ctrl-Z within half a second, wait over two seconds, and `kill -9` it. The chalk is gone. That's within the last two seconds of play, but not the last two before the kill. Should suspending save?
3. **A held key outruns a very large window.** After `w` 30 times a second for 3 seconds at 480 by 135, the screen took 2.4 seconds more to come to rest, and once stood still for 1.6. At 240 by 67 it kept up. Is that fast enough?
4. **The guide walks on while the window is too small for the maze,** so the whole walk out can be missed, as at 20 by 4. Should it wait?
