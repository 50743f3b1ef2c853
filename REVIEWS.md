# Reviews

## 2027-01-06, at 4672769, after retries were added
No bug found.

### What I tried
All of it was on the built program in a terminal, apart from the generated games.
- **Retries.** The ticket's six cases, with `R`, repeated `r`, and `r` and Enter while the guide leads. Retries across `q`, Ctrl-C, a kill and a closed terminal, and after giving up one. Scores, "Best" and later mazes were right.
- **Generated games.** 400 seeds for 25 rounds, and four of them for 200, with some tries given up. Each first win was written as bytes, read back and retried, and equaled the round as it began. No round took over 40 ms to start.
- **The disk.** Six random walks at 90 rows, compared with my own model of the plane. About 2,400 sightings of chalk and ⌂, half of them three or more steps away, were in the right place. I didn't check distant doors or colors.
- **Windows.** 255 sizes after a win, from 4 by 1 to 120 by 24.
- **Saves.** 38 ways to name one, with links, `..`, odd names, a pipe and empty variables. One that's in use, moved, replaced or removed during play, or cut short. After 140 kills the save still opened, with nothing left beside it. Nothing was lost without a warning.
- **Size.** 6,000 rooms out, a step took about 30 ms, and the save opened within a second. At 480 by 135 cells, a step took 55 ms.

### For the owner to decide
1. **A forged save can hang the game,** as README.md says. I changed the seed in a won round's save, and put its checksum right. It opened, and after `r` the screen stayed as it was and `q` did nothing. Play can't write such a save, and one that's damaged by accident is refused. Should this one be refused too?
2. **"retry" can be missing when `r` would work.** That's so when the notice to enlarge the window takes every row (question 2 in NOTES.md), and below 7 columns, where 6 by 24 shows "r ret…". The maze can't be seen at those sizes.
3. **A save that's a link into a missing folder gets a misleading reason.** After `ln -s missing/real s`, `--save s` shows "Not saved", and `q` says "access is denied". Should it say that the folder is missing, or make it?
