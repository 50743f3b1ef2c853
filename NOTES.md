# Notes

## Open questions about the spec
None.

## Rules that must always hold
1. Five rooms meet at every corner. Circling a pillar takes me five steps and five turns, never four.
2. Two routes that reach the same room find the same walls and chalk, however long I've wandered.
3. A wall is a wall from both sides, and nobody walks through one.
4. I can always get home.
5. A hint points through a door that begins a shortest route home, taking walls into account.
6. Each time I get home, the next round starts farther out. That means a longer shortest route home, walls included, even when the start is in a nearer ring.
7. The disk shows the maze as it really is around me, with my room in the middle and ahead at the top.
8. Whenever I can see the maze, I can read all of the words that go with it.
9. Caps Lock never changes what a key does.
10. Chalk never hides a ⌂ that I'd have seen without it.
11. Stopping and going on changes nothing. The same keys give the same walls, chalk, hints, scores and later mazes as in one unbroken sitting.
12. My game is only ever replaced when I ask for `--new`, and a file that isn't a whole save is never overwritten.
13. My best score never falls. It keeps the points that a retry takes back.
14. A round counts in my score only once, by its latest try.
15. Retrying changes no later maze or walk out. They're the ones that I'd have had without it.
16. The guide never moves while I can't see the maze.
17. A game that I suspend with Ctrl-Z has saved all that I did, if it has a save that can be written. A stop signal from outside needn't save first.
18. Whatever seed a save holds, `r` doesn't hang the game.

## Other rules that a player would notice
These are the ones that neither SPEC.md nor README.md gives.

### The maze and the disk
- Home has four doors. Practice starts facing along a straight corridor, which leads out from home forever. Other corridors tend to curve around home, and the maze has loops as well as dead ends.
- A room keeps its color, and has a different one from its neighbors if the terminal has 256 colors. Toward the rim, neighbors may fade to the same color, and first the doors' dots and then the walls are left out.
- Chalk at home leaves the ⌂ where it was. The letter goes in a bare cell that's at least half inside home, and is left out if there's none. Near the rim, another room's letter is left out if it falls on the ⌂.

### Playing
- Practice has no hints, and earns nothing. Unspent hints don't carry over, and I can give up with or without any left.
- Chalk is unlimited, with one mark to a room. Letters start at A in each try at a round, and again after Z.
- While the guide leads, the keys for moving, chalk and hints do nothing.
- After I give up, even in a retry, Enter skips the walk home. But a guide who was leading when I stopped waits, and the whole message is "Press Enter to go on." That Enter only sets it going again, even on the way home.
- Up to 480 by 135, on a walk near home at 30 keys a second, the picture never stands still for more than half a second while I move, and rests within a second of my last key. Every key counts, in order, though frames of a glide may be skipped.

### The window
- A number stays on the same row as its name, and a key on the same row as what it does. "Not saved" is beside the panel's title, or else after the keys.
- So that the disk stays put within a round, the message always has at least three rows, and the status has rows for the round's highest possible score and 9,999,999 steps. A saved game also keeps room for "Not saved". A longer count is shown whole, and may take a row from the disk.
- Below 30 columns, or if the words leave no room for a disk of 14 by 7 cells, a notice takes the disk's place, and the keys still work. The notice wraps, and gets its rows first. What's left goes to any "Not saved", then to "r retry" if `r` would work and the message that says so is cut short, and then to the status, the message and the keys. A window under 7 columns needn't say "retry".

### Saving
- A save keeps everything but passing news, such as "A wall is in the way." A saved game's status ends with "Best".
- Stopping by `q`, Ctrl-C, SIGTERM or closing the terminal loses nothing. Being killed loses at most the last two seconds, and never leaves a broken save.
- Only `q` prints the line that begins "Saved". If the last try at saving fails, `q` prints the save's name and the reason on standard error instead, with status 1. So do Ctrl-C and a signal, with the interruption's status.
- Ctrl-Z suspends even if its try at saving failed, and the screen then says "Not saved" after `fg`. A suspended game's save stays in use.
- `--seed N` without `--save` reads no save, shows no best and prints no line, with or without `--new`.
- A save that can't be read is refused, like one that isn't whole. A refusal is one line on standard error, which names the save and says why, with status 1. A start that fails leaves the save as it was, and makes none.
- With no home folder to save in, the save counts as one that can't be written. So does a link into a missing folder, until that folder is there, and the reason is "no such file or folder".
- If the save goes missing behind a running game, it's made again. If it holds anything that this sitting didn't read or write, it's left alone, even after `--new`, and the screen says "Not saved".
