# Notes

## Open questions about the spec
None.

## Rules that must always hold
1. Five rooms meet at every corner. Circling a pillar takes me five steps and five turns, never four.
2. Two routes that reach the same room find the same walls and chalk, however long I've wandered.
3. A wall is a wall from both sides, and nobody walks through one.
4. I can always get home.
5. A hint points through a door that begins a shortest route home, taking walls into account.
6. Each time I get home, the next round starts farther out. That means a longer shortest route home, walls included, even when the start is in a nearer ring.
7. The disk shows the maze as it really is around me, with my room in the middle and ahead at the top.
8. Whenever I can see the maze, I can read all of the words that go with it.
9. Caps Lock never changes what a key does.
10. Chalk never hides a ⌂ that I'd have seen without it.
11. Stopping and going on changes nothing. The same keys give the same walls, chalk, hints, scores and later mazes as in one unbroken sitting.
12. My game is only ever replaced when I ask for `--new`, and a file that isn't a whole save is never overwritten.
13. My best score never falls. It keeps the points that a retry takes back.
14. A round counts in my score only once, by its latest try.
15. Retrying changes no later maze or walk out. They're the ones that I'd have had without it.
16. The guide never moves while I can't see the maze.
17. A suspended game has saved all that I did, if it has a save that can be written.
18. Whatever seed a save holds, `r` doesn't hang the game.

## Other rules that a player would notice
- The maze has no edge.
- Hints are limited. A player can give up a search, with or without hints left, and is then led home.
- Home has four doors, and its four pillars can always be circled.
- One straight corridor leads out from home forever, and practice starts facing along it.
- Corridors tend to curve around home, and the maze has loops as well as dead ends.
- A room keeps its color, and has a different one from its neighbors if the terminal has 256 colors. Toward the rim, neighbors may fade to the same color.
- Toward the rim, first the doors' dots and then the walls are left out. Walls are whole until the last two columns.
- Below 30 columns, or if the words leave no room for a disk of 14 by 7 cells, a notice takes the disk's place. It wraps, and gets its rows first. The status, the message and the keys get what's left, in that order. The keys still work.
- A number stays on the same row as its name, and a key on the same row as what it does.
- Within a round, the disk keeps its place and size. For that, the message always has at least three rows, and the status has rows for the round's highest possible score and 9,999,999 steps. A saved game also keeps room for "Not saved". A longer count is shown whole, and may take a row from the disk.
- Round 1 is in the practice maze. Every round starts at home with no chalk.
- With `--seed`, each try at a round has the same maze and the same walk out, however earlier rounds went.
- Practice has no hints, and earns nothing.
- While the guide leads, the keys for moving, chalk and hints do nothing.
- While the notice takes the disk's place, the guide makes no move, out or home. Once the disk is back, it goes on by itself after a full pause, unless it's still waiting for Enter.
- Turning and walking into a wall cost nothing.
- A hint shows until I leave the room, and asking again before then is free. Unspent hints don't carry over.
- Chalk is unlimited, with one mark to a room. Letters start again at A after Z.
- Chalk at home leaves the ⌂ where it was. The letter goes in a bare cell that's at least half inside home, and is left out if there's none. Near the rim, another room's letter is left out if it falls on the ⌂.
- A round that I give up earns nothing, and is played again at the same distance in a new maze. Enter skips the walk home. That goes for a retry too.
- `r` retries a round from when I've found my own way home until I start the next, as often as I like, and in a later sitting too. At any other time it does nothing.
- A retry is the same round, as it was when that try began: the same maze and walk out, no chalk or steps, the letter A next, and all of the hints. The try's points are taken back at once, and the retry earns its own, whether that's more or less.
- Whenever `r` would work, the message says "retry". In a window that cuts the message short, "r retry" comes before the status. A window that's under 7 columns, or has room for only the notice and any "Not saved", needn't say it.
- A save keeps everything but passing news, such as "A wall is in the way."
- A guide who was leading when I stopped waits, and the whole message is "Press Enter to go on." That Enter only sets it going again, even on the way home.
- Stopping by `q`, Ctrl-C, SIGTERM or closing the terminal loses nothing. Being killed loses at most the last two seconds, and never leaves a broken save.
- Ctrl-Z tries to save, and then suspends even if that failed. The screen then says "Not saved" after `fg`. A suspended game's save stays in use.
- Only `q` prints the line that begins "Saved".
- A saved game's status ends with "Best", the highest score that any game in that save has reached, including this one. `--new` and retries keep it.
- `--seed N` without `--save` reads and writes no save, shows no best and prints no line, with or without `--new`.
- With `--save`, `--seed N` goes on with a game that has that seed, and is refused for another, unless I give `--new`.
- A save that can't be read, is empty, cut short or altered, or is another kind of file, is refused even with `--new`. So is one that a running game is using, by any name.
- A refusal is one line on standard error, which names the save and says why, with status 1. A start that fails leaves the save as it was, and makes none.
- If the save can't be written, I can still play. The screen says "Not saved" until a later try succeeds. If the last try fails, `q` prints the save's name and the reason on standard error, with status 1. So do Ctrl-C and a signal, with the interruption's status.
- A save that's a link into a missing folder can't be written until that folder is there, and the reason is "no such file or folder". The game doesn't make the folder.
- Having no home folder to save in counts as a save that can't be written.
- If the save goes missing behind a running game, it's made again, along with its folders, unless they're behind a link. If it holds anything that this sitting didn't read or write, it's left alone, even after `--new`, and the screen says "Not saved".
- "Not saved" is beside the panel's title, or else after the keys. In a window that's too small for all the words, it comes before the status.
- Saving doesn't make the keys lag.
- Up to 480 by 135, on a walk near home at 30 keys a second, the picture never stands still for more than half a second while I move, and rests within a second of my last key. Every key counts, in order, though frames of a glide may be skipped.
