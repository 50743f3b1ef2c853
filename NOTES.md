# Notes

## Open questions about the spec
None.

## Rules that must always hold
1. Five rooms meet at every corner. Circling a pillar takes me five steps and five turns, never four.
2. Two routes that reach the same room find the same walls and chalk, however long I've wandered.
3. A wall is a wall from both sides, and nobody walks through one.
4. I can always get home.
5. A hint points through a door that begins a shortest route home, taking walls into account.
6. Each time I get home, the next round starts farther out. That means a longer shortest route home, walls included, even when the start is in a nearer ring.
7. The disk shows the maze as it really is around me, with my room in the middle and ahead at the top.
8. Whenever I can see the maze, I can read all of the words that go with it.
9. Caps Lock never changes what a key does.
10. Chalk never hides a ⌂ that I'd have seen without it.

## Other rules that a player would notice
- The maze has no edge.
- Hints are limited. A player can give up a search, with or without hints left, and is then led home.
- Home has four doors, and its four pillars can always be circled.
- One straight corridor leads out from home forever, and practice starts facing along it.
- Corridors tend to curve around home, and the maze has loops as well as dead ends.
- A room keeps its color, and has a different one from its neighbors if the terminal has 256 colors.
- Toward the rim, first the doors' dots and then the walls are left out. Walls are whole until the last two columns.
- Below 30 columns, or if the words leave no room for a disk of 14 by 7 cells, a notice takes the disk's place. It wraps, and gets its rows first. The status, the message and the keys get what's left, in that order. The keys still work.
- A number stays on the same row as its name, and a key on the same row as what it does.
- Within a round, the disk keeps its place and size. For that, the message always has at least three rows, and the status has rows for the round's best score and 9,999,999 steps. A longer count is shown whole, and may take a row from the disk.
- Round 1 is in the practice maze. Every round starts at home with no chalk.
- With `--seed`, each try at a round has the same maze and the same walk out, however earlier rounds went.
- Practice has no hints, and earns nothing.
- While the guide leads, the keys for moving, chalk and hints do nothing.
- Turning and walking into a wall cost nothing.
- A hint shows until I leave the room, and asking again before then is free. Unspent hints don't carry over.
- Chalk is unlimited, with one mark to a room. Letters start again at A after Z.
- Chalk at home leaves the ⌂ where it was. The letter goes in a bare cell that's at least half inside home, and is left out if there's none. Near the rim, another room's letter is left out if it falls on the ⌂.
- A round that I give up earns nothing, and is played again at the same distance in a new maze. Enter skips the walk home.
- Nothing is saved when I quit.
