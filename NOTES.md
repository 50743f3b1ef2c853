# Notes

## Open questions about the spec
- Does the maze end? The spec says "however long I've wandered", so here it has no edge.
- Are hints limited? The spec says that one is "spent", so each round has a few. A player who has none left can give up, and is then led home.
- What is "farther out"? Here it's the length of the shortest route home, walls included.

## Rules that must always hold
1. Five rooms meet at every corner. Circling a pillar takes me five steps and five turns, never four.
2. Two routes that reach the same room find the same walls and chalk, however long I've wandered.
3. A wall is a wall from both sides, and nobody walks through one.
4. I can always get home.
5. A hint points through a door that begins a shortest route home, taking walls into account.
6. Each round starts farther from home than the one before.
7. The disk shows the maze as it really is around me, with my room in the middle and ahead at the top.
