// Why the doors that make loops never make a shorter route.
part of maze

// What `has_door` works out, looking at most `depth` steps along the two ways home.
spec fn Maze.ways_join(self, a: Room, b: Room, depth: Int) -> Bool {
  decreases depth

  if depth <= 0 { return false }
  if a == b { return true }
  if a.is_home() { return @toward_home(b).is_home() }
  if b.is_home() { return @toward_home(a).is_home() }
  @toward_home(a) == b
    or @toward_home(b) == a
    or @ways_join(@toward_home(a), @toward_home(b), depth - 1)
}

proof fn a_spare_step_does_no_harm(maze: Maze, room: Room, steps: Int) {
  claim if maze.hints_lead_home(room, steps) { maze.hints_lead_home(room, steps + 1) }
  decreases steps

  if steps > 0 and not room.is_home() {
    a_spare_step_does_no_harm(maze, maze.toward_home(room), steps - 1)
  }
}

proof fn joined_ways_are_close(maze: Maze, a: Room, b: Room, depth: Int, steps: Int) {
  require maze.ways_join(a, b, depth)
  claim if maze.hints_lead_home(a, steps) { maze.hints_lead_home(b, steps + 1) }
  decreases depth

  a_spare_step_does_no_harm(maze, b, steps - 1)
  a_spare_step_does_no_harm(maze, b, steps)
  if not a.is_home()
      and not b.is_home()
      and maze.ways_join(maze.toward_home(a), maze.toward_home(b), depth - 1) {
    joined_ways_are_close(maze, maze.toward_home(a), maze.toward_home(b), depth - 1, steps - 1)
  }
}
