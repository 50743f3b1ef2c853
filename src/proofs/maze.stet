// Why hints always get home, and why the doors that make loops never make a shorter route.
part of maze

// What `way_home` works out for a room that's `distance` steps clockwise from `behind`. Returns how
// far back the nearest gate is, or none if the room is out of its reach.
spec fn Maze.steps_back(self, behind: Room, distance: Int) -> Int? {
  claim if result is some(steps) { steps >= distance }
  decreases longest_reach + 1 - distance

  if distance > longest_reach or behind.is_home() { return none }
  reach =
    @gate_reach(behind) else return @steps_back(behind.neighbor(:counterclockwise), distance + 1)
  if distance <= reach { distance } else { none }
}

// So two neighbors never send each other back and forth.
proof fn reach_has_no_gaps(maze: Maze, behind: Room, distance: Int) {
  claim if maze.steps_back(behind, distance + 1) is some(steps) {
    maze.steps_back(behind, distance) == steps - 1
  }

  decreases longest_reach + 1 - distance

  if distance <= longest_reach and not behind.is_home() {
    reach_has_no_gaps(maze, behind.neighbor(:counterclockwise), distance + 1)
  }
}

// A limit on how long hints keep to this ring. Going clockwise, its first room is a gate.
spec fn Maze.most_steps_to_gate(self, room: Room) -> Int {
  claim result >= 0

  if room.is_home() or @gate_reach(room) is not none { return 0 }
  @steps_back(room.neighbor(:counterclockwise), 1) else (1 + room.ring_left())
}

proof fn hints_make_progress(maze: Maze, room: Room) {
  require not room.is_home()
  claim maze.toward_home(room).ring() <= room.ring()
  claim maze.toward_home(room).ring() < room.ring()
    or maze.most_steps_to_gate(maze.toward_home(room)) < maze.most_steps_to_gate(room)

  spec behind = room.neighbor(:counterclockwise)
  tiling.rings_come_round(room)
  reach_has_no_gaps(maze, behind, 1)
}

spec fn Maze.hinted_steps(self, room: Room) -> Int {
  claim result >= 0 and @hints_lead_home(room, result)
  decreases (room.ring(), @most_steps_to_gate(room))

  if room.is_home() { return 0 }
  proof hints_make_progress(self, room)
  1 + @hinted_steps(@toward_home(room))
}

// What `has_door` works out, looking at most `depth` steps along the two ways home.
spec fn Maze.ways_join(self, a: Room, b: Room, depth: Int) -> Bool {
  decreases depth

  if depth <= 0 { return false }
  if a == b { return true }
  if a.is_home() { return @toward_home(b).is_home() }
  if b.is_home() { return @toward_home(a).is_home() }
  @toward_home(a) == b
    or @toward_home(b) == a
    or @ways_join(@toward_home(a), @toward_home(b), depth - 1)
}

proof fn a_spare_step_does_no_harm(maze: Maze, room: Room, steps: Int) {
  claim if maze.hints_lead_home(room, steps) { maze.hints_lead_home(room, steps + 1) }
  decreases steps

  if steps > 0 and not room.is_home() {
    a_spare_step_does_no_harm(maze, maze.toward_home(room), steps - 1)
  }
}

proof fn joined_ways_are_close(maze: Maze, a: Room, b: Room, depth: Int, steps: Int) {
  require maze.ways_join(a, b, depth)
  claim if maze.hints_lead_home(a, steps) { maze.hints_lead_home(b, steps + 1) }
  decreases depth

  a_spare_step_does_no_harm(maze, b, steps - 1)
  a_spare_step_does_no_harm(maze, b, steps)
  if not a.is_home()
      and not b.is_home()
      and maze.ways_join(maze.toward_home(a), maze.toward_home(b), depth - 1) {
    joined_ways_are_close(maze, maze.toward_home(a), maze.toward_home(b), depth - 1, steps - 1)
  }
}
