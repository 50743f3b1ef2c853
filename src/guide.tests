import ./maze { Maze }

type Par = Int where 0 <= it <= 40

// Returns the rooms that a planned walk goes through, from home to its end.
fn rooms_on_walk(maze: Maze, facing: Int, par: Size) -> List<Room> {
  var walker = Walker.new(maze, facing), rng = random.new(maze.seed)
  var rooms: List<Room> = [walker.pose.room]
  for move in plan_walk(walker, par, edit rng) {
    expect walker.make(move)
    if move is :forward { rooms.push(walker.pose.room) }
  }

  rooms
}

test "the walk goes through doors, never doubles back, and ends as far out as was asked" (
  seed: u64,
  par: Par,
) {
  maze = Maze { seed }
  rooms = rooms_on_walk(maze, each(0..4), par)
  end = rooms[rooms.size - 1]
  expect maze.steps_home(end) == par and end.ring() * 3 >= par
  expect Set.of(rooms).size == rooms.size
}

test "the only way out may be the door behind the guide" {
  maze = Maze { seed: 14201563881249970602 }
  rooms = rooms_on_walk(maze, 2, 10)
  expect maze.steps_home(rooms[rooms.size - 1]) == 10
}

test "some walks leave a shortcut to find" {
  seeds = List.filled_by(100, seed => u64(seed))
  expect seeds.count(seed => rooms_on_walk(Maze { seed }, 0, 8).size > 9) >= 10
}

test "the hundredth round's walk is found too" {
  maze = Maze { seed: u64(each(0..3)) }
  rooms = rooms_on_walk(maze, 0, 202)
  expect maze.steps_home(rooms[rooms.size - 1]) == 202
}
