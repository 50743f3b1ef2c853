// Someone in the maze. They start at home, and every later move goes through `Walker.make`.
import ./maze { Maze }
import ./tiling { Pose, Room, Side }

pub type Move = forward | backward | turn_left | turn_right

pub type Walker {
  pub readonly maze: Maze,
  pub readonly pose: Pose,
  // Every step since the walker was put at home, including the guide's. What's shown and scored is
  // `Round.steps`, which counts only the search.
  pub readonly steps: Size = 0,
}
  // Home is always within reach, and never more steps away than have been walked.
  claim @maze.hints_lead_home(@pose.room, @steps)

pub data SavedWalker { maze: Maze, pose: Pose, steps: Size }

// A reader can't run the claim above, so this checks it.
pub Walker is StandIn {
  fn stand_in(self) -> SavedWalker { SavedWalker { maze: @maze, pose: @pose, steps: @steps } }

  fn from_stand_in(take saved: SavedWalker) -> Walker? {
    SavedWalker { maze, pose, steps } = take saved
    if maze.is_home_within(pose.room, steps) { Walker { maze, pose, steps } } else { none }
  }
}

pub fn Walker.new(maze: Maze, facing: Side) -> Walker {
  claim result.pose.room.is_home() and result.steps == 0

  Walker { maze, pose: Pose { room: Room.home(), facing } }
}

// Returns false if a wall is in the way. A step backward leaves the walker facing the same way.
pub fn Walker.make(edit self, move: Move) -> Bool {
  claim @maze == old @maze
  claim if not result { self == old self }
  claim match move {
    :forward => result == @maze.is_open(old @pose)
    :backward => result == @maze.is_open((old @pose).turned(2))
    :turn_left | :turn_right => result and @pose.room == old @pose.room and @steps == old @steps
  }

  claim if result and move is :forward { @pose == (old @pose).stepped() }
  claim if result and move is :backward { @pose == (old @pose).turned(2).opposite() }
  claim if move is :turn_right { @pose == (old @pose).turned(1) }
  claim if move is :turn_left { @pose.turned(1) == old @pose }
  claim if result and move is :forward | :backward { @steps == old @steps + 1 }

  match move {
    :turn_left => @pose = @pose.turned(3)
    :turn_right => @pose = @pose.turned(1)
    :forward | :backward => {
      door = @pose.turned(if move is :forward { 0 } else { 2 })
      if not @maze.is_open(door) { return false }
      proof maze.no_door_is_a_shortcut(@maze, door, @steps)
      @pose = if move is :forward { door.stepped() } else { door.opposite() }
      @steps += 1
    }
  }

  true
}

// Returns the walker after a move, or none if a wall is in the way.
pub fn Walker.after(self, move: Move) -> Walker? {
  var walker = copy self
  if walker.make(move) { walker } else { none }
}

// What `after_each` works out.
pub spec fn Walker.after_all(self, moves: [Move]) -> Walker? {
  decreases moves.size

  first = moves.first() else return self
  (try @after(first)).after_all(moves[1..])
}

// Returns the walker after all the moves, or none if a wall is in the way of one.
pub fn Walker.after_each(self, moves: [Move]) -> Walker? {
  claim result == @after_all(moves)

  var walker = copy self
  for move in moves { walker = try walker.after(move) }

  walker
}

pub proof fn walks_join(walker: Walker, first: [Move], second: [Move]) {
  claim if walker.after_all(first) is some(middle) {
    walker.after_all(first + second) == middle.after_all(second)
  }

  decreases first.size

  if first.first() is some(move) and walker.after(move) is some(next) {
    walks_join(next, first[1..], second)
  }
}

// Whether a shortest route home has exactly `distance` steps.
pub spec fn Walker.is_steps_from_home(self, distance: Int) -> Bool {
  @maze.hints_lead_home(@pose.room, distance)
    and not @maze.hints_lead_home(@pose.room, distance - 1)
}

// Works out `is_steps_from_home`.
pub fn Walker.is_at_distance(self, distance: Size) -> Bool {
  claim result == @is_steps_from_home(distance)

  @maze.is_home_within(@pose.room, distance) and not @maze.is_home_within(@pose.room, distance - 1)
}
