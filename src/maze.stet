// The walls of an endless maze. Nothing is stored: whether a side has a door follows from the seed
// and the two rooms' addresses, so it can't depend on how or when anyone got there.
//
// Every room has one way home, which is along its ring to a gate and then inward, and each of those
// ways is a door. That alone would make a tree. Loops come from also opening the wall between two
// rooms whose ways home are the same length, give or take a step. Such a door can offer a second
// shortest route but never a shorter one, so a hint needs no search.
import xxh
import ./tiling { Pose, Room, Side, Way }

part proofs/maze

// How many spoke rooms in a hundred are gates. With fewer, the corridors are longer.
const gate_percent = 20

// How many corner rooms in a hundred are courtyards.
const courtyard_percent = 20

// The most rooms that lead back to a gate from its clockwise side. The rest lead on to the next.
const longest_reach = 5

// How many steps two rooms' ways home are followed, to see whether they're equally long.
const longest_loop = 12

// Only this much of an address is hashed, so that a hash costs the same at any distance.
const hashed_digits = 32

pub data Maze { seed: u64 }

// Returns random bits that belong to this room of this maze.
pub fn Maze.luck(self, room: Room) -> u64 {
  xxh.xxh64(room.address.last_items(hashed_digits), @seed +% u64(room.ring()))
}

// A courtyard has no walls around its outer pillars, so that a player can circle them. Chance alone
// leaves too few such pillars.
fn Maze.is_courtyard(self, room: Room) -> Bool {
  match room.kind() {
    :home => true
    :corner => @luck(room) % 100 < courtyard_percent
    :spoke => false
  }
}

// A gate is a room with a door to the ring inside it. Returns its reach, or none if it isn't a
// gate. A ring's first room is always a gate, so that no ring is cut off.
fn Maze.gate_reach(self, room: Room) -> Int? {
  if room.kind() is not :spoke { return none }
  if @is_courtyard(room.neighbor(:inward)) { return 1 }
  luck = @luck(room)
  is_gate = luck % 100 < gate_percent or room.is_first_in_ring()
  if is_gate { Int(luck / 100 % (longest_reach + 1)) } else { none }
}

fn Maze.way_home(self, room: Room) -> Way {
  require not room.is_home()
  claim room.has_way(result)
  claim (result is :inward) == (@gate_reach(room) is not none)
  claim if result is not :inward {
    (result is :counterclockwise) == (@steps_back(room.neighbor(:counterclockwise), 1) is not none)
  }

  if @gate_reach(room) is not none { return :inward }
  var behind = copy room
  for distance in 1..longest_reach + 1 {
    invariant @steps_back(room.neighbor(:counterclockwise), 1)
      == @steps_back(behind.neighbor(:counterclockwise), distance)

    behind = behind.neighbor(:counterclockwise)
    if @gate_reach(behind) is some(reach) {
      return if distance <= reach { :counterclockwise } else { :clockwise }
    }
  }

  :clockwise
}

fn Maze.toward_home(self, room: Room) -> Room {
  require not room.is_home()
  claim never panics
  claim terminates

  room.neighbor(@way_home(room))
}

// Two neighbors have a door if one leads to the other, or if their ways home soon join, with one at
// most a step ahead of the other.
fn Maze.has_door(self, one: Room, other: Room) -> Bool {
  claim result == @ways_join(one, other, longest_loop)

  var a = copy one, b = copy other
  for followed in 0..longest_loop {
    invariant @ways_join(one, other, longest_loop) == @ways_join(a, b, longest_loop - followed)

    if a == b { return true }
    if a.is_home() { return @toward_home(b).is_home() }
    if b.is_home() { return @toward_home(a).is_home() }
    next_a = @toward_home(a)
    next_b = @toward_home(b)
    if next_a == b or next_b == a { return true }
    (a, b) = (next_a, next_b)
  }

  false
}

// Returns whether the side that `pose` faces has a door.
pub fn Maze.is_open(self, pose: Pose) -> Bool { @has_door(pose.room, pose.opposite().room) }

// Returns the side whose door begins a shortest route home.
pub fn Maze.hint(self, room: Room) -> Side {
  require not room.is_home()

  room.side_of(@way_home(room))
}

// Returns the length of a shortest route home.
pub fn Maze.steps_home(self, from: Room) -> Size {
  claim @hints_lead_home(from, result) and not @hints_lead_home(from, result - 1)
  claim terminates

  var room = copy from, steps = 0
  while not room.is_home() {
    decreases (room.ring(), @most_steps_to_gate(room))
    invariant every total: Int {
      @hints_lead_home(from, total) == @hints_lead_home(room, total - steps)
    }

    proof hints_make_progress(self, room)
    room = @toward_home(room)
    steps += 1
  }

  steps
}

// Whether some route home has at most `steps` steps.
pub fn Maze.is_home_within(self, room: Room, steps: Int) -> Bool {
  claim result == @hints_lead_home(room, steps)

  fewest = @steps_home(room)
  fewest <= steps
}

// Whether following hints from `room` gets home in at most `steps` steps.
pub spec fn Maze.hints_lead_home(self, room: Room, steps: Int) -> Bool {
  decreases steps

  if steps <= 0 { return steps == 0 and room.is_home() }
  room.is_home() or @hints_lead_home(@toward_home(room), steps - 1)
}

// A number of steps, which can be too large for an Int.
pub spec data Steps { count: Int }

// No room is walled off, whether or not anyone has been there.
pub proof fn every_room_can_reach_home(maze: Maze, room: Room) {
  claim any steps: Steps { maze.hints_lead_home(room, steps.count) }

  spec steps = Steps { count: maze.hinted_steps(room) }
  prove maze.hints_lead_home(room, steps.count)
}

pub proof fn walls_have_two_sides(maze: Maze, pose: Pose) {
  claim maze.is_open(pose.opposite()) == maze.is_open(pose)

  tiling.steps_can_be_undone(pose)
}

// A hint points through a door, and the room beyond it is a step nearer by the hints' own count.
pub proof fn hints_point_through_doors(maze: Maze, hinted: Pose, steps: Int) {
  require not hinted.room.is_home(), hinted.facing == maze.hint(hinted.room)
  claim maze.is_open(hinted)
  claim maze.hints_lead_home(hinted.room, steps)
    == maze.hints_lead_home(hinted.stepped().room, steps - 1)
}

// No door changes the number of steps home by more than one.
pub proof fn no_door_is_a_shortcut(maze: Maze, door: Pose, steps: Int) {
  require maze.is_open(door)
  claim if maze.hints_lead_home(door.room, steps) {
    maze.hints_lead_home(door.stepped().room, steps + 1)
  }

  claim if maze.hints_lead_home(door.stepped().room, steps) {
    maze.hints_lead_home(door.room, steps + 1)
  }

  // Ways that join do so from either side, so the same reason serves in both directions.
  joined_ways_are_close(maze, door.room, door.opposite().room, longest_loop, steps)
  joined_ways_are_close(maze, door.opposite().room, door.room, longest_loop, steps)
}

// Take any route that ends at home, given as the pose before each step and then a pose at home.
// Following hints from its start gets home in no more steps.
pub proof fn no_route_beats_the_hints(maze: Maze, route: [Pose]) {
  require route.size > 0, route[route.size - 1].room.is_home()
  require every at in 1..route.size {
    maze.is_open(route[at - 1]) and route[at - 1].stepped().room == route[at].room
  }

  claim maze.hints_lead_home(route[0].room, route.size - 1)
  decreases route.size

  if route.size > 1 {
    no_route_beats_the_hints(maze, route[1..])
    no_door_is_a_shortcut(maze, route[0], route.size - 2)
  }
}
