import random

// The model: a plain breadth-first search from home, which asks the maze only where its doors are.
fn search_from_home(maze: Maze, radius: Int) -> Map<Room, Int> {
  var distances = Map.of_pairs([(Room.home(), 0)]), frontier: List<Room> = [Room.home()]
  for distance in 1..=radius {
    for room in replace(edit frontier, []) {
      for facing in 0..4 {
        pose = Pose { room, facing }
        next = pose.stepped().room
        if maze.is_open(pose) and not distances.has(next) {
          distances[next] = distance
          frontier.push(next)
        }
      }
    }
  }

  distances
}

// Every pose in home and the `rings` rings around it.
fn poses_within(rings: Int) -> List<Pose> {
  var poses = List<Pose>(), first = Pose { room: Room.home(), facing: 0 }
  for _ in 0..=rings {
    var room = first.room
    loop {
      for facing in 0..4 { poses.push(Pose { room, facing }) }
      if room.is_home() { break }
      room = room.neighbor(:clockwise)
      if room == first.room { break }
    }

    first = first.stepped()
  }

  poses
}

test "hints and distances agree with a search of the maze" {
  maze = Maze { seed: u64(each(0..12)) }
  distances = search_from_home(maze, 12)
  for room, distance in distances {
    expect maze.steps_home(room) == distance
    if room.is_home() { continue }
    hinted = Pose { room, facing: maze.hint(room) }
    expect maze.is_open(hinted) and distances.get(hinted.stepped().room) == distance - 1
  }
}

test "no room is walled off, and each wall is the same from both sides" {
  maze = Maze { seed: u64(each(0..12)) }
  for pose in poses_within(3) {
    expect maze.is_open(pose) == maze.is_open(pose.opposite())
    expect maze.steps_home(pose.room) >= pose.room.ring()
  }
}

test "far from home, no door is a shortcut" (seed: u64) {
  maze = Maze { seed }
  var rng = random.new(seed), pose = Pose { room: Room.home(), facing: 0 }
  while pose.room.ring() < 50 { pose = pose.turned(rng.below(4)).stepped() }
  steps = maze.steps_home(pose.room)
  for facing in 0..4 {
    side = Pose { room: pose.room, facing }
    beyond = maze.steps_home(side.stepped().room)
    if maze.is_open(side) { expect beyond >= steps - 1 }
    if facing == maze.hint(pose.room) { expect maze.is_open(side) and beyond == steps - 1 }
  }
}

fn can_circle_pillar(maze: Maze, from: Pose) -> Bool {
  var pose = copy from
  for _ in 0..5 {
    if not maze.is_open(pose) { return false }
    pose = pose.stepped().turned(1)
  }

  true
}

test "home's four pillars can be circled in any maze" (seed: u64) {
  for facing in 0..4 {
    expect can_circle_pillar(Maze { seed }, Pose { room: Room.home(), facing })
  }
}

test "the maze has plenty of walls, and pillars to walk around" {
  maze = Maze { seed: u64(each(0..4)) }
  poses = poses_within(4)
  walls = poses.count(pose => not maze.is_open(pose)) * 100 / poses.size
  free_pillars = poses.count(pose => can_circle_pillar(maze, pose)) * 100 / poses.size
  expect 30 <= walls <= 50 and free_pillars >= 5
}
