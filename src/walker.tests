import random

fn walls_around(walker: Walker) -> List<Bool> {
  List.filled_by(4, facing => walker.maze.is_open(Pose { room: walker.pose.room, facing }))
}

test "four right turns around a pillar don't lead home, and five do" {
  var walker = Walker.new(Maze { seed: 1 }, each(0..4))
  first = walker.pose
  for corner in 1..=5 {
    expect walker.make(:forward) and walker.make(:turn_right)
    expect walker.pose.room.is_home() == (corner == 5)
  }

  expect walker.pose == first and walker.steps == 5
}

test "a step backward undoes a step forward" (seed: u64, moves: List<Move>) {
  var walker = Walker.new(Maze { seed }, 0)
  for move in moves { _ = walker.make(move) }
  before = walker.pose
  if walker.make(:forward) { expect walker.make(:backward) }
  expect walker.pose == before
}

test "after a long wander, hints lead home past the same walls" {
  var rng = random.new(7), walker = Walker.new(Maze { seed: u64(each(1, 2)) }, 0)
  var seen = Map<Room, List<Bool>>()
  while walker.pose.room.ring() < 200 {
    _ = walker.make(Move.all[rng.below(4)])
    seen[walker.pose.room] = walls_around(walker)
  }

  for _ in 0..walker.maze.steps_home(walker.pose.room) {
    while walker.pose.facing != walker.maze.hint(walker.pose.room) { _ = walker.make(:turn_left) }
    expect walker.make(:forward)
    if seen.get(walker.pose.room) is some(walls) { expect walls_around(walker) == walls }
  }

  expect walker.pose.room.is_home()
}
