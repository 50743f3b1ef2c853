import ./tiling { Room, pose_after }

const at_home = Pose { room: Room.home(), facing: 0 }

fn room_at(edit sight: Sight, point: Point) -> Room {
  (index, _) = sight.locate(point)
  sight.rooms[index].pose.room
}

test "the viewer's room is in the middle, with ahead above it and right to its right" {
  pose = at_home.stepped().turned(1).stepped().turned(each(0..4))
  var sight = Sight.new(Maze { seed: 1 }, pose)
  expect room_at(edit sight, Point.from_disk(0.0, 0.0)) == pose.room
  for side, (u, v) in [(0.0, 0.5), (0.5, 0.0), (0.0, -0.5), (-0.5, 0.0)] {
    expect room_at(edit sight, Point.from_disk(u, v)) == pose.turned(side).stepped().room
  }
}

test "a room is seen where walking would find it, with its own walls" (
  seed: u64,
  turns: [Side; 6],
) {
  maze = Maze { seed }
  pose = pose_after(turns)
  var middle = Point.from_disk(0.0, 0.0)
  for turn in reverse turns {
    middle = middle.after_walking(-step_length).after_turning((4 - turn) % 4)
  }

  var sight = Sight.new(maze, at_home)
  (index, local) = sight.locate(middle)
  seen = sight.rooms[index]
  expect seen.pose.room == pose.room and local.t < 1.000_001
  for side in 0..4 {
    expect seen.is_open[side] == maze.is_open(seen.pose.turned(side))
  }
}

test "five rooms are seen around a corner, and each takes up a fifth of the way round" {
  // This is where the disk shows the corner that's ahead and to the right.
  corner = sinh_to_corner / (1.0 + cosh_to_corner) / F64(2).sqrt()
  expect Point.from_disk(corner, corner).gap_to_corner() < 0.000_001

  var sight = Sight.new(Maze { seed: 1 }, at_home), degrees = Map<Room, Int>()
  for degree in 0..360 {
    angle = (F64(degree) + 0.5).to_radians()
    point = Point.from_disk(corner + 0.0001 * angle.cos(), corner + 0.0001 * angle.sin())
    degrees.increment(room_at(edit sight, point))
  }

  expect degrees.values() == [72, 72, 72, 72, 72]
}
