import big { Integer }
import random

const start = Pose { room: Room.home(), facing: 0 }

// Returns the pose after turning and stepping from home, walls or not.
pub fn pose_after(turns: [Side]) -> Pose {
  var pose = start
  for turn in turns { pose = pose.turned(turn).stepped() }
  pose
}

test "circling a pillar takes five turns, either way round" (turns: List<Side>, is_left: Bool) {
  first = pose_after(turns)
  var pose = first, rooms = Set<Room>()
  for _ in 0..5 {
    rooms.add(pose.room)
    pose = pose.stepped().turned(if is_left { 3 } else { 1 })
  }

  expect pose == first and rooms.size == 5
}

test "turning round and stepping undoes a step" (turns: List<Side>) {
  pose = pose_after(turns)
  expect pose.stepped().turned(2).stepped().turned(2) == pose
}

test "neighbors have different shades" (turns: List<Side>) {
  pose = pose_after(turns)
  for side in 0..4 {
    expect pose.turned(side).stepped().room.shade() != pose.room.shade()
  }
}

// The rest compares addresses with a model that knows nothing of rings: exact coordinates on the
// hyperboloid t² - φ(x² + y²) = 1, where φ is the golden ratio. Neighboring rooms' centers are a
// distance d apart, where cosh d = φ, so every coordinate has the form a + bφ for whole a and b.
data Golden { a: Integer, b: Integer }

fn golden(n: Int) -> Golden { Golden { a: Integer.from_int(n), b: Integer.from_int(0) } }

fn Golden.plus(self, other: Golden) -> Golden { Golden { a: @a.add(other.a), b: @b.add(other.b) } }

fn Golden.times_phi(self) -> Golden { Golden { a: @b, b: @a.add(@b) } }

fn Golden.negated(self) -> Golden { Golden { a: @a.neg(), b: @b.neg() } }

// One coordinate of the walker's position, and of the directions ahead and to the right.
data Coordinate { center: Golden, ahead: Golden, right: Golden }

// Someone who keeps track of where they are in both ways.
data Surveyor { pose: Pose, axes: List<Coordinate> }

fn Surveyor.new() -> Surveyor {
  axes = List.filled_by(3, at => Coordinate {
    center: golden(if at == 0 { 1 } else { 0 }),
    ahead: golden(if at == 1 { 1 } else { 0 }),
    right: golden(if at == 2 { 1 } else { 0 }),
  })

  Surveyor { pose: start, axes }
}

fn Surveyor.turn_and_step(edit self, turn: Side) {
  @pose = @pose.turned(turn).stepped()
  for edit axis in @axes {
    for _ in 0..turn {
      axis = Coordinate { ..axis, ahead: axis.right, right: axis.ahead.negated() }
    }

    axis = Coordinate {
      ..axis,
      center: axis.center.times_phi().plus(axis.ahead),
      ahead: axis.center.plus(axis.ahead).times_phi(),
    }
  }
}

// Checks that addresses and points of the plane pair off one to one.
type Survey { points: Map<Room, List<Golden>> = Map(), rooms: Map<List<Golden>, Room> = Map() }

// Returns whether the room is new.
fn Survey.record(edit self, surveyor: Surveyor) -> Bool {
  room = surveyor.pose.room
  point = surveyor.axes.map(axis => axis.center)
  is_new = not @points.has(room)
  expect @points.get_or_insert(room, point) == point
  expect @rooms.get_or_insert(point, room) == room
  is_new
}

// Records every room within `radius` steps, and returns how many there are at each distance.
fn Survey.explore(edit self, from: Surveyor, radius: Int) -> List<Int> {
  var frontier: List<Surveyor> = [from], counts = List<Int>()
  _ = @record(from)
  for _ in 0..radius {
    for surveyor in replace(edit frontier, []) {
      for turn in 0..4 {
        var next = copy surveyor
        next.turn_and_step(turn)
        if @record(next) { frontier.push(next) }
      }
    }

    counts.push(frontier.size)
  }

  counts
}

test "near home, two routes share an address just when they reach the same point" {
  var survey = Survey {}
  expect survey.explore(Surveyor.new(), 8) == [4, 12, 28, 64, 148, 340, 780, 1792]
}

test "and so they do after a long wander" {
  var rng = random.new(each(1, 2, 3)), surveyor = Surveyor.new(), survey = Survey {}
  for _ in 0..2000 {
    surveyor.turn_and_step(rng.below(4))
    _ = survey.record(surveyor)
  }

  expect surveyor.pose.room.ring() > 300
  var nearby = Survey {}
  expect nearby.explore(surveyor, 4) == [4, 12, 28, 64]
}

test "and where a ring's addresses wrap round, far from home" {
  var surveyor = Surveyor.new(), survey = Survey {}
  for _ in 0..300 { surveyor.turn_and_step(0) }
  expect surveyor.pose.room.address == List.filled(300, u8(0))
  expect survey.explore(surveyor, 5) == [4, 12, 28, 64, 148]
}
