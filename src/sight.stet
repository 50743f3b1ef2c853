// Finds what lies at each point of the disk.
//
// Floats are used only here, and only to measure from the player's own room, so their error can't
// build up as the player walks. Which room is which is left to the exact addresses.
import math { pi }
import ./maze { Maze }
import ./tiling { Pose, Side }

// The distance from the middle of a room to the middle of a side, and to a corner. They're what
// makes a square's angles 72 degrees.
const cosh_to_side = (pi / 5.0).cos() / (pi / 4.0).sin()
const cosh_to_corner = 1.0 / (pi / 5.0).tan()
const sinh_to_side = (cosh_to_side * cosh_to_side - 1.0).sqrt()
const sinh_to_corner = (cosh_to_corner * cosh_to_corner - 1.0).sqrt()

// The distance between the middles of neighboring rooms.
pub const step_length = 2.0 * (cosh_to_side + sinh_to_side).ln()

// A point of the hyperboloid t² - x² - y² = 1, as seen by someone who has x to their right and y
// ahead. t is the cosh of its distance from them.
pub data Point { t: F64, x: F64, y: F64 }

// Returns the point that the Poincaré disk shows at (u, v), which has to be inside the unit circle.
pub fn Point.from_disk(u: F64, v: F64) -> Point {
  require u * u + v * v < 1.0

  scale = 2.0 / (1.0 - u * u - v * v)
  Point { t: scale - 1.0, x: scale * u, y: scale * v }
}

// Returns the same point, as it's seen after walking `distance` ahead.
pub fn Point.after_walking(self, distance: F64) -> Point {
  (cosh, sinh) = (distance.cosh(), distance.sinh())
  Point { t: cosh * @t - sinh * @y, x: @x, y: cosh * @y - sinh * @t }
}

// Returns the same point, as it's seen after turning right.
pub fn Point.after_turning(self, quarters_right: Side) -> Point {
  match quarters_right {
    0 => self
    1 => Point { t: @t, x: -@y, y: @x }
    2 => Point { t: @t, x: -@x, y: -@y }
    else => Point { t: @t, x: @y, y: -@x }
  }
}

// The same for any angle, in quarter turns. It isn't exact, so it's only for animation.
pub fn Point.after_swiveling(self, quarters_right: F64) -> Point {
  angle = quarters_right * pi / 2.0
  (cos, sin) = (angle.cos(), angle.sin())
  Point { t: @t, x: cos * @x - sin * @y, y: cos * @y + sin * @x }
}

// Returns the side of the room that the point is nearest, or farthest beyond. 0 is ahead.
pub fn Point.nearest_side(self) -> Side {
  if @y.abs() >= @x.abs() {
    if @y >= 0.0 { 0 } else { 2 }
  } else {
    if @x >= 0.0 { 1 } else { 3 }
  }
}

// Returns the sinh of the distance to a side's line, which is negative beyond it.
pub fn Point.gap_to_side(self, side: Side) -> F64 {
  @t * sinh_to_side - @after_turning(side).y * cosh_to_side
}

// Returns the sinh of the distance to the nearest corner of the room.
pub fn Point.gap_to_corner(self) -> F64 {
  cosh = @t * cosh_to_corner - (@x.abs() + @y.abs()) * sinh_to_corner / F64(2).sqrt()
  (cosh * cosh - 1.0).abs().sqrt()
}

// A room in view. Its sides are counted from the one that `pose` faces.
pub type Seen {
  pub readonly pose: Pose,
  pub readonly is_open: List<Bool>,
  beyond: [Size?; 4] = [none, none, none, none],
}

fn Seen.new(maze: Maze, take pose: Pose) -> Seen {
  is_open = List.filled_by(4, side => maze.is_open((copy pose).turned(side)))
  Seen { pose, is_open }
}

// The rooms that have been looked at so far, of which the first is the viewer's. A room is listed
// once for each route by which a line of sight has reached it.
pub type Sight { maze: Maze, pub readonly rooms: List<Seen> }

pub fn Sight.new(maze: Maze, pose: Pose) -> Sight { Sight { maze, rooms: [Seen.new(maze, pose)] } }

// A point that's this little beyond a side counts as inside, so that rounding can't pass it back
// and forth between two rooms.
const tolerance = 1e-9

// Returns the index of the room that holds `point`, and the point as it's seen from there.
pub fn Sight.locate(edit self, point: Point) -> (Size, Point) {
  var index: Size = 0, local = point
  loop {
    side = local.nearest_side()
    if local.gap_to_side(side) > -tolerance { return (index, local) }
    local = local.after_turning(side).after_walking(step_length)
    index = @room_beyond(index, side)
  }
}

fn Sight.room_beyond(edit self, index: Size, side: Side) -> Size {
  if @rooms[index].beyond[side] is some(known) { return known }
  added = @rooms.size
  @rooms.push(Seen.new(@maze, @rooms[index].pose.turned(side).stepped()))
  @rooms[index].beyond[side] = added
  added
}
