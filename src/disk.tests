import random
import ./helpers/cells { Cell, cells_in, chalk_cyan, hint_green, home_gold, player_red }
import ./tiling { pose_after }
import ./walker { Walker }

fn picture(scene: Scene, columns: Int, rows: Int) -> List<List<Char>> {
  var frame = Frame.new((columns, rows))
  draw(edit frame, scene)
  frame.text().lines().map(line => line.pad_end(columns).char_list())
}

// Returns whether there's ink across the line from the middle of a picture through one side of the
// middle room. That side is about a quarter of the way to the rim.
fn has_ink_on(cells: List<List<Char>>, side: Int) -> Bool {
  rows = cells.size
  columns = cells[0].size
  radius = min(columns / 2, rows)
  (right, down) = [(0, -1), (1, 0), (0, 1), (-1, 0)][side]
  for distance in radius * 22 / 100..=radius * 36 / 100 {
    cell = cells[(rows + down * distance) / 2][columns / 2 + right * distance]
    if cell is not ' ' | '·' { return true }
  }

  false
}

test "the middle room's walls are drawn where they are, and its doors are left clear" {
  (columns, rows) = each((50, 24), (49, 25), (80, 21), (60, 40), (130, 50))
  var walker = Walker.new(Maze { seed: 3 }, 0), walls = 0
  for at in 0..60 {
    _ = walker.make(if at % 3 == 2 { Move.turn_right } else { Move.forward })
    cells = picture(Scene { maze: walker.maze, pose: walker.pose }, columns, rows)
    for side in 0..4 {
      is_open = walker.maze.is_open(walker.pose.turned(side))
      expect has_ink_on(cells, side) == not is_open
      if not is_open { walls += 1 }
    }
  }

  expect walls > 20
}

test "the disk reaches the top and bottom of a wide frame, and leaves its corners alone" {
  cells =
    picture(Scene { maze: Maze { seed: 1 }, pose: Pose { room: Room.home(), facing: 0 } }, 80, 24)
  expect cells[0].any(cell => cell != ' ') and cells[23].any(cell => cell != ' ')
  expect cells.all(row => row[..16].all(cell => cell == ' ') and row[64..].all(cell => cell == ' '))
}

// Returns the column and row of each cell that holds `glyph`.
fn places_of(cells: List<List<Char>>, glyph: Char) -> List<(Int, Int)> {
  var places = List<(Int, Int)>()
  for row, line in cells {
    for column, cell in line {
      if cell == glyph { places.push((column, row)) }
    }
  }

  places
}

test "home and chalk are each labeled once, in the middle of their rooms" {
  pose = Pose { room: Room.home(), facing: 0 }.stepped()
  var chalk = Chalk.new()
  chalk.toggle(pose.turned(1).stepped().room)
  chalk.toggle(pose.stepped().room)
  cells = picture(Scene { maze: Maze { seed: 1 }, pose, chalk }, 49, 25)
  expect places_of(cells, '⌂') == [(24, 18)]
  expect places_of(cells, 'A') == [(36, 12)] and places_of(cells, 'B') == [(24, 6)]
}

test "a hint's arrow crosses the side that it points through, and no other" {
  pose = Pose { room: Room.home(), facing: 0 }
  direction = each(0..4)
  cells = picture(Scene { maze: Maze { seed: 1 }, pose, hint: direction }, 48, 24)
  for side in 0..4 { expect has_ink_on(cells, side) == (side == direction) }
}

test "a glide starts from the picture before the move, and ends at the one after it" {
  var walker = Walker.new(Maze { seed: 2 }, 1)
  expect walker.make(:forward) and walker.make(:turn_left)
  before = Scene { maze: walker.maze, pose: walker.pose }
  move = each(Move.all)
  expect walker.make(move)
  after = Scene { maze: walker.maze, pose: walker.pose }
  expect picture(Scene { ..after, lag: Lag { move, share: 1.0 } }, 49, 25)
    == picture(before, 49, 25)
  expect picture(Scene { ..after, lag: Lag { move, share: 0.0 } }, 49, 25) == picture(after, 49, 25)
}

test "a frame can be too small to show anything" {
  scene = Scene { maze: Maze { seed: 1 }, pose: Pose { room: Room.home(), facing: 0 } }
  rows = each(0..4)
  expect picture(scene, each(0..6), rows).size <= rows
}

// The rest compares the disk with a model that shares nothing with sight.stet. It takes the disk as
// the complex numbers, and moves about it by Möbius maps.
data Complex { up: F64, right: F64 }

// Returns where this point of the disk goes when the middle slides up to `reach`.
fn Complex.slid(self, reach: F64) -> Complex {
  (a, b, c, d) = (@up + reach, @right, 1.0 + reach * @up, reach * @right)
  Complex { up: (a * c + b * d) / (c * c + d * d), right: (b * c - a * d) / (c * c + d * d) }
}

fn Complex.turned(self, quarters_right: Int) -> Complex {
  var point = self
  for _ in 0..quarters_right { point = Complex { up: -point.right, right: point.up } }
  point
}

// How far up the disk the next room's middle is, and the side between: φ^-1.5, and half that way.
const to_next_room = 0.485868
const to_side = 0.259264

// Beside the middle of a room, and clear of the player, any chalk and the walls.
const bare_floor = Complex { up: -0.15, right: 0.15 }

const corner = Complex { up: 0.2814, right: 0.2814 }

type Chart { rows: Size, cells: Map<(Int, Int), Cell> }

// By default, the disk is large enough to show the rooms two steps away in full.
fn Chart.new(scene: Scene, rows: Size = 70) -> Chart {
  var frame = Frame.new((2 * rows, rows))
  draw(edit frame, scene)
  Chart { rows, cells: Map.of(cells_in(frame), cell => ((cell.column, cell.row), cell)) }
}

// Returns the cell that shows `local`, a point of the room that's reached by turning and stepping.
fn Chart.cell_at(self, turns: [Int], local: Complex) -> Cell {
  var point = local
  for turn in reverse turns { point = point.slid(to_next_room).turned(turn) }
  radius = F64(@rows)
  column = (radius + (radius + 1.0) * point.right).floor().to_int() else panic("not a number")
  row = ((radius - (radius + 1.0) * point.up) / 2.0).floor().to_int() else panic("not a number")
  @cells.get((column, row)) else panic("that's off the disk")
}

// Returns the turns that lead to each room within two steps, walls or not, and the pose there.
fn rooms_near(pose: Pose) -> List<(List<Int>, Pose)> {
  var rooms: List<(List<Int>, Pose)> = [([], pose)]
  for first in 0..4 {
    next = pose.turned(first).stepped()
    rooms.push(([first], next))
    for second in [0, 1, 3] { rooms.push(([first, second], next.turned(second).stepped())) }
  }

  rooms
}

// Returns the poses on a short wander that begins in `ring`, and then turns round on the spot.
fn poses_in_ring(ring: Size) -> List<Pose> {
  var rng = random.new(u64(ring)), pose = Pose { room: Room.home(), facing: 0 }
  while pose.room.ring() < ring { pose = pose.turned(rng.below(4)).stepped() }
  [pose, pose.turned(1), pose.turned(2), pose.turned(3), pose.stepped(), pose.turned(1).stepped()]
}

test "every wall, door and chalk mark within two steps is drawn where it lies" {
  maze = Maze { seed: 5 }
  poses = poses_in_ring(each(1, 40))
  var chalk = Chalk.new()
  for at, (_, near) in rooms_near(poses[0]) {
    if at % 3 == 2 { chalk.toggle(near.room) }
  }

  for pose in poses {
    chart = Chart.new(Scene { maze, pose, chalk })
    for (turns, near) in rooms_near(pose) {
      for side in 0..4 {
        glyph = chart.cell_at(turns, Complex { up: to_side, right: 0.0 }.turned(side)).glyph
        expect (glyph is ' ' | '·') == maze.is_open(near.turned(side))
      }

      // This is just behind the player, who covers the very middle of the first room.
      background = chart.cell_at(turns, Complex { up: -0.1, right: 0.0 }).style.background
      expect (background == chalk_cyan) == (chalk.mark_in(near.room) is not none)
    }
  }
}

test "on a small terminal, no wall within two steps is left out" {
  maze = Maze { seed: 5 }
  for pose in poses_in_ring(each(1, 40)) {
    chart = Chart.new(Scene { maze, pose }, 24)
    for (turns, near) in rooms_near(pose) {
      for side in 0..4 {
        glyph = chart.cell_at(turns, Complex { up: to_side, right: 0.0 }.turned(side)).glyph
        expect maze.is_open(near.turned(side)) or glyph is not ' ' | '·'
      }
    }
  }
}

test "home's doors are dotted lines, with a pillar at each end" {
  chart = Chart.new(Scene { maze: Maze { seed: 5 }, pose: Pose { room: Room.home(), facing: 0 } })
  for side in 0..4 {
    expect chart.cell_at([], corner.turned(side)).glyph == '█'
    expect [-0.015, 0.0, 0.015].any(offset => {
      chart.cell_at([], Complex { up: to_side + offset, right: 0.0 }.turned(side)).glyph == '·'
    })
  }
}

// Returns how many cells of each row have ink of this color, from the top down.
fn Chart.widths(self, color: Color) -> List<Int> {
  var widths = Map<Int, Int>()
  for (_, row), cell in @cells {
    if cell.style.color == color { widths.increment(row) }
  }

  widths.values()
}

test "the player and a hint that's ahead both point up the screen" {
  pose = Pose { room: Room.home(), facing: 0 }
  widths =
    Chart.new(Scene { maze: Maze { seed: 5 }, pose, hint: 0 }).widths(each(player_red, hint_green))
  expect widths[0] < widths[2] < widths[4] and widths[0] < widths[widths.size - 1]
}

test "a cell's character has ink just where its pixels do" {
  (top, bottom, glyph) = each(
    ("..", "..", " "),
    ("#.", "..", "▘"),
    (".#", "..", "▝"),
    ("##", "..", "▀"),
    ("..", "#.", "▖"),
    ("#.", "#.", "▌"),
    (".#", "#.", "▞"),
    ("##", "#.", "▛"),
    ("..", ".#", "▗"),
    ("#.", ".#", "▚"),
    (".#", ".#", "▐"),
    ("##", ".#", "▜"),
    ("..", "##", "▄"),
    ("#.", "##", "▙"),
    (".#", "##", "▟"),
    ("##", "##", "█"),
  )

  var pixels: [Pixel?; 4] = [none, none, none, none]
  for at, mark in (top + bottom).bytes {
    pixels[at] = Pixel { layer: if mark == '#' { :ink } else { :floor }, color: wall_color }
  }

  expect cell_of(pixels).0 == glyph
}

test "a room has one color from every side, which its neighbors don't have, and home is gold" {
  maze = Maze { seed: 5 }
  var colors = Map<Room, Color>()
  for pose in poses_in_ring(each(1, 40)) {
    chart = Chart.new(Scene { maze, pose })
    for (turns, near) in rooms_near(pose) {
      color = chart.cell_at(turns, bare_floor).style.background
      expect colors.get_or_insert(near.room, color) == color
      expect (color == home_gold) == near.room.is_home()
    }
  }

  for room, color in colors {
    for facing in 0..4 {
      expect colors.get(Pose { room, facing }.stepped().room) != color
    }
  }
}

test "no two floors have the same color" {
  colors = floor_colors.flat_map(row => row.map(floor => floor.color()))
  expect Set.of(colors + [home_gold, chalk_cyan]).size == colors.size + 2
}

// Returns the pairs of rooms that look joined, since a bare pixel of one touches a bare pixel of
// the other. It leaves out the last two columns before the rim, where walls fade away.
fn rooms_that_look_joined(scene: Scene, columns: Size, rows: Size) -> Set<(Room, Room)> {
  var frame = Frame.new((columns, rows))
  draw(edit frame, scene)
  lens = Lens.new(columns, rows)
  inner_lens = Lens { ..lens, radius: lens.radius - 2.0 }
  var sight = Sight.new(scene.maze, scene.pose), bare = Map<(Int, Int), Size>()
  for Cell { column, row, glyph, .. } in cells_in(frame) {
    shape = quadrants.find("{glyph}") else 0
    for quadrant in 0..4 {
      point = inner_lens.point(column, row, quadrant) else continue
      if (shape >> quadrant) % 2 == 1 { continue }
      (index, _) = sight.locate(scene.caught_up(point))
      bare[(2 * column + quadrant % 2, 2 * row + quadrant / 2)] = index
    }
  }

  var pairs = Set<(Room, Room)>()
  for (x, y), here in bare {
    for beside in [(x + 1, y), (x - 1, y), (x, y + 1), (x, y - 1)] {
      there = bare.get(beside) else continue
      if here != there {
        pairs.add((sight.rooms[here].pose.room, sight.rooms[there].pose.room))
      }
    }
  }

  pairs
}

test "on a terminal of 30 rows, a wall two steps away reaches its pillar" {
  maze = Maze { seed: 2 }
  pose = Pose { room: Room.home(), facing: 0 }
  wall = pose.turned(1).stepped().turned(1).stepped()
  expect not maze.is_open(wall)
  expect not rooms_that_look_joined(Scene { maze, pose }, 60, 30)
    .has((wall.room, wall.stepped().room))
}

fn rooms_through_doors(maze: Maze, room: Room) -> List<Room> {
  doors = List.filled_by(4, facing => Pose { room, facing }).filter(door => maze.is_open(door))
  doors.map(door => door.stepped().room)
}

type DiskWidth = Int where 14 <= it <= 80
type Percent = Int where 0 <= it <= 100

test "rooms look joined only through doors, at any size and throughout a glide" (
  seed: u64,
  turns: [Side; 5],
  columns: DiskWidth,
  glide: (Move, Percent)?,
) {
  maze = Maze { seed }
  var pose = Pose { room: Room.home(), facing: 0 }
  for turn in turns { pose = pose.stepped().turned(turn) }
  lag = glide.map(((move, percent)) => Lag { move, share: F64(percent) / 100.0 })
  joined = rooms_that_look_joined(Scene { maze, pose, lag }, columns, columns.ceil_div(2))
  for (one, other) in joined {
    // Two pixels beside a pillar can have the corner of a third room between them.
    next = rooms_through_doors(maze, one)
    expect next.has(other) or next.any(middle => rooms_through_doors(maze, middle).has(other))
  }
}

test "the doors of the nearest five rooms look open, on a disk of 11 to 40 rows" {
  maze = Maze { seed: 5 }
  rows = each(11..=40)
  pose = poses_in_ring(7)[rows % 6]
  joined = rooms_that_look_joined(Scene { maze, pose }, 2 * rows, rows)
  for (turns, near) in rooms_near(pose) {
    if turns.size > 1 { continue }
    for beyond in rooms_through_doors(maze, near.room) { expect joined.has((near.room, beyond)) }
  }
}

test "a disk of any size shows the player, their room's walls and doors, and a hint" {
  maze = Maze { seed: 5 }
  room = poses_in_ring(7)[0].room
  (columns, rows) = (each(1..=22), each(1..=11))
  for facing in 0..4 {
    pose = Pose { room, facing }
    var frame = Frame.new((columns, rows))
    draw(edit frame, Scene { maze, pose, hint: pose.turns_to(maze.hint(room)) })
    cells = cells_in(frame)
    has_disk = cells.any(cell => cell.style != Style {})
    if columns >= 14 and rows >= 7 { expect has_disk }
    if not has_disk { continue }
    for color in [player_red, hint_green] { expect cells.any(cell => cell.style.color == color) }
    joined = rooms_that_look_joined(Scene { maze, pose }, columns, rows)
    for side in 0..4 {
      expect joined.has((room, pose.turned(side).stepped().room)) == maze.is_open(pose.turned(side))
    }
  }
}

fn chalk_in(rooms: [Room]) -> Chalk {
  var chalk = Chalk.new()
  for room in rooms { chalk.toggle(room) }
  chalk
}

// Returns how many pixels of home there are in each cell that has any.
fn pixels_of_home(scene: Scene, columns: Size, rows: Size) -> Map<(Int, Int), Int> {
  lens = Lens.new(columns, rows)
  var sight = Sight.new(scene.maze, scene.pose), counts = Map<(Int, Int), Int>()
  for row in 0..rows {
    for column in 0..columns {
      for quadrant in 0..4 {
        point = lens.point(column, row, quadrant) else continue
        (index, _) = sight.locate(scene.caught_up(point))
        if sight.rooms[index].pose.room.is_home() { counts.increment((column, row)) }
      }
    }
  }

  counts
}

// Chalks the rooms around home, and then home too, and checks what each does to the picture.
fn expect_chalk_to_spare_home(scene: Scene, columns: Size) {
  rows = columns.ceil_div(2)
  around = rooms_near(pose_after([]))[1..].map(((_, near)) => near.room)
  bare = picture(scene, columns, rows)
  before = picture(Scene { ..scene, chalk: chalk_in(around) }, columns, rows)
  after = picture(Scene { ..scene, chalk: chalk_in(around + [Room.home()]) }, columns, rows)
  expect places_of(before, '⌂') == places_of(bare, '⌂')
  expect places_of(after, '⌂') == places_of(bare, '⌂')

  // Home's letter is all that's new. It shows just if a bare cell is at least half inside home.
  letter = Mark { number: around.size }.letter()
  free = pixels_of_home(scene, columns, rows)
    .filter(((column, row), pixels) => pixels >= 2 and before[row][column] is ' ' | '·')
  places = places_of(after, letter)
  expect places.size == min(free.size, 1) and places.all(place => free.has(place))
  var expected = copy before
  for (column, row) in places { expected[row][column] = letter }
  expect after == expected
}

// Near the rim, one cell can show parts of several rooms.
test "chalk in home or beside it never hides the ⌂, two and three steps away" {
  columns = each(14, 18, 30, 48)
  walks: List<List<Side>> = [[0, 0], [0, 1], [0, 3], [0, 0, 0], [0, 0, 1], [0, 1, 0], [0, 1, 3]]
  for turns in walks {
    for turn in 0..4 {
      pose = pose_after(turns).turned(turn)
      expect_chalk_to_spare_home(Scene { maze: Maze { seed: 5 }, pose }, columns)
    }
  }
}

type ShortWalk = List<Side> where it.size <= 4

test "chalk never hides the ⌂, and shows in home if it fits, at any size and throughout a glide" (
  seed: u64,
  walk: ShortWalk,
  turn: Side,
  columns: DiskWidth,
  glide: (Move, Percent)?,
) {
  lag = glide.map(((move, percent)) => Lag { move, share: F64(percent) / 100.0 })
  scene = Scene { maze: Maze { seed }, pose: pose_after(walk).turned(turn), lag }
  expect_chalk_to_spare_home(scene, columns)
}

// Returns the pose from which turning and stepping ends at `end`.
fn pose_before(turns: [Side], end: Pose) -> Pose {
  var pose = copy end
  for turn in reverse turns { pose = pose.turned(2).opposite().turned((4 - turn) % 4) }
  pose
}

test "home and chalk three steps away are labeled where they lie, in every direction" {
  maze = Maze { seed: 5 }
  rows = each(24, 50)
  turns: List<Side> = [each(0..4), each(0, 1, 3), each(0, 1, 3)]
  targets = [(pose_after([]), '⌂', home_gold), (pose_after([0]).turned(2), 'A', chalk_cyan)]
  for (end, glyph, color) in targets {
    chalk = chalk_in(if glyph == 'A' { [end.room] } else { [] })
    chart = Chart.new(Scene { maze, pose: pose_before(turns, end), chalk }, rows)
    middle = chart.cell_at(turns, Complex { up: 0.0, right: 0.0 })
    labels = chart.cells.values().filter(cell => cell.glyph == glyph)
    expect labels.size == 1

    // A room's middle can lie just on the line between two cells.
    expect (labels[0].column - middle.column).abs() + (labels[0].row - middle.row).abs() <= 1

    // On the smaller disk, fog has dimmed the colors by then.
    if rows == 50 { expect labels[0].style.background == color }
  }
}
