import ./walker { Walker }

fn picture(scene: Scene, columns: Int, rows: Int) -> List<List<Char>> {
  var frame = Frame.new((columns, rows))
  draw(edit frame, scene)
  frame.text().lines().map(line => line.pad_end(columns).char_list())
}

// Returns whether there's ink across the line from the middle of a picture through one side of the
// middle room. That side is about a quarter of the way to the rim.
fn has_ink_on(cells: List<List<Char>>, side: Int) -> Bool {
  rows = cells.size
  columns = cells[0].size
  radius = min(columns / 2, rows)
  (right, down) = [(0, -1), (1, 0), (0, 1), (-1, 0)][side]
  for distance in radius * 22 / 100..=radius * 36 / 100 {
    cell = cells[(rows + down * distance) / 2][columns / 2 + right * distance]
    if cell is not ' ' | '·' { return true }
  }

  false
}

test "the middle room's walls are drawn where they are, and its doors are left clear" {
  (columns, rows) = each((50, 24), (49, 25), (80, 21), (60, 40), (130, 50))
  var walker = Walker.new(Maze { seed: 3 }, 0), walls = 0
  for at in 0..60 {
    _ = walker.make(if at % 3 == 2 { Move.turn_right } else { Move.forward })
    cells = picture(Scene { maze: walker.maze, pose: walker.pose }, columns, rows)
    for side in 0..4 {
      is_open = walker.maze.is_open(walker.pose.turned(side))
      expect has_ink_on(cells, side) == not is_open
      if not is_open { walls += 1 }
    }
  }

  expect walls > 20
}

test "the disk reaches the top and bottom of a wide frame, and leaves its corners alone" {
  cells =
    picture(Scene { maze: Maze { seed: 1 }, pose: Pose { room: Room.home(), facing: 0 } }, 80, 24)
  expect cells[0].any(cell => cell != ' ') and cells[23].any(cell => cell != ' ')
  expect cells.all(row => row[..16].all(cell => cell == ' ') and row[64..].all(cell => cell == ' '))
}

// Returns the column and row of each cell that holds `glyph`.
fn places_of(cells: List<List<Char>>, glyph: Char) -> List<(Int, Int)> {
  var places = List<(Int, Int)>()
  for row, line in cells {
    for column, cell in line {
      if cell == glyph { places.push((column, row)) }
    }
  }

  places
}

test "home and chalk are each labeled once, in the middle of their rooms" {
  pose = Pose { room: Room.home(), facing: 0 }.stepped()
  var chalk = Chalk.new()
  chalk.toggle(pose.turned(1).stepped().room)
  chalk.toggle(pose.stepped().room)
  cells = picture(Scene { maze: Maze { seed: 1 }, pose, chalk }, 49, 25)
  expect places_of(cells, '⌂') == [(24, 18)]
  expect places_of(cells, 'A') == [(36, 12)] and places_of(cells, 'B') == [(24, 6)]
}

test "a hint's arrow crosses the side that it points through, and no other" {
  pose = Pose { room: Room.home(), facing: 0 }
  direction = each(0..4)
  cells = picture(Scene { maze: Maze { seed: 1 }, pose, hint: direction }, 48, 24)
  for side in 0..4 { expect has_ink_on(cells, side) == (side == direction) }
}

test "a glide starts from the picture before the move, and ends at the one after it" {
  var walker = Walker.new(Maze { seed: 2 }, 1)
  expect walker.make(:forward) and walker.make(:turn_left)
  before = Scene { maze: walker.maze, pose: walker.pose }
  move = each(Move.all)
  expect walker.make(move)
  after = Scene { maze: walker.maze, pose: walker.pose }
  expect picture(Scene { ..after, lag: Lag { move, share: 1.0 } }, 49, 25)
    == picture(before, 49, 25)
  expect picture(Scene { ..after, lag: Lag { move, share: 0.0 } }, 49, 25) == picture(after, 49, 25)
}

test "a frame can be too small to show anything" {
  scene = Scene { maze: Maze { seed: 1 }, pose: Pose { room: Room.home(), facing: 0 } }
  rows = each(0..4)
  expect picture(scene, each(0..6), rows).size <= rows
}
