// Paints the maze as a disk of colored characters.
//
// Each cell is four pixels, drawn with a quadrant block. Walls and pillars are always the block's
// ink and floors are its background, so the maze can still be read on a terminal with no colors.
import extra/tui { Color, Frame, Style }
import ./chalk { Chalk, Mark }
import ./maze { Maze }
import ./sight { Point, Seen, Sight, step_length }
import ./tiling { Pose, Room, Side }
import ./walker { Move }

// How far the view is behind the player's last move, from 1 as it's made to 0 once it's caught up.
pub data Lag { move: Move, share: F64 }

// What there is to draw.
pub data Scene {
  maze: Maze,
  pose: Pose,
  chalk: Chalk = Chalk.new(),
  hint: Side? = none,  // how many quarter turns to the right the hinted door is
  lag: Lag? = none,
}

// Takes a point as the view shows it, and returns it as it's seen from the player's pose.
fn Scene.caught_up(self, point: Point) -> Point {
  lag = @lag else return point
  match lag.move {
    :forward => point.after_walking(lag.share * step_length)
    :backward => point.after_walking(-lag.share * step_length)
    :turn_left => point.after_swiveling(-lag.share)
    :turn_right => point.after_swiveling(lag.share)
  }
}

data Rgb { red: F64, green: F64, blue: F64 }

fn rgb(red: u8, green: u8, blue: u8) -> Rgb {
  Rgb { red: F64(red), green: F64(green), blue: F64(blue) }
}

// Returns the color that's `share` of the way from this one to `other`.
fn Rgb.mixed(self, other: Rgb, share: F64) -> Rgb {
  Rgb {
    red: @red + (other.red - @red) * share,
    green: @green + (other.green - @green) * share,
    blue: @blue + (other.blue - @blue) * share,
  }
}

fn channel(value: F64) -> u8 { u8(value.round().to_int_clamped(0, 255)) }

fn Rgb.color(self) -> Color { :rgb(channel(@red), channel(@green), channel(@blue)) }

const fog_color = rgb(18, 18, 30)
const wall_color = rgb(225, 222, 235)
const pillar_color = rgb(255, 255, 255)
const player_color = rgb(255, 40, 70)
const chalk_color = rgb(135, 255, 255)
const hint_color = rgb(95, 255, 0)
const home_color = rgb(255, 175, 0)

// A room keeps its color, which gives the player something to remember it by. These are all among
// the standard 256, since other dark colors turn gray on a terminal that has only those.
// Each row is for one of the tiling's shades, so neighbors never look alike.
const floor_colors = [
  [rgb(0, 0, 135), rgb(0, 95, 175)],
  [rgb(95, 95, 175), rgb(95, 95, 95)],
  [rgb(0, 95, 0), rgb(0, 95, 95)],
  [rgb(95, 0, 135), rgb(95, 0, 95)],
]

// These are lengths in the plane, where a room is about 1.06 wide.
const wall_radius = 0.045
const pillar_radius = 0.11
const chalk_radius = 0.36

// The grain is how much of the plane one column covers. As it grows toward the rim, colors fade
// and details are left out, since they would only be noise.
const clear_grain = 0.25
const foggy_grain = 0.9
const last_doorway_grain = 0.25
const last_wall_grain = 0.5

// The index has a bit for each pixel that's ink: top left, top right, bottom left, bottom right.
const quadrants: [Str; 16] = [
  " ", "▘", "▝", "▀", "▖", "▌", "▞", "▛", "▗", "▚", "▐", "▜", "▄", "▙", "▟", "█",
]

// Maps places on the screen to the unit disk. A cell is taken to be twice as tall as it's wide, and
// lengths on the screen are in columns.
data Lens { middle_x: F64, middle_y: F64, radius: F64, scale: F64 }

// The last column of the true disk would hold endlessly many rooms, so it's left off the screen.
const cropped_columns = 1.0

fn Lens.new(columns: Size, rows: Size) -> Lens {
  radius = min(F64(columns) / 2.0, F64(rows))
  Lens {
    middle_x: F64(columns) / 2.0,
    middle_y: F64(rows),
    radius,
    scale: radius + cropped_columns,
  }
}

// Returns the point that a pixel shows, or none if it's off the disk.
fn Lens.point(self, column: Size, row: Size, quadrant: Size) -> Point? {
  x = F64(column) + 0.25 + 0.5 * F64(quadrant % 2) - @middle_x
  y = @middle_y - (2.0 * F64(row) + 0.5 + F64(quadrant / 2))
  if x * x + y * y > @radius * @radius { return none }
  Point.from_disk(x / @scale, y / @scale)
}

fn Lens.grain(self, point: Point) -> F64 { (point.t + 1.0) / @scale }

type Layer = ink | floor | doorway

// A character that's written in the middle of a room. Home's is its ⌂, even when it's chalked.
type Label = home | chalk(Mark)

// `off_center` grows with the distance from the middle of the pixel's room.
data Pixel { layer: Layer, color: Rgb, label: Label? = none, off_center: F64 = 0.0 }

// The player is an arrowhead that always points up from the middle of the screen.
fn is_on_player(point: Point) -> Bool {
  point.y < 0.27 - 2.0 * point.x.abs() and point.y > -0.1 - 0.5 * point.x.abs()
}

// A hint is an arrow that goes through a door of the middle room.
fn is_on_hint(point: Point, direction: Side) -> Bool {
  Point { x, y, .. } = point.after_turning(direction)
  if y < 0.62 { y > 0.33 and x.abs() < 0.065 } else { y < 1.1 - 1.7 * x.abs() }
}

data Floor { color: Rgb, label: Label?, is_chalked: Bool }

fn Scene.floor(self, room: Room) -> Floor {
  color = if room.is_home() {
    home_color
  } else {
    floor_colors[room.shade()][@maze.luck(room) >> 63]
  }

  mark = @chalk.mark_in(room)
  label: Label? = if room.is_home() { :home } else { mark.map(made => Label.chalk(made)) }
  Floor { color, label, is_chalked: mark is not none }
}

// Returns the sinh of the distance to the room's nearest wall. Beside a pillar, a point can be on a
// wall's line although it's nearer to a door.
fn gap_to_wall(seen: Seen, local: Point) -> F64 {
  var gap = F64.infinity()
  for side in 0..4 {
    if not seen.is_open[side] { gap = min(gap, local.gap_to_side(side)) }
  }

  gap
}

// Returns what's at `local` in the room `seen`, before any fog.
fn room_pixel(seen: Seen, floor: Floor, local: Point, grain: F64) -> Pixel {
  is_chalked = floor.is_chalked and local.t < chalk_radius.cosh()
  color = if is_chalked { chalk_color } else { floor.color }
  ground = Pixel { layer: :floor, color, label: floor.label, off_center: local.t }

  // A line that's thinner than a pixel would break up, and a wall would then look like a door.
  half_pixel = 0.55 * grain
  if grain > last_wall_grain {
    ground
  } else if local.gap_to_corner() < max(pillar_radius, half_pixel) {
    Pixel { layer: :ink, color: pillar_color }
  } else if gap_to_wall(seen, local) < max(wall_radius, half_pixel) {
    Pixel { layer: :ink, color: wall_color }
  } else if local.gap_to_side(local.nearest_side()) < half_pixel and grain < last_doorway_grain {
    Pixel { ..ground, layer: :doorway }
  } else {
    ground
  }
}

// `floors` has an entry for each of the sight's rooms, so that each is looked up only once.
type Painter { scene: read Scene, sight: Sight, floors: List<Floor> = [] }

fn Painter.pixel(edit self, shown: Point, grain: F64) -> Pixel {
  if is_on_player(shown) { return Pixel { layer: :ink, color: player_color } }
  point = @scene.caught_up(shown)
  if @scene.hint is some(direction) and is_on_hint(point, direction) {
    return Pixel { layer: :ink, color: hint_color }
  }

  (index, local) = @sight.locate(point)
  for seen in @sight.rooms[@floors.size..] { @floors.push(@scene.floor(seen.pose.room)) }
  pixel = room_pixel(@sight.rooms[index], @floors[index], local, grain)
  fog = ((grain - clear_grain) / (foggy_grain - clear_grain)).clamp(0.0, 1.0)
  Pixel { ..pixel, color: pixel.color.mixed(fog_color, 0.85 * fog) }
}

// An average of colors.
type Blend { color: Rgb = fog_color, count: Size = 0 }

fn Blend.add(edit self, color: Rgb) {
  @count += 1
  @color = @color.mixed(color, 1.0 / F64(@count))
}

// Returns the character and style that show a cell's pixels, where none is off the disk.
fn cell_of(pixels: [Pixel?; 4]) -> (Str, Style) {
  is_on_rim = pixels.any(pixel => pixel is none)
  var ink = Blend {}, paper = Blend {}, shape = 0
  for quadrant, maybe in pixels {
    pixel = maybe else continue
    if is_on_rim or pixel.layer is :ink {
      ink.add(pixel.color)
      shape += 1 << quadrant
    } else {
      paper.add(pixel.color)
    }
  }

  if is_on_rim {
    return (quadrants[shape], Style { color: ink.color.color() })
  }

  background = paper.color.color()

  // Only the left half is asked, so that a dotted line is one cell wide.
  if shape == 0 and (pixels[0]?.layer == :doorway or pixels[2]?.layer == :doorway) {
    return ("·", Style { color: paper.color.mixed(wall_color, 0.55).color(), background })
  }

  (quadrants[shape], Style { color: ink.color.color(), background })
}

// A cell where a label could go. `pixels` is how many of its four are in the label's room.
data LabelCell { place: (Size, Size), pixels: Size, off_center: F64, background: Rgb }

// Notes the cell for the label of each room that it shows. A label never covers any ink.
fn offer_cell(edit cells: Map<Label, List<LabelCell>>, place: (Size, Size), pixels: [Pixel?; 4]) {
  if pixels.any(pixel => pixel is none or pixel?.layer == :ink) { return }
  for maybe in pixels {
    pixel = maybe else continue
    label = pixel.label else continue
    cells.get_or_insert(label, []).push(LabelCell {
      place,
      pixels: pixels.count(other => other?.label == label),
      off_center: pixel.off_center,
      background: pixel.color,
    })
  }
}

fn LabelCell.write(self, edit frame: Frame, glyph: Char) {
  style = Style { color: fog_color.color(), background: @background.color() }
  frame.put(@place.0, @place.1, "{glyph}", style)
}

// Each label goes in the cell that's nearest the middle of its room.
fn write_labels(edit frame: Frame, offered: Map<Label, List<LabelCell>>, home_mark: Mark?) {
  var taken = Set<(Size, Size)>()
  for label, cells in offered {
    :chalk(mark) = label else continue
    middle = cells.min_by(cell => cell.off_center) else continue
    middle.write(edit frame, mark.letter())
    taken.add(middle.place)
  }

  // Near the rim, rooms can share a cell. The ⌂ comes after their letters, so that none hides it.
  home_cells = offered.get(:home) else return
  middle = home_cells.min_by(cell => cell.off_center) else return
  middle.write(edit frame, '⌂')
  taken.add(middle.place)

  // In a cell that's less than half inside home, its letter would seem to be another room's.
  mark = home_mark else return
  free = home_cells.filter(cell => cell.pixels >= 2 and not taken.has(cell.place))
  if free.min_by(cell => (-cell.pixels, cell.off_center)) is some(best) {
    best.write(edit frame, mark.letter())
  }
}

// A smaller disk can't show the player, a hint and the walls of the middle room.
pub const fewest_rows = 7

// Draws the largest disk that fits in the middle of the frame, or nothing if that's too small.
pub fn draw(edit frame: Frame, scene: Scene) {
  lens = Lens.new(frame.columns, frame.rows)
  if lens.radius < F64(fewest_rows) { return }

  var painter = Painter { scene, sight: Sight.new(scene.maze, scene.pose) }
  var label_cells = Map<Label, List<LabelCell>>()
  for row in 0..frame.rows {
    for column in 0..frame.columns {
      var pixels: [Pixel?; 4] = [none, none, none, none]
      for quadrant in 0..4 {
        point = lens.point(column, row, quadrant) else continue
        pixels[quadrant] = painter.pixel(point, lens.grain(point))
      }

      if pixels.all(pixel => pixel is none) { continue }
      (glyph, style) = cell_of(pixels)
      frame.put(column, row, glyph, style)
      offer_cell(edit label_cells, (column, row), pixels)
    }
  }

  write_labels(edit frame, label_cells, scene.chalk.mark_in(Room.home()))
}
