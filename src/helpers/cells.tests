// Reads a frame back as cells, so that tests can ask where something is and what color it has.
import extra/tui { Color, Frame, Style }

pub data Cell { column: Int, row: Int, glyph: Char, style: Style }

// Every character that the game draws is one column wide.
pub fn cells_in(frame: Frame) -> List<Cell> {
  var cells = List<Cell>()
  for row, runs in frame.runs() {
    var column = 0
    for run in runs {
      for glyph in run.text.chars {
        cells.push(Cell { column, row, glyph, style: run.style })
        column += 1
      }
    }
  }

  cells
}

pub const player_red = Color.rgb(255, 40, 70)
pub const hint_green = Color.rgb(95, 255, 0)
pub const chalk_cyan = Color.rgb(135, 255, 255)
pub const home_gold = Color.rgb(255, 175, 0)

// At 80 by 24, the panel of words is from this column on, and the disk is before it.
pub const panel_column = 48

// The program writes this as it gives the screen back to the shell.
pub const leave_screen = "\x1b[?1049l"

// Reads the cells row by row, with one space between each two words.
pub fn words_of(cells: [Cell]) -> Text {
  var text = "", row = 0
  for cell in cells {
    if cell.row != row { text.push(' ') }
    text.push_char(cell.glyph)
    row = cell.row
  }

  text.words().list().join(" ")
}

// Only the disk is drawn in colors of its own. The words use the terminal's.
pub fn is_disk(cell: Cell) -> Bool { cell.style.color is :rgb(_, _, _) }

pub fn is_hint(cell: Cell) -> Bool { cell.style.color == hint_green }

pub fn is_mark_a(cell: Cell) -> Bool { cell.glyph == 'A' and cell.style.background == chalk_cyan }

pub fn is_home(cell: Cell) -> Bool { cell.glyph == '⌂' and cell.style.background == home_gold }

pub data Bounds { left: Int, top: Int, right: Int, bottom: Int }

// Returns none if there's no disk.
pub fn disk_bounds(frame: Frame) -> Bounds? {
  cells = cells_in(frame).filter(is_disk)
  (columns, rows) = (cells.map(cell => cell.column), cells.map(cell => cell.row))
  Bounds {
    left: try columns.min(),
    top: try rows.min(),
    right: try columns.max(),
    bottom: try rows.max(),
  }
}

// Returns all that can be read outside the disk, with one space between words.
pub fn words_in(frame: Frame) -> Text {
  words_of(cells_in(frame).filter(cell => not is_disk(cell)))
}
