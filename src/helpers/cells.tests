// Reads a frame back as cells, so that tests can ask where something is and what color it has.
import extra/tui { Color, Frame, Style }

pub data Cell { column: Int, row: Int, glyph: Char, style: Style }

// Every character that the game draws is one column wide.
pub fn cells_in(frame: Frame) -> List<Cell> {
  var cells = List<Cell>()
  for row, runs in frame.runs() {
    var column = 0
    for run in runs {
      for glyph in run.text.chars {
        cells.push(Cell { column, row, glyph, style: run.style })
        column += 1
      }
    }
  }

  cells
}

pub const player_red = Color.rgb(255, 40, 70)
pub const hint_green = Color.rgb(95, 255, 0)
pub const chalk_cyan = Color.rgb(135, 255, 255)
pub const home_gold = Color.rgb(255, 175, 0)
