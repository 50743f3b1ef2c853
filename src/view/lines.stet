// Breaks words into lines ahead of drawing them, so that a layout knows how many rows they need.
import extra/tui { Run }

pub type Line = List<Run>

pub fn wrapped(text: Str, columns: Size) -> List<Line> {
  var lines = tui.wrap([Run { text }], columns)
  for edit line in lines { tui.trim_row_end(edit line) }
  lines
}

// Puts as many phrases on each line as fit, with `gap` between them. A phrase is never split.
pub fn packed(phrases: [Line], gap: Run, columns: Size) -> List<Line> {
  var lines = List<Line>()
  for phrase in phrases {
    if edit lines.last() is some(last) and tui.row_width(last + [gap] + phrase) <= columns {
      last += [gap] + phrase
    } else {
      lines.push(phrase)
    }
  }

  lines
}

fn blank(rows: Size) -> List<Line> { List.filled(rows, List<Run>()) }

// Adds blank lines at the end, until there are at least `rows`.
pub fn padded(take lines: List<Line>, rows: Size) -> List<Line> {
  lines + blank(max(rows - lines.size, 0))
}

// Adds blank lines before and after, until there are `rows`.
pub fn centered(lines: [Line], rows: Size) -> List<Line> {
  require lines.size <= rows

  padded(blank((rows - lines.size).ceil_div(2)) + lines, rows)
}
