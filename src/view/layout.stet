// Where the words and the disk go, in a window of any size.
import extra/term_ui as ui
import extra/tui { Run, Style }
import ../app { App }
import ../disk
import ./lines { Line }
import ./words { KeyHelp }

const panel_width = 30
const panel_height = 18

// In this many columns, any message of a round fits in this many rows.
const fewest_columns = 30
const round_message_rows = 3

const heading = Style { color: :yellow, bold: true }
const key_style = Style { color: :cyan, bold: true }
const not_saved: Line = [Run { text: words.not_saved, style: Style { color: :red, bold: true } }]

pub type Layout =
  | beside(Panel)       // The disk has the whole height, and the words are beside it.
  | stacked(Stack)      // The disk is between the words.
  | notice(List<Line>)  // A notice is between the words, since the disk doesn't fit.

pub type Panel { disk_width: Size, title: Line, status: List<Text>, message: List<Text> }

// Words above and below a gap of so many rows.
pub type Stack { above: List<Line>, gap: Size, below: List<Line> }

pub fn Layout.new(app: App, has_save_failed: Bool, columns: Size, rows: Size) -> Layout {
  if columns > 2 * rows + panel_width and rows >= panel_height {
    return :beside(panel(app, has_save_failed, rows))
  }

  steady = steady_stack(app, has_save_failed, columns, rows)
  if steady is some(stack) and columns >= fewest_columns and stack.gap >= disk.fewest_rows {
    return :stacked(stack)
  }

  notice = lines.wrapped(words.too_small_notice, columns)
  around = if steady is some(stack) and stack.gap >= notice.size {
    stack
  } else {
    cramped_stack(app, has_save_failed, columns, rows, gap: notice.size)
  }

  :notice((around.above + lines.centered(notice, around.gap) + around.below).first_items(rows))
}

fn panel(app: App, has_save_failed: Bool, rows: Size) -> Panel {
  var title: Line = [Run { text: words.title, style: heading }]
  if has_save_failed { title += [Run { text: "  " }] + not_saved }
  Panel { disk_width: 2 * rows, title, status: words.status(app), message: words.message(app) }
}

// The words keep as many rows as they can need in this round, so that the gap doesn't move when
// they change. Returns none if they don't fit.
fn steady_stack(app: App, has_save_failed: Bool, columns: Size, rows: Size) -> Stack? {
  most_status_rows = status_lines(words.longest_status(app), columns).size
  most_key_rows = key_lines(has_warning: app.has_save_file, columns: columns).size
  above = lines.padded(status_lines(words.status(app), columns), most_status_rows)
  below = lines.padded(message_lines(words.message(app), columns), most_message_rows(app, columns))
    + lines.padded(key_lines(has_warning: has_save_failed, columns: columns), most_key_rows)
  gap = try Size.of(rows - above.size - below.size)
  Stack { above, gap, below }
}

// The gap gets its rows first. The words are in order of importance, and run off the bottom.
fn cramped_stack(app: App, has_save_failed: Bool, columns: Size, rows: Size, gap: Size) -> Stack {
  status = status_lines(words.status(app), columns)
  message = message_lines(words.message(app), columns)
  word_rows = max(rows - gap, 0)
  var urgent = List<Line>()
  if has_save_failed { urgent.push(not_saved) }

  // The message offers a retry only at its end.
  is_message_cut = urgent.size + status.size + message.size > word_rows
  if is_message_cut and app.save.game.can_retry() { urgent.push(brief_help(words.retry_help)) }

  Stack {
    above: (urgent + status).first_items(word_rows),
    gap,
    below: message + key_lines(has_warning: false, columns: columns),
  }
}

fn most_message_rows(app: App, columns: Size) -> Size {
  if app.round().phase is not :practice { return round_message_rows }
  max(round_message_rows, message_lines(words.opening_message(), columns).size)
}

fn status_lines(phrases: [Text], columns: Size) -> List<Line> {
  runs: List<Line> = phrases.map(text => [Run { text, style: heading }])
  lines.packed(runs, Run { text: "  ", style: heading }, columns)
}

fn message_lines(sentences: [Text], columns: Size) -> List<Line> {
  lines.wrapped(sentences.join(" "), columns)
}

fn key_lines(has_warning: Bool, columns: Size) -> List<Line> {
  var phrases = words.brief_key_help.map(brief_help)
  if has_warning { phrases.push(not_saved) }
  lines.packed(phrases, Run { text: " " }, columns)
}

fn brief_help(help: KeyHelp) -> Line { key_line(help.0, " {help.1}") }

fn key_line(keys: Str, job: Str) -> Line {
  [Run { text: keys, style: key_style }, Run { text: job }]
}

// Shows the words, and calls `show_disk` with the disk's width if the layout has one.
pub fn Layout.show(self, show_disk: fn(ui.Length)) {
  match self {
    :beside(beside) => ui.row(height: :fill, () => {
      ui.spacer()
      show_disk(:fixed(beside.disk_width))
      ui.spacer()
      beside.show()
      ui.spacer()
    })
    :stacked(stack) => {
      show_lines(stack.above)
      show_disk(:fill)
      show_lines(stack.below)
    }
    :notice(shown) => show_lines(shown)
  }
}

fn Panel.show(self) {
  ui.column(width: :fixed(panel_width), gap: 1, () => {
    ui.column(() => {
      ui.styled_text(@title, wraps: false)
      for pair in @status.chunks(2) { ui.label(pair.join("  ")) }
    })

    ui.column(height: :fill, () => ui.text(@message.join("\n\n")))
    ui.column(() => {
      for (keys, job) in words.key_help { ui.styled_text(key_line(keys.pad_end(9), job)) }
    })
  })
}

fn show_lines(shown: [Line]) {
  for line in shown { ui.styled_text(line, wraps: false, align: :center) }
}
