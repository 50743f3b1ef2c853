// What the screen shows, and what each key does.
import unicode
import extra/term_ui as ui
import extra/tui { Key, Run, Style }
import ./app { Action, App, frame_time }
import ./disk { Picture, Scene }
import ./view/lines { Line }
import ./view/words

const guide_pace = 800ms
const panel_width = 30
const panel_height = 18

// In this many columns, any message of a round fits in this many rows.
const fewest_columns = 30
const round_message_rows = 3

const bindings: List<(Key, Action)> = [
  (:up, :move(:forward)),
  (:char('w'), :move(:forward)),
  (:down, :move(:backward)),
  (:char('s'), :move(:backward)),
  (:left, :move(:turn_left)),
  (:char('a'), :move(:turn_left)),
  (:right, :move(:turn_right)),
  (:char('d'), :move(:turn_right)),
  (:char('c'), :chalk),
  (:char(' '), :chalk),
  (:char('h'), :hint),
  (:char('g'), :give_up),
  (:char('r'), :retry),
  (:enter, :carry_on),
]

const heading = Style { color: :yellow, bold: true }
const key_style = Style { color: :cyan, bold: true }
const not_saved = Run { text: words.not_saved, style: Style { color: :red, bold: true } }

// This runs again after every key or timer, so the state changes only inside a handler. The picture
// is the exception, since it's only a cache.
//
// `size` is the screen's. `ui.with_size` won't do, since after a resize it gives the old size until
// the timers have fired, and the guide could then move unseen.
pub fn show(edit app: App, size: (Int, Int), has_save_failed: Bool = false) {
  warnings: List<Line> = if has_save_failed { [[not_saved]] } else { [] }
  var shown: Frozen<Picture>? = none
  lay_out(app, warnings, size.0, size.1, width => ui.canvas(width: width, (edit frame) => {
    picture = maze_picture(app, frame.columns, frame.rows)
    frame.put_frame(0, 0, picture.frame)
    shown = picture
  }))

  app.keep_picture(shown)

  for (key, action) in bindings {
    if is_pressed_in_any_case(key) { app.act(action) }
  }

  if is_pressed_in_any_case(:char('q')) { ui.quit() }
  if app.lag() is not none and ui.every("glide", frame_time) { app.next_frame(ui.elapsed()) }

  // The timer is named after the phase, so that each of the guide's walks begins with a full pause.
  // It's dropped while the disk is hidden, so there's a full pause after that too.
  if app.picture is not none
      and app.is_guide_leading()
      and ui.every(app.round().phase.name, guide_pace) {
    app.follow_guide()
  }
}

// With Caps Lock on, a letter arrives as its capital.
fn is_pressed_in_any_case(key: Key) -> Bool {
  ui.is_pressed(key) or (key is :char(small) and ui.is_pressed(:char(unicode.upper_char(small))))
}

// Shows the words, and calls `show_disk` with the disk's width if there's room for it.
fn lay_out(app: App, warnings: [Line], columns: Size, rows: Size, show_disk: fn(ui.Length)) {
  has_room_beside = columns > 2 * rows + panel_width and rows >= panel_height
  if has_room_beside {
    wide_layout(app, warnings, rows, show_disk)
  } else {
    narrow_layout(app, warnings, columns, rows, show_disk)
  }
}

// The disk has the screen's whole height, and the words are beside it.
fn wide_layout(app: App, warnings: [Line], rows: Size, show_disk: fn(ui.Length)) {
  ui.row(height: :fill, () => {
    ui.spacer()
    show_disk(:fixed(2 * rows))
    ui.spacer()
    ui.column(width: :fixed(panel_width), gap: 1, () => {
      ui.column(() => {
        title: List<Line> = [[Run { text: words.title, style: heading }]]
        ui.styled_text((title + warnings).join([Run { text: "  " }]), wraps: false)
        for pair in words.status(app).chunks(2) { ui.label(pair.join("  ")) }
      })

      ui.column(height: :fill, () => ui.text(words.message(app).join("\n\n")))
      ui.column(
        () => for (keys, job) in words.key_help { ui.styled_text(key_runs(keys.pad_end(9), job)) }
      )
    })

    ui.spacer()
  })
}

// The words are above and below the disk. They keep as many rows as they can need in this round, so
// that the disk doesn't move when they change.
fn narrow_layout(app: App, warnings: [Line], columns: Size, rows: Size, show_disk: fn(ui.Length)) {
  status_now = status_lines(words.status(app), columns)
  message_now = lines.wrapped(words.message(app).join(" "), columns)
  most_key_rows = key_lines(if app.has_save_file { [[not_saved]] } else { [] }, columns).size
  above = lines.padded(status_now, status_lines(words.longest_status(app), columns).size)
  below = lines.padded(message_now, most_message_rows(app, columns))
    + lines.padded(key_lines(warnings, columns), most_key_rows)
  spare_rows = rows - above.size - below.size
  notice = lines.wrapped(words.too_small_notice, columns)
  if spare_rows < notice.size {
    // The message ends by offering a retry, so that's said earlier if it would be cut off.
    is_message_cut = warnings.size + status_now.size + notice.size + message_now.size > rows
    offers: List<Line> = if is_message_cut and app.save.game.can_retry() {
      [brief_help(words.retry_help)]
    } else {
      []
    }

    // The notice gets its rows first, and the other words get what's left, from the top down.
    top = copy (warnings + offers + status_now).first_items(max(rows - notice.size, 0))
    show_lines((top + notice + message_now + key_lines([], columns)).first_items(rows))
    return
  }

  has_disk = columns >= fewest_columns and spare_rows >= disk.fewest_rows
  show_lines(above)
  if has_disk { show_disk(:fill) } else { show_lines(lines.centered(notice, spare_rows)) }
  show_lines(below)
}

fn show_lines(shown: [Line]) {
  for line in shown { ui.styled_text(line, wraps: false, align: :center) }
}

fn status_lines(phrases: [Text], columns: Size) -> List<Line> {
  runs: List<Line> = phrases.map(text => [Run { text, style: heading }])
  lines.packed(runs, Run { text: "  ", style: heading }, columns)
}

fn key_lines(warnings: [Line], columns: Size) -> List<Line> {
  phrases = words.brief_key_help.map(brief_help)
  lines.packed(phrases + warnings, Run { text: " " }, columns)
}

fn most_message_rows(app: App, columns: Size) -> Size {
  if app.round().phase is not :practice { return round_message_rows }
  max(round_message_rows, lines.wrapped(words.opening_message().join(" "), columns).size)
}

fn brief_help(help: words.KeyHelp) -> Line { key_runs(help.0, " {help.1}") }

fn key_runs(keys: Str, job: Str) -> List<Run> {
  [Run { text: keys, style: key_style }, Run { text: job }]
}

// The view runs twice for each key, even if more are waiting, and a large disk takes longer to draw
// than a held key takes to repeat. So the last picture is kept while nothing has changed, and also
// stands for a glide's first frame. A move is then drawn by the glide's timer, and not by its key.
fn maze_picture(app: App, columns: Size, rows: Size) -> Frozen<Picture> {
  round = app.round()
  scene = Scene {
    maze: round.walker.maze,
    pose: round.walker.pose,
    chalk: round.chalk,
    hint: round.hint_direction(),
    lag: app.lag(),
  }

  if app.picture is some(last)
      and (last.frame.columns, last.frame.rows) == (columns, rows)
      and (app.is_glide_starting() or last.scene == scene) {
    return last
  }

  Frozen.of(Picture.new(scene, columns, rows))
}
