// What the screen shows, and what each key does.
import unicode
import extra/term_ui as ui
import extra/tui { Key }
import ./app { Action, App, frame_time }
import ./disk { Picture, Scene }
import ./view/layout { Layout }

const guide_pace = 800ms

const bindings: List<(Key, Action)> = [
  (:up, :move(:forward)),
  (:char('w'), :move(:forward)),
  (:down, :move(:backward)),
  (:char('s'), :move(:backward)),
  (:left, :move(:turn_left)),
  (:char('a'), :move(:turn_left)),
  (:right, :move(:turn_right)),
  (:char('d'), :move(:turn_right)),
  (:char('c'), :chalk),
  (:char(' '), :chalk),
  (:char('h'), :hint),
  (:char('g'), :give_up),
  (:char('r'), :retry),
  (:enter, :carry_on),
]

// This runs again after every key or timer, so the state changes only inside a handler. The picture
// is the exception, since it's only a cache.
//
// `size` is the screen's. `ui.with_size` won't do, since after a resize it gives the old size until
// the timers have fired, and the guide could then move unseen.
pub fn show(edit app: App, size: (Int, Int), has_save_failed: Bool = false) {
  screen = Layout.new(app, has_save_failed, size.0, size.1)
  var shown: Frozen<Picture>? = none
  screen.show(width => ui.canvas(width: width, (edit frame) => {
    picture = maze_picture(app, frame.columns, frame.rows)
    frame.put_frame(0, 0, picture.frame)
    shown = picture
  }))

  app.keep_picture(shown)

  for (key, action) in bindings {
    if is_pressed_in_any_case(key) { app.act(action) }
  }

  if is_pressed_in_any_case(:char('q')) { ui.quit() }
  if app.lag() is not none and ui.every("glide", frame_time) { app.next_frame(ui.elapsed()) }

  // The timer is named after the phase, so that each of the guide's walks begins with a full pause.
  // It's dropped while the disk is hidden, so there's a full pause after that too.
  if screen.shows_maze()
      and app.is_guide_leading()
      and ui.every(app.round().phase.name, guide_pace) {
    app.follow_guide()
  }
}

// With Caps Lock on, a letter arrives as its capital.
fn is_pressed_in_any_case(key: Key) -> Bool {
  ui.is_pressed(key) or (key is :char(small) and ui.is_pressed(:char(unicode.upper_char(small))))
}

// The view runs twice for each key, even if more are waiting, and a large disk takes longer to draw
// than a held key takes to repeat. So the last picture is kept while nothing has changed, and also
// stands for a glide's first frame. A move is then drawn by the glide's timer, and not by its key.
fn maze_picture(app: App, columns: Size, rows: Size) -> Frozen<Picture> {
  round = app.round()
  scene = Scene {
    maze: round.walker.maze,
    pose: round.walker.pose,
    chalk: round.chalk,
    hint: round.hint_direction(),
    lag: app.lag(),
  }

  if app.picture is some(last)
      and (last.frame.columns, last.frame.rows) == (columns, rows)
      and (app.is_glide_starting() or last.scene == scene) {
    return last
  }

  Frozen.of(Picture.new(scene, columns, rows))
}
