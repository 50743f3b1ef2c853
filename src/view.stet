// What the screen shows, and what each key does.
import unicode
import extra/term_ui as ui
import extra/tui { Key }
import ./app { Action, App, frame_time }
import ./view/layout { Layout }
import ./view/picture { PictureCache }

const guide_pace = 800ms

const bindings: List<(Key, Action)> = [
  (:up, :move(:forward)),
  (:char('w'), :move(:forward)),
  (:down, :move(:backward)),
  (:char('s'), :move(:backward)),
  (:left, :move(:turn_left)),
  (:char('a'), :move(:turn_left)),
  (:right, :move(:turn_right)),
  (:char('d'), :move(:turn_right)),
  (:char('c'), :chalk),
  (:char(' '), :chalk),
  (:char('h'), :hint),
  (:char('g'), :give_up),
  (:char('r'), :retry),
  (:enter, :carry_on),
]

// What the view keeps from one pass to the next.
pub type State { pub app: App, cache: PictureCache = PictureCache.new() }

pub fn State.new(take app: App) -> State { State { app } }

// This runs again after every key or timer, so the app changes only inside a handler.
//
// `size` is the screen's. `ui.with_size` won't do, since after a resize it gives the old size until
// the timers have fired, and the guide could then move unseen.
pub fn show(edit state: State, size: (Int, Int), has_save_failed: Bool = false) {
  edit app = state.app
  edit cache = state.cache
  screen = Layout.new(app, has_save_failed, size.0, size.1)
  screen.show(width => ui.canvas(width: width, (edit frame) => cache.paint(edit frame, app)))
  if not screen.shows_maze() { cache.clear() }

  for (key, action) in bindings {
    if is_pressed_in_any_case(key) { app.act(action) }
  }

  if is_pressed_in_any_case(:char('q')) { ui.quit() }
  if app.lag() is not none and ui.every("glide", frame_time) { app.next_frame(ui.elapsed()) }

  // The timer is named after the phase, so that each of the guide's walks begins with a full pause.
  // It's dropped while the disk is hidden, so there's a full pause after that too.
  if screen.shows_maze()
      and app.is_guide_leading()
      and ui.every(app.round().phase.name, guide_pace) {
    app.follow_guide()
  }
}

// With Caps Lock on, a letter arrives as its capital.
fn is_pressed_in_any_case(key: Key) -> Bool {
  ui.is_pressed(key) or (key is :char(small) and ui.is_pressed(:char(unicode.upper_char(small))))
}
