// What each key does.
import unicode
import extra/term_ui as ui
import extra/tui { Key }
import ../app { Action, App }

pub const bindings: List<(Key, Action)> = [
  (:up, :move(:forward)),
  (:char('w'), :move(:forward)),
  (:down, :move(:backward)),
  (:char('s'), :move(:backward)),
  (:left, :move(:turn_left)),
  (:char('a'), :move(:turn_left)),
  (:right, :move(:turn_right)),
  (:char('d'), :move(:turn_right)),
  (:char('c'), :chalk),
  (:char(' '), :chalk),
  (:char('h'), :hint),
  (:char('g'), :give_up),
  (:char('r'), :retry),
  (:enter, :carry_on),
]

pub fn handle(edit app: App) {
  for (key, action) in bindings {
    if is_pressed_in_any_case(key) { app.act(action) }
  }

  if is_pressed_in_any_case(:char('q')) { ui.quit() }
}

// With Caps Lock on, a letter arrives as its capital.
fn is_pressed_in_any_case(key: Key) -> Bool {
  ui.is_pressed(key) or (key is :char(small) and ui.is_pressed(:char(unicode.upper_char(small))))
}
