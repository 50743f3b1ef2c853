// One pass of the screen: it shows the game, and then takes a key or a timer.
import extra/term_ui as ui
import ./app { App }
import ./view/keys
import ./view/layout { Layout }
import ./view/picture { PictureCache }
import ./view/timers

// What the view keeps from one pass to the next.
pub type State { pub app: App, cache: PictureCache = PictureCache.new() }

pub fn State.new(take app: App) -> State { State { app } }

// This runs again after every key or timer, so the app changes only inside a handler.
//
// `size` is the screen's. `ui.with_size` won't do, since after a resize it gives the old size until
// the timers have fired, and the guide could then move unseen.
pub fn show(edit state: State, size: (Int, Int), has_save_failed: Bool = false) {
  edit app = state.app
  edit cache = state.cache

  // A layout may have no disk, and even one that has doesn't paint it in its very first pass.
  var is_maze_shown = false
  Layout.new(app, has_save_failed, size.0, size.1).show(width => {
    ui.canvas(width: width, (edit frame) => {
      cache.paint(edit frame, app)
      is_maze_shown = true
    })
  })

  if not is_maze_shown { cache.clear() }

  keys.handle(edit app)
  timers.advance_glide(edit app)

  // The guide never moves while the maze can't be seen.
  if is_maze_shown { timers.advance_guide(edit app) }
}
