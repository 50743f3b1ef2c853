// What moves without a key: a glide, and the guide.
import extra/term_ui as ui
import ../app { App, frame_time }

const guide_pace = 800ms

pub fn advance_glide(edit app: App) {
  if app.lag() is not none and ui.every("glide", frame_time) { app.next_frame(ui.elapsed()) }
}

// The timer is named after the phase, so that each of the guide's walks begins with a full pause.
// It's dropped while the view doesn't call this, so there's a full pause after that too.
pub fn advance_guide(edit app: App) {
  if app.is_guide_leading() and ui.every(app.round().phase.name, guide_pace) { app.follow_guide() }
}
