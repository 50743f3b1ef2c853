// What the screen shows, and what each key does.
import extra/term_ui as ui
import ./disk { Scene }
import ./walker { Walker }

// This runs again after every key or timer, so the state changes only inside a handler.
pub fn show(edit walker: Walker) {
  ui.canvas((edit frame) => disk.draw(edit frame, Scene { maze: walker.maze, pose: walker.pose }))
  if ui.is_pressed(:up, help: "step") { _ = walker.make(:forward) }
  if ui.is_pressed(:down, help: "back") { _ = walker.make(:backward) }
  if ui.is_pressed(:left, help: "turn left") { _ = walker.make(:turn_left) }
  if ui.is_pressed(:right, help: "turn right") { _ = walker.make(:turn_right) }
  if ui.is_pressed(:char('q'), help: "quit") { ui.quit() }
  ui.key_help()
}
