// Saves the game while it's played. The saving has a task of its own, so keys never wait for a
// disk.
import tasks { Notify }
import extra/term_ui as ui
import ./app { App }
import ./save { Save }
import ./save_file { SaveFile }

// A change is handed over this long after it's made, along with any that have followed it.
const save_delay = 500ms
const retry_delay = 1s

// What passes between the view and the task that saves.
pub shared port Handover = Tray {
  changes_handed,
  hand,
  take_waiting,
  close,
  is_closed,
  is_idle,
  has_failed,
  set_failed,
}

pub type Tray {
  changes: Size = 0,
  waiting: Save? = none,
  is_open: Bool = true,
  is_failing: Bool,
  changed: Notify,
}

// `changed` is woken whenever either side has something new to act on.
pub fn Tray.new(is_failing: Bool, changed: Notify) -> Tray { Tray { is_failing, changed } }

fn Tray.changes_handed(self) -> Size { @changes }

fn Tray.hand(edit self, take save: Save, changes: Size) {
  (@waiting, @changes) = (save, changes)
  @changed.wake_all()
}

fn Tray.take_waiting(edit self) -> Save? { @waiting.take() }

fn Tray.close(edit self) {
  @is_open = false
  @changed.wake_all()
}

fn Tray.is_closed(self) -> Bool { not @is_open }

fn Tray.is_idle(self) -> Bool { @is_open and @waiting is none }

fn Tray.has_failed(self) -> Bool { @is_failing }

fn Tray.set_failed(edit self, is_failing: Bool) {
  if is_failing != @is_failing { @changed.wake_all() }
  @is_failing = is_failing
}

// The view calls this on every pass.
pub fn hand_over_changes(app: App) {
  if app.changes != Handover.changes_handed() and ui.every("save", save_delay) {
    Handover.hand(app.to_save(), app.changes)
  }
}

// Saves each game that's handed over, and tries again after a failure, until the view has ended.
pub fn keep_saving(edit file: SaveFile, take first: Save, changed: Notify) {
  var latest = first
  loop {
    timeout = if Handover.has_failed() { retry_delay } else { forever }
    _ = changed.wait_until(timeout, () => not Handover.is_idle())
    if Handover.is_closed() or tasks.is_canceled() { return }
    if Handover.take_waiting() is some(newer) { latest = newer }
    Handover.set_failed(file.try_to_store(latest) is not none)
  }
}
