// Saves the game while it's played. The saving has a task of its own, so keys never wait for a
// disk.
import screen_io { ScreenIo }
import tasks { Notify }
import extra/term_ui as ui
import ./app { App }
import ./save { Save }
import ./save_file { SaveFile }

// The pause after each try, so that a run of keys is saved together.
const save_interval = 500ms

// What passes between the view and the task that saves.
pub shared port Handover = Tray {
  changes_handed,
  hand,
  take_waiting,
  rush,
  is_rushed,
  end_rush,
  close,
  is_closed,
  is_idle,
  has_failed,
  set_failed,
}

pub type Tray {
  changes: Size = 0,
  waiting: Save? = none,
  // Whether the view is waiting for a try that begins now.
  is_urgent: Bool = false,
  is_open: Bool = true,
  is_failing: Bool,
  wakers: Wakers,
}

// Each side is woken when it has something new to act on.
pub data Wakers { saver: Notify, view: Notify }

pub fn Tray.new(is_failing: Bool, wakers: Wakers) -> Tray { Tray { is_failing, wakers } }

fn Tray.changes_handed(self) -> Size { @changes }

fn Tray.hand(edit self, take save: Save, changes: Size) {
  (@waiting, @changes) = (save, changes)
  @wakers.saver.wake_all()
}

fn Tray.take_waiting(edit self) -> Save? { @waiting.take() }

fn Tray.rush(edit self) {
  @is_urgent = true
  @wakers.saver.wake_all()
}

fn Tray.is_rushed(self) -> Bool { @is_urgent }

fn Tray.end_rush(edit self) {
  @is_urgent = false
  @wakers.view.wake_all()
}

fn Tray.close(edit self) {
  @is_open = false
  @wakers.saver.wake_all()
}

fn Tray.is_closed(self) -> Bool { not @is_open }

fn Tray.is_idle(self) -> Bool { @is_open and @waiting is none and not @is_urgent }

fn Tray.has_failed(self) -> Bool { @is_failing }

fn Tray.set_failed(edit self, is_failing: Bool) {
  if is_failing != @is_failing { @wakers.view.wake_all() }
  @is_failing = is_failing
}

// The view calls this on every pass. It quits the view if a signal has canceled it.
pub fn hand_over_changes(app: App) {
  if app.changes != Handover.changes_handed() { Handover.hand(app.save, app.changes) }

  // `ui.run` handles all the keys that have piled up before it waits, which can take many seconds
  // far from home. Saving and signals can't wait for that.
  if not tasks.yield_now() { ui.quit() }
}

// Saves each game that's handed over, and tries again after a failure, until the view has ended.
pub fn keep_saving(edit file: SaveFile, take first: Save, waker: Notify) {
  var latest = first
  loop {
    _ = waker.wait_until(save_interval, () => Handover.is_closed() or Handover.is_rushed())
    if not Handover.has_failed() { _ = waker.wait_until(forever, () => not Handover.is_idle()) }

    if Handover.is_closed() or tasks.is_canceled() { return }

    // A rush that comes during this try may be for a newer game, so it needs the next one.
    is_rushed = Handover.is_rushed()
    if Handover.take_waiting() is some(newer) { latest = newer }
    Handover.set_failed(file.try_to_store(latest) is not none)
    if is_rushed { Handover.end_rush() }
  }
}

// Wraps the screen, so that Ctrl-Z waits for a try at saving. A suspended game can't save itself.
pub data SavingScreen { waker: Notify }

pub SavingScreen is ScreenIo {
  forward size, palette, is_full_screen, hold, release, draw, write, read, wait_for_resize

  fn suspend(self) -> ScreenIo.suspend {
    Handover.rush()
    _ = @waker.wait_until(forever, () => not Handover.is_rushed())
    ScreenIo.suspend()
  }
}
