// Saves the game while it's played. The saver is a task of its own, so keys never wait for a disk.
//
// The view and the saver share only the Handover, and use it in this order:
// 1. The view calls `offer` after every pass, which leaves a copy of the game if it has changed.
// 2. The saver waits until `next_try` is due, and then calls `take_newer` and writes the file.
// 3. The saver calls `report`, and the view reads `has_failed` to say "Not saved".
// 4. Those repeat until the view ends and `close` is called. The last try is then up to main.
//
// At Ctrl-Z, the view calls `rush` and waits, so that steps 2 and 3 happen at once.
import screen_io { ScreenIo }
import tasks { Notify }
import ./app { App }
import ./save { Save }
import ./save_file { Problem, SaveFile }

// The pause after each try, so that a run of keys is saved together.
const save_interval = 500ms

// Each side is woken when it has something new to act on.
const saver_waker = Notify.new()
pub const view_waker = Notify.new()

pub shared port Handover = Tray { offer, next_try, take_newer, report, has_failed, rush, close }

pub type Tray {
  changes_offered: Size = 0,
  newer: Save? = none,
  last_problem: Problem? = none,
  is_rushed: Bool = false,
  is_closed: Bool = false,
}

// When the saver should next write the file.
pub type NextTry = not_needed | after_pause | at_once | no_more

pub fn Tray.new(last_problem: Problem?) -> Tray { Tray { last_problem } }

// A game with no save file has no saver to wait for.
pub fn Tray.without_saver() -> Tray { Tray { is_closed: true } }

fn Tray.offer(edit self, app: App) {
  if app.changes == @changes_offered { return }
  (@newer, @changes_offered) = (app.save, app.changes)
  saver_waker.wake_all()
}

fn Tray.next_try(self) -> NextTry {
  if @is_closed { return :no_more }
  if @is_rushed { return :at_once }
  if @newer is not none or @has_failed() { :after_pause } else { :not_needed }
}

fn Tray.take_newer(edit self) -> Save? { @newer.take() }

// A rush that came during this try may be for a newer game, so only a rushed try ends one.
fn Tray.report(edit self, problem: Problem?, was_rushed: Bool) {
  if was_rushed or (problem is not none) != @has_failed() { view_waker.wake_all() }
  if was_rushed { @is_rushed = false }
  @last_problem = problem
}

fn Tray.has_failed(self) -> Bool { @last_problem is not none }

fn Tray.rush(edit self) {
  @is_rushed = true
  saver_waker.wake_all()
}

fn Tray.close(edit self) {
  @is_closed = true
  saver_waker.wake_all()
}

// Saves each game that's offered, and tries again after a failure, until the view has ended.
pub fn keep_saving(edit file: SaveFile, take first: Save) {
  var latest = first
  loop {
    _ = saver_waker.wait_until(save_interval, () => Handover.next_try() is :at_once | :no_more)
    _ = saver_waker.wait_until(forever, () => Handover.next_try() is not :not_needed)
    due = Handover.next_try()
    if due is :no_more or tasks.is_canceled() { return }

    if Handover.take_newer() is some(newer) { latest = newer }
    Handover.report(file.try_to_store(latest), was_rushed: due is :at_once)
  }
}

// Wraps the screen, so that Ctrl-Z waits for a try at saving. A suspended game can't save itself.
pub data SavingScreen {}

pub SavingScreen is ScreenIo {
  forward size, palette, is_full_screen, hold, release, draw, write, read, wait_for_resize

  fn suspend(self) -> ScreenIo.suspend {
    Handover.rush()
    _ = view_waker.wait_until(forever, () => Handover.next_try() is not :at_once)
    ScreenIo.suspend()
  }
}
