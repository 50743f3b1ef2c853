// The file that a game is saved in. A running game keeps it locked, and the lock ends with the
// game.
//
// The lock is on the file itself, so it holds under any name and leaves nothing behind. Each save
// is a new file, which has to be locked before it takes the old one's place, or another game could
// start in between. `io.save` can't do that, so this module takes a save's steps itself.
import crc
import file_details
import io
import settings
import system { Disk, Fs, FsError }
import ./save { Damage, Save }

pub type Problem = in_use | replaced | no_home | damaged(Damage) | disk(FsError)

pub Problem is Shown {
  fn text(self) -> LogLine {
    match self {
      :in_use => "another game is using it"
      :replaced => "something else has taken its place"
      :no_home => "HOME isn't set"
      :damaged(damage) => damage.reason
      :disk(reason) => "{reason}"
    }
  }
}

// Returns none if there's no home folder. The XDG standard says to ignore a relative path.
pub fn usual_path() -> Path? {
  if settings.path("XDG_STATE_HOME/curved-maze/save") is some(path)
      and path.display().starts_with("/") {
    return path
  }

  settings.path("LOCALAPPDATA/curved-maze/save")
    else settings.path("HOME/.local/state/curved-maze/save")
}

pub type SaveFile {
  path: Path?,
  locked: io.File? = none,
  // The checksums of all that this sitting has read or written. Nothing else is overwritten.
  versions: Set<u64> = Set(),
}

pub fn SaveFile.new(take path: Path?) -> SaveFile { SaveFile { path } }

pub fn SaveFile.name(self) -> Text { @path?.display() else "~/.local/state/curved-maze/save" }

// Locks the save and reads it. Returns none if there isn't one. It changes nothing on the disk.
pub fn SaveFile.load(edit self) -> Save? fails Problem {
  path = try @path
  contents = try (@lock_and_read(path) catch io.Error(e) { fail Problem.disk(e.reason) })
  found = Save.from_bytes(contents) catch damage { fail Problem.damaged(damage) }
  @versions.add(crc.crc64(0, contents))
  found
}

// Replaces the file in one step, or else leaves it as it was.
pub fn SaveFile.store(edit self, save: Save) fails Problem {
  path = @path else fail Problem.no_home
  @replace(follow_link(path), save.to_bytes()) catch io.Error(e) { fail Problem.disk(e.reason) }
}

// Like `store`, but returns what went wrong. A signal doesn't cut it short.
pub fn SaveFile.try_to_store(edit self, save: Save) -> Problem? {
  as_cleanup(() => @store(save)) catch problem { return problem }
  none
}

fn SaveFile.lock_and_read(edit self, path: Path) -> List<u8>? {
  // Another game can replace the file just before it's locked here, so this looks again afterward.
  loop {
    named = try io.stat(path)
    if named.kind is not :file { fail Problem.damaged(:not_a_save) }
    if @locked is some(file) and file.stat().is_same_file(named) { return read_if_a_save(file) }
    opened = open_to_lock(path)
    opened.lock(0s) catch io.Error { reason: :busy, .. } { fail Problem.in_use }
    @locked = opened
  }
}

// Some network disks only lock a file that's open for writing, but a save may be read-only.
fn open_to_lock(path: Path) -> io.File {
  io.open_to_write(path, create: false) catch _ {
    match Disk.open(:path(path), :manage, :default) {
      :ok(handle) => io.File.of(handle, path.display())
      :failed(reason) => fail io.error(path, reason)
    }
  }
}

// A file that was named by mistake may be huge.
fn read_if_a_save(file: io.File) -> List<u8> {
  if file.read_exact(0, save.heading.size) is some(start) and start != save.heading.bytes {
    fail Problem.damaged(:not_a_save)
  }

  file.read_all()
}

// `resolve_link` says :denied for a link into a missing folder too. Opening it tells which it is.
fn follow_link(path: Path) -> Path {
  file_details.resolve_link(path) catch e {
    if e.reason is :denied { _ = io.open_to_write(path, create: false) }
    fail e
  }
}

fn SaveFile.replace(edit self, path: Path, contents: [u8]) {
  name = path.name() else fail io.error(path, :is_folder)
  if path.display().ends_with("/") { fail io.error(path, :is_folder) }
  is_new = not io.exists(path)
  if is_new { make_folders_above(path) }
  folder = match Disk.open_to_change(:path(path)) {
    :ok(handle) => handle
    :failed(reason) => fail io.error(path, reason)
  }

  draft = match Disk.draft(folder, name.bytes, if is_new { :nothing } else { :writable }, none) {
    :ok(handle) => io.File.of(handle, path.display())
    :failed(:busy | :exists) => fail Problem.in_use
    :failed(reason) => fail io.error(path, reason)
  }

  @publish(draft, path, contents) catch e {
    _ = Disk.unlink(draft.handle)
    fail e
  }

  @locked = draft
  io.sync_parent(path)
}

fn SaveFile.publish(edit self, draft: io.File, path: Path, contents: [u8]) {
  draft.lock(0s)
  draft.add(contents)
  draft.sync()

  // This comes after the slow steps, so that the file has the least time to change unnoticed.
  if @lock_and_read(path) is some(found) and not @versions.has(crc.crc64(0, found)) {
    fail Problem.replaced
  }

  // Publishing can fail and still have happened.
  @versions.add(crc.crc64(0, contents))
  match Disk.publish(draft.handle, even_if_canceled: true, stays_open: true) {
    :done => {}
    :failed(:exists) => fail Problem.replaced
    :failed(reason) => fail io.error(path, reason)
    :timed_out | :canceled | :malformed => fail io.error(path, :other)
  }
}

// `io.make_folders` needs the folder's own path, and the program's limits only cover the file's.
fn make_folders_above(path: Path) {
  spelled = path.encoded()
  for end, byte in spelled.bytes {
    if byte != '/' or end == 0 { continue }

    // Only the folders after the last `..` are above the file.
    if "/{spelled[..end]}".ends_with("/..") or spelled[end..].contains("/../") { continue }
    if Fs.mkdir_above(:path(path), end, :private) is :failed(reason) and reason is not :exists {
      fail io.error(path, reason)
    }
  }
}
