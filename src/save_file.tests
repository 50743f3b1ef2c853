import system { FakeDisk }
import ./game { Game }

with Fs, Disk, FileInfo, FileControl = FakeDisk.new()

fn game_with_best(earlier_best: Size) -> Save { Save { game: Game.new(7), earlier_best } }

// Returns the file as a running game has it.
fn playing(path: Path, best: Size) -> SaveFile {
  var file = SaveFile.new(path)
  _ = file.load()
  file.store(game_with_best(best))
  file
}

fn best_in(path: Path) -> Size? {
  var file = SaveFile.new(path)
  (try file.load()).best()
}

test "a save is made along with its folders, and nothing is left beside it" {
  expect best_in("a/b/S") is none and not io.exists("a")
  _ = playing("a/b/S", 1)
  _ = playing("a/b/S", 2)
  expect best_in("a/b/S") == 2 and io.list_names("a/b") == ["S"]
}

test "only the folders above the save are made" {
  io.make_folders("a")
  _ = playing("a/../b//c/S", 1)
  expect best_in("b/c/S") == 1
  expect playing("d/../S", 1) fails :disk(:missing)
  expect playing("e/", 1) fails :disk(:is_folder)
  expect io.list_names(".") == ["a", "b"]
}

test "a save that's in use is refused by any name, until its game ends" {
  var first = playing("S", 1)
  file_details.make_symlink("S", "link")
  for best in 2..4 {
    expect best_in("S") fails :in_use
    expect best_in("link") fails :in_use
    first.store(game_with_best(best))
  }

  _ = take first
  expect best_in("link") == 3
}

test "saving through a link replaces the file that it leads to" {
  file_details.make_symlink("S", "link")
  _ = playing("link", 1)
  _ = playing("link", 2)
  expect best_in("S") == 2
}

test "of two games that both found no save, only the first makes one" {
  var first = SaveFile.new(some("S")), second = SaveFile.new(some("S"))
  expect first.load() is none and second.load() is none
  first.store(game_with_best(1))
  expect second.store(game_with_best(2)) fails :in_use
  _ = take first
  expect second.store(game_with_best(2)) fails :replaced
  _ = take second
  expect best_in("S") == 1
}

test "what's put in a running game's place is never overwritten" {
  var file = playing("dir/S", 1)
  other = each(copy "shopping list".bytes, List<u8>(), game_with_best(9).to_bytes())
  if each(true, false) {
    io.save("dir/S", other)
  } else {
    in_place = io.open_to_write("dir/S")
    in_place.resize(0)
    in_place.add(other)
  }

  expect file.store(game_with_best(2)) fails :replaced
  expect io.read("dir/S") == other and io.list_names("dir") == ["S"]
}

test "a save that goes missing is made again, and an earlier one of this sitting is replaced" {
  var file = playing("dir/S", 1)
  io.rename("dir", "moved")
  file.store(game_with_best(2))
  expect best_in("dir/S") fails :in_use
  io.remove_tree("dir")
  io.rename("moved", "dir")
  file.store(game_with_best(3))
  _ = take file
  expect best_in("dir/S") == 3
}

test "a read-only save can be played, by one game, and isn't replaced" {
  _ = playing("S", 1)
  file_details.chmod("S", 0o444)
  var file = SaveFile.new(some("S"))
  expect file.load()?.best() == 1
  expect best_in("S") fails :in_use
  expect file.store(game_with_best(2)) fails :disk(:denied)
}

test "a folder, a pipe and a file that can't be read are refused" {
  io.make_folders("folder")
  file_details.make_pipe("pipe", 0o600)
  _ = playing("S", 1)
  file_details.chmod("S", 0)
  expect best_in("folder") fails :damaged(:not_a_save)
  expect best_in("pipe") fails :damaged(:not_a_save)
  expect best_in("S") fails :disk(:denied)
}

test "after a failure at any step of a save, the next try succeeds" {
  var file = playing("S", 1)
  Fs.failing_changes = [each(0..6)]
  file.store(game_with_best(2)) catch _ {}
  expect Save.from_bytes(io.read("S")).best() is 1 | 2
  Fs.failing_changes = []
  file.store(game_with_best(3))
  _ = take file
  expect best_in("S") == 3
}

test "a power cut at any step of a save leaves the old one or the new" {
  var file = playing("S", 1)
  Disk.power_loss_after = each(0..8)
  var is_stored = true
  file.store(game_with_best(2)) catch _ { is_stored = false }
  _ = take file
  Disk.restart(each(0..10))
  best = best_in("S")
  expect best == 2 or (best == 1 and not is_stored)
}

test "a link into a missing folder says so and makes none, and is saved through once it's there" {
  file_details.make_symlink("missing/real", "S")
  var file = SaveFile.new(some("S"))
  expect file.load() is none
  expect file.store(game_with_best(1)) fails :disk(:missing)
  expect io.list_names(".") == ["S"]
  io.make_folders("missing")
  file.store(game_with_best(2))
  _ = take file
  expect best_in("missing/real") == 2 and file_details.link_target("S") == "missing/real".bytes
}

// What's in the way of a save at place/folder/S.
table Obstacle   | reason: FsError {
  no_folder      | :missing
  no_place       | :missing
  file_as_folder | :not_folder
  shut_folder    | :denied
  shut_place     | :denied
  fixed_folder   | :denied
  fixed_file     | :denied
  full_disk      | :full
}

fn Obstacle.set_up(self) {
  match self {
    :no_folder => io.remove("place/folder")
    :no_place => io.remove_tree("place")
    :file_as_folder => {
      io.remove("place/folder")
      io.save("place/folder", "")
    }
    :shut_folder => file_details.chmod("place/folder", 0)
    :shut_place => file_details.chmod("place", 0)
    :fixed_folder => file_details.chmod("place/folder", 0o555)
    :fixed_file => {
      _ = playing("place/folder/S", 1)
      file_details.chmod("place/folder/S", 0o444)
    }
    :full_disk => Fs.free_bytes = 0
  }
}

test "a save that fails gives the true reason and makes no folder, through any link" {
  io.make_folders("place/folder")
  file_details.make_symlink("place/folder/S", "link")
  file_details.make_symlink("link", "link_to_link")
  file_details.make_symlink("place/folder", "folder_link")
  file_details.make_symlink("folder_link/S", "link_through_link")
  name = each<Path>("link", "link_to_link", "folder_link/S", "link_through_link")
  var file = SaveFile.new(name)
  obstacle = each(Obstacle.all)
  obstacle.set_up()
  before = (Fs.is_folder("place"), Fs.is_folder("place/folder"))
  expect file.try_to_store(game_with_best(2)) == Problem.disk(obstacle.reason)
  expect (Fs.is_folder("place"), Fs.is_folder("place/folder")) == before
}
