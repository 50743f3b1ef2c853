// The disk on the screen: where things lie, the glide, and the cache.
import ../app { frame_time }
import ../helpers/cells {
  Bounds, Cell, cells_in, chalk_cyan, home_gold, is_disk, is_hint, is_home, is_mark_a,
}
import ../helpers/play { Playable }
import ../helpers/player as players { Player, Spell, down, frame_of, guide_pace, left, right, up }

// One has the words beside the disk, and the other has them above and below it.
const both_layouts = [(80, 24), (50, 28)]

// Returns the cell of the disk that has `glyph` once the view is at rest, and expects only one.
fn Player.only_cell(edit self, glyph: Char) -> Cell {
  @finish_glide()
  cells = cells_in(@frame()).filter(cell => is_disk(cell) and cell.glyph == glyph)
  expect cells.size == 1
  cells[0]
}

// The rows between the words, in the narrow layout.
fn Player.disk_rows(edit self) -> Text { @screen().lines()[1..26].join("\n") }

test "home and a chalk mark are drawn where they lie, until the mark is rubbed out" {
  var player = Player.new(each(both_layouts))
  _ = player.press("wcs")
  for side in [0, 3, 2, 1] {
    expect player.sees(is_mark_a) == side
    _ = player.press(right)
  }

  _ = player.press("wc")
  for side in [2, 3, 0, 1] {
    expect player.sees(is_home) == side
    _ = player.press(left)
  }

  _ = player.press("s")
  expect player.sees(is_mark_a) is none
}

test "the hint's arrow and words point to a room nearer home, whichever way the player faces" {
  var player = Player.new(each(both_layouts), u64(each(1, 2)))
  player.start_search()
  expect player.sees(is_hint) is none
  maze = player.round().walker.maze
  _ = player.press("h")
  for _ in 0..4 {
    side = player.sees(is_hint) else panic("there's no arrow")
    door = player.pose().turned(side)
    expect maze.is_open(door) and maze.steps_home(door.stepped().room) == 3
    expect player.screen().contains(["door ahead", "your right", "behind you", "your left"][side])
    _ = player.press(right)
  }

  _ = player.press(["w", "dw", "s", "aw"][player.sees(is_hint) else panic("there's no arrow")])
  expect player.sees(is_hint) is none
}

test "chalk at home shows beside the ⌂, in the middle room and in the room behind" {
  var player = Player.new(seed: 7)
  first = player.screen()
  middle_room = Bounds { left: 18, top: 9, right: 29, bottom: 14 }
  room_behind = Bounds { left: 20, top: 16, right: 27, bottom: 19 }
  for (key, room) in [("c", middle_room), ("w", room_behind)] {
    _ = player.press(key)
    for glyph in "⌂A".chars {
      cell = player.only_cell(glyph)
      expect room.left <= cell.column <= room.right and room.top <= cell.row <= room.bottom
    }
  }

  _ = player.press("sc")
  player.finish_glide()
  expect player.screen() == first
}

test "three steps out, the ⌂ is on the bottom row whether or not home is chalked" {
  var player = Player.new(seed: 7)
  _ = player.press(each("www", "cwww"))
  expect player.only_cell('⌂').row == 23
}

test "home and chalk show three steps straight behind" {
  (size, place) = each(((80, 24), (23, 23)), ((160, 50), (59, 48)))
  (keys, glyph, color) = each(("www", '⌂', home_gold), ("wcwww", 'A', chalk_cyan))
  var player = Player.new(size, 7)
  _ = player.press(keys)
  cell = player.only_cell(glyph)
  expect (cell.column, cell.row) == place

  // On the smaller disk, fog has dimmed the colors by then.
  if size == (160, 50) { expect cell.style.background == color }
}

test "the view glides to the new room within a fifth of a second, and then rests" {
  var player = Player.new(), screens = Set<Text>()
  screens.add(player.press(up))
  for _ in 0..8 { screens.add(player.wait(frame_time)) }
  expect screens.size >= 5
  expect player.state.app.lag() is none and player.session.next_timeout() is none
}

test "a glide starts from the picture that was showing, whoever moves" {
  var player = Player.new((49, 30))
  for key in [up, right, left, down] {
    before = player.disk_rows()
    _ = player.press(key)
    expect player.disk_rows() == before
    player.finish_glide()
  }

  _ = player.press("\r")
  while player.round().phase is :led_out {
    before = player.disk_rows()
    _ = player.wait(guide_pace)
    expect player.disk_rows() == before
    player.finish_glide()
  }
}

test "a glide shows all of its frames if there's time, and otherwise skips some" {
  (time_to_draw, frames) = each((25ms, 6), (50ms, 4), (100ms, 3), (400ms, 2))
  var player = Player.new((40, 16))
  _ = player.press("w")
  for _ in 0..frames {
    expect player.state.app.lag() is not none
    _ = player.wait(time_to_draw)
  }

  expect player.state.app.lag() is none
}

test "except on a glide's first frame, the screen is what it would be with no picture kept" (
  spells: List<(Spell, Bool)>,
  is_searching: Bool,
) {
  var player = Player.new((40, 16), 7)
  if is_searching { player.state.app.start_search() }
  for (spell, comes_to_rest) in spells.first_items(10) {
    if spell.key is some(key) { player.send_any_key(key) }
    if spell.size is some((columns, rows)) { player.set_size((columns, rows)) }
    _ = player.screen()
    _ = player.wait(spell.time())
    if comes_to_rest { player.finish_glide() }
    if player.state.app.lag()?.share == 1.0 { continue }
    fresh = frame_of(player.state.app, player.size.0, player.size.1)
    expect cells_in(player.frame()) == cells_in(fresh)
  }
}

test "a glide doesn't start from a picture that was showing before the disk was hidden" {
  var player = Player.new()
  _ = player.screen()
  player.resize((20, 4))
  _ = player.press("www")
  player.resize((80, 24))
  expect cells_in(player.frame()) == cells_in(frame_of(player.state.app, 80, 24))
}
