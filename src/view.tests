import extra/tui { Frame }
import ./app { frame_time }
import ./game { Phase }
import ./helpers/cells {
  Bounds, Cell, cells_in, chalk_cyan, disk_bounds, home_gold, is_disk, is_hint, is_home, is_mark_a,
  words_in,
}
import ./helpers/moments { Stage, after, moments_of, saved_game, saved_moments_of }
import ./helpers/play { Playable }
import ./helpers/player as players {
  Columns, Player, Rows, Spell, down, enlarge, frame_of, guide_pace, left, outcome, right, up,
  words_for,
}
import ./helpers/seed_7
import ./view/words { message }

test "the first screen says how to play, on a wide terminal or a narrow one" {
  var player =
    Player.new(each((80, 24), (60, 30), (50, 24), (80, 14), (80, 18), (100, 50), (200, 50)))
  screen = player.screen()
  for words in ["Practice", "Five rooms", "Enter", "away.", "step", "turn", "quit"] {
    expect screen.contains(words)
  }
}

test "the arrows and the letters both circle a pillar in five turns" {
  var player = Player.new()
  corner = each("{up}{right}", "{up}{left}", "{down}{left}", "wd", "wa", "sd")
  for turns in 1..=5 {
    _ = player.press(corner)
    expect player.pose().room.is_home() == (turns == 5)
  }
}

// Circling a pillar works in a mirror too, so it can't tell left from right.
test "each key moves the way that it's labeled" {
  var player = Player.new()
  start = player.pose()
  (keys, expected) = each(
    ([up, "w"], start.stepped()),
    ([down, "s"], start.turned(2).stepped().turned(2)),
    ([right, "d"], start.turned(1)),
    ([left, "a"], start.turned(3)),
  )

  _ = player.press(keys[each(0, 1)])
  expect player.pose() == expected
}

test "the guide says what it has just done, on the way out and on the way home" {
  var said = Set<Text>()
  for seed in 1..=4 {
    var player = Player.new((40, 16), u64(seed))
    for (key, phase) in [("\r", Phase.led_out), ("g", :led_home)] {
      _ = player.press(key)
      loop {
        before = player.pose()
        screen = player.wait(guide_pace)
        if player.round().phase != phase { break }
        words = words_for(before, player.pose())
        expect screen.contains("The guide {words}.")
        said.add("{phase.name} {words}")
      }
    }
  }

  expect said.size == 6
}

test "the guide moves by itself, and keys don't disturb it" {
  var player = Player.new(), idle = Player.new()
  expect player.press("\r").contains("Remember the way.")
  expect player.wait(guide_pace).contains("The guide ")
  while player.round().phase is :led_out {
    _ = player.press("wwachgr\r")
    _ = player.wait(guide_pace)
  }

  idle.start_search()
  expect player.round() == idle.round() and player.screen().contains("The guide has left you.")
}

test "getting home is scored, and Enter starts the next round" {
  var player = Player.new()
  player.win_round()
  expect player.screen().contains("Home in 4 steps!")
  screen = player.press("\r")
  expect screen.contains("Round 2  Score 100") and screen.contains("Steps 0  Par 6")
}

test "a later round shows its own hints, steps and points, and the total score" {
  var player = Player.new()
  player.win_round()
  player.start_search()
  expect player.screen().contains("Hints 4") and player.press("h").contains("Hints 3")
  player.walk_home()
  for words in ["Home in 6 steps!", "112", "Round 2  Score 212", "Steps 6  Par 6"] {
    expect player.screen().contains(words)
  }
}

test "the panel says what each key does" {
  var player = Player.new()
  screen = player.screen().words().list().join(" ")
  for help in [
    "↑ w step forward", "↓ s step back", "← → a d turn", "c Space chalk", "h spend a hint",
    "g give up", "q quit",
  ] {
    expect screen.contains(help)
  }
}

test "practice has no hints and can't be given up, and a round starts with no old news" {
  var player = Player.new()
  first = player.screen()
  expect player.press("hg") == first
  player.start_search()
  _ = player.press("g")
  _ = player.wait(guide_pace)
  expect not player.press("\r").contains("The guide ")
}

test "walking into a wall says so" {
  var player = Player.new()
  player.start_search()
  while player.round().walker.maze.is_open(player.pose()) { _ = player.press(up) }

  before = player.round()
  expect player.press(up).contains("A wall is in the way.") and player.round() == before
}

test "chalk is found again by the long way round a pillar, and can be rubbed out" {
  var player = Player.new()
  expect player.press("wc").contains("Your chalk mark A is here.")
  for _ in 0..4 { expect not player.press("dw").contains("Your chalk") }
  expect player.press("dw").contains("Your chalk mark A is here.")
  expect not player.press(" ").contains("Your chalk")
  expect player.press("c").contains("Your chalk mark B is here.")
}

// One has the words beside the disk, and the other has them above and below it.
const both_layouts = [(80, 24), (50, 28)]

test "home and a chalk mark are drawn where they lie, until the mark is rubbed out" {
  var player = Player.new(each(both_layouts))
  _ = player.press("wcs")
  for side in [0, 3, 2, 1] {
    expect player.sees(is_mark_a) == side
    _ = player.press(right)
  }

  _ = player.press("wc")
  for side in [2, 3, 0, 1] {
    expect player.sees(is_home) == side
    _ = player.press(left)
  }

  _ = player.press("s")
  expect player.sees(is_mark_a) is none
}

test "the hint's arrow and words point to a room nearer home, whichever way the player faces" {
  var player = Player.new(each(both_layouts), u64(each(1, 2)))
  player.start_search()
  expect player.sees(is_hint) is none
  maze = player.round().walker.maze
  _ = player.press("h")
  for _ in 0..4 {
    side = player.sees(is_hint) else panic("there's no arrow")
    door = player.pose().turned(side)
    expect maze.is_open(door) and maze.steps_home(door.stepped().room) == 3
    expect player.screen().contains(["door ahead", "your right", "behind you", "your left"][side])
    _ = player.press(right)
  }

  _ = player.press(["w", "dw", "s", "aw"][player.sees(is_hint) else panic("there's no arrow")])
  expect player.sees(is_hint) is none
}

test "chalk works in a round too, and its letters start again after Z" {
  var player = Player.new((40, 16))
  player.start_search()
  for letter in "ABCDEFGHIJKLMNOPQRSTUVWXYZA".chars {
    expect player.press("c").contains("Your chalk mark {letter} is here.")
    expect not player.press("c").contains("Your chalk")
  }
}

test "a round starts with no chalk" {
  var player = Player.new()
  _ = player.press("c\r")
  expect player.round().chalk.mark_in(player.pose().room) is none
}

test "doing what each hint says is a shortest route" {
  var player = Player.new(seed: u64(each(1..=5)))
  player.start_search()
  for distance in ["4 steps", "3 steps", "2 steps"] {
    _ = player.press("a".repeat(each(0, 1)))
    screen = player.press("h")
    expect screen.contains(distance)
    keys = [("door ahead", "w"), ("your right", "dw"), ("behind you", "s"), ("your left", "aw")]
    for (phrase, typed) in keys {
      if screen.contains(phrase) { _ = player.press(typed) }
    }
  }

  expect player.press("h").contains("You have no hints left.")
  player.walk_home()
  expect player.screen().contains("Home in 4 steps!")
}

test "g has the guide lead the way home, and Enter needn't wait for that" {
  var player = Player.new()
  player.start_search()
  expect player.press("hg").contains("Press Enter to try")
  if each(true, false) {
    player.be_led()
    expect player.screen().contains("The guide has led you home.")
  }

  screen = player.press("\r")
  expect screen.contains("Round 1  Score 0") and screen.contains("Remember the way.")
}

test "the view glides to the new room within a fifth of a second, and then rests" {
  var player = Player.new(), screens = Set<Text>()
  screens.add(player.press(up))
  for _ in 0..8 { screens.add(player.wait(frame_time)) }
  expect screens.size >= 5
  expect player.state.app.lag() is none and player.session.next_timeout() is none
}

// The rows between the words, in the narrow layout.
fn Player.disk_rows(edit self) -> Text { @screen().lines()[1..26].join("\n") }

test "a glide starts from the picture that was showing, whoever moves" {
  var player = Player.new((49, 30))
  for key in [up, right, left, down] {
    before = player.disk_rows()
    _ = player.press(key)
    expect player.disk_rows() == before
    player.finish_glide()
  }

  _ = player.press("\r")
  while player.round().phase is :led_out {
    before = player.disk_rows()
    _ = player.wait(guide_pace)
    expect player.disk_rows() == before
    player.finish_glide()
  }
}

test "any keys can be pressed at any time, on a screen of any size" (choices: List<u8>) {
  var player = Player.new(each((0, 0), (1, 1), (12, 5), (45, 6), (16, 16)))
  for choice in choices.first_items(60) {
    player.send_any_key(choice)
    _ = player.wait(guide_pace)
  }

  expect not player.session.has_quit()
}

test "a terminal that's too short for the maze says so, and the maze comes back when it grows" {
  var player = Player.new((120, each(8, 10)))
  expect player.screen().contains("Enlarge the window to see the maze.")
  player.set_size((120, 12))
  expect not player.screen().contains("Enlarge")
  _ = player.press("w")
  expect player.sees(cell => cell.glyph == '⌂') == 2
}

test "a very long way home earns 1 point, and not 1 points" {
  var player = Player.new((70, 12))
  player.start_search()
  _ = player.press("sw".repeat(100))
  player.walk_home()
  expect player.screen().contains("Home in 204 steps! You earn 1 point.")
}

const brief_keys: List<Text> = ["↑↓ step", "←→ turn", "c chalk", "h hint", "g give up", "q quit"]

test "at 40 by 24, the whole status and a hint can be read, and the disk stays put" {
  var player = Player.new((40, 24), 7)
  _ = player.press("\r")
  bounds = disk_bounds(player.frame()) else panic("there's no disk")
  player.start_search()
  screen = player.press("h")
  for count in ["Round 1", "Score 0", "Steps 0", "Par 4", "Hints 2"] {
    expect screen.contains(count)
  }

  expect words_in(player.frame()).contains("Take the door behind you. Home is 4 steps away.")
  expect not screen.contains("…") and disk_bounds(player.frame()) == bounds
}

test "at 30 by 16, the first screen has the disk and all of its words" {
  var player = Player.new((30, 16), 7)
  expect disk_bounds(player.frame()) is not none
  expect words_in(player.frame())
    == "Practice Five rooms meet at each pillar. Try circling one! The gold room is home. "
      + "Press Enter to be led away. {brief_keys.join(" ")}"
}

test "at 30 by 12 and 20 by 24, the whole notice takes the disk's place, and keys still work" {
  var player = Player.new(each((30, 12), (20, 24)), 7)
  expect disk_bounds(player.frame()) is none and words_in(player.frame()).contains(enlarge)
  _ = player.press("w")
  player.set_size((80, 24))
  expect player.sees(is_home) == 2
  expect player.round().walker.maze.steps_home(player.pose().room) == 1
}

const panel_keys: List<Text> = [
  "↑ w step forward",
  "↓ s step back",
  "← → a d turn",
  "c Space chalk, or rub out",
  "h spend a hint",
  "g give up",
  "q quit",
]

// Expects every word, with no row ending between a number and its name or a key and its job.
fn expect_all_words(app: App, frame: Frame, has_save_failed: Bool) {
  round = app.round()
  var counts: List<Text> = if round.phase is :practice {
    ["Practice"]
  } else {
    [
      "Round {round.number}",
      "Score {app.save.game.score()}",
      "Steps {round.steps}",
      "Par {2 + 2 * round.number}",
      "Hints {round.hints_left()}",
    ]
  }

  if app.has_save_file { counts.push("Best {app.save.best()}") }
  words = words_in(frame)
  in_panel = words.strip_prefix("CURVED SPACE MAZE ")
  keys = if in_panel is none { brief_keys } else { panel_keys }
  warnings: List<Text> = if has_save_failed { ["Not saved"] } else { [] }
  phrases = counts + message(app) + keys
  in_order = if in_panel is none { phrases + warnings } else { warnings + phrases }
  expect (in_panel else words) == in_order.join(" ")
  rows = frame.text().lines().map(line => line.words().list().join(" "))
  for phrase in counts + keys + warnings { expect rows.any(row => row.contains(phrase)) }
}

// Expects a window to have one disk throughout a round and all the words, or else the notice.
fn expect_readable(moments: [App], columns: Int, rows: Int) {
  bounds = disk_bounds(frame_of(moments[0], columns, rows))
  if columns < 30 { expect bounds is none } else if rows >= 16 { expect bounds is not none }
  for app in moments {
    for has_save_failed in [false, true] {
      if has_save_failed and not app.has_save_file { continue }
      frame = frame_of(app, columns, rows, has_save_failed)
      expect disk_bounds(frame) == bounds
      if bounds is none {
        expect words_in(frame).contains(enlarge)
      } else {
        expect_all_words(app, frame, has_save_failed)
      }
    }
  }
}

test "16 rows hold the disk and all the words at every width, from practice to round 50" {
  moments = moments_of(each(Stage.practice, :round(1), :round(50)))
  for columns in 29..=80 { expect_readable(moments, columns, 16) }
}

test "30 columns show all the words whenever they show the disk, and so does the smallest panel" {
  moments = moments_of(each(Stage.practice, :round(1), :round(50)))
  for rows in 2..=18 { expect_readable(moments, 30, rows) }
  expect_readable(moments, 67, 18)
}

type EarlyRound = Int where 1 <= it <= 12

test "any window shows a disk that stays put and all the words, or else the notice" (
  columns: Columns,
  rows: Rows,
  round: EarlyRound,
) {
  for stage in [Stage.practice, :round(round)] { expect_readable(moments_of(stage), columns, rows) }
}

test "the notice gets its room before any other words do" {
  (columns, notice_rows) = each((1, 29), (7, 6), (12, 4), (20, 2), (34, 2), (35, 1), (80, 1))
  for app in [App.new(7), after(App.new(7), [:carry_on])] {
    for rows in 1..=notice_rows + 10 {
      letters = words_in(frame_of(app, columns, rows)).replace(" ", "")
      wanted = enlarge.replace(" ", "")
      if rows >= notice_rows {
        expect letters.contains(wanted)
      } else {
        expect not letters.is_empty() and wanted.starts_with(letters)
      }
    }
  }
}

test "from 80 columns, the words are in a panel, or else take one row above the disk and four below" {
  (columns, rows, bounds) = each(
    (80, 24, Bounds { left: 0, top: 0, right: 47, bottom: 23 }),
    (120, 18, Bounds { left: 18, top: 0, right: 53, bottom: 17 }),
    (80, 12, Bounds { left: 33, top: 1, right: 46, bottom: 7 }),
    (80, 30, Bounds { left: 15, top: 1, right: 64, bottom: 25 }),
  )

  for app in moments_of(each(Stage.practice, :round(12))) {
    expect disk_bounds(frame_of(app, columns, rows)) == bounds
  }
}

test "with Caps Lock on, a player can move, take a hint, chalk, give up and quit" {
  var small = Player.new(seed: 7), player = Player.new(seed: 7)
  first = player.screen()
  expect player.press("W") == small.press("w") and player.pose() == small.pose()
  _ = player.press("D" + "WD".repeat(4))
  player.finish_glide()
  expect player.screen() == first

  player.start_search()
  expect player.press("H").contains("Hints 2")
  expect player.press("C").contains("Your chalk mark A is here.")
  _ = player.press("G")
  player.be_led()
  expect player.screen().contains("The guide has led you home.")
  _ = player.press("Q")
  expect player.session.has_quit()
}

test "each capital does just what its small letter does, in every phase of the game" {
  moments = moments_of(:practice) + moments_of(:round(1))
  expect Phase.all.all(phase => moments.any(app => app.round().phase == phase))
  for capital in "ABCDEFGHIJKLMNOPQRSTUVWXYZ".chars {
    for app in moments {
      expect outcome(app, capital) == outcome(app, capital.lower_ascii())
    }
  }
}

// Returns the cell of the disk that has `glyph` once the view is at rest, and expects only one.
fn Player.only_cell(edit self, glyph: Char) -> Cell {
  @finish_glide()
  cells = cells_in(@frame()).filter(cell => is_disk(cell) and cell.glyph == glyph)
  expect cells.size == 1
  cells[0]
}

test "chalk at home shows beside the ⌂, in the middle room and in the room behind" {
  var player = Player.new(seed: 7)
  first = player.screen()
  middle_room = Bounds { left: 18, top: 9, right: 29, bottom: 14 }
  room_behind = Bounds { left: 20, top: 16, right: 27, bottom: 19 }
  for (key, room) in [("c", middle_room), ("w", room_behind)] {
    _ = player.press(key)
    for glyph in "⌂A".chars {
      cell = player.only_cell(glyph)
      expect room.left <= cell.column <= room.right and room.top <= cell.row <= room.bottom
    }
  }

  _ = player.press("sc")
  player.finish_glide()
  expect player.screen() == first
}

test "three steps out, the ⌂ is on the bottom row whether or not home is chalked" {
  var player = Player.new(seed: 7)
  _ = player.press(each("www", "cwww"))
  expect player.only_cell('⌂').row == 23
}

test "home and chalk show three steps straight behind" {
  (size, place) = each(((80, 24), (23, 23)), ((160, 50), (59, 48)))
  (keys, glyph, color) = each(("www", '⌂', home_gold), ("wcwww", 'A', chalk_cyan))
  var player = Player.new(size, 7)
  _ = player.press(keys)
  cell = player.only_cell(glyph)
  expect (cell.column, cell.row) == place

  // On the smaller disk, fog has dimmed the colors by then.
  if size == (160, 50) { expect cell.style.background == color }
}

test "a saved game's words fit too, from 30 by 16, in the smallest panel and at 80 by 12" {
  moments =
    saved_moments_of(each(Stage.practice, :round(1), :round(50)), earlier_best: each(0, 9_999_999))
  for columns in 30..=80 by 5 { expect_readable(moments, columns, 16) }
  for (columns, rows) in [(67, 18), (80, 12)] {
    expect disk_bounds(frame_of(moments[0], columns, rows)) is not none
    expect_readable(moments, columns, rows)
  }
}

test "any window shows a saved game's disk and all its words, or else the notice" (
  columns: Columns,
  rows: Rows,
  round: EarlyRound,
  earlier_best: u16,
) {
  for stage in [Stage.practice, :round(round)] {
    expect_readable(saved_moments_of(stage, earlier_best), columns, rows)
  }
}

test "the best is the higher of this game's score and an earlier game's" {
  var player = Player.of(saved_game(120), (80, 24))
  expect player.screen().contains("Practice  Best 120")
  for words in ["Hints 3  Best 120", "Hints 4  Best 250"] {
    player.win_round()
    expect player.screen().contains(words)
  }
}

test "a guide who was leading waits for Enter, which only sets it going again" {
  var app = saved_game()
  if each(true, false) { app.start_search() }
  app = after(app, [:carry_on, :give_up])
  var player = Player.of(App.from_save(app.save), (80, 24))
  first = player.press("wasdchgr")
  expect first.contains("Press Enter to go on.") and player.wait(3s) == first
  expect not player.press("\r").contains("go on") and player.round() == app.round()
  _ = player.wait(guide_pace)
  app.follow_guide()
  expect player.round() == app.round()
}

test "a window with one row beside the notice gives it to Not saved" {
  expect words_in(frame_of(saved_game(), 40, 2, has_save_failed: true)) == "Not saved {enlarge}"
}

fn Player.retry(edit self) {
  _ = @press("r")
  _ = @watch_guide()
}

test "r takes the points back and repeats the walk, and the short way then earns more" {
  var player = Player.new(seed: 7)
  opening = player.press("\r")
  _ = player.watch_guide()
  player.finish_glide()
  left_alone = cells_in(player.frame())
  player.expect_after(seed_7.round_1_detour, ["Home in 6 steps! You earn 66 points.", "retry"])
  player.expect_after("r", ["Round 1", "Score 0", "Steps 0"])
  expect player.screen() == opening and player.watch_guide() == seed_7.first_walk
  player.finish_glide()
  expect cells_in(player.frame()) == left_alone
  player.expect_after(seed_7.round_1_home, ["Home in 4 steps! You earn 100 points.", "Score 100"])
}

test "a retry that earns less is the one that counts" {
  var player = Player.new(seed: 7)
  player.start_search()
  player.expect_after(seed_7.round_1_home, ["Score 100"])
  player.retry()
  player.expect_after(seed_7.round_1_detour, ["Score 66"])
  player.start_search()
  player.expect_words(["Round 2", "Par 6"])
  player.expect_after(seed_7.round_2_home, ["Score 216"])
}

test "a retry has all its hints and no chalk, and starts again at A" {
  var player = Player.new(seed: 7)
  player.start_search()
  player.expect_after("ddwchdwwaw", ["Score 66", "Hints 2"])
  player.retry()
  player.expect_words(["Hints 3"])
  expect not player.press("ddw").contains("Your chalk")
  player.expect_after("c", ["Your chalk mark A is here."])
  player.expect_after("dwwaw", ["Score 100"])
}

test "round 2 can be retried again and again, and round 3 is unchanged" {
  var player = Player.new(seed: 7)
  player.start_search()
  _ = player.press(seed_7.round_1_home)
  player.start_search()
  player.expect_after(seed_7.round_2_home, ["Score 250"])
  for _ in 0..2 {
    player.retry()
    player.expect_words(["Round 2", "Score 100", "Par 6", "Hints 4"])
    player.expect_after(seed_7.round_2_home, ["Score 250"])
  }

  player.start_search()
  player.expect_after(seed_7.round_3_home, ["Round 3", "Score 450"])
}

test "a retry that's given up earns nothing, and the try in the new maze can be retried" {
  var player = Player.new(seed: 7)
  player.start_search()
  _ = player.press(seed_7.round_1_home)
  player.retry()
  _ = player.press("g")
  player.be_led()
  player.expect_words(["Score 0", "The guide has led you home."])
  led_home = player.screen()
  expect player.press("r") == led_home
  for key in ["\r", "r"] {
    _ = player.press(key)
    expect player.watch_guide() == seed_7.second_try_walk
    player.expect_after(seed_7.second_try_home, ["Score 100"])
  }
}

test "r does nothing in practice, while the guide leads or during a search" {
  var player = Player.new(seed: 7)
  player.expect_after("wcr", ["Your chalk mark A is here."])
  _ = player.press("\r")
  _ = player.wait(guide_pace)
  player.expect_after("r", ["The guide turns right."])
  expect player.watch_guide() == seed_7.first_walk[1..]
  player.expect_after("ddwr", ["Steps 1"])
  player.expect_after("dwwaw", ["Score 100"])
}

test "r works just after a win, and that's just when the screen says retry" {
  for app in moments_of(:practice) + saved_moments_of(:round(each(1, 3)), 0) {
    (before, screen, _) = outcome(app, 'x')
    is_won = before.phase is :found
    expect screen.contains("retry") == is_won
    expect frame_of(app, 80, 24).text().contains("retry") == is_won
    (after, next_screen, _) = outcome(app, 'r')
    if is_won {
      expect after.phase is :led_out
    } else {
      expect (after, next_screen) == (before, screen)
    }
  }
}

test "a retry lowers the score and not the best, and leaves the disk where it was" {
  var player = Player.of(saved_game(), each((80, 24), (30, 16)))
  player.start_search()
  bounds = disk_bounds(player.frame())
  player.expect_after(seed_7.round_1_detour, ["Score 66", "Best 66"])
  for (best, keys, score) in [(66, seed_7.round_1_home, 100), (100, seed_7.round_1_detour, 66)] {
    player.retry()
    player.expect_words(["Score 0", "Best {best}"])
    expect disk_bounds(player.frame()) == bounds
    player.expect_after(keys, ["Score {score}", "Best 100"])
  }
}

test "a small window says retry once, if it has a row left after the notice and Not saved" {
  (columns, notice_rows) = each((7, 6), (12, 4), (20, 2), (30, 2), (40, 1), (80, 1))
  has_save_failed = each(false, true)
  var searcher = saved_game()
  searcher.start_search()
  var winner = copy searcher
  winner.walk_home()
  for rows in notice_rows..=notice_rows + 24 {
    has_row_left = rows > notice_rows + (if has_save_failed { 1 } else { 0 })
    words = words_in(frame_of(winner, columns, rows, has_save_failed))
    expect words.count("retry") == (if has_row_left { 1 } else { 0 })
    expect not words_in(frame_of(searcher, columns, rows, has_save_failed)).contains("retry")
  }
}

test "the guide doesn't set out until the window is large enough for the maze" {
  var player = Player.new((80, 10), 7)
  _ = player.press("\r")
  player.idle(12)
  player.expect_words(["{enlarge} Remember the way. ↑↓"])
  player.resize((80, 24))
  expect player.pose().room.is_home() and player.watch_guide() == seed_7.first_walk
  player.expect_after(seed_7.round_1_home, ["You earn 100 points."])
}

test "the guide stops while the window is too small, on the way out and on the way home" {
  var player = Player.new(seed: 7)
  _ = player.press("\r")
  for _ in 0..4 { _ = player.wait(guide_pace) }
  player.resize((29, 24))
  player.idle(6)
  player.resize((80, 24))
  expect player.watch_guide() == seed_7.first_walk[4..]
  player.resize((20, 4))
  _ = player.press("g")
  player.idle(8)
  player.resize((80, 24))
  expect player.watch_guide() == seed_7.first_walk_back
}

test "a waiting guide needs just one Enter, which can be pressed while the maze is hidden" {
  var app = after(saved_game(), [:carry_on])
  for _ in 0..4 { app.follow_guide() }
  var player = Player.of(App.from_save(app.save), (80, 10))
  player.idle(1)
  player.resize((80, 24))
  player.idle(3)
  player.expect_words(["Press Enter to go on."])
  player.resize((80, 10))
  _ = player.press("\r")
  player.idle(6)
  player.resize((80, 24))
  expect player.watch_guide() == seed_7.first_walk[4..]
}

test "the guide stays put if the window shrinks just as its move falls due" {
  var player = Player.new((40, 16), 7)
  _ = player.press("\r")
  before = player.pose()
  player.set_size((20, 2))
  _ = player.wait(guide_pace)
  expect player.pose() == before
}

test "the guide moves only once the maze has been on the screen for a whole pause" (
  spells: List<(Spell, Bool)>,
  is_going_home: Bool,
) {
  var player = Player.new((40, 16), 7)
  if is_going_home { player.state.app.start_search() }
  _ = player.press(if is_going_home { "g" } else { "\r" })
  var seen_for = 0s
  for (spell, is_drawn_at_once) in spells.first_items(20) {
    if spell.key is some(key) {
      player.send_any_key(key)
      _ = player.screen()
    }

    before = player.round()
    if spell.size is some((columns, rows)) { player.set_size((columns, rows)) }
    if is_drawn_at_once { _ = player.screen() }
    _ = player.wait(spell.time())
    seen_for = if disk_bounds(player.frame()) is none { 0s } else { seen_for + spell.time() }
    if seen_for < 800ms { expect player.round() == before }
  }
}

test "except on a glide's first frame, the screen is what it would be with no picture kept" (
  spells: List<(Spell, Bool)>,
  is_searching: Bool,
) {
  var player = Player.new((40, 16), 7)
  if is_searching { player.state.app.start_search() }
  for (spell, comes_to_rest) in spells.first_items(10) {
    if spell.key is some(key) { player.send_any_key(key) }
    if spell.size is some((columns, rows)) { player.set_size((columns, rows)) }
    _ = player.screen()
    _ = player.wait(spell.time())
    if comes_to_rest { player.finish_glide() }
    if player.state.app.lag()?.share == 1.0 { continue }
    fresh = frame_of(player.state.app, player.size.0, player.size.1)
    expect cells_in(player.frame()) == cells_in(fresh)
  }
}

test "a glide shows all of its frames if there's time, and otherwise skips some" {
  (time_to_draw, frames) = each((25ms, 6), (50ms, 4), (100ms, 3), (400ms, 2))
  var player = Player.new((40, 16))
  _ = player.press("w")
  for _ in 0..frames {
    expect player.state.app.lag() is not none
    _ = player.wait(time_to_draw)
  }

  expect player.state.app.lag() is none
}
