// All the words can be read whenever the disk shows, and otherwise the notice comes first.
import extra/tui { Frame }
import ../helpers/cells { Bounds, disk_bounds, is_home, words_in }
import ../helpers/moments { Stage, after, moments_of, saved_game, saved_moments_of }
import ../helpers/play { Playable }
import ../helpers/player as players { Columns, Player, Rows, enlarge, frame_of }
import ./words { message }

type EarlyRound = Int where 1 <= it <= 12

const brief_keys: List<Text> = ["↑↓ step", "←→ turn", "c chalk", "h hint", "g give up", "q quit"]

const panel_keys: List<Text> = [
  "↑ w step forward",
  "↓ s step back",
  "← → a d turn",
  "c Space chalk, or rub out",
  "h spend a hint",
  "g give up",
  "q quit",
]

// Expects every word, with no row ending between a number and its name or a key and its job.
fn expect_all_words(app: App, frame: Frame, has_save_failed: Bool) {
  round = app.round()
  var counts: List<Text> = if round.phase is :practice {
    ["Practice"]
  } else {
    [
      "Round {round.number}",
      "Score {app.save.game.score()}",
      "Steps {round.steps}",
      "Par {2 + 2 * round.number}",
      "Hints {round.hints_left()}",
    ]
  }

  if app.has_save_file { counts.push("Best {app.save.best()}") }
  words = words_in(frame)
  in_panel = words.strip_prefix("CURVED SPACE MAZE ")
  keys = if in_panel is none { brief_keys } else { panel_keys }
  warnings: List<Text> = if has_save_failed { ["Not saved"] } else { [] }
  phrases = counts + message(app) + keys
  in_order = if in_panel is none { phrases + warnings } else { warnings + phrases }
  expect (in_panel else words) == in_order.join(" ")
  rows = frame.text().lines().map(line => line.words().list().join(" "))
  for phrase in counts + keys + warnings { expect rows.any(row => row.contains(phrase)) }
}

// Expects a window to have one disk throughout a round and all the words, or else the notice.
fn expect_readable(moments: [App], columns: Int, rows: Int) {
  bounds = disk_bounds(frame_of(moments[0], columns, rows))
  if columns < 30 { expect bounds is none } else if rows >= 16 { expect bounds is not none }
  for app in moments {
    for has_save_failed in [false, true] {
      if has_save_failed and not app.has_save_file { continue }
      frame = frame_of(app, columns, rows, has_save_failed)
      expect disk_bounds(frame) == bounds
      if bounds is none {
        expect words_in(frame).contains(enlarge)
      } else {
        expect_all_words(app, frame, has_save_failed)
      }
    }
  }
}

test "from 80 columns, the words are in a panel, or else take one row above the disk and four below" {
  (columns, rows, bounds) = each(
    (80, 24, Bounds { left: 0, top: 0, right: 47, bottom: 23 }),
    (120, 18, Bounds { left: 18, top: 0, right: 53, bottom: 17 }),
    (80, 12, Bounds { left: 33, top: 1, right: 46, bottom: 7 }),
    (80, 30, Bounds { left: 15, top: 1, right: 64, bottom: 25 }),
  )

  for app in moments_of(each(Stage.practice, :round(12))) {
    expect disk_bounds(frame_of(app, columns, rows)) == bounds
  }
}

test "at 40 by 24, the whole status and a hint can be read, and the disk stays put" {
  var player = Player.new((40, 24), 7)
  _ = player.press("\r")
  bounds = disk_bounds(player.frame()) else panic("there's no disk")
  player.start_search()
  screen = player.press("h")
  for count in ["Round 1", "Score 0", "Steps 0", "Par 4", "Hints 2"] {
    expect screen.contains(count)
  }

  expect words_in(player.frame()).contains("Take the door behind you. Home is 4 steps away.")
  expect not screen.contains("…") and disk_bounds(player.frame()) == bounds
}

test "at 30 by 16, the first screen has the disk and all of its words" {
  var player = Player.new((30, 16), 7)
  expect disk_bounds(player.frame()) is not none
  expect words_in(player.frame())
    == "Practice Five rooms meet at each pillar. Try circling one! The gold room is home. "
      + "Press Enter to be led away. {brief_keys.join(" ")}"
}

test "16 rows hold the disk and all the words at every width, from practice to round 50" {
  moments = moments_of(each(Stage.practice, :round(1), :round(50)))
  for columns in 29..=80 { expect_readable(moments, columns, 16) }
}

test "30 columns show all the words whenever they show the disk, and so does the smallest panel" {
  moments = moments_of(each(Stage.practice, :round(1), :round(50)))
  for rows in 2..=18 { expect_readable(moments, 30, rows) }
  expect_readable(moments, 67, 18)
}

test "any window shows a disk that stays put and all the words, or else the notice" (
  columns: Columns,
  rows: Rows,
  round: EarlyRound,
) {
  for stage in [Stage.practice, :round(round)] { expect_readable(moments_of(stage), columns, rows) }
}

test "a saved game's words fit too, from 30 by 16, in the smallest panel and at 80 by 12" {
  moments =
    saved_moments_of(each(Stage.practice, :round(1), :round(50)), earlier_best: each(0, 9_999_999))
  for columns in 30..=80 by 5 { expect_readable(moments, columns, 16) }
  for (columns, rows) in [(67, 18), (80, 12)] {
    expect disk_bounds(frame_of(moments[0], columns, rows)) is not none
    expect_readable(moments, columns, rows)
  }
}

test "any window shows a saved game's disk and all its words, or else the notice" (
  columns: Columns,
  rows: Rows,
  round: EarlyRound,
  earlier_best: u16,
) {
  for stage in [Stage.practice, :round(round)] {
    expect_readable(saved_moments_of(stage, earlier_best), columns, rows)
  }
}

test "a terminal that's too short for the maze says so, and the maze comes back when it grows" {
  var player = Player.new((120, each(8, 10)))
  expect player.screen().contains("Enlarge the window to see the maze.")
  player.set_size((120, 12))
  expect not player.screen().contains("Enlarge")
  _ = player.press("w")
  expect player.sees(cell => cell.glyph == '⌂') == 2
}

test "at 30 by 12 and 20 by 24, the whole notice takes the disk's place, and keys still work" {
  var player = Player.new(each((30, 12), (20, 24)), 7)
  expect disk_bounds(player.frame()) is none and words_in(player.frame()).contains(enlarge)
  _ = player.press("w")
  player.set_size((80, 24))
  expect player.sees(is_home) == 2
  expect player.round().walker.maze.steps_home(player.pose().room) == 1
}

test "the notice gets its room before any other words do" {
  (columns, notice_rows) = each((1, 29), (7, 6), (12, 4), (20, 2), (34, 2), (35, 1), (80, 1))
  for app in [App.new(7), after(App.new(7), [:carry_on])] {
    for rows in 1..=notice_rows + 10 {
      letters = words_in(frame_of(app, columns, rows)).replace(" ", "")
      wanted = enlarge.replace(" ", "")
      if rows >= notice_rows {
        expect letters.contains(wanted)
      } else {
        expect not letters.is_empty() and wanted.starts_with(letters)
      }
    }
  }
}

test "a window with one row beside the notice gives it to Not saved" {
  expect words_in(frame_of(saved_game(), 40, 2, has_save_failed: true)) == "Not saved {enlarge}"
}

test "a small window says retry once, if it has a row left after the notice and Not saved" {
  (columns, notice_rows) = each((7, 6), (12, 4), (20, 2), (30, 2), (40, 1), (80, 1))
  has_save_failed = each(false, true)
  var searcher = saved_game()
  searcher.start_search()
  var winner = copy searcher
  winner.walk_home()
  for rows in notice_rows..=notice_rows + 24 {
    has_row_left = rows > notice_rows + (if has_save_failed { 1 } else { 0 })
    words = words_in(frame_of(winner, columns, rows, has_save_failed))
    expect words.count("retry") == (if has_row_left { 1 } else { 0 })
    expect not words_in(frame_of(searcher, columns, rows, has_save_failed)).contains("retry")
  }
}
