// The guide as a player sees it. Planning its walk is tested in ../guide.tests.
import ../app { App }
import ../game { Phase }
import ../helpers/cells { disk_bounds }
import ../helpers/moments { after, saved_game }
import ../helpers/play { Playable }
import ../helpers/player as players { Player, Spell, enlarge, guide_pace, words_for }
import ../helpers/seed_7

test "the guide moves by itself, and keys don't disturb it" {
  var player = Player.new(), idle = Player.new()
  expect player.press("\r").contains("Remember the way.")
  expect player.wait(guide_pace).contains("The guide ")
  while player.round().phase is :led_out {
    _ = player.press("wwachgr\r")
    _ = player.wait(guide_pace)
  }

  idle.start_search()
  expect player.round() == idle.round() and player.screen().contains("The guide has left you.")
}

test "the guide says what it has just done, on the way out and on the way home" {
  var said = Set<Text>()
  for seed in 1..=4 {
    var player = Player.new((40, 16), u64(seed))
    for (key, phase) in [("\r", Phase.led_out), ("g", :led_home)] {
      _ = player.press(key)
      loop {
        before = player.pose()
        screen = player.wait(guide_pace)
        if player.round().phase != phase { break }
        words = words_for(before, player.pose())
        expect screen.contains("The guide {words}.")
        said.add("{phase.name} {words}")
      }
    }
  }

  expect said.size == 6
}

test "g has the guide lead the way home, and Enter needn't wait for that" {
  var player = Player.new()
  player.start_search()
  expect player.press("hg").contains("Press Enter to try")
  if each(true, false) {
    player.be_led()
    expect player.screen().contains("The guide has led you home.")
  }

  screen = player.press("\r")
  expect screen.contains("Round 1  Score 0") and screen.contains("Remember the way.")
}

test "a guide who was leading waits for Enter, which only sets it going again" {
  var app = saved_game()
  if each(true, false) { app.start_search() }
  app = after(app, [:carry_on, :give_up])
  var player = Player.of(App.from_save(app.save), (80, 24))
  first = player.press("wasdchgr")
  expect first.contains("Press Enter to go on.") and player.wait(3s) == first
  expect not player.press("\r").contains("go on") and player.round() == app.round()
  _ = player.wait(guide_pace)
  app.follow_guide()
  expect player.round() == app.round()
}

test "the guide doesn't set out until the window is large enough for the maze" {
  var player = Player.new((80, 10), 7)
  _ = player.press("\r")
  player.idle(12)
  player.expect_words(["{enlarge} Remember the way. ↑↓"])
  player.resize((80, 24))
  expect player.pose().room.is_home() and player.watch_guide() == seed_7.first_walk
  player.expect_after(seed_7.round_1_home, ["You earn 100 points."])
}

test "the guide stops while the window is too small, on the way out and on the way home" {
  var player = Player.new(seed: 7)
  _ = player.press("\r")
  for _ in 0..4 { _ = player.wait(guide_pace) }
  player.resize((29, 24))
  player.idle(6)
  player.resize((80, 24))
  expect player.watch_guide() == seed_7.first_walk[4..]
  player.resize((20, 4))
  _ = player.press("g")
  player.idle(8)
  player.resize((80, 24))
  expect player.watch_guide() == seed_7.first_walk_back
}

test "a waiting guide needs just one Enter, which can be pressed while the maze is hidden" {
  var app = after(saved_game(), [:carry_on])
  for _ in 0..4 { app.follow_guide() }
  var player = Player.of(App.from_save(app.save), (80, 10))
  player.idle(1)
  player.resize((80, 24))
  player.idle(3)
  player.expect_words(["Press Enter to go on."])
  player.resize((80, 10))
  _ = player.press("\r")
  player.idle(6)
  player.resize((80, 24))
  expect player.watch_guide() == seed_7.first_walk[4..]
}

test "the guide stays put if the window shrinks just as its move falls due" {
  var player = Player.new((40, 16), 7)
  _ = player.press("\r")
  before = player.pose()
  player.set_size((20, 2))
  _ = player.wait(guide_pace)
  expect player.pose() == before
}

test "the guide moves only once the maze has been on the screen for a whole pause" (
  spells: List<(Spell, Bool)>,
  is_going_home: Bool,
) {
  var player = Player.new((40, 16), 7)
  if is_going_home { player.state.app.start_search() }
  _ = player.press(if is_going_home { "g" } else { "\r" })
  var seen_for = 0s
  for (spell, is_drawn_at_once) in spells.first_items(20) {
    if spell.key is some(key) {
      player.send_any_key(key)
      _ = player.screen()
    }

    before = player.round()
    if spell.size is some((columns, rows)) { player.set_size((columns, rows)) }
    if is_drawn_at_once { _ = player.screen() }
    _ = player.wait(spell.time())
    seen_for = if disk_bounds(player.frame()) is none { 0s } else { seen_for + spell.time() }
    if seen_for < 800ms { expect player.round() == before }
  }
}
