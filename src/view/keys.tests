// Each key does its job, whatever the moment, the window or Caps Lock.
import ../game { Phase }
import ../helpers/moments { moments_of }
import ../helpers/play { Playable }
import ../helpers/player as players { Player, down, guide_pace, left, outcome, right, up }

// Circling a pillar works in a mirror too, so it can't tell left from right.
test "each key moves the way that it's labeled" {
  var player = Player.new()
  start = player.pose()
  (keys, expected) = each(
    ([up, "w"], start.stepped()),
    ([down, "s"], start.turned(2).stepped().turned(2)),
    ([right, "d"], start.turned(1)),
    ([left, "a"], start.turned(3)),
  )

  _ = player.press(keys[each(0, 1)])
  expect player.pose() == expected
}

test "the arrows and the letters both circle a pillar in five turns" {
  var player = Player.new()
  corner = each("{up}{right}", "{up}{left}", "{down}{left}", "wd", "wa", "sd")
  for turns in 1..=5 {
    _ = player.press(corner)
    expect player.pose().room.is_home() == (turns == 5)
  }
}

test "practice has no hints and can't be given up, and a round starts with no old news" {
  var player = Player.new()
  first = player.screen()
  expect player.press("hg") == first
  player.start_search()
  _ = player.press("g")
  _ = player.wait(guide_pace)
  expect not player.press("\r").contains("The guide ")
}

test "any keys can be pressed at any time, on a screen of any size" (choices: List<u8>) {
  var player = Player.new(each((0, 0), (1, 1), (12, 5), (45, 6), (16, 16)))
  for choice in choices.first_items(60) {
    player.send_any_key(choice)
    _ = player.wait(guide_pace)
  }

  expect not player.session.has_quit()
}

test "with Caps Lock on, a player can move, take a hint, chalk, give up and quit" {
  var small = Player.new(seed: 7), player = Player.new(seed: 7)
  first = player.screen()
  expect player.press("W") == small.press("w") and player.pose() == small.pose()
  _ = player.press("D" + "WD".repeat(4))
  player.finish_glide()
  expect player.screen() == first

  player.start_search()
  expect player.press("H").contains("Hints 2")
  expect player.press("C").contains("Your chalk mark A is here.")
  _ = player.press("G")
  player.be_led()
  expect player.screen().contains("The guide has led you home.")
  _ = player.press("Q")
  expect player.session.has_quit()
}

test "each capital does just what its small letter does, in every phase of the game" {
  moments = moments_of(:practice) + moments_of(:round(1))
  expect Phase.all.all(phase => moments.any(app => app.round().phase == phase))
  for capital in "ABCDEFGHIJKLMNOPQRSTUVWXYZ".chars {
    for app in moments {
      expect outcome(app, capital) == outcome(app, capital.lower_ascii())
    }
  }
}
