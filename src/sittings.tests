// These tests run the real main as processes that share a simulated disk.
import file_details
import io
import server/scenarios { main_host, read_file_bytes, wait, write_file }
import ./app { Action, App }
import ./game { Game }
import ./helpers/seed_7
import ./helpers/sitting { sit }
import ./main as program
import ./save { Save }

const start = "--save games/S --seed 7"
const go_on = "--save games/S"

fn sittings(scene: fn()) {
  scenarios.run(program.main, autostart: false, settings: ["HOME=/home/me"], scene)
}

fn saved() -> Game {
  Save.from_bytes(read_file_bytes("games/S") else panic("there's no save")).game
}

fn saved_steps() -> Size { saved().round.walker.steps }

fn block_folder() {
  main_host().run_function(() => {
    io.rename("games", "away")
    io.save("games", "")
  })
}

fn put_folder_back() {
  main_host().run_function(() => {
    io.remove("games")
    io.rename("away", "games")
  })
}

fn expect_refusal(arguments: Str, reason: Str) {
  before = read_file_bytes("games/S")
  refused = scenarios.run_command(arguments)
  expect refused.exit_code == 1 and refused.stdout == "" and refused.stderr.lines().size == 1
  expect refused.stderr.contains("games/S") and refused.stderr.contains(reason)
  expect read_file_bytes("games/S") == before
}

test "practice goes on with its chalk" with scenarios {
  sittings(() => {
    var first = sit(start)
    first.press("wcwcc", "Practice")
    disk = first.disk()
    expect first.quit() == "Saved practice, seed 7. Use --new to start over.\n"
    var second = sit(go_on)
    expect second.disk() == disk and second.panel().contains("Practice Best 0")
    second.press("wc", "Your chalk mark C is here.")
    second.press("ss", "Your chalk mark A is here.")
  })
}

type Stop = ctrl_c | terminate | hang_up | kill

test "a search goes on with its hint, however the game was stopped" with scenarios {
  set_time_limit(120s)
  stop = each(Stop.all)
  sittings(() => {
    var first = sit(start)
    first.be_led_out()
    first.press("ddwch", "Hints 2")
    match stop {
      :ctrl_c => first.process.type_text("\x03")
      :terminate => first.process.signal(:term)
      :hang_up => first.process.signal(:hup)
      :kill => first.kill_after(1750ms)
    }

    if stop is not :kill { expect first.ending([130, 143, 129][Int(stop)]) == "" }
    var second = sit(go_on)
    second.press("", "Steps 1 Par 4 Hints 2 Best 0 Your chalk mark A is here.")
    second.press("", "Take the door on your right. Home is 3 steps away.")
    second.press("h", "Hints 2")
    second.press("dwc", "Your chalk mark B is here.")
    second.press("waw", "Best 66 Home in 4 steps! You earn 66 points.")
  })
}

test "the score goes on, and --new keeps the best" with scenarios {
  set_time_limit(120s)
  sittings(() => {
    var first = sit(start)
    first.be_led_out()
    first.press(seed_7.round_1_home, "Score 100")
    expect first.quit() == "Saved round 1, score 100, seed 7. Use --new to start over.\n"
    var second = sit(go_on)
    second.press("", "Score 100")
    second.be_led_out()
    second.press(seed_7.round_2_home, "Score 250 Steps 6 Par 6 Hints 4 Best 250")
    _ = second.quit()
    var third = sit("{start} --new")
    third.press("", "Practice Best 250")
    third.be_led_out()
    third.press(seed_7.round_1_home, "Score 100 Steps 4 Par 4 Hints 3 Best 250")
    _ = third.quit()
    expect not sit("{go_on} --new").quit().contains("seed 7.")
    var last = sit(go_on)
    last.press("", "Practice Best 250")
  })
}

test "a win can be retried in a later sitting, and the retry is saved with the best"
    with scenarios {
  set_time_limit(120s)
  sittings(() => {
    var first = sit(start)
    first.be_led_out()
    disk = first.disk_at_rest()
    first.press(seed_7.round_1_home, "Score 100")
    _ = first.quit()
    var second = sit(go_on)
    second.press("", "retry")
    second.press("r", "Round 1 Score 0 Steps 0 Par 4 Hints 3 Best 100")
    second.kill_after(1750ms)
    var third = sit(go_on)
    third.press("r", "Score 0 Steps 0 Par 4 Hints 3 Best 100 Press Enter to go on.")
    third.be_led_out()
    expect third.disk_at_rest() == disk
    third.press(seed_7.round_1_detour, "Score 66 Steps 6 Par 4 Hints 3 Best 100")
    expect third.quit() == "Saved round 1, score 66, seed 7. Use --new to start over.\n"
    var last = sit("{start} --new")
    last.press("", "Practice Best 100")
  })
}

test "the best outlasts a worse retry, and a stop in the retry after that" with scenarios {
  set_time_limit(120s)
  sittings(() => {
    var first = sit(start)
    first.be_led_out()
    first.press(seed_7.round_1_home, "Score 100")
    first.press("r", "Remember the way.")
    first.wait_for("The guide has left you.")
    first.press(seed_7.round_1_detour, "Score 66 Steps 6 Par 4 Hints 3 Best 100")
    first.press("r", "Score 0 Steps 0 Par 4 Hints 3 Best 100")
    expect first.quit() == "Saved round 1, score 0, seed 7. Use --new to start over.\n"
    var second = sit(go_on)
    second.press("", "Best 100 Press Enter to go on.")
  })
}

test "a hint still shows after a bump and after chalk, and is scored" with scenarios {
  set_time_limit(120s)
  hint = "Take the door behind you. Home is 4 steps away."
  sittings(() => {
    var game = sit("--seed 7")
    game.be_led_out()
    game.press("ddwwhw", "Steps 2 Par 4 Hints 2 A wall is in the way. {hint} ↑")
    game.press("c", "Steps 2 Par 4 Hints 2 Your chalk mark A is here. {hint} ↑")
    game.press("sdwwaw", "Home in 6 steps! You earn 50 points.")
  })
}

test "the largest seed is played and saved, and one that's greater is refused" with scenarios {
  sittings(() => {
    refused = sit("{go_on} --seed 18446744073709551616")
    expect refused.process.wait_for_exit(1s) == 2 and read_file_bytes("games/S") is none
    expect sit("{go_on} --seed 18446744073709551615").quit()
      == "Saved practice, seed 18446744073709551615. Use --new to start over.\n"
  })
}

test "the guide waits where it was, on the way out and on the way home" with scenarios {
  set_time_limit(120s)
  sittings(() => {
    var first = sit(start)
    first.press("\r", "Remember the way.")
    var steps = 0
    while steps < 2 {
      wait(800ms)
      if first.panel().contains("steps forward") { steps += 1 }
    }

    wait(400ms)
    disk = first.disk()
    _ = first.quit()
    var second = sit(go_on)
    wait(3s)
    expect second.disk() == disk and second.panel().contains("Press Enter to go on.")
    second.expect_walk(seed_7.first_walk[4..])
    _ = second.quit("g")
    var third = sit(go_on)
    third.press("", "Press Enter to go on.")
    third.press("\r", "Score 0")
    third.wait_for("The guide has led you home.")
    third.press("", "Score 0")
    third.expect_walk(seed_7.second_try_walk)
  })
}

test "a save that's in use or has another seed is refused, and a failed start changes nothing"
    with scenarios {
  sittings(() => {
    expect scenarios.run_command(start).exit_code == 1
    expect not main_host().edit_disk(disk => disk.is_folder("games"))
    var first = sit(start)
    first.press("wc", "Your chalk mark A is here.")
    wait(2s)
    for arguments in [go_on, "{go_on} --new"] { expect_refusal(arguments, "another game") }
    _ = first.quit()
    before = read_file_bytes("games/S")
    expect_refusal("{go_on} --seed 8", "seed 7")
    expect scenarios.run_command("{go_on} --new").exit_code == 1
    expect read_file_bytes("games/S") == before
    var last = sit(start)
    last.press("", "Your chalk mark A is here.")
  })
}

test "a file that isn't a whole save is refused, even with --new" with scenarios {
  sittings(() => {
    _ = sit(start).quit("wc")
    good = read_file_bytes("games/S") else panic("nothing was saved")
    var flipped = copy good
    flipped[good.size / 2] ^= 1
    for (contents, reason) in [
      (List<u8>(), "empty"),
      (copy "shopping list".bytes, "isn't a saved game"),
      (copy good[..good.size / 2], "cut short"),
      (flipped, "altered"),
    ] {
      write_file("games/S", contents)
      for arguments in [go_on, "{go_on} --new"] { expect_refusal(arguments, reason) }
    }
  })
}

test "with no options the game is saved, and its seed alone plays that maze and saves nothing"
    with scenarios {
  sittings(() => {
    var first = sit("")
    first.press("c", "Best 0")
    disk = first.disk()
    line = first.quit()
    seed = line.trim_prefix("Saved practice, seed ").cut('.').0
    files = main_host().edit_disk(machine => machine.files)
    for arguments in ["--seed {seed}", "--seed {seed} --new"] {
      var friend = sit(arguments)
      friend.press("c", "Your chalk mark A is here.")
      expect friend.disk() == disk and not friend.panel().contains("Best")
      expect friend.quit("w") == "" and main_host().edit_disk(machine => machine.files) == files
    }

    var again = sit("")
    expect again.disk() == disk and again.panel().contains("Your chalk mark A is here.")
  })
}

test "the screen says Not saved until a try succeeds, and q says if the last one failed"
    with scenarios {
  sittings(() => {
    var game = sit(start)
    block_folder()
    game.press("wc", "Your chalk mark A is here.")
    wait(2s)
    game.press("", "Not saved")
    put_folder_back()
    game.press(each("d", ""), "Practice")
    wait(2s)
    expect not game.panel().contains("Not saved") and saved_steps() == 1
    block_folder()
    game.process.type_text("aq")
    printed = game.ending(1)
    expect printed.contains("can't save to games/S") and not printed.contains("Saved")
  })
}

test "a game whose save can't be written at the start is played, and saved once it can be"
    with scenarios {
  sittings(() => {
    write_file("games", "")
    var game = sit(start)
    game.press("", "Not saved")
    game.press("wc", "Your chalk mark A is here.")
    scenarios.remove_file("games")
    wait(2s)
    expect not game.panel().contains("Not saved") and saved_steps() == 1
    expect_refusal(go_on, "another game")
  })
}

test "Ctrl-C and SIGTERM say if the last try failed, and keep their own status" with scenarios {
  sittings(() => {
    write_file("F", "")
    var game = sit("--save F/S --seed 7")
    game.press("wc", "Not saved")
    status = each(130, 143)
    if status == 130 { game.process.type_text("\x03") } else { game.process.signal(:term) }
    expect game.ending(status) == "curved-maze: can't save to F/S: it isn't a folder\n"
  })
}

test "a file that takes the save's place during play is left alone" with scenarios {
  sittings(() => {
    var game = sit(start)
    game.press("wc", "Your chalk mark A is here.")
    wait(2s)
    write_file("games/S", "shopping list")
    game.process.type_text("w")
    wait(2s)
    expect game.panel().contains("Not saved")
    game.process.type_text("q")
    expect game.ending(1)
      == "curved-maze: can't save to games/S: something else has taken its place\n"
    expect scenarios.read_file("games/S") == "shopping list"
  })
}

test "the save is never two seconds behind keys that keep coming, and an idle game writes nothing"
    with scenarios {
  sittings(() => {
    game = sit(start)
    game.process.resize(20, 4)
    for steps in 1..=50 {
      game.process.type_text("w")
      wait(100ms)
      expect saved_steps() > steps - 20
    }

    wait(2s)
    changes = main_host().edit_disk(disk => disk.changes_tried)
    wait(10s)
    expect main_host().edit_disk(disk => disk.changes_tried) == changes
  })
}

test "the guide's moves are saved without a key being pressed" with scenarios {
  sittings(() => {
    game = sit(start)
    game.process.resize(30, 16)
    game.process.type_text("\r")
    game.kill_after(30s)
    var again = sit(go_on)
    again.press("", "Find your way home.")
  })
}

test "keys don't wait for a slow disk, and quitting during a save loses nothing" with scenarios {
  sittings(() => {
    var game = sit(start)
    scenarios.set_disk_fault(:slow(1s))
    for letter in "ABCDEF".chars { game.press("wc", "Your chalk mark {letter} is here.") }
    game.process.type_text("q")
    expect game.process.wait_for_exit(30s) == 0 and saved_steps() == 6
  })
}

test "of two games that start at once, one plays and the other is refused" with scenarios {
  sittings(() => {
    if each(true, false) { _ = sit(start).quit() }
    games = [start, start].map(words => scenarios.start_command(words, has_terminal: true))
    wait(1s)
    expect games.count(game => game.exit_code() is none) == 1
    expect games.count(game => game.exit_code() == 1) == 1
  })
}

test "Ctrl-Z saves before it suspends, and the save stays in use" with scenarios {
  sittings(() => {
    first = sit(start)
    if each(true, false) {
      first.suspend("wc")
    } else {
      for key in ["w", "c"] {
        first.process.type_text(key)
        wait(50ms)
      }

      first.suspend()
    }

    expect_refusal(go_on, "another game")
    first.kill_after(3s)
    var second = sit(go_on)
    second.press("", "Your chalk mark A is here.")
    _ = second.quit("s")
    expect saved().round.walker.pose.room.is_home()
  })
}

test "Ctrl-Z suspends a game that can't be saved, which then says so" with scenarios {
  sittings(() => {
    var game = sit(start)
    wait(1s)
    block_folder()
    game.suspend("wc")
    game.resume()
    game.press("", "Not saved Practice Best 0 Your chalk mark A is here.")
    put_folder_back()
    game.suspend()
    expect saved_steps() == 1
    game.resume()
    expect not game.panel().contains("Not saved")
    expect game.quit().starts_with("Saved practice")
  })
}

test "a save that links into a missing folder says so, until the folder is made" with scenarios {
  sittings(() => {
    main_host().run_function(() => {
      io.make_folders("games")
      file_details.make_symlink("missing/real", "games/S")
    })

    var first = sit(start)
    first.press("wc", "Not saved")
    screen = (first.disk_at_rest(), first.panel())
    first.suspend()
    first.resume()
    expect (first.disk(), first.panel()) == screen
    first.process.type_text("q")
    expect first.ending(1) == "curved-maze: can't save to games/S: no such file or folder\n"
    expect not main_host().edit_disk(disk => disk.is_folder("games/missing"))

    var second = sit(start)
    second.press("wc", "Not saved")
    main_host().run_function(() => io.make_folders("games/missing"))
    wait(2s)
    expect not second.panel().contains("Not saved") and second.quit().starts_with("Saved")
    main_host().run_function(() => {
      expect file_details.link_target("games/S") == "missing/real".bytes
    })

    var third = sit(go_on)
    third.press("", "Your chalk mark A is here.")
  })
}

table Press | key: Str | action: Action? {
  step      | "w"      | some(:move(:forward))
  turn      | "d"      | some(:move(:turn_right))
  chalk     | "c"      | some(:chalk)
  suspend   | "\x1a"   | none
}

// The pauses are up to 765 ms, so that Ctrl-Z comes before, during and after the usual saves.
test "a suspended game has saved all that I did, however the keys and the saves were timed" (
  presses: List<(Press, u8)>,
  is_disk_slow: Bool,
) with scenarios {
  sittings(() => {
    game = sit(start)
    game.process.resize(20, 4)
    if is_disk_slow { scenarios.set_disk_fault(:slow(200ms), optional: true) }
    var unsaved = App.new(7)
    for (press, pause) in presses.first_items(12) + [(Press.suspend, u8(0))] {
      wait(3ms * Int(pause))
      if press.action is some(action) {
        game.process.type_text(press.key)
        unsaved.act(action)
      } else {
        game.suspend()
        expect saved().round == unsaved.round()
        game.resume()
      }
    }
  })
}
