import codec
import ./app { Action, App }
import ./helpers/play { Playable }

type Event = press(Action) | guide_moves | step_home

// A step toward home lets generated play get as far as winning rounds.
fn App.apply(edit self, event: Event) {
  match event {
    :press(action) => @act(action)
    :guide_moves => for _ in 0..5 {
      if @round().is_guides_turn() { @follow_guide() }
    }
    :step_home => if @round().phase is :searching { @step_toward_home() }
  }
}

test "every moment of play reads back as it was" (seed: u64, events: List<Event>, best: Size) {
  var app = App.new(seed)
  for event in events.first_items(100) {
    app.apply(event)
    save = Save { game: app.save.game, earlier_best: best }
    back = Save.from_bytes(save.to_bytes())
    expect back.game.round == app.round() and back.game.score() == app.save.game.score()
    expect back.earlier_best == best and back.to_bytes() == save.to_bytes()
  }
}

// Round 1 with seed 7, after a step, with a chalk mark and a hint.
fn sample() -> Save {
  var app = App.new(7)
  app.start_search()
  for event in [Event.step_home, :press(:chalk), :press(:hint)] { app.apply(event) }
  Save { game: app.save.game, earlier_best: 250 }
}

const first_version_sample = "Q3VydmVkIFNwYWNlIE1hemUgc2F2ZQr9rflQQZSfWYJyME6VGPqEog36NjCt6exk"
  + "H0R0Plbs1l/cHwM5P0P3N48bH9rFfpcI4M4WH+RvNRz2ovagAIhwQhtTdmudgFWNAZ146GfuguRJ"
  + "kFYCAwEBg0ccAZ1jp4Hp7B9advlO9/pYswaChwUf20IEAwGC6d9f4QFiQgQDgXZrAAHAuWVgBw=="

test "a save that the first version wrote still reads" {
  contents = codec.from_base64(first_version_sample) else panic("it's base64")
  expect Save.from_bytes(contents).to_bytes() == sample().to_bytes()
}

// The version before retries wrote this, with seed 7. Round 1 was given up once, and then won.
const first_version_win = "Q3VydmVkIFNwYWNlIE1hemUgc2F2ZQoqUa1JrriDPIJyME6VAISiDfo2MK3p7GQf"
  + "Z75bl/4TJDcfm9hD5f6PMKofGe9CqTfUW+Ef9BX9lQOKhSkAiHBCG1N2a52AVY0BnXjoZ+7gAAGD"
  + "RxwBnWOngensH+TFgg5pO2sWCYKHBR/bQACC6d9f4QBgBMBgH2AH"

test "a round that was won in the first version can be retried" {
  var unbroken = App.new(7)
  unbroken.start_search()
  for action in [Action.give_up, :carry_on] { unbroken.act(action) }

  contents = codec.from_base64(first_version_win) else panic("it's base64")
  var app = App.from_save(Save.from_bytes(contents))
  app.act(:retry)
  expect app.save.to_bytes() == Save { game: unbroken.save.game, earlier_best: 100 }.to_bytes()
}

test "a won round whose save was given another seed is retried in the saved maze" {
  var winner = App.new(7)
  winner.win_round()

  // The seed is the last thing in a save.
  var body = bytes.encode(winner.save)
  body[body.size - 1] = 8
  var app = App.from_save(Save.from_bytes(concat([heading, crc.crc64(0, body).le_bytes(), body])))
  expect app.save.game.seed == 8 and app.save.game.score() == 100
  app.act(:retry)
  expect app.round().phase is :led_out and app.save.game.score() == 0 and app.save.best() == 100
  expect app.round().walker.maze == winner.round().walker.maze
}

test "a save that's cut short, added to or has any bit changed is refused" {
  whole = sample().to_bytes()
  expect Save.from_bytes(whole + [0]) fails :altered
  for at in 0..whole.size {
    expect Save.from_bytes(whole[..at]) fails _
    for bit in 0..8 {
      var changed = copy whole
      changed[at] ^= u8(1 << bit)
      expect Save.from_bytes(changed) fails _
    }
  }
}

test "other files are refused, each with its reason" {
  expect Save.from_bytes("") fails :empty
  expect Save.from_bytes("shopping list") fails :not_a_save
  expect Save.from_bytes(concat([heading, crc.crc64(0, "x").le_bytes(), "x"])) fails :unknown_game
}

fn App.after_a_stop(self) -> App {
  var app = App.from_save(Save.from_bytes(@save.to_bytes()))
  if app.is_guide_waiting { app.act(:carry_on) }
  app
}

test "stopping after every event changes nothing, in this round or later ones" (
  seed: u64,
  events: List<Event>,
) {
  win = List.filled(12, Event.guide_moves) + List.filled(12, Event.step_home)
  (next, retry) = ([Event.press(:carry_on)], [Event.press(:retry)])
  var unbroken = App.new(seed), broken = App.new(seed)
  for event in events.first_items(60) + next + win + retry + win + next + win + next {
    unbroken.apply(event)
    broken.apply(event)
    broken = broken.after_a_stop()
    expect broken.round() == unbroken.round()
      and broken.save.game.score() == unbroken.save.game.score()
    expect broken.save.best() == unbroken.save.best()
  }
}
