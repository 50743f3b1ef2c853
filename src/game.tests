import ./helpers/play { Playable }

fn Round.steps_home(self) -> Size { @walker.maze.steps_home(@walker.pose.room) }

test "each round starts farther out, and shortest routes earn all the points" (seed: u64) {
  var game = Game.new(seed)
  for (par, score) in [(4, 100), (6, 250), (8, 450), (10, 700)] {
    game.start_search()
    expect game.round.steps_home() == par and not game.can_start_round()
    expect game.round.hints_left() == 2 + game.round.number
    game.walk_home()
    expect game.round.phase is :found and game.round.steps == par and game.score() == score
  }
}

test "round 1 is in the practice maze, and each round after it is in a new one" (
  seed: u64,
  wins: [Bool; 4],
) {
  var game = Game.new(seed)
  var mazes = Set.of([game.round.walker.maze])
  game.start_search()
  expect mazes.has(game.round.walker.maze)
  for is_won in wins {
    if is_won { game.walk_home() } else { game.round.give_up() }
    game.start_search()
    expect not mazes.has(game.round.walker.maze)
    mazes.add(game.round.walker.maze)
  }
}

test "a route twice as long earns half, and turns and bumps are free" (seed: u64) {
  var game = Game.new(seed)
  game.start_search()
  for _ in 0..4 {
    if not game.round.walker.maze.is_open(game.round.walker.pose) {
      expect not game.round.make(:forward)
    }

    expect game.round.make(:turn_left)
  }

  game.face_home()
  for _ in 0..2 {
    expect game.round.make(:forward) and game.round.make(:backward)
  }

  game.walk_home()
  expect game.round.steps == 8 and game.score() == 50
}

test "a hint lasts until the player leaves the room, and is paid for once" (seed: u64) {
  var game = Game.new(seed)
  game.start_search()
  expect game.round.spend_hint() and game.round.hint?.steps_home == 4
  game.face_home()
  expect game.round.hint_direction() == 0
  expect game.round.spend_hint() and game.round.hints_left() == 2
  expect game.round.make(:forward) and game.round.hint is none
  game.walk_home()
  expect game.score() == 66
}

test "hints run out, and the next round has one more" {
  var game = Game.new(1)
  game.start_search()
  for left in [2, 1, 0] {
    expect game.round.spend_hint() and game.round.hints_left() == left
    game.step_toward_home()
  }

  expect not game.round.spend_hint() and game.round.hint is none
  game.walk_home()
  game.start_round()
  expect game.round.hints_left() == 4
}

test "a player who gives up is led home by a shortest route, and plays the round again" (
  seed: u64,
  moves: List<Move>,
) {
  var game = Game.new(seed)
  game.start_search()
  for move in moves {
    if game.round.steps_home() > 1 { _ = game.round.make(move) }
  }

  (maze, distance, walked) =
    (game.round.walker.maze, game.round.steps_home(), game.round.walker.steps)
  game.round.give_up()
  game.be_led()
  expect game.round.phase is :lost and game.round.walker.steps == walked + distance
  game.start_search()
  expect game.round.number == 1 and game.score() == 0 and game.round.walker.maze != maze
}

test "a round starts in a maze where the guide has to turn round to leave home" {
  var game = Game.new(10993005566124368375)
  game.start_search()
  game.round.give_up()
  game.start_search()
  expect game.round.steps_home() == 4
}

test "practice starts facing along a straight corridor" (seed: u64) {
  var game = Game.new(seed)
  for distance in 1..=20 {
    expect game.round.make(:forward) and game.round.steps_home() == distance
  }
}

test "practice scores nothing, and the first round starts from home" (moves: List<Move>) {
  var game = Game.new(1)
  for move in moves { _ = game.round.make(move) }
  expect game.round.phase is :practice and game.score() == 0
  game.start_round()
  expect game.round.number == 1 and game.round.walker.pose.room.is_home() and game.round.steps == 0
}

test "with a seed, round 2 is in the same maze whether or not round 1 was given up first" {
  var winner = Game.new(7), quitter = Game.new(7)
  quitter.start_search()
  quitter.round.give_up()
  winner.win_round()
  quitter.win_round()
  winner.start_round()
  quitter.start_round()
  expect winner.round.number == 2 and quitter.round.number == 2
  expect winner.round.walker.maze == quitter.round.walker.maze
}

type GiveUps = Int where 0 <= it <= 2

// Plays a game, and returns each try as it began, by its round and how many tries came before it.
fn tries_in(seed: u64, give_ups: [GiveUps]) -> Map<(Int, Int), Round> {
  var game = Game.new(seed), tries = Map<(Int, Int), Round>()
  for count in give_ups {
    for earlier in 0..=count {
      game.start_search()
      tries[(game.round.number, earlier)] = game.round
      if earlier < count { game.round.give_up() } else { game.walk_home() }
    }
  }

  tries
}

test "a seed fixes the maze and the start of each try at a round, however earlier rounds went" (
  seed: u64,
  ones: [GiveUps; 4],
  others: [GiveUps; 4],
) {
  one = tries_in(seed, ones)
  for key, round in tries_in(seed, others) {
    if one.get(key) is some(same) { expect round == same }
  }
}

// Wins with a chalk mark, a hint and `detours` needless pairs of steps.
fn Game.win_untidily(edit self, detours: Size) {
  @be_led()
  @round.toggle_chalk()
  expect @round.spend_hint()
  @face_home()
  for _ in 0..detours { expect @round.make(:forward) and @round.make(:backward) }
  @walk_home()
}

test "a retry is the round as that try began, however many tries were given up before it" (
  seed: u64,
  give_ups: [GiveUps; 4],
) {
  var game = Game.new(seed)
  for count in give_ups {
    for _ in 0..count {
      game.start_search()
      game.round.give_up()
    }

    game.start_round()
    (start, score) = (game.round, game.score())
    for detours in 0..3 {
      game.win_untidily(detours)
      game.retry()
      expect game.round == start and game.score() == score
    }

    game.win_untidily(0)
  }
}

test "a retry has the same walk after a thousand tries were given up" {
  var game = Game.new(7)
  for _ in 0..1000 {
    game.start_search()
    game.round.give_up()
  }

  game.start_round()
  start = game.round
  game.win_untidily(0)
  game.retry()
  expect game.round == start
}

test "a round counts once, by its latest try, whether that's better, worse or given up" (
  seed: u64,
) {
  var game = Game.new(seed)
  game.win_round()
  game.start_round()
  for (detours, points) in [(2, 75), (0, 112), (5, 50)] {
    game.win_untidily(detours)
    expect game.score() == 100 + points
    game.retry()
  }

  game.be_led()
  game.round.give_up()
  game.start_search()
  expect game.round.number == 2 and game.score() == 100
}

type Retries = Int where 0 <= it <= 2

// Each try is won and retried so many times, before it's won or given up for good.
data Try { retries: Retries, is_won: Bool }

test "retrying changes no later maze, walk out or score" (seed: u64, tries: [Try; 6]) {
  var plain = Game.new(seed), retrier = Game.new(seed)
  for Try { retries, is_won } in tries {
    plain.start_round()
    retrier.start_round()
    expect retrier.round == plain.round and retrier.score() == plain.score()
    for _ in 0..retries {
      retrier.win_untidily(1)
      retrier.retry()
    }

    plain.finish(is_won)
    retrier.finish(is_won)
  }
}

fn Game.finish(edit self, is_won: Bool) {
  @be_led()
  if is_won { @walk_home() } else { @round.give_up() }
}

test "a saved round that breaks the rules isn't read" {
  var game = Game.new(7)
  game.start_search()
  expect game.round.spend_hint()
  saved = game.round.stand_in()
  expect Round.from_stand_in(saved) == game.round
  for impossible in [
    SavedRound { ..saved, number: 2 },
    SavedRound { ..saved, hints_spent: 4 },
    SavedRound { ..saved, hint: Hint { side: 0, steps_home: 1 } },
    SavedRound { ..saved, hint: none, phase: :found },
    SavedRound { ..saved, hint: none, phase: :led_out, hints_spent: 0, lead: [:backward] },
  ] {
    expect Round.from_stand_in(impossible) is none
  }
}
