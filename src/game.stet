// The rounds of a game, and their rules. This module knows nothing about the screen.
import bytes { Bytes }
import random { Rng }
import ./chalk { Chalk }
import ./guide
import ./maze { Maze }
import ./tiling { Room, Side }
import ./walker { Move, Walker }

pub type Phase =
  | practice   // free to roam, before the first round
  | led_out    // following the guide away from home
  | searching  // looking for the way back
  | found      // home again
  | led_home   // following the guide back, after giving up
  | lost       // home again, thanks to the guide

// Par is the length of the shortest route home from where a round's search begins.
pub fn par_for_round(round: Size) -> Size { 2 + 2 * round }

pub fn hint_allowance(round: Size) -> Size { 2 + round }

const points_per_step = 25

// A hint is scored as this many extra steps.
const steps_per_hint = 2

// A shortest route with no hints earns all of a round's points, and one twice as long earns half.
fn points_for(par: Size, steps: Size, hints: Size) -> Size {
  proved require 0 < par <= steps
  claim result <= points_per_step * par
  claim (result == points_per_step * par) == (steps == par and hints == 0)

  points_per_step * par * par / (steps + steps_per_hint * hints)
}

pub data Hint { side: Side, steps_home: Size }

pub type Round {
  pub readonly number: Size,
  pub readonly phase: Phase,
  pub readonly walker: Walker,
  pub readonly chalk: Chalk = Chalk.new(),
  // How many steps the player has taken since the guide left.
  pub readonly steps: Size = 0,
  // The hint for this room, from when it's spent until the player leaves.
  pub readonly hint: Hint? = none,
  hints_spent: Size = 0,
  // The moves that the guide has yet to make, with the next one last.
  lead: List<Move> = [],
}
  // A hint that's showing is always the one for the room that the player is in.
  claim if @hint is some(shown) {
    @phase is :searching
      and not @walker.pose.room.is_home()
      and shown.side == @walker.maze.hint(@walker.pose.room)
      and @walker.maze.hints_lead_home(@walker.pose.room, shown.steps_home)
      and not @walker.maze.hints_lead_home(@walker.pose.room, shown.steps_home - 1)
  }

  // The rest of the guide's walk goes through doors, and ends at par.
  claim if @phase is :led_out {
    guide.leads_out(@walker, @lead.reversed(), par_for_round(@number))
  }

  // A search lasts just until the player is home, and nobody gets there in fewer steps than par.
  claim if @phase is :searching | :found {
    (@phase is :found) == @walker.pose.room.is_home()
      and not @walker.maze.hints_lead_home(@walker.pose.room, par_for_round(@number) - @steps - 1)
  }

  claim if @phase is :practice | :led_out { @steps == 0 and @hints_spent == 0 }
  claim if @phase is :led_home | :lost { (@phase is :lost) == @walker.pose.room.is_home() }
  claim @hints_spent <= hint_allowance(@number)

pub data SavedRound {
  number: Size,
  phase: Phase,
  walker: Walker,
  chalk: Chalk,
  steps: Size,
  hint: Hint?,
  hints_spent: Size,
  lead: List<Move>,
}

// A reader can't run a Round's claims, so `is_possible` checks them.
pub Round is StandIn {
  fn stand_in(self) -> SavedRound {
    Round { number, phase, walker, chalk, steps, hint, hints_spent, lead } = self
    SavedRound { number, phase, walker, chalk, steps, hint, hints_spent, lead }
  }

  fn from_stand_in(take saved: SavedRound) -> Round? {
    if not saved.is_possible() { return none }
    SavedRound { number, phase, walker, chalk, steps, hint, hints_spent, lead } = take saved
    Round { number, phase, walker, chalk, steps, hint, hints_spent, lead }
  }
}

fn SavedRound.is_possible(self) -> Bool {
  (maze, room, par) = (@walker.maze, @walker.pose.room, par_for_round(@number))
  if @hints_spent > hint_allowance(@number) { return false }
  if @phase is :practice | :led_out and (@steps > 0 or @hints_spent > 0) { return false }
  if @hint is some(shown) {
    if @phase is not :searching or room.is_home() { return false }
    if shown.side != maze.hint(room) or not @walker.is_at_distance(shown.steps_home) {
      return false
    }
  }

  match @phase {
    :practice => true
    :led_out => @walker.after_each(@lead.reversed()) is some(end) and end.is_at_distance(par)
    :searching | :found =>
      (@phase is :found) == room.is_home() and not maze.is_home_within(room, par - @steps - 1)
    :led_home | :lost => (@phase is :lost) == room.is_home()
  }
}

// The checks turn away no round that play can reach, and nothing is lost on the way.
pub proof fn rounds_read_back(round: Round) {
  claim if bytes.encode(round) returns saved and bytes.try_decode<Round>(saved) returns back {
    back is some(same) and same == round
  }
}

fn Round.new(number: Size, maze: Maze, edit rng: Rng) -> Round {
  walker = Walker.new(maze, rng.below(4))
  lead = guide.plan_walk(walker, par_for_round(number), edit rng).reversed()
  Round { number, phase: :led_out, walker, lead }
}

pub fn Round.is_players_turn(self) -> Bool { @phase is :practice | :searching }

pub fn Round.is_guides_turn(self) -> Bool { @phase is :led_out | :led_home }

pub fn Round.points(self) -> Size {
  if @phase is :found { points_for(par_for_round(@number), @steps, @hints_spent) } else { 0 }
}

// Makes the guide's next move, and returns it.
pub fn Round.follow_guide(edit self) -> Move {
  require @is_guides_turn()
  claim (old @walker).after(result) == @walker
  claim if old @phase is :led_home { @phase is :led_home | :lost and @points() == 0 }
  claim identical(@chalk, old @chalk) and @steps == old @steps and @number == old @number
  claim if old @phase is :led_out and @phase is not :led_out {
    @phase is :searching and @walker.is_steps_from_home(par_for_round(@number))
  }

  move = if @phase is :led_home {
    guide.move_toward_home(@walker)
  } else {
    @lead.pop() else panic("the guide leaves after the last move")
  }

  if not @walker.make(move) { panic("the guide's walk goes through doors") }
  if @phase is :led_out and @lead.is_empty() { @phase = :searching }
  if @phase is :led_home and @walker.pose.room.is_home() { @phase = :lost }
  move
}

pub fn Round.give_up(edit self) {
  require @phase is :searching
  claim @phase is :led_home and identical(self, Round { ..old self, phase: @phase, hint: none })

  (@phase, @hint) = (:led_home, none)
}

// Makes a move of the player's. Returns false if a wall is in the way.
pub fn Round.make(edit self, move: Move) -> Bool {
  require @is_players_turn()
  claim @walker.maze == old @walker.maze and identical(@chalk, old @chalk)
  claim (@phase is :found) == (old @phase is :searching and result and @walker.pose.room.is_home())
  claim if result {
    (old @walker).after(move) == @walker
  } else {
    (old @walker).after(move) is none and identical(self, old self)
  }

  // Only the steps of a search are counted, and a hint lasts until one is taken.
  claim if old @phase is :searching and @walker.pose.room != old @walker.pose.room {
    @steps == old @steps + 1 and @hint is none
  } else {
    @steps == old @steps and @hint == old @hint
  }

  claim @hints_spent == old @hints_spent and @number == old @number

  spec before = @walker
  if not @walker.make(move) { return false }
  spec door = before.pose.turned(if move is :backward { 2 } else { 0 })
  proof tiling.steps_can_be_undone(door)
  proof if move is :forward | :backward {
    maze.no_door_is_a_shortcut(before.maze, door, par_for_round(@number) - @steps - 2)
  }

  if @phase is :searching {
    if move is :forward | :backward { (@steps, @hint) = (@steps + 1, none) }
    if @walker.pose.room.is_home() { @phase = :found }
  }

  true
}

pub fn Round.hints_left(self) -> Size { hint_allowance(@number) - @hints_spent }

// Returns false if there are none left. Asking again while a hint is showing costs nothing.
pub fn Round.spend_hint(edit self) -> Bool {
  require @phase is :searching
  claim result == (@hint is not none)
  claim result == (old @hint is not none or (old self).hints_left() > 0)
  claim @hints_spent == old @hints_spent + (if result and old @hint is none { 1 } else { 0 })
  claim identical(self, Round { ..old self, hint: @hint, hints_spent: @hints_spent })

  if @hint is not none { return true }
  if @hints_left() == 0 { return false }
  (maze, room) = (@walker.maze, @walker.pose.room)
  @hint = Hint { side: maze.hint(room), steps_home: maze.steps_home(room) }
  @hints_spent += 1
  true
}

// Returns how many quarter turns to the right the hinted door is.
pub fn Round.hint_direction(self) -> Side? {
  claim (result is none) == (@hint is none)
  claim if result is some(turns) {
    @walker.pose.turned(turns).facing == @walker.maze.hint(@walker.pose.room)
  }

  hint = try @hint
  @walker.pose.turns_to(hint.side)
}

pub fn Round.toggle_chalk(edit self) {
  claim every room: Room {
    (@chalk.mark_in(room) == (old @chalk).mark_in(room)) == (room != @walker.pose.room)
  }

  claim identical(self, Round { ..old self, chalk: @chalk })

  @chalk.toggle(@walker.pose.room)
}

// `rng` serves the tries at the current round.
pub type Game { pub round: Round, earlier_points: Size = 0, pub readonly seed: u64, rng: Rng }

pub Game is Bytes

// Each round has its own random numbers, so that its mazes don't depend on how earlier rounds went.
fn rng_for_round(seed: u64, number: Size) -> Rng { random.stream(seed, number - 1) }

pub fn Game.new(seed: u64) -> Game {
  var rng = rng_for_round(seed, 1)
  walker = Walker.new(Maze { seed: rng.next() }, 0)
  Game { round: Round { number: 1, phase: :practice, walker }, seed, rng }
}

pub fn Game.score(self) -> Size { @earlier_points + @round.points() }

// Returns what the score would be if this round earned all of its points.
pub fn Game.perfect_score(self) -> Size {
  claim @score() <= result

  @earlier_points + points_per_step * par_for_round(@round.number)
}

pub fn Game.can_start_round(self) -> Bool { @round.phase is not :led_out | :searching }

// A round that was given up is played again at the same par.
// The first round is in the maze that was used for practice, and every other is in a new one.
pub fn Game.start_round(edit self) {
  require @can_start_round()
  claim @round.phase is :led_out and @round.walker.pose.room.is_home()
  claim every room: Room { @round.chalk.mark_in(room) is none }
  claim @round.steps == 0 and @round.hints_spent == 0 and @score() == (old self).score()
  claim if old @round.phase is :practice { @round.walker.maze == old @round.walker.maze }
  claim if old @round.phase is :found {
    par_for_round(@round.number) > par_for_round(old @round.number)
  } else {
    @round.number == old @round.number
  }

  @earlier_points = @score()
  number = if @round.phase is :found { @round.number + 1 } else { @round.number }
  if number != @round.number { @rng = rng_for_round(@seed, number) }
  maze = if @round.phase is :practice { @round.walker.maze } else { Maze { seed: @rng.next() } }
  @round = Round.new(number, maze, edit @rng)
}

pub fn Game.can_retry(self) -> Bool { @round.phase is :found }

// Puts the round back to how it was when this try began, which takes its points back.
pub fn Game.retry(edit self) {
  require @can_retry()
  claim @round.number == old @round.number and @round.walker.maze == old @round.walker.maze
  claim @round.phase is :led_out and @round.walker.pose.room.is_home()
  claim identical(@round.chalk, Chalk.new()) and @round.steps == 0 and @round.hints_spent == 0
  claim if (old self).score() returns before and (old @round).points() returns earned {
    @score() == before - earned
  }

  // Neither the earlier rounds' points nor the numbers that later mazes come from are touched.
  claim identical(self, Game { ..old self, round: @round })

  // The walk out was planned with the numbers that came just after the maze's seed, so it needn't
  // be saved. They're drawn from a fresh generator, which leaves `@rng` ready for the next maze.
  maze = @round.walker.maze
  var rng = rng_for_round(@seed, @round.number)
  skip_past(maze, edit rng)
  @round = Round.new(@round.number, maze, edit rng)
}

// A try at a round draws a few numbers for each of the guide's moves, so it would take months of
// giving up one round to draw this many.
const most_draws = 100_000_000

// Draws numbers up to the one that made the maze. In an edited save none did, and it gives up. Any
// numbers will do for planning a walk.
fn skip_past(maze: Maze, edit rng: Rng) {
  // A save can pair any maze with any seed.
  claim terminates

  for _ in 0..most_draws {
    if rng.next() == maze.seed { return }
  }
}
