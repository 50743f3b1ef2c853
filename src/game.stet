// The rounds of a game, and their rules. This module knows nothing about the screen.
import random { Rng }
import ./chalk { Chalk }
import ./guide
import ./maze { Maze }
import ./walker { Move, Walker }

pub type Phase =
  | practice   // free to roam, before the first round
  | led_out    // following the guide away from home
  | searching  // looking for the way back
  | found      // home again

// Returns the length of the shortest route home from where a round's search begins.
pub fn start_distance(round: Size) -> Size { 2 + 2 * round }

const points_per_step = 25

// A shortest route earns all of a round's points, and a route twice as long earns half.
fn points_for(distance: Size, steps: Size) -> Size {
  require 0 < distance <= steps
  claim result <= points_per_step * distance
  claim (result == points_per_step * distance) == (steps == distance)

  points_per_step * distance * distance / steps
}

pub type Round {
  pub readonly number: Size,
  pub readonly phase: Phase,
  pub readonly walker: Walker,
  pub readonly chalk: Chalk = Chalk.new(),
  // How many steps the player has taken since the guide left.
  pub readonly steps: Size = 0,
  // The moves that the guide has yet to make, with the next one last.
  lead: List<Move> = [],
}

fn Round.new(number: Size, maze: Maze, edit rng: Rng) -> Round {
  walker = Walker.new(maze, rng.below(4))
  lead = guide.plan_walk(walker, start_distance(number), edit rng).reversed()
  Round { number, phase: :led_out, walker, lead }
}

pub fn Round.is_players_turn(self) -> Bool { @phase is :practice | :searching }

pub fn Round.points(self) -> Size {
  if @phase is :found { points_for(start_distance(@number), @steps) } else { 0 }
}

// Makes the guide's next move, and returns it.
pub fn Round.follow_guide(edit self) -> Move {
  require @phase is :led_out

  move = @lead.pop() else panic("the guide leaves after the last move")
  if not @walker.make(move) { panic("the guide's walk goes through doors") }
  if @lead.is_empty() { @phase = :searching }
  move
}

// Makes a move of the player's. Returns false if a wall is in the way.
pub fn Round.make(edit self, move: Move) -> Bool {
  require @is_players_turn()
  claim @walker.maze == old @walker.maze and identical(@chalk, old @chalk)
  claim (@phase is :found) == (old @phase is :searching and result and @walker.pose.room.is_home())

  if not @walker.make(move) { return false }
  if @phase is :searching {
    if move is :forward | :backward { @steps += 1 }
    if @walker.pose.room.is_home() { @phase = :found }
  }

  true
}

pub fn Round.toggle_chalk(edit self) { @chalk.toggle(@walker.pose.room) }

pub type Game { pub round: Round, earlier_points: Size = 0, rng: Rng }

pub fn Game.new(seed: u64) -> Game {
  var rng = random.new(seed)
  walker = Walker.new(Maze { seed: rng.next() }, 0)
  Game { round: Round { number: 1, phase: :practice, walker }, rng }
}

pub fn Game.score(self) -> Size { @earlier_points + @round.points() }

pub fn Game.can_start_round(self) -> Bool { @round.phase is :practice | :found }

// The first round is in the maze that was used for practice, and every other is in a new one.
pub fn Game.start_round(edit self) {
  require @can_start_round()

  @earlier_points = @score()
  number = if @round.phase is :found { @round.number + 1 } else { @round.number }
  maze = if @round.phase is :practice { @round.walker.maze } else { Maze { seed: @rng.next() } }
  @round = Round.new(number, maze, edit @rng)
}
