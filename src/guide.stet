// The guide, who leads the player away from home, and back again if they give up.
import random { Rng }
import ./tiling { Room }
import ./walker { Move, Walker, walks_join }

// A walk may spend this many steps on each ring that it has reached. Otherwise it could follow a
// corridor around home, and end a long walk with home in plain sight.
const steps_per_ring = 3

// The ways to leave a room: the turns to make, and then a step. Turning round is only of use at
// home, where the door behind may be the only one that leads far enough.
const exits: List<List<Move>> = [
  [:forward],
  [:turn_left, :forward],
  [:turn_right, :forward],
  [:turn_right, :turn_right, :forward],
]

data Attempt { walker: Walker, moves: List<Move>, steps_home: Size }

spec fn Attempt.is_from(self, start: Walker) -> Bool {
  start.after_all(@moves) == @walker and @walker.is_steps_from_home(@steps_home)
}

// Whether `moves` go through doors, and end exactly `par` steps from home.
pub spec fn leads_out(start: Walker, moves: [Move], par: Int) -> Bool {
  start.after_all(moves) is some(end) and end.is_steps_from_home(par)
}

// Returns moves that take `start`, who is at home, to a room whose shortest route home has exactly
// `par` steps. The walk never enters a room twice or gets nearer to home, but it may go the
// long way round a pillar.
pub fn plan_walk(start: Walker, par: Size, edit rng: Rng) -> List<Move> {
  require start.pose.room.is_home()
  claim leads_out(start, result, par)

  var attempts: List<Attempt> = [Attempt { walker: start, moves: [], steps_home: 0 }]
  var visited = Set<Room>()
  loop {
    invariant every waiting in attempts { waiting.is_from(start) }

    attempt = attempts.pop() else panic("some corridor leads straight out from home")
    if attempt.steps_home == par { return attempt.moves }
    if visited.has(attempt.walker.pose.room) { continue }
    visited.add(attempt.walker.pose.room)

    for exit in rng.sample(exits, exits.size) {
      walker = attempt.walker.after_each(exit) else continue
      proof walks_join(start, attempt.moves, exit)
      room = walker.pose.room
      steps_home = walker.maze.steps_home(room)
      if attempt.steps_home <= steps_home <= steps_per_ring * room.ring()
          and not visited.has(room) {
        attempts.push(Attempt { walker, moves: attempt.moves + exit, steps_home })
      }
    }
  }
}

// Returns the next move on a shortest route home.
pub fn move_toward_home(walker: Walker) -> Move {
  require not walker.pose.room.is_home()
  claim result is not :backward
  claim (result is :forward) == (walker.pose.facing == walker.maze.hint(walker.pose.room))

  match walker.pose.turns_to(walker.maze.hint(walker.pose.room)) {
    0 => :forward
    3 => :turn_left
    else => :turn_right
  }
}
