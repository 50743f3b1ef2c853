// The state of the interface, and what the player can do to it.
import ./disk { Lag }
import ./game { Game, Round }
import ./save { Save }
import ./walker { Move }

pub type Action = move(Move) | chalk | hint | give_up | retry | carry_on

// What has just happened, where the screen has something to say about it.
pub type News = guide_moved(Move) | bumped | out_of_hints

// A move takes effect at once, and the view then glides after it for this many frames. The guide's
// moves are slower, so that they can be followed and remembered.
const player_frames = 6
const guide_frames = 20
pub const frame_time = 25ms

type Glide { move: Move, frames: Size, frames_shown: Size = 0, set_off_at: Duration? = none }

pub type App {
  // All that outlasts a sitting, if there's a file to keep it in.
  pub readonly save: Save,
  pub readonly has_save_file: Bool = false,
  // This goes up whenever the game may have changed, so that an idle game isn't saved again.
  pub readonly changes: Size = 0,
  // A guide who was leading when the game was stopped waits for Enter.
  pub readonly is_guide_waiting: Bool = false,
  pub readonly news: News? = none,
  glide: Glide? = none,
}
  // The best score never falls.
  claim every method {
    if (old @save).best() returns before and @save.best() returns now { now >= before }
  }

  // No change to the game or the best score goes uncounted. `act` counts for `make`.
  claim every method except [make] { identical(@save, old @save) or @changes > old @changes }

// Starts a game that isn't saved.
pub fn App.new(seed: u64) -> App { App { save: Save { game: Game.new(seed) } } }

pub fn App.from_save(take save: Save) -> App {
  claim identical(result.save, old save)

  is_guide_waiting = save.game.round.is_guides_turn()
  App { save, has_save_file: true, is_guide_waiting }
}

pub fn App.round(self) -> read Round { @save.game.round }

pub fn App.is_guide_leading(self) -> Bool { @round().is_guides_turn() and not @is_guide_waiting }

// An action that doesn't fit the moment, such as a step while the guide is leading, does nothing.
pub fn App.act(edit self, action: Action) {
  // A round is retried just when the player has found the way home.
  claim if action is :retry {
    if (old self).round().phase is :found {
      @round().phase is :led_out and @round().number == (old self).round().number
    } else {
      identical(@save.game, old @save.game)
    }
  }

  @changes += 1
  match action {
    :move(move) => if @round().is_players_turn() { @make(move) }
    :chalk => if @round().is_players_turn() {
      @save.game.round.toggle_chalk()
      @news = none
    }
    :hint => if @round().phase is :searching {
      @news = if @save.game.round.spend_hint() { none } else { :out_of_hints }
    }
    :give_up => if @round().phase is :searching {
      @save.game.round.give_up()
      @news = none
    }
    :retry => if @save.game.can_retry() {
      @save.earlier_best = @save.best()  // The score is about to fall, and the best never does.
      @save.game.retry()
      (@news, @glide) = (none, none)
    }
    :carry_on if @is_guide_waiting => @is_guide_waiting = false
    :carry_on => if @save.game.can_start_round() {
      @save.game.start_round()
      (@news, @glide) = (none, none)
    }
  }
}

fn App.make(edit self, move: Move) {
  if @save.game.round.make(move) {
    @news = none
    @glide = Glide { move, frames: player_frames }
  } else {
    @news = :bumped
  }
}

pub fn App.follow_guide(edit self) {
  @changes += 1
  move = @save.game.round.follow_guide()
  @news = :guide_moved(move)
  @glide = Glide { move, frames: guide_frames }
}

// Returns none when the view is at rest. A glide starts and ends gently.
pub fn App.lag(self) -> Lag? {
  glide = try @glide
  done = F64(glide.frames_shown) / F64(glide.frames)
  Lag { move: glide.move, share: 1.0 - done * done * (3.0 - 2.0 * done) }
}

// Skips the frames that are overdue, so that slow drawing doesn't make a glide last longer.
pub fn App.next_frame(edit self, now: Duration) {
  edit glide = @glide else return
  start = glide.set_off_at else now
  glide.set_off_at = start
  glide.frames_shown = 1 + max(glide.frames_shown, (now - start).ms() / frame_time.ms())
  if glide.frames_shown >= glide.frames { @glide = none }
}
