// Plays through a round, in the same way whether a test holds a Game, an App or a whole screen.
import ../app { App }
import ../game { Game, Round }
import ../walker { Move }

pub trait Playable {
  current_round(self) -> read Round

  // Does what Enter does.
  carry_on(edit self)
  let_guide_move(edit self)
  make_move(edit self, move: Move)
}

pub Game is Playable {
  fn current_round(self) -> read Round { @round }

  fn carry_on(edit self) { @start_round() }

  fn let_guide_move(edit self) { _ = @round.follow_guide() }

  fn make_move(edit self, move: Move) { expect @round.make(move) }
}

pub App is Playable {
  fn current_round(self) -> read Round { @round() }

  fn carry_on(edit self) { @act(:carry_on) }

  fn let_guide_move(edit self) { @follow_guide() }

  fn make_move(edit self, move: Move) { @act(:move(move)) }
}

// Follows the guide to the end of its walk, out or home.
pub fn Playable.be_led(edit self) {
  while @current_round().is_guides_turn() { @let_guide_move() }
}

pub fn Playable.start_search(edit self) {
  @carry_on()
  @be_led()
}

pub fn Playable.face_home(edit self) {
  walker = @current_round().walker
  for _ in 0..walker.pose.turns_to(walker.maze.hint(walker.pose.room)) { @make_move(:turn_right) }
}

pub fn Playable.step_toward_home(edit self) {
  @face_home()
  @make_move(:forward)
}

pub fn Playable.walk_home(edit self) {
  while @current_round().phase is :searching { @step_toward_home() }
}

pub fn Playable.win_round(edit self) {
  @start_search()
  @walk_home()
}
