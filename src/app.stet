// The state of the interface, and what the player can do to it.
import ./game { Game }
import ./walker { Move }

pub type Action = move(Move) | chalk | hint | give_up | carry_on

// What has just happened, where the screen has something to say about it.
pub type News = guide_moved(Move) | bumped | out_of_hints

pub type App { pub readonly game: Game, pub readonly news: News? = none }

pub fn App.new(seed: u64) -> App { App { game: Game.new(seed) } }

// An action that doesn't fit the moment, such as a step while the guide is leading, does nothing.
pub fn App.act(edit self, action: Action) {
  match action {
    :move(move) => if @game.round.is_players_turn() {
      @news = if @game.round.make(move) { none } else { :bumped }
    }
    :chalk => if @game.round.is_players_turn() {
      @game.round.toggle_chalk()
      @news = none
    }
    :hint => if @game.round.phase is :searching {
      @news = if @game.round.spend_hint() { none } else { :out_of_hints }
    }
    :give_up => if @game.round.phase is :searching {
      @game.round.give_up()
      @news = none
    }
    :carry_on => if @game.can_start_round() {
      @game.start_round()
      @news = none
    }
  }
}

pub fn App.follow_guide(edit self) { @news = :guide_moved(@game.round.follow_guide()) }
