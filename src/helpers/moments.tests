// Moments of a game with seed 7, for tests that look at everything the screen can say. They're
// played without a screen, which is quick enough to reach a late round.
import ../app { Action, App }
import ../game { Game }
import ../save { Save }
import ./play { Playable }

pub fn after(take start: App, actions: [Action]) -> App {
  var app = start
  for action in actions { app.act(action) }
  app
}

pub fn saved_game(earlier_best: Size = 0) -> App {
  App.from_save(Save { game: Game.new(7), earlier_best })
}

pub type Stage = practice | round(Size)

pub fn moments_of(stage: Stage, start: App = App.new(7)) -> List<App> {
  match stage {
    :practice => moments_of_practice(start)
    :round(number) => moments_of_round(start, number)
  }
}

// The same moments in a saved game, and also a guide who waits.
pub fn saved_moments_of(stage: Stage, earlier_best: Size) -> List<App> {
  moments = moments_of(stage, saved_game(earlier_best))
  moments + [App.from_save(moments[0].save)]
}

// Returns a moment for each thing that practice can say.
fn moments_of_practice(start: App) -> List<App> {
  bumped = after(start, [:move(:turn_right), :move(:forward), :move(:forward)])
  expect bumped.news == :bumped
  [start, after(start, [:chalk]), bumped]
}

// Returns moments of a round that have its shortest and longest words, with up to 1,000 steps
// wasted.
fn moments_of_round(start: App, number: Size) -> List<App> {
  var app = start
  for _ in 1..number { app.win_round() }

  var moments: List<App> = [after(app, [:carry_on])]
  app.start_search()
  var winner = app, loser = after(app, [:give_up])
  winner.walk_home()
  loser.follow_guide()
  moments += [app, winner, loser]
  loser.be_led()
  moments.push(loser)

  app.face_home()
  for _ in 0..500 { app = after(app, [:move(:forward), :move(:backward)]) }
  app = after(app, [:chalk, :hint])
  for _ in 0..4 {
    app.act(:move(:turn_right))
    moments.push(app)
  }

  while app.news != :out_of_hints {
    app.step_toward_home()
    app.act(:hint)
  }

  moments.push(app)
  app.walk_home()
  moments + [app]
}
