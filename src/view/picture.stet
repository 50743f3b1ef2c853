// The disk on the screen, which is drawn again only when it has to be.
//
// The view runs twice for each key, even if more are waiting, and a large disk takes longer to draw
// than a held key takes to repeat. So the last picture is kept while nothing has changed, and also
// stands for a glide's first frame. A move is then drawn by the glide's timer, and not by its key.
import extra/tui { Frame }
import ../app { App }
import ../disk { Scene }

type Picture { scene: Scene, frame: Frame }

// The picture is frozen, since the view's state is copied for every key.
pub type PictureCache { last: Frozen<Picture>? = none }

pub fn PictureCache.new() -> PictureCache { PictureCache {} }

// Fills the frame with the disk.
pub fn PictureCache.paint(edit self, edit frame: Frame, app: App) {
  scene = scene_of(app)
  picture = if @last is some(last) and last.can_stand_for(scene, frame.columns, frame.rows) {
    last
  } else {
    Frozen.of(Picture.new(scene, frame.columns, frame.rows))
  }

  frame.put_frame(0, 0, picture.frame)
  @last = picture
}

// Call this while the disk is hidden. A picture that isn't showing can't begin a glide.
pub fn PictureCache.clear(edit self) { @last = none }

fn scene_of(app: App) -> Scene {
  round = app.round()
  Scene {
    maze: round.walker.maze,
    pose: round.walker.pose,
    chalk: round.chalk,
    hint: round.hint_direction(),
    lag: app.lag(),
  }
}

fn Picture.new(take scene: Scene, columns: Size, rows: Size) -> Picture {
  var frame = Frame.new((columns, rows))
  disk.draw(edit frame, scene)
  Picture { scene, frame }
}

fn Picture.can_stand_for(self, scene: Scene, columns: Size, rows: Size) -> Bool {
  is_first_frame_of_glide = scene.lag?.share == 1.0
  (@frame.columns, @frame.rows) == (columns, rows) and (is_first_frame_of_glide or @scene == scene)
}
