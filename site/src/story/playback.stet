// How far the history has got. There's a scene for each robot, and then a finale.
import ../rules/family { robot_count }

pub const finale = robot_count

pub type SceneNumber = Int where 0 <= it <= finale

pub table Beat | length: Duration {
  building     | 2400ms
  blunder      | 2800ms
  waking       | 2800ms
}

pub data Cue { scene: SceneNumber = 0, beat: Beat = :building }

pub fn Cue.next(self) -> Cue {
  if @scene == finale { return self }
  match @beat {
    :building => Cue { scene: @scene, beat: :blunder }
    :blunder => Cue { scene: @scene, beat: :waking }
    :waking => Cue { scene: @scene + 1 }
  }
}
