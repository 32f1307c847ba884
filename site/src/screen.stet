// What the page shows. The clock proposes a frame between two ticks, and it skips ahead when a take
// begins, a paused loop goes on or the grains come to rest. No grain may skip with it.
import ./frame { Frame, longest_step }
import ./picture { Picture }
import ./shake { Knock }
import ./sifting { ticks_per_second }

pub type Screen { pub readonly frame: Frame, pub readonly picture: Picture }

pub fn Screen.new(frame: Frame) -> Screen {
  claim result.frame == frame and identical(result.picture, Picture(frame, none))

  Screen { frame, picture: Picture(frame, none) }
}

// Shows as much of the move to the wanted frame as there has been time for.
pub fn Screen.show(edit self, wanted: Frame, knock: Knock?, elapsed_ms: u16) {
  // Nothing is faster than a twentieth of the poster in 40 ms.
  spec allowed = (Int(elapsed_ms) * 100).ceil_div(40)
  claim @frame.is_near(old @frame, allowed)

  // A move that's slow enough is shown exactly, and anything that's behind catches up at full
  // speed.
  claim if wanted.is_near(old @frame, allowed) { @frame == wanted }
  claim every gap: Size {
    if wanted.is_near(old @frame, allowed + gap) { wanted.is_near(@frame, gap) }
  }

  claim identical(@picture, Picture(@frame, knock))

  @frame =
    wanted.kept_near(@frame, (Int(elapsed_ms) * longest_step * ticks_per_second).ceil_div(1000))
  @picture = Picture(@frame, knock)
}
