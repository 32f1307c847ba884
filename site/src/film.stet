// One turn of a poster's loop, as a run of still pictures.
import ./picture { Picture }
import ./reel { Reel }
import ./sifting { ticks_per_second }

pub data Shot { picture: Picture, time: Duration }

pub type Film { reel: Reel, length: Int, ticks_shot: Int = 0 }

pub fn Film.new(poster: Reel) -> Film {
  require poster.is_finished()

  Film { reel: poster.rewound(), length: poster.timing.loop_ticks() }
}

pub fn Film.percent_shot(self) -> Int { 100 * @ticks_shot / @length }

// A shot lasts until something moves, so a pause of any length is just one picture.
pub fn Film.next_shot(edit self) -> Shot? {
  if @ticks_shot == @length { return none }

  (frame, knock, start) = (@reel.sifting.frame, @reel.sifting.shake().knock, @ticks_shot)
  while @ticks_shot < @length
      and @reel.sifting.frame == frame
      and @reel.sifting.shake().knock == knock {
    @reel.advance()
    @ticks_shot += 1
  }

  Shot { picture: Picture(frame, knock), time: 1s * (@ticks_shot - start) / ticks_per_second }
}
