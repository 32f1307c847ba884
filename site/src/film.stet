// One turn of a poster's loop, as a run of still pictures.
import ./picture { Picture }
import ./reel { Reel }
import ./sifting { ticks_per_second }
import ./timing { gathering_ticks, opening_ticks }

pub data Shot { picture: Picture, time: Duration }

pub type Film { reel: Reel, length: Int, ticks_shot: Int = 0 }
  // A film is nine seconds longer than its shaking, and its reel keeps pace with it.
  claim @reel.is_looping and @length == @reel.timing.last_tick() + 9 * 25
  claim 0 <= @ticks_shot <= @length
  claim @reel.tick + opening_ticks
    == @ticks_shot - if @ticks_shot < @length - gathering_ticks { 0 } else { @length }
  // It ends where it began, so nothing jumps as it comes round.
  claim if @ticks_shot == @length { @reel.sifting.frame == @reel.sifting.joke.opening() }

pub fn Film.new(poster: Reel) -> Film {
  require poster.is_finished()
  claim result.ticks_shot == 0
  claim result.reel.sifting.joke == poster.sifting.joke
    and identical(result.reel.timing, poster.timing)

  Film { reel: poster.rewound(), length: poster.timing.loop_ticks() }
}

pub fn Film.percent_shot(self) -> Int { 100 * @ticks_shot / @length }

// A shot lasts until something moves, so a pause of any length is just one picture.
pub fn Film.next_shot(edit self) -> Shot? {
  spec joke = old @reel.sifting.joke
  claim @reel.sifting.joke == joke and identical(@reel.timing, old @reel.timing)

  // The shots take up every tick of the loop, at 40 ms each.
  spec shown = old @reel.sifting.frame
  claim (result is none) == (old @ticks_shot == @length)
  claim if result is some(shot) {
    identical(shot.picture, Picture(shown, old @reel.sifting.shake().knock))
      and shot.time == Duration.from_ms(40 * (@ticks_shot - old @ticks_shot))
  }

  // Every grain travels from one shot to the next, however long this one is held.
  claim @reel.sifting.frame.is_within(1, shown)

  // The first 2.2 seconds show the opening, and the 2.2 before the gathering show the ending.
  spec ending_from = 55 + (old @reel).timing.last_tick() + 75
  claim every tick in old @ticks_shot..@ticks_shot {
    (if tick <= 55 { shown == joke.opening() })
      and (if ending_from <= tick < ending_from + 55 { shown == joke.ending() })
  }

  if @ticks_shot == @length { return none }

  (frame, knock, start) = (@reel.sifting.frame, @reel.sifting.shake().knock, @ticks_shot)
  while @ticks_shot < @length
      and @reel.sifting.frame == frame
      and @reel.sifting.shake().knock == knock {
    @reel.advance()
    @ticks_shot += 1
  }

  time = Duration.from_ms(1000 * (@ticks_shot - start) / ticks_per_second)
  Shot { picture: Picture(frame, knock), time }
}
