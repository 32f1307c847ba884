import ./samples
import ./shake
import ./timing { Cue, Timing }

test "a film starts on the opening, holds the pause and the ending, and lasts as long as the loop" {
  joke = samples.jokes[0]
  cues = [0, 5, 10, 15, 20, 25, 30, 35, 535].map(tick => Cue { tick, gesture: shake.rim_tap(0) })
  var poster = Reel(joke)
  poster.start_over(joke, Timing(cues))
  while not poster.is_finished() { poster.advance() }

  var film = Film(poster), shots = List<Shot>()
  while film.next_shot() is some(shot) { shots.push(shot) }

  expect shots.sum(shot => shot.time.ms()) == 2200 + 21_400 + 3000 + 2200 + 1600
  [opening, pause, ending] = shots.filter(shot => shot.time > 1s) else panic("not three holds")
  expect opening == shots[0] and opening.picture == Picture(joke.opening(), none)
  expect 17s < pause.time < 20s
  expect ending.picture == Picture(joke.ending(), none) and ending.time > 2s
  expect film.percent_shot() == 100
}
