import ./basket
import ./fixtures { first_sample, without_brackets }
import ./frame { Frame }
import ./message { PartCount }
import ./samples
import ./vector { Vector }

const tap = Gesture.tap(basket.middle)

type Pause = Int where 0 <= it <= 90
type Step = tap(x: u8, y: u8) | lean(x: i8, y: i8) | pause(ticks: Pause)
type Steps = List<Step> where it.size <= 12

// A number that changes if any grain moves.
fn fingerprint(frame: Frame) -> Int {
  var sum = frame.basket.x + 3 * frame.basket.y
  for i, grain in frame.crumbs + frame.flour { sum += (i + 1) * (grain.x + 2001 * grain.y) }
  sum
}

fn watch(edit reel: Reel, ticks: Int) -> List<Int> {
  List.filled_by(ticks, _ => {
    reel.advance()
    fingerprint(reel.sifting.frame)
  })
}

fn record_step(edit reel: Reel, step: Step) {
  match step {
    :tap(x, y) => reel.record(:tap(Vector(F64(x), F64(y)) * 7.8))
    :lean(x, y) => reel.record(:lean(Vector(F64(x), F64(y))))
    :pause(_) => {}
  }
}

test "a loop shows just what its maker saw, tick for tick, each time round" (steps: Steps) {
  set_time_limit(120s)
  var reel = Reel(first_sample), seen = List<Int>()
  reel.record(tap)
  for step in steps {
    record_step(edit reel, step)
    if step is :pause(ticks) { seen.append(watch(edit reel, ticks)) }
  }

  for _ in 0..9 { reel.record(tap) }
  seen.append(watch(edit reel, 75))
  expect reel.sifting.stage == :clear
  seen.truncate(reel.tick)

  var replay = reel.rewound()
  opening = fingerprint(replay.sifting.frame)
  first = watch(edit replay, reel.timing.loop_ticks())
  expect first[..55].all(it => it == opening)
  expect first[55..55 + seen.size] == seen
  expect first.last() == opening
  expect watch(edit replay, first.size) == first
}

type Restart = from_the_end | from_a_swing | new_letters | new_meaning | ready_made
type Delay = Int where 0 <= it < 40

// A reel whose meal has just been sent back.
fn restarted(how: Restart) -> Reel {
  var reel = Reel(first_sample)
  if how is not :new_letters | :new_meaning {
    for _ in 0..if how == :from_a_swing { 4 } else { 9 } { reel.record(tap) }
    reel.record(shake.full_lean(1.0))
    _ = watch(edit reel, if how == :from_a_swing { 15 } else { 75 })
  }

  joke = match how {
    :new_letters => Joke { ..first_sample, said: "W".repeat(50) }
    :new_meaning => Joke { ..first_sample, meant: "Go home" }
    else => first_sample
  }

  ready = [Cue { tick: 0, gesture: tap }, Cue { tick: 9, gesture: shake.full_lean(-1.0) }]
  reel.start_over(joke, if how == :ready_made { Timing(ready.list()) } else { Timing([]) })
  reel
}

// Shakes a fresh basket and one that has started over alike, and compares them at every tick.
fn compare_with_fresh(how: Restart, delay: Delay, first: Gesture, steps: [Step]) {
  var retake = restarted(how)
  _ = watch(edit retake, delay)
  var fresh = Reel(retake.sifting.joke), left_alone = copy retake.sifting, ticks_back = 0
  opening = fresh.sifting.joke.opening()
  fresh.record(first)
  retake.record(first)
  for step in steps.list() + [Step.pause(45)] {
    record_step(edit fresh, step)
    record_step(edit retake, step)
    :pause(ticks) = step else continue
    for _ in 0..ticks {
      if left_alone.frame == opening { ticks_back += 1 }
      had_caught_up = retake.sifting.frame == fresh.sifting.frame
      fresh.advance()
      retake.advance()
      left_alone.advance()
      expect retake.timing == fresh.timing and retake.sifting.shake() == fresh.sifting.shake()

      // The shaking can carry a grain's place away from it, and no grain may jump. So a few may
      // arrive a moment later than they would if they were left alone.
      if (ticks_back > 0 and had_caught_up) or ticks_back > 5 {
        expect fingerprint(retake.sifting.frame) == fingerprint(fresh.sifting.frame)
      }
    }
  }
}

test "a retake has the same timing however soon it begins, and the same grains once they're back" (
  how: Restart,
  delay: Delay,
  begins_with_tap: Bool,
  steps: Steps,
) {
  set_time_limit(120s)
  compare_with_fresh(how, delay, if begins_with_tap { tap } else { shake.full_lean(-1.0) }, steps)
}

test "grains on their way back catch up with a hard shaking" {
  compare_with_fresh(:from_a_swing, 8, shake.full_lean(-1.0), List.filled(7, Step.tap(0, 0)))
  compare_with_fresh(:new_letters, 0, shake.full_lean(-1.0), List.filled(6, Step.tap(0, 0)))
}

test "the clock starts at the first gesture, and keeps a pause of any length" {
  var reel = Reel(first_sample)
  _ = watch(edit reel, 100)
  reel.record(tap)
  for _ in 0..90_000 { reel.advance() }
  reel.record(tap)
  expect reel.timing.cues.map(cue => cue.tick) == [0, 90_000]
  expect timing.seconds(reel.timing.pause_before(1)) == "3600.0 s"
}

test "letting go of a basket that wasn't held isn't shaking" {
  var reel = Reel(first_sample)
  reel.record(:lean(Vector {}))
  expect not reel.is_running()
}

test "taps after the last one are left out" {
  var reel = Reel(first_sample)
  for _ in 0..12 { reel.record(tap) }
  reel.advance()
  reel.record(tap)
  expect reel.is_finished() and reel.timing.tap_count() == 9
}

test "a tap made while the grains gather lands at the next tick" {
  var reel = Reel(first_sample)
  reel.start_over(Joke { said: "Fine", meant: "Not fine" }, Timing([]))
  reel.record(tap)
  reel.advance()
  expect reel.sifting.stage == :shaking
}

test "a hand takes over from a ready-made timing" {
  var reel = Reel(first_sample)
  reel.start_over(first_sample, Timing([0, 10, 50].map(tick => Cue { tick, gesture: tap })))
  _ = watch(edit reel, 20 + 30)
  reel.record(tap)
  expect reel.timing.cues.map(cue => cue.tick) == [0, 10, 30]
}

test "taking over in the middle of a swing doesn't leave the basket tipped" {
  var reel = Reel(first_sample)
  swing = [Cue { tick: 0, gesture: shake.full_lean(1.0) }, Cue { tick: 50, gesture: shake.let_go }]
  reel.start_over(first_sample, Timing(swing.list()))
  _ = watch(edit reel, 20 + 30)
  reel.record(tap)
  _ = watch(edit reel, 75)
  expect reel.sifting.frame.basket == basket.rest
}

fn practiced_take(meant: Str) -> List<Int> {
  joke = Joke { ..first_sample, meant }
  var reel = Reel(joke)
  reel.start_over(joke, samples.practiced_timing())
  watch(edit reel, 300)
}

test "a message without brackets sifts as if its last word had them, grain for grain" {
  set_time_limit(2m)
  meant = each(
    "This took three [days]",
    "[Never]",
    "I [quit :)]",
    "We are so [antidisestablishmentarianistical !]",
  )
  expect practiced_take(without_brackets(meant)) == practiced_take(meant)
}

// These were taken before a last word sifted as a part in brackets does.
test "a message without brackets opens and ends as it always has, grain for grain" {
  (meant, figure) = each(
    ("This took three days", 52_131_774_712_476),
    ("Never", 51_201_941_995_590),
    ("I quit :)", 51_508_019_763_996),
    ("We are so antidisestablishmentarianistical !", 48_565_675_983_070),
  )
  joke = Joke { ..first_sample, meant }
  expect fingerprint(joke.opening()) == 53_894_424_911_994 and fingerprint(joke.ending()) == figure
}

test "a take goes on until the last part's tap, and taps after that are left out" {
  var reel = Reel(Joke { ..first_sample, meant: "[a][b][c]" })
  for _ in 0..10 { reel.record(tap) }
  _ = watch(edit reel, 100)
  expect not reel.is_finished()
  for _ in 0..3 { reel.record(tap) }
  _ = watch(edit reel, 75)
  expect reel.sifting.stage == :clear and reel.timing.tap_count() == 11
}

test "a timing that's fitted to any number of parts finishes the poster, and loses no cue" (
  steps: Steps,
  made_for: PartCount,
  parts: PartCount,
) {
  set_time_limit(120s)
  jokes = ["[a]bc", "[a]b[c]", "[a][b][c]"].map(meant => Joke { ..first_sample, meant })
  var reel = Reel(jokes[made_for - 1])
  for _ in 0..6 { reel.record(tap) }
  for step in steps.list() + List.filled(5, Step.tap(0, 0)) + [Step.pause(1)] {
    record_step(edit reel, step)
    if step is :pause(ticks) {
      for _ in 0..ticks { reel.advance() }
    }
  }

  fitted = reel.timing.fitted_to(parts)
  reel.start_over(jokes[parts - 1], fitted)
  while reel.tick < fitted.last_tick() + 75 and reel.is_running() { reel.advance() }
  expect reel.sifting.stage == :clear and reel.timing == fitted
}

// These were taken before a message could have bars.
test "a message with brackets and no bar sifts as it always has, grain for grain" {
  set_time_limit(2m)
  (meant, figure) = each(
    ("I am away [that day,] [whichever it is]", 19_530_513_115_833_109),
    ("We are out of cake. [I ate it.]", 19_118_350_363_939_764),
  )
  joke = Joke { said: "I would love to help you move", meant }
  var reel = Reel(joke)
  reel.start_over(joke, samples.practiced_timing().fitted_to(joke.parts()))
  expect watch(edit reel, 400).sum() == figure
}
