// One basket of meal, from the opening to the ending and back. The poster's rules are claimed here.
import ./crumbs { Crumbs }
import ./flour { Flour }
import ./frame { Frame, longest_step }
import ./gathering { Gathering, GatheringTicks }
import ./joke { Joke, ending_with }
import ./lettering { Lettering }
import ./message { PartCount }
import ./patch { patches_over }
import ./point { poster_size }
import ./shake { Gesture, Shake }

pub const ticks_per_second = 25

// Everything has come to rest this long after a gesture.
pub const settling_ticks = 3 * ticks_per_second

// The claims here use the code's own constants, so this ties those to the figures in README.md.
pub proof fn figures_are_as_promised(shown: Frame) {
  claim shown.crumbs.size == 1200 and shown.flour.size == 7200
  claim ticks_per_second == 25 and settling_ticks == 75
  claim 20 * longest_step <= poster_size
}

// A sifting is `settling` from the last tap until it's `clear`. A gesture takes it from `gathering`
// to `shaking` at once, though the grains may still be on their way back.
pub type Stage = waiting | shaking | settling | clear | gathering

// The physics, which only proposes frames.
data Meal { shake: Shake, crumbs: Crumbs, flour: Flour }

fn Meal.new(joke: Joke, opening: Frame) -> Meal {
  meant = Lettering(joke.meant)
  Meal {
    shake: Shake(joke.parts()),
    crumbs: Crumbs(opening.crumbs, patches_over(meant)),
    flour: Flour(Lettering(joke.said), meant),
  }
}

fn Meal.advance(edit self) -> Frame {
  claim identical(@shake, (old @shake).a_tick_later())

  @shake.advance()
  Frame {
    basket: @shake.basket_at(),
    crumbs: @crumbs.advance(@shake),
    flour: @flour.advance(@shake),
  }
}

pub type Sifting {
  pub readonly joke: Joke,
  pub readonly stage: Stage = :waiting,
  pub readonly frame: Frame,
  // How long it is until the grains stop moving.
  pub readonly ticks_left: u8 = 0,
  opening: Frame,
  ending: Frame,
  meal: Meal,
  gathering: Gathering? = none,
}
  claim @opening == @joke.opening() and @ending == @joke.ending()
  claim if @stage == :waiting { @frame == @opening }
  claim if @stage == :clear { @frame == @ending }
  claim if @stage == :settling { @ticks_left > 0 and @frame.is_within(@ticks_left, @ending) }
  claim if @stage == :gathering { @ticks_left > 0 and @frame.is_within(@ticks_left, @opening) }
  // The stage goes by the shaking.
  claim @meal.shake.parts == @joke.parts()
  claim if @stage is :waiting | :gathering { identical(@meal.shake, Shake(@joke.parts())) }
  claim (@stage is :settling | :clear) == @meal.shake.had_last_tap()
  claim if @stage is :waiting | :clear { @ticks_left == 0 }

pub fn Sifting.new(joke: Joke) -> Sifting {
  claim result.joke == joke and result.stage == :waiting

  opening = joke.opening()
  meal = Meal(joke, opening)
  Sifting { joke, frame: opening, opening, ending: ending_with(meal.flour), meal }
}

pub fn Sifting.shake(self) -> Shake { @meal.shake }

pub fn Sifting.parts(self) -> PartCount { @meal.shake.parts }

pub fn Sifting.is_moving(self) -> Bool { @ticks_left > 0 }

pub fn Sifting.can_be_shaken(self) -> Bool { @stage is :gathering | :waiting | :shaking }

pub fn Sifting.apply(edit self, gesture: Gesture) {
  claim @frame == old @frame and @joke == old @joke

  // Every gesture counts, up to the last tap.
  claim if old @stage is not :settling | :clear {
    identical(@shake(), (old @shake()).after(gesture))
      and @ticks_left == settling_ticks
      and @stage == if @shake().had_last_tap() { Stage.settling } else { Stage.shaking }
  } else {
    identical(self, old self)
  }

  if not @can_be_shaken() { return }
  @meal.shake.apply(gesture)
  @stage = if @meal.shake.had_last_tap() { :settling } else { :shaking }
  @ticks_left = settling_ticks
}

// Sends the grains back to the start, of this joke or another.
pub fn Sifting.gather(edit self, joke: Joke, ticks: GatheringTicks) {
  claim @frame == old @frame
  claim @joke == joke and @stage == :gathering and @ticks_left == ticks

  fresh = Sifting(joke)
  way_back = Gathering(@frame, fresh.opening, ticks)
  self = Sifting {
    ..fresh,
    stage: :gathering,
    frame: @frame,
    ticks_left: ticks,
    gathering: way_back,
  }
}

pub fn Sifting.advance(edit self) {
  // Every grain travels.
  claim @frame.is_within(1, old @frame)
  claim @joke == old @joke

  // Time alone never starts the shaking, and the grains always arrive when they're due.
  claim @stage == match old @stage {
    :settling if old @ticks_left == 1 => Stage.clear
    :gathering if old @ticks_left == 1 => Stage.waiting
    else => old @stage
  }

  claim @ticks_left == max(old @ticks_left - 1, 0)

  // The shaking dies down, until the grains are at rest.
  spec is_dying_down = old @stage is :shaking | :settling and old @ticks_left > 0
  claim identical(
    @shake(),
    if is_dying_down { (old @shake()).a_tick_later() } else { old @shake() },
  )

  if @ticks_left == 0 { return }
  @ticks_left -= 1
  var wanted = if @stage == :gathering { @opening } else { @meal.advance() }
  if edit @gathering is some(way_back) { wanted = way_back.advance(wanted) }
  match @stage {
    :waiting | :clear => {}
    :shaking => @frame = @frame.step_toward(wanted)
    :settling => {
      @frame = @frame.step_homeward(wanted, @ending, @ticks_left)
      if @ticks_left == 0 { @stage = :clear }
    }
    :gathering => {
      @frame = @frame.step_homeward(wanted, @opening, @ticks_left)
      if @ticks_left == 0 { @stage = :waiting }
    }
  }
}

// Nobody can read the second message in the grains' way to the opening either, since they would
// take the same way for any other. This is only here to be proved, as a claim can't edit.
pub fn gathering_keeps_the_secret(
  from: Sifting,
  joke: Joke,
  other: Joke,
  ticks: GatheringTicks,
  ticks_watched: Size,
) -> Bool {
  proved require joke.said == other.said
  claim result

  var ours = from, theirs = from
  ours.gather(joke, ticks)
  theirs.gather(other, ticks)
  for _ in 0..ticks_watched {
    invariant ours.stage is :gathering | :waiting and ours.stage == theirs.stage
    invariant ours.frame == theirs.frame and ours.opening == theirs.opening
    invariant ours.ticks_left == theirs.ticks_left and ours.gathering == theirs.gathering

    ours.advance()
    theirs.advance()
  }

  ours.frame == theirs.frame
}
