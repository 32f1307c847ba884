// The poster on the page, which can be tapped and dragged.
import ./clock
import ./controls
import ./drawing { Drawing }
import ./hand
import ./message
import ./sifting { Sifting }
import ./studio

pub view Poster() {
  live label = described(studio.reel.sifting)

  <div class="slate-frame" class.poised={studio.is_poised}>
    <div
      class="poster"
      class.shakable={studio.can_shake}
      class.held={hand.is_dragging}
      role="img"
      aria-label={@label}
      on.pointerdown={hand.press(event)}
      on.pointermove={hand.drag(event)}
      on.pointerup={hand.release(event)}
      on.pointercancel={hand.let_go(event)}
      // The browser decides later than the hand does, and would scroll a drag that had turned.
      on.touchmove={if hand.is_dragging and studio.can_shake { event.prevent_default() }}
    >
      <Drawing picture={clock.screen.picture}/>
    </div>
    if studio.can_shake and not studio.reel.is_running() {
      <p class="invitation">"Tap the basket, or drag it from side to side."</p>
    }
    // Whoever is shaking has their eyes on the basket, and would miss the advice beside it.
    if studio.is_poised {
      <p class="last-tap" aria-hidden="true">{controls.countdown}</p>
    }
  </div>
}

// The poster's label gives the second message no sooner than its flour does.
fn described(sifting: Sifting) -> Text {
  match sifting.stage {
    :waiting => "A basket of coarse acorn meal, which reads: {message.spelled(sifting.joke.said)}"
    :shaking | :settling => "Crumbs roll out of the basket, and flour catches in its weave."
    :clear => "The flour that stays in the basket reads: {message.spelled(sifting.joke.meant)}"
    :gathering => "The meal gathers in the basket."
  }
}
