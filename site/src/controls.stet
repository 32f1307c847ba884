// The buttons and keys that shake the basket, and a line that says what to do next.
import widgets/shortcuts { Command, KeyCaps }
import ./last_take
import ./message
import ./samples
import ./studio
import ./timeline { Timeline }

type Move = tap | left | right

const commands: List<Command<Move>> = [
  Command { id: Move.tap, label: "Tap", keys: "t" },
  Command { id: Move.left, label: "Rock left", keys: "left" },
  Command { id: Move.right, label: "Rock right", keys: "right" },
]

var listener = shortcuts.Listener()

pub fn press_key(event: KeyEvent) {
  move = @listener.press(event, commands) else return

  // A key that's held down would rush past the last tap.
  if event.repeat { return }
  match move {
    :tap => studio.tap_rim()
    :left => studio.swing([-1.0])
    :right => studio.swing([1.0])
  }
}

pub live countdown = match studio.reel.sifting.parts() - studio.reel.sifting.shake().uncovered {
  3 => "Three taps left"
  2 => "Two taps left"
  else => "One tap left"
}

fn advice() -> Text {
  if not studio.is_spellable {
    return "The basket is waiting for two messages it can spell."
  }

  if studio.reel.is_finished() { return "And that’s what stays in the basket." }
  if studio.is_poised { return "{@countdown}. Make them wait for it." }
  if studio.reel.timing.cues.is_empty() { return "Your timing is recorded from the first shake." }
  if message.has_brackets(studio.words.meant) {
    return "Keep going. What’s in brackets waits for its own tap."
  }

  "Keep going. The last word waits for the last tap."
}

pub view Controls() {
  <div class="row">
    <button disabled={not studio.can_shake} on.click={studio.tap_rim()} aria-label="Tap">
      "Tap" <KeyCaps keys="t"/>
    </button>
    <button
      disabled={not studio.can_shake}
      on.click={studio.swing([-1.0, 1.0, -1.0, 1.0])}
      aria-label="Rock"
    >
      "Rock" <KeyCaps keys="left"/> <KeyCaps keys="right"/>
    </button>
    <button
      class="end"
      disabled={studio.reel.timing.cues.is_empty()}
      on.click={studio.pound_again()}
    >
      "Pound again"
    </button>
  </div>
  <Timeline
    shaking={studio.reel.timing}
    tick={studio.reel.tick}
    is_finished={studio.reel.is_finished()}
  />
  <p class="advice" class.poised={studio.is_poised} role="status">{advice()}</p>
}

// Timings that play by themselves.
pub view ReadyTimings() {
  <div class="row end">
    if last_take.timing is some(timing) {
      <button class="link" disabled={not studio.is_spellable} on.click={studio.perform(timing)}>
        "Use my last timing"
      </button>
    }
    <button
      class="link"
      disabled={not studio.is_spellable}
      on.click={studio.perform(samples.practiced_timing())}
    >
      "Shake it for me"
    </button>
  </div>
}
