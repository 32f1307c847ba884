// The shaking drawn as a score: a stroke for each tap, and a wave for the rocking.
import ./basket
import ./sifting { ticks_per_second }
import ./timing { Timing }

const width = 400.0
const shortest_span = 10 * ticks_per_second

pub view Timeline(shaking: Timing, tick: Int, is_finished: Bool) {
  now = if is_finished { tick.clamp(0, shaking.last_tick()) } else { max(tick, 0) }
  scale = width / F64(max(max(now, shaking.last_tick()), shortest_span))

  <svg class="timeline" viewBox="-6 -16 {width + 12.0} 32" role="img" aria-label="Your timing">
    <path class="staff" d="M0 0H{width}"/>
    <path class="rocking" d={rocking(shaking, scale)}/>
    <path class="taps" d={taps(shaking, scale)}/>
    <circle cx={along(now, scale)} r="4"/>
  </svg>
}

fn along(tick: Int, scale: F64) -> Text { (F64(tick) * scale).to_fixed(1) }

fn taps(shaking: Timing, scale: F64) -> Text {
  shaking.cues
    .filter(cue => cue.gesture is :tap(_))
    .map(cue => "M{along(cue.tick, scale)} -11v22")
    .join("")
}

fn rocking(shaking: Timing, scale: F64) -> Text {
  var path = "M0 0"
  for cue in shaking.cues {
    :lean(by) = cue.gesture else continue
    height = -9.0 * by.x / basket.furthest_lean.x
    path.add("H{along(cue.tick, scale)}L{along(cue.tick + 1, scale)} {height.to_fixed(1)}")
  }

  path
}
