// Turns the pointer, the buttons and the keys into gestures.
import ./basket
import ./point { poster_size }
import ./shake
import ./studio
import ./vector { Vector }

// A press that moves further than this, in pixels, is a drag and not a tap.
const drag_threshold = 6.0

const swing_time = 220ms

data Grip { pointer: Int, from: Vector, is_dragging: Bool = false }

var grip: Grip? = none

pub live is_dragging = @grip?.is_dragging else false

// The event gives pixels on the screen, and the poster may be drawn at any size.
fn on_poster(pixels: Vector, event: PointerEvent) -> Vector {
  pixels * (F64(poster_size) / event.width)
}

pub fn press(event: PointerEvent) {
  if event.button != 0 { return }

  // One finger can tap while another holds the basket.
  if @grip is some(held) and held.pointer != event.id {
    tap_under(event)
  } else {
    @grip = Grip { pointer: event.id, from: Vector(event.x, event.y) }
  }
}

pub fn drag(event: PointerEvent) {
  held = @grip else return
  if held.pointer != event.id { return }

  // A finger that moves up or down is about to scroll the page.
  pull = Vector(event.x, event.y) - held.from
  distance = if event.touch { pull.x.abs() } else { pull.length() }
  if held.is_dragging or distance > drag_threshold {
    @grip = Grip { ..held, is_dragging: true }
    studio.make_gesture(:lean(basket.limited_lean(on_poster(pull, event) * 0.4)))
  }
}

pub fn release(event: PointerEvent) {
  if @grip?.pointer == event.id and not @is_dragging { tap_under(event) }
  let_go(event)
}

pub fn let_go(event: PointerEvent) {
  if @grip?.pointer != event.id { return }
  if @is_dragging { studio.make_gesture(:lean(Vector {})) }
  @grip = none
}

fn tap_under(event: PointerEvent) {
  studio.make_gesture(:tap(basket.kept_inside(on_poster(Vector(event.x, event.y), event), 1.0)))
}

pub fn tap_rim() {
  studio.make_gesture(shake.rim_tap(studio.reel.timing.tap_count()))
}

// Swings the basket to each side in turn, and lets it go.
pub action swing(sides: List<F64>) {
  restart if running

  for side in sides {
    studio.make_gesture(shake.full_lean(side))
    await sleep(swing_time)

    // The maker has started over, and the rest of this swing would begin the next poster.
    if studio.reel.timing.cues.is_empty() { return }
  }

  studio.make_gesture(:lean(Vector {}))
}
