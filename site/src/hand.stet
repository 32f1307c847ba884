// Turns presses and drags on the poster into gestures.
import browser
import ./basket
import ./point { poster_size }
import ./shake { Gesture }
import ./studio
import ./vector { Vector }

// A press that moves further than this, in pixels, is a drag and not a tap.
const drag_threshold = 6.0

// A finger that gets this far without a drag is scrolling. The browser has decided by then too.
const scroll_threshold = 15.0

data Grip { pointer: Int, from: Vector, is_dragging: Bool = false }

var grip: Grip? = none

pub live is_dragging = @grip?.is_dragging else false

// The event gives pixels on the screen, and the poster may be drawn at any size.
fn on_poster(pixels: Vector, event: PointerEvent) -> Vector {
  pixels * (F64(poster_size) / event.width)
}

pub fn press(event: PointerEvent) {
  // On a Mac, a click with Ctrl opens a menu, and the release is never reported.
  if event.button != 0 or event.ctrl { return }

  // One finger can tap while another holds the basket.
  if @grip is some(held) and held.pointer != event.id {
    tap_under(event)
  } else {
    @grip = Grip { pointer: event.id, from: Vector(event.x, event.y) }
  }
}

pub fn drag(event: PointerEvent) {
  held = @grip else return
  if held.pointer != event.id { return }

  pull = Vector(event.x, event.y) - held.from
  if held.is_dragging or begins_drag(pull, event) {
    @grip = Grip { ..held, is_dragging: true }
    shake_basket(:lean(basket.limited_lean(on_poster(pull, event) * 0.4)))
  } else if pull.length() > scroll_threshold {
    // The browser will cancel this press, but a move that has turned sideways may come first.
    @grip = none
  }
}

// A finger or a pen that sets off more up or down than sideways is about to scroll the page.
fn begins_drag(pull: Vector, event: PointerEvent) -> Bool {
  if event.touch or event.pen {
    pull.x.abs() > max(drag_threshold, pull.y.abs())
  } else {
    pull.length() > drag_threshold
  }
}

pub fn release(event: PointerEvent) {
  if @grip?.pointer == event.id and not @is_dragging { tap_under(event) }
  let_go(event)
}

pub fn let_go(event: PointerEvent) {
  if @grip?.pointer != event.id { return }
  if @is_dragging { studio.make_gesture(shake.let_go) }
  @grip = none
}

fn tap_under(event: PointerEvent) {
  shake_basket(:tap(basket.kept_inside(on_poster(Vector(event.x, event.y), event), 1.0)))
}

// Unlike a mouse, a finger can leave the focus in the second field, which would stay uncovered.
fn shake_basket(gesture: Gesture) {
  if document.active_element is some(focused) { focused.blur() }
  studio.make_gesture(gesture)
}
