import test_tabs { BrowserTab, becomes_true, css, wait }
import ./helpers { advice, open_page, score, summary_on, tap_times }

with test_tabs

const slate = css(".poster")
const level = "transform-origin: 50% 35%; translate: 0% 0%; rotate: 0rad;"
const tipped_right = "transform-origin: 50% 35%; translate: 3.5% 0%; rotate: 0.056rad;"
const untouched = "Your timing is recorded from the first shake."
const poised = "One tap left. Make them wait for it."

fn pose(tab: BrowserTab) -> Text { tab.attribute(css(".basket"), "style") else "" }

// In radians, clockwise.
fn tilt(tab: BrowserTab) -> F64 {
  pose(tab).cut_last(' ').1?.strip_suffix("rad;")?.to_float() else panic("no angle")
}

test "each click on the basket is one tap" {
  tab = open_page()
  for _ in 0..8 { tab.click(slate) }
  wait(1s)
  expect advice(tab) == poised
}

test "the basket follows a drag, even off the poster, and letting go isn't a tap" {
  tab = open_page()
  for _ in 0..8 { tab.press("t") }
  tab.point_at(slate, 360.0, 250.0)
  tab.pointer_down()
  tab.point_at(slate, 800.0, 250.0)
  wait(1s)
  expect pose(tab) == tipped_right
  tab.pointer_up()
  wait(1s)
  expect pose(tab) == level and advice(tab) == poised
}

test "an interrupted touch isn't a tap, and an interrupted drag lets go" {
  tab = open_page()
  tab.finger_down(slate, 360.0, 250.0)
  tab.cancel_touch()
  expect advice(tab) == untouched

  tab.finger_down(slate, 360.0, 250.0)
  tab.finger_move(slate, 540.0, 250.0)
  wait(1s)
  expect pose(tab) == tipped_right
  tab.cancel_touch()
  wait(1s)
  expect pose(tab) == level
}

test "a finger that wobbles up or down, and doesn't scroll, still taps" {
  tab = open_page()
  tab.finger_down(slate, 360.0, 250.0)
  tab.finger_move(slate, 364.0, 260.0)
  tab.finger_up()
  expect score(tab, "taps") == "M0.0 -11v22"
}

test "only a mouse begins a drag by setting off up or down" {
  (upward, sideways) = (Vector(8.0, -10.0), Vector(-10.0, 8.0))
  for pointer in [PointerEvent { touch: true }, PointerEvent { pen: true }] {
    expect begins_drag(sideways, pointer) and not begins_drag(upward, pointer)
  }

  expect begins_drag(sideways, PointerEvent {}) and begins_drag(upward, PointerEvent {})
}

test "one finger can tap while another holds the basket" {
  tab = open_page()
  tab.finger_down(slate, 360.0, 250.0)
  tab.finger_move(slate, 540.0, 250.0)
  for _ in 0..8 {
    tab.finger_down(slate, 150.0, 250.0, finger: 2)
    tab.finger_up(finger: 2)
  }

  wait(1s)
  expect pose(tab) == tipped_right and advice(tab) == poised
}

test "a basket that was held through the last tap stays tilted until a fitted timing's last tap" {
  set_time_limit(3m)
  tab = open_page()
  tap_times(tab, 8)
  wait(1s)
  tab.point_at(slate, 360.0, 250.0)
  tab.pointer_down()
  tab.point_at(slate, 800.0, 250.0)
  wait(2s)
  tab.press("t")
  wait(400ms)
  tab.pointer_up()

  tab.type("What you mean", "[No,] [no]")
  tab.click("Use my last timing")
  expect becomes_true(10s, () => pose(tab) == tipped_right)
  expect advice(tab) == "Two taps left. Make them wait for it."

  while advice(tab) != poised {
    expect tilt(tab) > 0.04
    wait(200ms)
  }

  // The first part's tap sets the basket quivering for a moment, about where it's held.
  for _ in 0..8 {
    expect tilt(tab) > 0.04
    wait(200ms)
  }

  expect pose(tab) == tipped_right and advice(tab) == poised
  expect becomes_true(1s, () => advice(tab) == "And that’s what stays in the basket.")
  wait(3s)
  expect pose(tab) == level
  expect summary_on(tab)
    == "A loop of 14.0 s, with pauses of 2.0 s and 2.0 s before the last two taps."
}

test "the arrow keys rock the basket as far as the last tap" {
  set_time_limit(3m)
  tab = open_page()
  for _ in 0..16 {
    tab.press("left")
    wait(200ms)
    tab.press("right")
    wait(200ms)
  }

  wait(1s)
  expect pose(tab) == level and advice(tab) == poised
}

test "a key that's held down taps once" {
  tab = open_page()
  for _ in 0..7 { tab.press("t") }
  tab.key_down("t")
  tab.key_repeat("t")
  wait(1s)
  expect advice(tab) == poised
}

test "starting over in the middle of a swing doesn't shake the next poster" {
  tab = open_page()
  tab.click("Rock")
  wait(300ms)
  tab.click("Pound again")
  wait(3s)
  expect pose(tab) == level and advice(tab) == untouched
}

test "a tap is marked where it lands, and the mark goes away" {
  tab = open_page()
  tab.set_frame_rate(25)
  size = tab.bounding_box(slate).width
  tab.point_at(slate, size * 0.25, size * 0.4)
  tab.pointer_down()
  tab.pointer_up()
  wait(80ms)

  // The first line starts a little to the right of the tap, which was at (500, 800).
  mark = tab.attribute(css(".notes path:first-child"), "d") else ""
  (x, some(y)) = mark[1..].cut('L').0.cut(' ') else panic("no mark")
  expect 530 < (x.to_int() else 0) < 580 and 795 < (y.to_int() else 0) < 805
  wait(400ms)
  expect tab.attribute(css(".notes path:first-child"), "d") == ""
}
