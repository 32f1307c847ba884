import test_tabs { BrowserTab, becomes_true, css, wait }
import ./basket
import ./gif_reader { Animation, Still, read_gif }
import ./haze_reader { is_haze }
import ./helpers {
  do_the_take, do_two_beats, open_finished_page, open_page, open_two_part_sample, tap_times,
}
import ./joke { Joke }
import ./letter_reader { read_letters, read_lines, read_note, thickened }
import ./passage { Passage }
import ./point { Point }
import ./samples
import ./scenery
import ./vector { Vector }

type Look = dark | golden | white

// The percentage of these places that have a look, in one frame of the file.
fn percent(look: Look, places: [Point], still: Still, animation: Animation) -> Int {
  matching = places.count(place => {
    shade = Int(still.pixels[place.y * 720 / 2000 * 720 + place.x * 720 / 2000])
    (red, blue) = (Int(animation.colors[3 * shade]), Int(animation.colors[3 * shade + 2]))
    look == if red < 110 { Look.dark } else if red - blue > 60 { Look.golden } else { Look.white }
  })

  100 * matching / places.size
}

// Where things are in the file, in pixels.
table Part  | left: Int | right: Int | top: Int | bottom: Int {
  message   | 90        | 630        | 150      | 350
  two_lines | 80        | 640        | 190      | 315
  note      | 390       | 580        | 495      | 535
  arrow     | 390       | 480        | 536      | 586
  credit    | 0         | 720        | 675      | 720
}

// The places on the poster of a part's pixels that aren't dark.
fn ink(part: Part, still: Still, animation: Animation) -> List<Point> {
  var places = List<Point>()
  for row in part.top..part.bottom {
    for column in part.left..part.right {
      shade = Int(still.pixels[row * 720 + column])
      if animation.colors[3 * shade] < 110 { continue }
      places.push(Point { x: column * 2000 / 720, y: row * 2000 / 720 })
    }
  }

  places
}

// Places close together along a path of straight lines.
fn places_along(path: Str) -> List<Point> {
  var places = List<Point>()
  for stroke in path[1..].split('M') {
    corners = stroke.split('L').list().map(corner => {
      [x, y] = corner.words().list().filter_map(it => it.to_float()) else panic("not a corner")
      Vector(x, y)
    })

    for i in 1..corners.size {
      steps = (corners[i] - corners[i - 1]).length().to_int_clamped(1, 2000)
      for step in 0..steps {
        places.push(corners[i - 1].toward(corners[i], F64(step) / F64(steps)).rounded())
      }
    }
  }

  places
}

test "the saved GIF loops from what's said to what's meant, though the maker has moved on"
    with test_tabs {
  set_time_limit(5m)
  (opening, ending) = (samples.jokes[0].opening(), samples.jokes[0].ending())
  tab = open_page()
  expect tab.is_disabled("Save as a looping GIF")
  tap_times(tab, 9)
  wait(400ms)
  tab.click("Save as a looping GIF")
  tab.click("Try another joke")
  expect tab.downloads().is_empty()
  expect becomes_true(1m, () => tab.is_visible("Saved as no-trouble-at-all.gif"))

  [file] = tab.downloads() else panic("not one file")
  expect file.name == "no-trouble-at-all.gif"
  animation = read_gif(file.body)
  expect animation.loops_forever and animation.size == 720

  // The first tap lands at once and the others a tick later. The rest of a loop takes 9 seconds.
  expect animation.stills.sum(still => still.hundredths) == 904

  [first, last] =
    animation.stills.filter(still => still.hundredths > 200) else panic("not two holds")
  expect first == animation.stills[0]
  expect percent(:golden, opening.crumbs, first, animation) == 100
  expect percent(:golden, ending.crumbs, first, animation) == 0
  expect percent(:golden, ending.crumbs, last, animation) == 100
  expect percent(:white, ending.flour, last, animation) > 80
  expect read_letters(ink(:message, last, animation)) == "THIS TOOK THREE DAYS"

  expect ink(:note, first, animation).is_empty() and ink(:arrow, first, animation).is_empty()
  expect read_note(ink(:note, last, animation)) == "poundagain"
  expect read_note(ink(:arrow, last, animation)) == "↙"

  // The credit is too small for the reader to make out from its pixels. So it reads the chalk line,
  // and the pixels have to trace that line, with nothing left out and nothing added.
  line = scenery.slate().flat_map(mark => places_along(mark.path)).filter(place => place.y > 1875)
  expect read_letters(thickened(line, 1))
    == "SIFTING ACORN MEAL IS SKILLED, LIVING WORK OF NATIVE CALIFORNIAN PEOPLES."
  credit = ink(:credit, first, animation)
  expect line.all(place => credit.any(pixel => pixel.is_near(place, 5)))
  expect credit.all(pixel => line.any(place => pixel.is_near(place, 5)))
  expect animation.stills.all(still => ink(:credit, still, animation) == credit)
}

test "two clicks in a row save one file, whose name drops a letter that isn't from A to Z"
    with test_tabs {
  set_time_limit(5m)
  tab = open_page()
  tab.type("What you would say", "Thanks, Søren!")
  tap_times(tab, 9)
  wait(400ms)
  tab.double_click("Save as a looping GIF")
  expect becomes_true(1m, () => tab.is_visible("Saved as thanks-sren.gif"))

  // A second file would have been made by then.
  wait(1m)
  expect tab.downloads().map(file => file.name) == ["thanks-sren.gif"]
}

fn saved_file(tab: BrowserTab) -> List<u8> {
  tab.click("Save as a looping GIF")
  expect becomes_true(1m, () => tab.is_visible("Saved as no-trouble-at-all.gif"))
  tab.downloads()[0].body
}

test "the GIF of a quick retake keeps its timing, and opens on the whole first message"
    with test_tabs {
  set_time_limit(5m)
  tab = open_finished_page()
  tab.click("Pound again")
  wait(200ms)
  do_the_take(() => tab.click("Tap"))
  animation = read_gif(saved_file(tab))

  // It lasts 14.2 s, give or take a tick.
  expect 1416 <= animation.stills.sum(still => still.hundredths) <= 1424
  expect percent(:golden, samples.jokes[0].opening().crumbs, animation.stills[0], animation) == 100
  expect percent(:golden, samples.jokes[0].ending().crumbs, animation.stills[0], animation) == 0
}

test "the GIF's pause shows no letter of a message of one word" with test_tabs {
  set_time_limit(5m)
  joke = Joke { ..samples.jokes[0], meant: "Never" }
  tab = open_page()
  tab.type("What you mean", joke.meant)
  tap_times(tab, 8)
  wait(6s)
  tap_times(tab, 1)
  wait(400ms)
  animation = read_gif(saved_file(tab))
  [_, pause, last] =
    animation.stills.filter(still => still.hundredths > 200) else panic("not three holds")

  places = joke.ending().flour
  heights = places.map(place => place.y).sorted()
  height = F64(heights[heights.size - 1] - heights[0])
  expect is_haze(flour_in(pause, animation), places, height)
  expect not is_haze(flour_in(last, animation), places, height)
}

test "the GIF keeps both beats of the sample with two parts" with test_tabs {
  set_time_limit(5m)
  tab = open_two_part_sample()
  do_two_beats(tab)
  tab.click("Save as a looping GIF")
  expect becomes_true(1m, () => tab.is_visible("Saved as i-would-love-to-help-you-move.gif"))
  animation = read_gif(tab.downloads()[0].body)

  // It lasts 16.2 s, give or take a tick.
  expect 1616 <= animation.stills.sum(still => still.hundredths) <= 1624

  (meant, ending) = ("I am away|that day,|whichever it is", samples.jokes[8].ending().flour)
  passages = [
    Passage(meant, "", ending, own: "I AM AWAY"),
    Passage(meant, "I AM AWAY", ending, own: "THAT DAY,"),
    Passage(meant, "I AM AWAY THAT DAY,", ending),
  ]

  // The opening takes 2.2 s. The first two of these are 0.2 s before a part's tap.
  for uncovered, hundredths in [220 + 500, 220 + 700, 220 + 1100] {
    still = animation.still_at(hundredths)
    for i, passage in passages {
      if i <= uncovered {
        expect percent(:white, passage.places, still, animation) > 80
      } else {
        expect is_haze(
          from_top_of(passage, flour_in(still, animation)),
          passage.places,
          passage.height,
        )
      }
    }
  }
}

test "the GIF has one's own lines, down to the smallest that are allowed" with test_tabs {
  set_time_limit(5m)
  meant = each("This took three|days", "Be sure we have eggs before|8 guests")
  tab = open_page()
  tab.type("What you would say", "No trouble|at all")
  tab.type("What you mean", meant)
  tap_times(tab, 9)
  wait(400ms)
  animation = read_gif(saved_file(tab))
  [first, last] =
    animation.stills.filter(still => still.hundredths > 200) else panic("not two holds")

  // Painted crumbs touch, so it's their places that are read, and the pixels have to match those.
  places = Joke { said: "No trouble|at all", meant }.opening().crumbs
  expect read_lines(thickened(places, 4)) == ["NO TROUBLE", "AT ALL"]
  expect percent(:golden, places, first, animation) == 100
  expect percent(:golden, samples.jokes[0].opening().crumbs, first, animation) < 50
  expect read_lines(ink(:two_lines, last, animation)).join("|") == meant.upper_ascii()
}

// Leaves out the pixels above a passage, where the line before it has caught.
fn from_top_of(passage: Passage, pixels: [Point]) -> List<Point> {
  top = passage.places.map(place => place.y).min() else panic("no places")
  pixels.filter(pixel => pixel.y > top - 30)
}

// The places of the pixels that are paler than the weave.
fn flour_in(still: Still, animation: Animation) -> List<Point> {
  var places = List<Point>()
  for pixel, shade in still.pixels {
    if animation.colors[3 * Int(shade) + 2] < 160 { continue }
    places.push(Point { x: pixel % 720 * 2000 / 720, y: pixel / 720 * 2000 / 720 })
  }

  places
}

// Whether this pixel is clear of the basket, the oak sprig, the ground and the credit.
fn is_bare_slate(pixel: Int) -> Bool {
  place = Vector(F64(pixel % 720), F64(pixel / 720)) * (2000.0 / 720.0)
  basket.outness(place) > 1.07 and place.y < if place.x < 1580.0 { 1770.0 } else { 1370.0 }
}

test "the sample's GIF has a clean slate, and hasn't grown" with test_tabs {
  set_time_limit(5m)
  tab = open_page()
  tab.click("Shake it for me")
  wait(10s)
  file = saved_file(tab)
  expect file.size <= 8_543_001

  animation = read_gif(file)
  var blotted = 0
  for pixel, shade in animation.stills[0].pixels {
    color = animation.colors[3 * Int(shade)..][..3]
    if is_bare_slate(pixel) and color != [35, 42, 46] { blotted += 1 }
  }

  expect blotted == 0
}

// Where these places in the basket go, when it's moved across and turned clockwise about its
// middle.
fn posed(places: [Point], shift: F64, angle: F64) -> List<Point> {
  places.map(place => {
    (x, y) = (F64(place.x - 1000), F64(place.y - 700))
    turned = Vector(x * angle.cos() - y * angle.sin(), x * angle.sin() + y * angle.cos())
    (Vector(1000.0 + shift, 700.0) + turned).rounded()
  })
}

test "the GIF's basket dips to the side that it's rocked to, and its flour goes with it"
    with test_tabs {
  set_time_limit(5m)
  tab = open_page()
  tap_times(tab, 8)
  tab.point_at(css(".poster"), 360.0, 250.0)
  tab.pointer_down()
  tab.point_at(css(".poster"), 700.0, 250.0)
  wait(2s)
  tab.point_at(css(".poster"), 20.0, 250.0)
  wait(1s)
  tab.pointer_up()
  tap_times(tab, 1)
  wait(400ms)
  animation = read_gif(saved_file(tab))

  // Eight taps have cleared the top line of the message.
  top_line = samples.jokes[0].ending().flour.filter(speck => speck.y < 700)
  rim = List.filled_by(628, i => basket.place_at(F64(i) / 100.0, 1.04).rounded())

  // The opening takes 2.2 s. These are 0.2 s before the end of each lean.
  for (hundredths, side) in [(220 + 180, 1.0), (220 + 280, -1.0)] {
    still = animation.still_at(hundredths)
    for places in [rim, top_line] {
      expect percent(:white, posed(places, 70.0 * side, 0.056 * side), still, animation) > 75
      expect percent(:white, posed(places, 70.0 * side, 0.0), still, animation) < 40
    }
  }
}

// A browser holds a hidden tab's timers back, so the file mustn't wait for the clock.
test "the GIF is saved while the maker is in another tab" with test_tabs {
  set_time_limit(5m)
  tab = open_finished_page()
  tab.click("Save as a looping GIF")
  tab.hide()
  expect tab.downloads().is_empty()
  wait(10ms)
  [file] = tab.downloads() else panic("not one file")
  expect read_gif(file.body).stills.sum(still => still.hundredths) == 904
}
