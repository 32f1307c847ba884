import test_tabs { BrowserTab, becomes_true, wait }
import ./basket
import ./gif_reader { Animation, Still, read_gif }
import ./helpers { do_the_take, open_finished_page, open_page, tap_times }
import ./point { Point }
import ./samples
import ./vector { Vector }

type Look = dark | golden | white

// The percentage of these places that have a look, in one frame of the file.
fn percent(look: Look, places: [Point], still: Still, animation: Animation) -> Int {
  matching = places.count(place => {
    shade = Int(still.pixels[place.y * 720 / 2000 * 720 + place.x * 720 / 2000])
    (red, blue) = (Int(animation.colors[3 * shade]), Int(animation.colors[3 * shade + 2]))
    look == if red < 110 { Look.dark } else if red - blue > 60 { Look.golden } else { Look.white }
  })

  100 * matching / places.size
}

test "the saved GIF loops from what's said to what's meant, though the maker has moved on"
    with test_tabs {
  set_time_limit(5m)
  (opening, ending) = (samples.jokes[0].opening(), samples.jokes[0].ending())
  tab = open_page()
  expect tab.is_disabled("Save as a looping GIF")
  tap_times(tab, 9)
  wait(400ms)
  tab.click("Save as a looping GIF")
  tab.click("Try another joke")
  expect tab.downloads().is_empty()
  expect becomes_true(1m, () => tab.is_visible("Saved as no-trouble-at-all.gif"))

  [file] = tab.downloads() else panic("not one file")
  expect file.name == "no-trouble-at-all.gif"
  animation = read_gif(file.body)
  expect animation.loops_forever and animation.size == 720

  // The first tap lands at once and the others a tick later. The rest of a loop takes 9 seconds.
  expect animation.stills.sum(still => still.hundredths) == 904

  [first, last] =
    animation.stills.filter(still => still.hundredths > 200) else panic("not two holds")
  expect first == animation.stills[0]
  expect percent(:golden, opening.crumbs, first, animation) == 100
  expect percent(:golden, ending.crumbs, first, animation) == 0
  expect percent(:golden, ending.crumbs, last, animation) == 100
  expect percent(:white, ending.flour, last, animation) > 80
}

fn saved_file(tab: BrowserTab) -> List<u8> {
  tab.click("Save as a looping GIF")
  expect becomes_true(1m, () => tab.is_visible("Saved as no-trouble-at-all.gif"))
  tab.downloads()[0].body
}

test "the GIF of a quick retake keeps its timing, and opens on the whole first message"
    with test_tabs {
  set_time_limit(5m)
  tab = open_finished_page()
  tab.click("Pound again")
  wait(200ms)
  do_the_take(() => tab.click("Tap"))
  animation = read_gif(saved_file(tab))

  // It lasts 14.2 s, give or take a tick.
  expect 1416 <= animation.stills.sum(still => still.hundredths) <= 1424
  expect percent(:golden, samples.jokes[0].opening().crumbs, animation.stills[0], animation) == 100
  expect percent(:golden, samples.jokes[0].ending().crumbs, animation.stills[0], animation) == 0
}

// Whether this pixel is clear of the basket, the oak sprig, the ground and the credit.
fn is_bare_slate(pixel: Int) -> Bool {
  place = Vector(F64(pixel % 720), F64(pixel / 720)) * (2000.0 / 720.0)
  basket.outness(place) > 1.07 and place.y < if place.x < 1580.0 { 1770.0 } else { 1370.0 }
}

test "the sample's GIF has a clean slate, and hasn't grown" with test_tabs {
  set_time_limit(5m)
  tab = open_page()
  tab.click("Shake it for me")
  wait(10s)
  file = saved_file(tab)
  expect file.size <= 8_543_001

  animation = read_gif(file)
  var blotted = 0
  for pixel, shade in animation.stills[0].pixels {
    color = animation.colors[3 * Int(shade)..][..3]
    if is_bare_slate(pixel) and color != [35, 42, 46] { blotted += 1 }
  }

  expect blotted == 0
}
