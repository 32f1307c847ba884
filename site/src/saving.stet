// Saves a poster as a GIF.
import browser
import unicode
import widgets/toasts
import ./camera { Camera }
import ./film { Film }
import ./gif { Gif }
import ./reel { Reel }
import ./shades { Matcher }

pub var percent_saved = 0

// This works on its own copy, so the maker can get on with the next poster.
pub action save(poster: Reel) {
  skip if running

  lens = Camera.set_up() else {
    toasts.show("This browser wouldn’t draw the GIF.", kind: :error)
    return
  }

  var film = Film(poster), matcher = Matcher(), gif = Gif(camera.pixels_across, shades.all)
  while film.next_shot() is some(shot) {
    gif.add_frame(matcher.shades_of(lens.photograph(shot.picture)), shot.time)
    @percent_saved = film.percent_shot()
    await let_page_run()
  }

  name = file_name(poster.sifting.joke.said)
  Files.download(Files.from_bytes(name, "image/gif", gif.finish()))
  toasts.show("Saved as {name}", kind: :success)
}

// A hidden tab's timers wait for a second or even a minute, but its messages don't.
fn let_page_run() {
  if Window.is_visible() {
    await sleep(1ms)
  } else {
    channel = MessageChannel()
    channel.port2.post_message(none)
    channel.port1.start()
    _ = await channel.port1.next_message()
    channel.port1.close()
  }
}

// It's named for what's said, since what's meant would be a spoiler.
fn file_name(said: Str) -> Text {
  var plain = ""
  for letter in unicode.nfd(unicode.lower(said.replace("|", " "))).chars {
    if letter is 'a'..='z' | '0'..='9' | ' ' { plain.push_char(letter) }
  }

  if plain.is_blank() { "basket.gif" } else { "{plain.words().list().join("-")}.gif" }
}

expect file_name(" Déjà vu: it's fine! ") == "deja-vu-its-fine.gif"
expect file_name("|No trouble|at || all|") == "no-trouble-at-all.gif"
expect file_name("?!") == "basket.gif"
