// What the fields hold as they're edited, by the browser's own selecting, pasting and undoing.
import test_tabs { BrowserTab, css }
import ./helpers { fields, open_page }
import ./joke { Joke }

with test_tabs

const said_field = css("label:first-of-type input")
const meant_field = css("label:last-of-type input")

const own = Joke { said: "Lovely to see you", meant: "Please go home" }
const sample = Joke { said: "No trouble at all", meant: "This took three days" }

type Entry = typed | pasted

// Puts the text in place of whatever is selected.
fn enter(tab: BrowserTab, field: Str, text: Str, entry: Entry) {
  match entry {
    :typed => for letter in text.chars {
      tab.press(if letter == ' ' { "space" } else { "{letter}" })
    }
    :pasted => tab.paste(field, text)
  }
}

fn replace_all(tab: BrowserTab, field: Str, text: Str, entry: Entry) {
  tab.press_in(field, "ctrl+a")
  enter(tab, field, text, entry)
}

test "undoing and redoing after another joke leaves the sample, and the way back to my words" {
  set_time_limit(2m)
  (tab, entry) = (open_page(), Entry.all[each(0..2)])
  replace_all(tab, said_field, own.said, entry)
  replace_all(tab, meant_field, own.meant, entry)
  expect fields(tab) == own
  tab.click("Try another joke")
  for keys in ["ctrl+z", "ctrl+shift+z"] {
    for _ in 0..3 {
      tab.press(keys)
      expect fields(tab) == sample and tab.is_visible("Back to my words")
    }
  }

  tab.reload()
  expect fields(tab) == sample
  tab.click("Back to my words")
  expect fields(tab) == own
}

test "what's typed or pasted can be undone and redone, before another joke and after it" {
  set_time_limit(2m)
  (tab, entry) = (open_page(), Entry.all[each(0..2)])
  for meant in [sample.meant, "Your train is at six"] {
    if meant != sample.meant {
      for _ in 0..2 { tab.click("Try another joke") }
    }

    replace_all(tab, meant_field, own.meant, entry)
    for _ in 0..if entry == :typed { own.meant.size } else { 1 } { tab.press("ctrl+z") }
    expect fields(tab).meant == meant
    for _ in 0..if entry == :typed { own.meant.size } else { 1 } { tab.press("ctrl+shift+z") }
    expect fields(tab).meant == own.meant
  }
}
