// What the fields hold as they're edited, by the browser's own selecting, pasting and undoing.
import random
import test_tabs { BrowserTab, css }
import ./fixtures { first_sample }
import ./helpers { fields, open_page }
import ./joke { Joke }

with test_tabs

const said_field = css("label:first-of-type input")
const meant_field = css("label:last-of-type input")

const own = Joke { said: "Lovely to see you", meant: "Please go home" }

type Entry = typed | pasted

// Puts the text in place of whatever is selected.
fn enter(tab: BrowserTab, field: Str, text: Str, entry: Entry) {
  match entry {
    :typed => for letter in text.chars {
      tab.press(if letter == ' ' { "space" } else { "{letter}" })
    }
    :pasted => tab.paste(field, text)
  }
}

fn replace_all(tab: BrowserTab, field: Str, text: Str, entry: Entry) {
  tab.press_in(field, "ctrl+a")
  enter(tab, field, text, entry)
}

test "undoing and redoing after another joke leaves the sample, and the way back to my words" {
  set_time_limit(2m)
  (tab, entry) = (open_page(), Entry.all[each(0..2)])
  replace_all(tab, said_field, own.said, entry)
  replace_all(tab, meant_field, own.meant, entry)
  expect fields(tab) == own
  tab.click("Try another joke")
  for keys in ["ctrl+z", "ctrl+shift+z"] {
    for _ in 0..3 {
      tab.press(keys)
      expect fields(tab) == first_sample and tab.is_visible("Back to my words")
    }
  }

  tab.reload()
  expect fields(tab) == first_sample
  tab.click("Back to my words")
  expect fields(tab) == own
}

test "what's typed or pasted can be undone and redone, before another joke and after it" {
  set_time_limit(2m)
  (tab, entry) = (open_page(), Entry.all[each(0..2)])
  for meant in [first_sample.meant, "Your train is at six"] {
    if meant != first_sample.meant {
      for _ in 0..2 { tab.click("Try another joke") }
    }

    replace_all(tab, meant_field, own.meant, entry)
    for _ in 0..if entry == :typed { own.meant.size } else { 1 } { tab.press("ctrl+z") }
    expect fields(tab).meant == meant
    for _ in 0..if entry == :typed { own.meant.size } else { 1 } { tab.press("ctrl+shift+z") }
    expect fields(tab).meant == own.meant
  }
}

test "a stray key on a sample, once it's undone, leaves the way back to my words" {
  set_time_limit(2m)
  tab = open_page()
  replace_all(tab, said_field, own.said, :pasted)
  replace_all(tab, meant_field, own.meant, :pasted)
  tab.click("Try another joke")
  if each(false, true) { tab.reload() }
  tab.press_in(meant_field, "x")
  expect not tab.is_visible("Back to my words")
  tab.press("ctrl+z")
  tab.click("Back to my words")
  expect fields(tab) == own
}

test "a stray key on a sample, once it's rubbed out, leaves the way back to my words" {
  set_time_limit(2m)
  tab = open_page()
  replace_all(tab, said_field, own.said, :typed)
  replace_all(tab, meant_field, own.meant, :typed)
  tab.click("Try another joke")
  tab.press_in(said_field, "end")
  tab.press("!")
  expect fields(tab).said == "No trouble at all!" and not tab.is_visible("Back to my words")
  tab.press("backspace")
  tab.click("Back to my words")
  expect fields(tab) == own
}

type Step = type_on | paste_over | rub_out | undo | redo | another_joke | back

// Any step may follow any other, and a key that's undone at once is made likelier.
fn drawn_steps(seed: u64) -> List<Step> {
  var rng = random.new(seed), steps = List<Step>()
  for _ in 0..40 {
    if rng.chance(0.2) { steps.extend([:type_on, :undo]) }
    steps.push(Step.all[rng.below(Step.all.size)])
  }

  steps
}

fn take_step(tab: BrowserTab, step: Step, field: Str, turn: Int) {
  match step {
    :type_on => tab.press_in(field, "{turn % 10}")
    :paste_over => replace_all(tab, field, "Draft {turn}", :pasted)
    :rub_out => tab.press_in(field, "backspace")
    :undo => tab.press("ctrl+z")
    :redo => tab.press("ctrl+shift+z")
    :another_joke => tab.click("Try another joke")
    :back => if tab.is_visible("Back to my words") { tab.click("Back to my words") }
  }
}

test "after any steps, an undo gives only what a field has held, and no sample costs me my words" {
  set_time_limit(3m)
  (tab, steps) = (open_page(), drawn_steps(each(1, 2, 3)))

  // `mine` is the last that was edited and then left for a sample. `given` is what a button put in.
  var held = [first_sample].list(), mine: Joke? = none, given = first_sample
  for turn, step in steps {
    before = fields(tab)
    take_step(tab, step, if turn % 2 == 0 { said_field } else { meant_field }, turn)
    now = fields(tab)
    match step {
      :undo | :redo => {
        expect held.any(it => it.said == now.said) and held.any(it => it.meant == now.meant)
      }
      :another_joke => {
        if before != given { mine = before }
        given = now
      }
      :back if before == given => {
        expect now == (mine else before)
        given = now
      }
      else => {}
    }

    held.push(now)
    if now == given and mine is some(words) {
      expect now == words or tab.is_visible("Back to my words")
    }
  }
}
