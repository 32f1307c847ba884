import test_tabs { BrowserTab, css, role, wait }
import ./fixtures { in_order }
import ./helpers { advice, grains, open_page, poster_label, shows_dots, tap_times }

with test_tabs

const discreet_complaint = "The meal can’t spell some of this. Click the field to see what."

test "someone's own words are the ones that are sifted, and typing a T isn't a tap" {
  own = Joke { said: "It's a treat", meant: "Let's not" }
  tab = open_page()
  tab.type("What you would say", own.said)
  tab.type("What you mean", own.meant)
  wait(2s)
  expect grains(tab, "crumbs") == in_order(own.opening().crumbs)

  tap_times(tab, 9)
  wait(4s)
  expect grains(tab, "flour") == in_order(own.ending().flour)
  expect poster_label(tab).ends_with("LET'S NOT")
}

test "changing what's meant doesn't move a grain" {
  tab = open_page()
  (crumbs, flour) = (grains(tab, "crumbs"), grains(tab, "flour"))
  tab.type("What you mean", "Go home")
  for _ in 0..6 {
    wait(200ms)
    expect grains(tab, "crumbs") == crumbs and grains(tab, "flour") == flour
  }
}

test "the second field is covered until the last tap" {
  tab = open_page()
  tap_times(tab, 8)
  wait(1s)
  expect tab.value(css(".covered input")) == "This took three days"
  tap_times(tab, 1)
  wait(1s)
  expect tab.count(css(".covered input")) == 0
  tab.click("Play the loop")
  expect tab.count(css(".covered input")) == 1
}

test "a message that can't be spelled is explained, and can't be shaken until it's mended" {
  (typed, complaint) = each(
    ("", "Type a few words here."),
    ("ok 🙂", "The meal can’t spell “🙂”. Try letters from A to Z."),
    (
      "This one goes on for just a little too long, really",
      "That’s 1 character more than the basket holds.",
    ),
  )
  field = each("What you would say", "What you mean")
  tab = open_page()
  tab.type(field, typed)
  expect tab.texts(role(:alert)) == [complaint]
  tab.press_in("Try another joke", "t")
  is_secret = field == "What you mean" and typed == "ok 🙂"
  expect tab.texts(role(:alert)) == [if is_secret { discreet_complaint } else { complaint }]
  expect tab.is_disabled("Tap") and tab.is_disabled("Pound again")

  tab.type(field, "ok")
  expect tab.count(role(:alert)) == 0 and tab.is_enabled("Tap")
}

test "another joke starts afresh, even in the middle of a sifting" {
  tab = open_page()
  tap_times(tab, 8)
  wait(1s)
  tab.click("Try another joke")
  wait(2s)
  expect tab.value("What you mean") == "Your train is at six"
  expect poster_label(tab).ends_with("STAY AS LONG AS YOU LIKE")
  expect advice(tab) == "Your timing is recorded from the first shake."
}

test "the second field stays covered while the first message is being mended" {
  set_time_limit(2m)
  tab = open_page()
  tab.type("What you would say", "Happy to help")
  tab.type("What you mean", "You owe me lunch")
  for (typed, complaint) in [
    ("", "Type a few words here."),
    ("Happy to help 🙂", "The meal can’t spell “🙂”. Try letters from A to Z."),
    ("a".repeat(51), "That’s 1 character more than the basket holds."),
  ] {
    tab.type("What you would say", typed)
    expect tab.texts(role(:alert)) == [complaint]
    expect shows_dots(tab)
  }
}

test "a second message that can't be spelled is covered, except from inside its field" {
  (typed, named) = each(("Уходи", "УХОДИ"), ("You owe me lunch 🙂", "🙂"))
  tab = open_page()
  tab.type("What you mean", typed)
  tab.click("What you would say")
  expect shows_dots(tab)
  expect tab.texts(role(:alert)) == [discreet_complaint]
  tab.click("What you mean")
  expect not shows_dots(tab)
  expect tab.texts(role(:alert)) == ["The meal can’t spell “{named}”. Try letters from A to Z."]
}

test "emptying the first field of a finished poster covers the second again" {
  tab = open_page()
  tap_times(tab, 9)
  wait(4s)
  expect not shows_dots(tab)
  tab.type("What you would say", "")
  expect shows_dots(tab)
}

type Draft = good | empty | emoji | too_long

table text_of(draft: Draft) -> Text {
  :good     => "Happy to help"
  :empty    => ""
  :emoji    => "Happy to help 🙂"
  :too_long => "a".repeat(51)
}

test "whatever is typed, only the last tap or the focus uncovers the second field" {
  set_time_limit(2m)
  (said, meant) = (Draft.all[each(0..4)], Draft.all[each(0..4)])
  tab = open_page()
  tab.type("What you mean", text_of(meant))
  expect not shows_dots(tab)
  tab.type("What you would say", text_of(said))
  for _ in 0..9 {
    expect shows_dots(tab)
    tab.press_in("Try another joke", "t")
    wait(200ms)
  }

  // Only two good messages can be shaken as far as the last tap.
  expect shows_dots(tab) == (said != :good or meant != :good)
  tab.click("Try another joke")
  expect shows_dots(tab)
}

test "a look at the samples doesn't lose someone's own words" {
  set_time_limit(2m)
  tab = open_page()
  tab.click("Try another joke")
  expect not tab.is_visible("Back to my words")
  tab.type("What you would say", "Happy to help")
  tab.type("What you mean", "You owe me lunch")
  for _ in 0..2 { tab.click("Try another joke") }
  tab.click("Back to my words")
  expect tab.value("What you would say") == "Happy to help"
  expect tab.value("What you mean") == "You owe me lunch" and shows_dots(tab)
  expect not tab.is_visible("Back to my words")
}

type Means = click | drag | finger_tap | finger_drag | second_finger | tap_button | rock_button

test "however the basket is shaken, that leaves the second field, which is covered again" {
  set_time_limit(2m)
  (tab, slate) = (open_page(), css(".poster"))
  tab.type("What you mean", "You owe me lunch")
  expect not shows_dots(tab)
  match Means.all[each(0..7)] {
    :click => tab.click(slate)
    :drag => tab.drag(slate, css("h1"))
    :finger_tap => tab.tap(slate)
    :finger_drag => {
      tab.finger_down(slate, 360.0, 250.0)
      tab.finger_move(slate, 540.0, 250.0)
    }
    :second_finger => {
      tab.finger_down(slate, 360.0, 250.0)
      tab.finger_down(slate, 150.0, 250.0, finger: 2)
    }
    :tap_button => tab.tap("Tap")
    :rock_button => tab.tap("Rock")
  }

  expect advice(tab) == "Keep going. The last word waits for the last tap."
  expect shows_dots(tab)
}

type Move = enter | other_field | tab_key | click_basket | touch_basket | away_and_back

fn make_move(tab: BrowserTab, move: Move) {
  match move {
    :enter => tab.click(css(".covered input"))
    :other_field => tab.type("What you would say", "Fine 🙂")
    :tab_key => tab.press("tab")
    :click_basket => tab.click(css(".poster"))
    :touch_basket => tab.tap(css(".poster"))
    :away_and_back => {
      tab.click("Try another joke")
      tab.click("Back to my words")
    }
  }
}

test "after any two moves, the page shows the second field's characters just when the field does" {
  set_time_limit(3m)
  first = Move.all[each(0..6)]
  tab = open_page()
  tab.type("What you mean", "Жди 好 🙃")
  for second in Move.all {
    for move in [first, second] {
      make_move(tab, move)
      shown = tab.texts(css("main")).join("") + poster_label(tab)
      expect shown.chars.any(letter => "ЖДИжди好🙃".contains("{letter}")) == not shows_dots(tab)
    }
  }
}

const brackets_hint = "Put brackets round up to three parts, and each waits for its own tap."
const about_pairs = "Brackets go in pairs, one after another, with something inside."

test "a complaint about brackets reads the same in and out of the field, and stops the sifting" {
  set_time_limit(2m)
  tab = open_page()
  expect tab.is_visible(brackets_hint)
  for (typed, complaint) in [
    ("This [took", about_pairs),
    ("This] took", about_pairs),
    ("[a [b] c]", about_pairs),
    ("This [ ] took", about_pairs),
    ("This [|] took", about_pairs),
    ("[a] [b] [c] [d] [e", about_pairs),
    ("[a] [b] [c] [d]", "The basket can hold back three parts at most."),
    ("[{"a".repeat(51)}]", "That’s 1 character more than the basket holds."),
    ("[]", "Type a few words here."),
  ] {
    tab.type("What you mean", typed)
    expect tab.texts(role(:alert)) == [complaint] and tab.is_visible(brackets_hint)
    tab.press_in("Try another joke", "t")
    expect tab.texts(role(:alert)) == [complaint] and shows_dots(tab)
    expect tab.is_disabled("Tap") and tab.is_disabled("Shake it for me")
    expect tab.is_disabled("Pound again") and tab.count(css("[aria-invalid=true]")) == 1
  }

  tab.type("What you mean", "[{"a".repeat(50)}]")
  expect tab.count(role(:alert)) == 0 and tab.count(css("[aria-invalid=true]")) == 0
  expect tab.is_enabled("Tap") and tab.is_visible(brackets_hint)
}

test "a bracket is named as a character only in the first field" {
  tab = open_page()
  tab.type("What you mean", "Lunch [🙂")
  expect tab.texts(role(:alert)) == ["The meal can’t spell “🙂”. Try letters from A to Z."]
  tab.type("What you would say", "[Fine]")
  expect tab.texts(role(:alert))
    == ["The meal can’t spell “[]”. Try letters from A to Z.", discreet_complaint]
}

const bars_hint = "Type | to start a new line."

test "either field takes bars, and explains those that it can't use" {
  set_time_limit(2m)
  (tab, field) = (open_page(), each("What you would say", "What you mean"))
  runs = List.filled(4, "E".repeat(12)).join("|")
  expect tab.is_visible(bars_hint)
  for (typed, complaint) in [
    ("|", "Type a few words here."),
    ("| |", "Type a few words here."),
    (runs, "That’s 1 character more than the basket holds."),
    ("a|".repeat(12), "Those lines would be too small to read. Try shorter lines, or fewer."),
  ] {
    tab.type(field, typed)
    expect tab.texts(role(:alert)) == [complaint] and tab.is_visible(bars_hint)
    expect tab.is_disabled("Tap") and tab.is_disabled("Shake it for me")
  }

  tab.type(field, runs[1..])
  expect tab.count(role(:alert)) == 0 and tab.is_enabled("Tap") and tab.is_visible(bars_hint)
}
