import test_tabs { css, wait }
import ./helpers { open_page, poster_label, shows_dots, tap_times }

with test_tabs

test "the page counts the taps down, and keeps the poster covered and unsaved until the last" {
  set_time_limit(2m)
  tab = open_page()
  tab.type("What you mean", "[a][b][c]")
  expect helpers.advice(tab) == "Your timing is recorded from the first shake."
  tap_times(tab, 3)
  wait(400ms)
  expect helpers.advice(tab) == "Keep going. What’s in brackets waits for its own tap."
  expect tab.count(css(".last-tap")) == 0

  tap_times(tab, 5)
  for left in ["Three taps left", "Two taps left", "One tap left"] {
    wait(3400ms)
    expect helpers.advice(tab) == "{left}. Make them wait for it."
    expect tab.texts(css(".last-tap")) == [left]
    expect shows_dots(tab) and tab.is_disabled("Save as a looping GIF")
    expect poster_label(tab) == "Crumbs roll out of the basket, and flour catches in its weave."
    tap_times(tab, 1)
  }

  wait(3200ms)
  expect poster_label(tab) == "The flour that stays in the basket reads: ABC"
  expect not shows_dots(tab) and tab.is_enabled("Save as a looping GIF")
  expect tab.is_disabled("Tap") and tab.count(css(".last-tap")) == 0
}
