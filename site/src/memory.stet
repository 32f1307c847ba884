// What a tab remembers over a reload.
import browser
import json { Json }
import ./basket
import ./joke { Joke }
import ./message { PartCount, most_parts }
import ./point { poster_size }
import ./samples
import ./shake { Gesture }
import ./timing { Cue, Timing }

const key = "poster"

pub data Memory { words: Joke, own_words: Joke? = none, last_timing: Timing? = none }

// What the page starts from.
pub var at_load = recall() else Memory { words: samples.jokes[0] }

// A memory as it's stored, where its cues might be anything.
data Kept { words: Joke, own_words: Joke?, cues: List<Cue>? }
Kept is Json { is_saved = true }

// If there's no room, what was kept before goes too, since it's out of date.
pub fn keep(memory: Memory) {
  if not Storage.set(:session, key, written(memory)) { _ = Storage.set(:session, key, none) }
}

// This is none if nothing was kept, or it can't be used.
pub fn recall() -> Memory? {
  text = try Storage.get(:session, key)
  if is_same_tab() { read_back(text) } else { none }
}

// A browser also gives the storage to a tab that's duplicated, reopened or opened from this one.
// The first two arrive as if by going back, and so does the same tab once it has been discarded.
fn is_same_tab() -> Bool {
  entry = window.performance.get_entries_by_type("navigation").first()
  arrival = entry?.as<PerformanceNavigationTiming>()?.type
  arrival == :reload or (arrival == :navigate and window.opener is none) or was_discarded()
}

// Not every browser has this, and Stet has no typed way to read it.
fn was_discarded() -> Bool { document.any_property("wasDiscarded")?.as_bool() else false }

fn written(memory: Memory) -> Text {
  json.encode(Kept {
    words: memory.words,
    own_words: memory.own_words,
    cues: memory.last_timing?.cues,
  })
}

fn read_back(text: Str) -> Memory? {
  kept = try json.try_decode<Kept>(text)
  var memory = Memory { words: kept.words, own_words: kept.own_words }
  if kept.cues is some(cues) {
    if not cues.all(cue => is_within_reach(cue.gesture)) { return none }
    memory.last_timing = try whole_take(cues)
  }

  memory
}

// The take may have been made for other words, with any number of parts.
fn whole_take(cues: [Cue]) -> Timing? {
  for parts in 1..=most_parts {
    if Timing.of_whole_take(cues, parts) is some(timing) { return timing }
  }

  none
}

fn is_within_reach(gesture: Gesture) -> Bool {
  match gesture {
    :tap(at) => 0.0 <= at.x <= F64(poster_size) and 0.0 <= at.y <= F64(poster_size)
    :lean(by) => by.x.abs() <= basket.furthest_lean.x and by.y.abs() <= basket.furthest_lean.y
  }
}

// The words and a finished timing come back just as they were, to the last bit of every gesture.
pub proof fn comes_back_the_same(memory: Memory, parts: PartCount) {
  require if memory.last_timing is some(last) {
    last.ends_with_last_tap(parts) and last.cues.all(cue => is_within_reach(cue.gesture))
  }

  claim identical(read_back(written(memory)), some(memory))
}
