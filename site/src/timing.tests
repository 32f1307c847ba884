import ./samples

fn taps_at(ticks: [Int]) -> List<Cue> { ticks.map(tick => Cue { tick, gesture: shake.rim_tap(0) }) }

test "a whole take ends with the last tap, whether it was tapped or rocked" {
  cues = each(taps_at([0, 0, 1, 2, 3, 4, 5, 6, 90_000]), samples.practiced_timing().cues)
  expect Timing.of_whole_take(cues)?.cues == cues
}

test "one that stops short, goes on, starts late or runs backward isn't whole" {
  cues = each(
    taps_at([]),
    taps_at([0, 1, 2, 3, 4, 5, 6, 7]),
    taps_at([0, 1, 2, 3, 4, 5, 6, 7, 8, 9]),
    taps_at([1, 1, 2, 3, 4, 5, 6, 7, 8]),
    taps_at([0, 1, 2, 3, 4, 5, 6, 8, 7]),
  )
  expect Timing.of_whole_take(cues) is none
}
