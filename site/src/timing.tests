import ./samples

fn taps_at(ticks: [Int]) -> List<Cue> { ticks.map(tick => Cue { tick, gesture: shake.rim_tap(0) }) }

test "a whole take ends with the last tap, whether it was tapped or rocked" {
  cues = each(taps_at([0, 0, 1, 2, 3, 4, 5, 6, 90_000]), samples.practiced_timing().cues)
  expect Timing.of_whole_take(cues, 1)?.cues == cues
}

test "a take that stops short, goes on, starts late or runs backward isn't whole" {
  cues = each(
    taps_at([]),
    taps_at([0, 1, 2, 3, 4, 5, 6, 7]),
    taps_at([0, 1, 2, 3, 4, 5, 6, 7, 8, 9]),
    taps_at([1, 1, 2, 3, 4, 5, 6, 7, 8]),
    taps_at([0, 1, 2, 3, 4, 5, 6, 8, 7]),
  )
  expect Timing.of_whole_take(cues, 1) is none
}

test "a take is whole only for the number of parts that it has taps for" {
  (made_for, parts) = (each(1..4), each(1..4))
  cues = taps_at(List.filled(8 + made_for, 0))
  expect (Timing.of_whole_take(cues, parts) is not none) == (parts == made_for)
}

test "a timing for more parts ends at the tap that uncovers the last" {
  made = Timing(taps_at([0, 1, 2, 3, 4, 5, 6, 7, 20, 50, 90]))
  expect [1, 2, 3].map(parts => made.fitted_to(parts).last_tick()) == [20, 50, 90]
}

test "a timing for fewer parts gains taps, each after the pause that its last tap had" {
  // A pause is counted from the shake before it, of any kind.
  rocked = Cue { tick: 30, gesture: shake.full_lean(1.0) }
  made = Timing(taps_at([0, 1, 2, 3, 4, 5, 6, 7]) + [rocked] + taps_at([50]))
  expect made.fitted_to(3).cues == made.cues + taps_at([70, 90])
}
