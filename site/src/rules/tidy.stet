// The proof that missed strokes shift no matches, from a round's taps to its report.
import ./delay
import ./guess
import ./pattern
import ./plan { Phase, Plan, due_grows }
import ./report { analyze }
import ./tally { Hit }

// `meant` has the slot that each tap was aimed at, and may skip any strokes. Up to the end of the
// silence's first beat, every tap is from `least` to `most` late, which are within a third of a gap
// of each other. After that the drift may go any distance. Any taps beyond those that `meant`
// covers come after the band's return.
spec fn is_tidy(plan: Plan, taps: [Int], meant: [Int], least: Int, most: Int) -> Bool {
  0 < meant.size <= taps.size
    and guess.is_in_order(taps)
    and tally.keeps_to(plan, taps, meant)
    and meant[0] < 80
    and 3 * (most - least) <= plan.gap()
    and every i, slot in meant {
      if slot < 84 { least <= taps[i] - plan.due(slot) <= most }
    }
    and every i in meant.size..taps.size { taps[i] - most >= plan.start_of(:spin) }
}

// The hits are the first so many taps, each with the stroke that it was meant for.
spec fn are_as_meant(plan: Plan, hits: [Hit], taps: [Int], meant: [Int], late: Int) -> Bool {
  hits.size <= meant.size <= taps.size
    and every i, hit in hits { hit.slot == meant[i] and hit.time(plan) == taps[i] - late }
}

// Whichever strokes a tidy player misses, every tap before the band's return gets its own stroke.
// That an uneven part's first guess is close is taken as given here, and is only tested.
pub proof fn missed_strokes_shift_nothing(
  plan: Plan,
  taps: [Int],
  known_delay: Int,
  meant: [Int],
  least: Int,
  most: Int,
) {
  require is_tidy(plan, taps, meant, least, most)
  require analyze(plan, taps, known_delay) returns _
  require if plan.pattern.is_even() {
    guess.is_in_range(plan, known_delay, least, most) and beats_tapped(plan, meant, 16) >= 9
  } else {
    least <= guess.rough_delay(plan, taps, known_delay) <= most
  }

  claim if analyze(plan, taps, known_delay) is :measured(round) {
    least <= round.delay <= most
      and are_as_meant(plan, round.hits, taps, meant, round.delay)
      and every i in round.hits.size..taps.size { taps[i] - round.delay >= plan.start_of(:spin) }
  }

  prove identical(taps.sorted(), taps)
  prove guess.rough_delay(plan, taps, known_delay) returns _

  if plan.pattern.is_even() { guess_is_close(plan, taps, known_delay, meant, least, most) }
  taps_are_matched(
    plan,
    taps,
    meant,
    least,
    most,
    guess.rough_delay(plan, taps, known_delay),
    :soak,
  )
  if delay.measure(plan, taps, known_delay) is some(late) {
    prove least <= late <= most
    taps_are_matched(plan, taps, meant, least, most, late, :spin)
  }
}

// So that `is_tidy` can't come to ask the impossible: exact playing is tidy, whatever it leaves
// out.
pub proof fn exact_playing_is_tidy(plan: Plan, taps: [Int], meant: [Int], late: Int) {
  require 0 < meant.size == taps.size,
    meant[0] < 80,
    pattern.is_ascending(meant),
    guess.is_in_order(taps)
  require every i, slot in meant {
    16 <= slot < plan.first_slot(:done)
      and plan.pattern.has_stroke(slot)
      and taps[i] == plan.due(slot) + late
  }

  claim is_tidy(plan, taps, meant, late, late)

  due_grows(plan, 0, 4, plan.pattern.shortest_gap())
}

// How many of the wash's first `beats` beats had their first stroke tapped.
spec fn beats_tapped(plan: Plan, meant: [Int], beats: Int) -> Int {
  range_list(0, beats)
    .count(beat => any slot in meant { slot == 16 + 4 * beat + plan.pattern.anchor() })
}

proof fn guess_is_close(
  plan: Plan,
  taps: [Int],
  known_delay: Int,
  meant: [Int],
  least: Int,
  most: Int,
) {
  require is_tidy(plan, taps, meant, least, most), plan.pattern.is_even()
  require guess.is_in_range(plan, known_delay, least, most), beats_tapped(plan, meant, 16) >= 9
  require guess.rough_delay(plan, taps, known_delay) returns _
  claim least <= guess.rough_delay(plan, taps, known_delay) <= most

  limit = guess.Span(plan, known_delay).to
  prove limit <= least + plan.gap()
  prove every i, slot in meant {
    if slot < 80 { guess.is_clear(plan.due(slot), taps, least, most, limit) }
  } by {
    tapped_is_clear(plan, taps, meant, least, most, limit, i)
  }

  clear_beats(plan, guess.beats_of_wash(plan), taps, meant, least, most, limit)
  guess.guess_follows_the_beats(plan, taps, known_delay, least, most)
}

proof fn clear_beats(
  plan: Plan,
  beats: [Int],
  taps: [Int],
  meant: [Int],
  least: Int,
  most: Int,
  limit: Int,
) {
  require beats.size <= 16,
    every beat, due in beats { due == plan.due(16 + 4 * beat + plan.pattern.anchor()) }
  require every slot in meant {
    if slot < 80 { guess.is_clear(plan.due(slot), taps, least, most, limit) }
  }

  claim beats.count(due => guess.is_clear(due, taps, least, most, limit))
    >= beats_tapped(plan, meant, beats.size)

  if beats.size > 0 {
    clear_beats(plan, beats[..beats.size - 1], taps, meant, least, most, limit)
  }
}

proof fn tapped_is_clear(
  plan: Plan,
  taps: [Int],
  meant: [Int],
  least: Int,
  most: Int,
  limit: Int,
  i: Int,
) {
  require is_tidy(plan, taps, meant, least, most), plan.pattern.is_even()
  require 0 <= i < meant.size, meant[i] < 80, limit <= least + plan.gap()
  claim guess.is_clear(plan.due(meant[i]), taps, least, most, limit)

  apart = plan.pattern.shortest_gap()
  if i + 1 < meant.size {
    pattern.strokes_are_apart(plan.pattern, meant[i], meant[i + 1])
    due_grows(plan, meant[i], meant[i + 1], apart)
    if meant[i + 1] >= 84 {
      prove meant[i + 1] >= meant[i] + 2 * apart
      due_grows(plan, meant[i], meant[i] + apart, apart)
      due_grows(plan, meant[i] + apart, meant[i + 1], apart)
    }
  } else {
    due_grows(plan, meant[i], plan.first_slot(:spin), apart)
  }

  prove if i + 1 < taps.size { taps[i + 1] - plan.due(meant[i]) >= limit }
}

proof fn taps_are_matched(
  plan: Plan,
  taps: [Int],
  meant: [Int],
  least: Int,
  most: Int,
  late: Int,
  until: Phase,
) {
  require is_tidy(plan, taps, meant, least, most), least <= late <= most, until is :soak | :spin
  require tally.sort_out(plan, tally.counted(plan, taps, late, until)) returns _
  claim are_as_meant(
    plan,
    tally.sort_out(plan, tally.counted(plan, taps, late, until)).hits,
    taps,
    meant,
    late,
  )
  claim every i in tally.sort_out(
    plan,
    tally.counted(plan, taps, late, until),
  ).hits.size..taps.size {
    taps[i] - late >= plan.start_of(until)
  }

  times = tally.counted(plan, taps, late, until)
  due_grows(plan, 16, meant[0], 0)
  due_grows(plan, 80, plan.first_slot(:spin), 0)
  window_is_prefix(
    taps.map(tap => tap - late),
    times,
    plan.start_of(:wash) - plan.gap() / 2,
    plan.start_of(until),
  )
  prove times.size <= meant.size
  prove every i in 0..times.size { times[i] == taps[i] - late }
  prove tally.is_tidy(plan, times, meant[..times.size])
}

proof fn window_is_prefix(all: [Int], kept: [Int], from: Int, to: Int) {
  require guess.is_in_order(all), every time in all { from <= time }
  require kept == tally.between(all, from, to)
  claim kept.size <= all.size and kept == all[..kept.size]
  claim every i in 0..all.size { (i < kept.size) == (all[i] < to) }

  if all.size > 0 {
    earlier = all[..all.size - 1]
    window_is_prefix(earlier, tally.between(earlier, from, to), from, to)
  }
}
