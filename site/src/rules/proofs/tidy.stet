part of tidy

proof fn guess_is_close(
  plan: Plan,
  taps: [Int],
  known_delay: Int,
  meant: [Int],
  least: Int,
  most: Int,
) {
  require is_tidy(plan, taps, meant, least, most), plan.pattern.is_even()
  require guess.is_in_range(plan, known_delay, least, most), beats_tapped(plan, meant, 16) >= 9
  require guess.rough_delay(plan, taps, known_delay) returns _
  claim least <= guess.rough_delay(plan, taps, known_delay) <= most

  limit = guess.span_end(plan, known_delay)
  prove every i, slot in meant {
    if slot < 80 { guess.is_clear(plan.due(slot), taps, least, most, limit) }
  } by {
    tapped_is_clear(plan, taps, meant, least, most, limit, i)
  }

  clear_beats(plan, guess.beats_of_wash(plan), taps, meant, least, most, limit)
  guess.guess_follows_the_beats(plan, taps, known_delay, least, most)
}

proof fn clear_beats(
  plan: Plan,
  beats: [Int],
  taps: [Int],
  meant: [Int],
  least: Int,
  most: Int,
  limit: Int,
) {
  require beats.size <= 16,
    every beat, due in beats { due == plan.due(16 + 4 * beat + plan.pattern.anchor()) }
  require every slot in meant {
    if slot < 80 { guess.is_clear(plan.due(slot), taps, least, most, limit) }
  }

  claim beats.count(due => guess.is_clear(due, taps, least, most, limit))
    >= beats_tapped(plan, meant, beats.size)

  if beats.size > 0 {
    clear_beats(plan, beats[..beats.size - 1], taps, meant, least, most, limit)
  }
}

proof fn tapped_is_clear(
  plan: Plan,
  taps: [Int],
  meant: [Int],
  least: Int,
  most: Int,
  limit: Int,
  i: Int,
) {
  require is_tidy(plan, taps, meant, least, most), plan.pattern.is_even()
  require 0 <= i < meant.size, meant[i] < 80, limit <= least + plan.gap()
  claim guess.is_clear(plan.due(meant[i]), taps, least, most, limit)

  apart = plan.pattern.shortest_gap()
  if i + 1 < meant.size {
    due_grows(plan, meant[i], meant[i + 1], apart)
    if meant[i + 1] >= 84 {
      due_grows(plan, meant[i], meant[i] + apart, apart)
      due_grows(plan, meant[i] + apart, meant[i + 1], apart)
    }
  } else {
    due_grows(plan, meant[i], plan.first_slot(:spin), apart)
  }

  // The next tap is too late to take this beat's vote.
  prove if i + 1 < taps.size { taps[i + 1] - plan.due(meant[i]) >= limit }
}

proof fn taps_are_matched(
  plan: Plan,
  taps: [Int],
  meant: [Int],
  least: Int,
  most: Int,
  late: Int,
  until: Phase,
  slips: Slips,
) {
  require is_tidy(plan, taps, meant, least, most), least <= late <= most, until is :soak | :spin
  require tally.sort_out(plan, tally.counted(plan, taps, late, until), slips) returns _
  claim are_as_meant(
    plan,
    tally.sort_out(plan, tally.counted(plan, taps, late, until), slips).hits,
    taps,
    meant,
    late,
  )
  claim every i in tally.sort_out(
    plan,
    tally.counted(plan, taps, late, until),
    slips,
  ).hits.size..taps.size {
    taps[i] - late >= plan.start_of(until)
  }

  times = tally.counted(plan, taps, late, until)
  window_is_prefix(
    taps.map(tap => tap - late),
    times,
    plan.start_of(:wash) - plan.gap() / 2,
    plan.start_of(until),
  )
  prove tally.is_tidy(plan, times, meant[..times.size])
}

proof fn window_is_prefix(all: [Int], kept: [Int], from: Int, to: Int) {
  require guess.is_in_order(all), every time in all { from <= time }
  require kept == tally.between(all, from, to)
  claim kept.size <= all.size and kept == all[..kept.size]
  claim every i in 0..all.size { (i < kept.size) == (all[i] < to) }

  if all.size > 0 {
    earlier = all[..all.size - 1]
    window_is_prefix(earlier, tally.between(earlier, from, to), from, to)
  }
}
