part of guess

// However rough the playing is, all of an extra delay goes to the guess.
pub proof fn guess_shifts(plan: Plan, taps: [Int], delayed: [Int], extra: Int, known_delay: Int) {
  require is_in_order(taps), is_shifted(taps, delayed, extra)
  require rough_delay(plan, taps, known_delay) returns _,
    rough_delay(plan, delayed, known_delay) returns _
  require stays_in_span(plan, taps, delayed, extra, known_delay)
  claim rough_delay(plan, delayed, known_delay) == rough_delay(plan, taps, known_delay) + extra

  span = Span(plan, known_delay)
  if plan.pattern.is_even() {
    beats = beats_of_wash(plan)
    votes_shift(beats, taps, delayed, extra, span)
    median_shifts(votes_of(beats, taps, span), votes_of(beats, delayed, span), extra)
  } else {
    (strokes, reach) = (strokes_of_wash(plan), plan.gap() / 2)
    misfit_shifts(strokes, taps, delayed, extra, reach, rough_delay(plan, taps, known_delay))
    misfit_shifts(
      strokes,
      taps,
      delayed,
      extra,
      reach,
      rough_delay(plan, delayed, known_delay) - extra,
    )
  }
}

spec fn exact_votes(beats: [Int], taps: [Int], span: Span) -> [Int] {
  claim every vote in result { span.from <= vote < span.to }

  due = beats.last() else return []
  earlier = exact_votes(beats[..beats.size - 1], taps, span)
  last = taps.last_where(tap => span.from <= tap - due < span.to) else return earlier
  earlier + [last - due]
}

proof fn clear_beats_vote(beats: [Int], taps: [Int], least: Int, most: Int, span: Span) {
  require is_in_order(taps), span.from <= least, most < span.to
  claim exact_votes(beats, taps, span).size <= beats.size
  claim exact_votes(beats, taps, span).count(vote => least <= vote <= most)
    >= beats.count(due => is_clear(due, taps, least, most, span.to))

  if beats.size > 0 {
    clear_beats_vote(beats[..beats.size - 1], taps, least, most, span)
  }
}

proof fn votes_shift(beats: [Int], taps: [Int], delayed: [Int], extra: Int, span: Span) {
  require is_shifted(taps, delayed, extra), nothing_crosses(beats, taps, extra, span)
  claim is_shifted(exact_votes(beats, taps, span), exact_votes(beats, delayed, span), extra)
  claim if any due in beats {
    any tap in taps { span.from <= tap - due < span.to }
  } {
    exact_votes(beats, taps, span).size > 0
  }

  if beats.size > 0 {
    votes_shift(beats[..beats.size - 1], taps, delayed, extra, span)
  }
}

spec fn exact_distance(taps: [Int], time: Int, reach: Int) -> Int {
  claim result <= reach and every tap in taps { result <= (tap - time).abs() }
  claim result == reach or any tap in taps { result == (tap - time).abs() }

  last = taps.last() else return reach
  min(exact_distance(taps[..taps.size - 1], time, reach), (last - time).abs())
}

spec fn exact_misfit(strokes: [Int], taps: [Int], reach: Int, delay: Int) -> Int {
  opaque
  strokes.sum(
    due => exact_distance(taps, due + delay, reach) * exact_distance(taps, due + delay, reach)
  )
}

// A tie goes to the shorter delay.
spec fn is_best_overlay(best: Int, strokes: [Int], taps: [Int], reach: Int, span: Span) -> Bool {
  span.from <= best < span.to and every other in span.from..span.to {
    exact_misfit(strokes, taps, reach, other)
      >= exact_misfit(strokes, taps, reach, best) + Int(other < best)
  }
}

proof fn misfit_shifts(
  strokes: [Int],
  taps: [Int],
  delayed: [Int],
  extra: Int,
  reach: Int,
  delay: Int,
) {
  require is_shifted(taps, delayed, extra)
  claim exact_misfit(strokes, delayed, reach, delay + extra)
    == exact_misfit(strokes, taps, reach, delay)

  prove every due in strokes {
    exact_distance(delayed, due + (delay + extra), reach)
      == exact_distance(taps, due + delay, reach)
  }
}
