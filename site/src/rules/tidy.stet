// The proof that missed strokes shift no matches, from a round's taps to its report.
import ./delay
import ./guess
import ./pattern
import ./plan { Phase, Plan, due_grows }
import ./report { analyze }
import ./roughness
import ./slips { Slips }
import ./tally { Hit }

part proofs/tidy

// `meant` has the slot that each tap was aimed at, and may skip any strokes. Up to the end of the
// silence's first beat, every tap is from `least` to `most` late, which are within a third of a gap
// of each other. After that the drift may go any distance. Any taps beyond those that `meant`
// covers come after the band's return.
spec fn is_tidy(plan: Plan, taps: [Int], meant: [Int], least: Int, most: Int) -> Bool {
  0 < meant.size <= taps.size
    and guess.is_in_order(taps)
    and tally.keeps_to(plan, taps, meant)
    and meant[0] < 80
    and 3 * (most - least) <= plan.gap()
    and every i, slot in meant {
      if slot < 84 { least <= taps[i] - plan.due(slot) <= most }
    }
    and every i in meant.size..taps.size { taps[i] - most >= plan.start_of(:spin) }
}

// The hits are the first so many taps, each with the stroke that it was meant for.
spec fn are_as_meant(plan: Plan, hits: [Hit], taps: [Int], meant: [Int], late: Int) -> Bool {
  hits.size <= meant.size <= taps.size
    and every i, hit in hits { hit.slot == meant[i] and hit.time(plan) == taps[i] - late }
}

// Whichever strokes a tidy player misses, every tap before the band's return gets its own stroke.
// That an uneven part's first guess is close is taken as given here, and is only tested.
pub proof fn missed_strokes_shift_nothing(
  plan: Plan,
  taps: [Int],
  known_delay: Int,
  meant: [Int],
  least: Int,
  most: Int,
) {
  require is_tidy(plan, taps, meant, least, most)
  require analyze(plan, taps, known_delay) returns _
  require if plan.pattern.is_even() {
    guess.is_in_range(plan, known_delay, least, most) and beats_tapped(plan, meant, 16) >= 9
  } else {
    least <= guess.rough_delay(plan, taps, known_delay) <= most
  }

  claim if analyze(plan, taps, known_delay) is :measured(round) {
    least <= round.delay <= most
      and are_as_meant(plan, round.hits, taps, meant, round.delay)
      and every i in round.hits.size..taps.size { taps[i] - round.delay >= plan.start_of(:spin) }
  }

  prove identical(taps.sorted(), taps)
  prove guess.rough_delay(plan, taps, known_delay) returns _

  if plan.pattern.is_even() { guess_is_close(plan, taps, known_delay, meant, least, most) }
  taps_are_matched(
    plan,
    taps,
    meant,
    least,
    most,
    guess.rough_delay(plan, taps, known_delay),
    :soak,
    :followed,
  )
  if delay.measure(plan, taps, known_delay) is some(late) {
    // The delay is the error of one of the wash's taps, so it's as close as the guess was.
    rough = guess.rough_delay(plan, taps, known_delay)
    with_band = tally.sort_out(plan, tally.counted(plan, taps, rough, :soak), :followed).hits
    prove any hit in with_band { hit.slot < 80 and rough + hit.error == late }
    prove least <= late <= most
    taps_are_matched(plan, taps, meant, least, most, late, :spin, :followed)
    if roughness.hides_slips(
      plan,
      tally.sort_out(plan, tally.counted(plan, taps, late, :spin), :followed),
    ) {
      taps_are_matched(plan, taps, meant, least, most, late, :spin, :ignored)
    }
  }
}

// So that `is_tidy` can't come to ask the impossible: exact playing is tidy, whatever it leaves
// out.
pub proof fn exact_playing_is_tidy(plan: Plan, taps: [Int], meant: [Int], late: Int) {
  require 0 < meant.size == taps.size,
    meant[0] < 80,
    pattern.is_ascending(meant),
    guess.is_in_order(taps)
  require every i, slot in meant {
    16 <= slot < plan.first_slot(:done)
      and plan.pattern.has_stroke(slot)
      and taps[i] == plan.due(slot) + late
  }

  claim is_tidy(plan, taps, meant, late, late)
}

// How many of the wash's first `beats` beats had their first stroke tapped.
spec fn beats_tapped(plan: Plan, meant: [Int], beats: Int) -> Int {
  range_list(0, beats)
    .count(beat => any slot in meant { slot == 16 + 4 * beat + plan.pattern.anchor() })
}
