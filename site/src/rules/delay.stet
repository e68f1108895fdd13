// Finds the constant delay that speakers, screens and keys add to every tap, and takes it out.
import ./pattern { slots_per_beat }
import ./plan { Plan }

// A typical delay, for a device that hasn't been measured yet.
pub const usual_delay = 50

const fewest_samples = 3

// A stroke that was tapped, and how many milliseconds late the tap was.
pub data Hit { slot: Int, error: Int }

// The delay, and the hits as they'd have been without it.
pub data Corrected { delay: Int, hits: List<Hit> }

// A first estimate, which lets matching begin: the shift that best lays the wash's strokes on the
// taps, which are in order. `known_delay` is what this device has shown before.
pub fn rough_delay(plan: Plan, taps: [Int], known_delay: Int) -> Int {
  strokes = plan.strokes(:wash, :soak).map(slot => plan.time_of(slot))
  reach = plan.gap() / 2
  candidates(plan, known_delay)
      .min_by(delay => strokes.sum(due => distance_to_tap(taps, due + delay, reach).pow(2)))
    else panic("there's always a candidate")
}

// An even pattern sounds the same one stroke later, so the candidates span less than its repeat.
// Otherwise, missing the first stroke would pass for a delay, and shift every match. Eighths repeat
// too soon to cover every device, so there the span is centered on what's known of this one.
fn candidates(plan: Plan, known_delay: Int) -> List<Int> {
  if plan.pattern == :eighths {
    return List.filled_by(plan.gap(), i => known_delay - plan.gap() / 2 + i)
  }

  beat = plan.time_of(slots_per_beat)
  List.filled_by(beat, i => i - beat / 4)
}

fn distance_to_tap(taps: [Int], time: Int, reach: Int) -> Int {
  next = taps.partition_point(tap => tap < time)
  var distance = reach
  if next > 0 { distance = min(distance, time - taps[next - 1]) }
  if next < taps.size { distance = min(distance, taps[next] - time) }
  distance
}

// Only the anchor's strokes are sampled, so that a lilt doesn't pass for a delay.
fn is_sample(plan: Plan, slot: Int) -> Bool {
  slot < plan.first_slot(:soak) and plan.pattern.place(slot) == plan.pattern.anchor()
}

// Returns none if too little was tapped while the band played.
pub fn remove_delay(plan: Plan, hits: [Hit]) -> Corrected? {
  claim (result is none) == (hits.count(hit => is_sample(plan, hit.slot)) < fewest_samples)
  claim if result is some(corrected) {
    corrected.hits.size == hits.size and every i in 0..hits.size {
      corrected.hits[i].slot == hits[i].slot
        and corrected.hits[i].error == hits[i].error - corrected.delay
    }
  }

  errors = sampled_errors(plan, hits)
  if errors.size < fewest_samples { return none }
  delay = median(errors)
  Corrected { delay, hits: hits.map(hit => Hit { ..hit, error: hit.error - delay }) }
}

fn sampled_errors(plan: Plan, hits: [Hit]) -> List<Int> {
  hits.filter(hit => is_sample(plan, hit.slot)).map(hit => hit.error)
}

// Unlike a mean, this isn't moved by a fumble as the player joins in.
fn median(values: [Int]) -> Int {
  require not values.is_empty()

  values.sorted()[values.size / 2]
}

// Delay every hit by the same amount, and all of it goes to the estimate. The corrected hits, from
// which drift, lilt and wobble are worked out, don't change.
pub proof fn delay_is_never_drift(plan: Plan, hits: [Hit], delayed: [Hit], extra: Int) {
  require delayed.size == hits.size
  require every i in 0..hits.size {
    delayed[i].slot == hits[i].slot and delayed[i].error == hits[i].error + extra
  }

  claim (remove_delay(plan, hits) is none) == (remove_delay(plan, delayed) is none)
  claim if remove_delay(plan, hits) is some(plain) and remove_delay(plan, delayed) is some(late) {
    late.delay == plain.delay + extra and late.hits == plain.hits
  }

  samples_shift(plan, hits, delayed, extra)
  if sampled_errors(plan, hits).size > 0 {
    median_shifts(sampled_errors(plan, hits), sampled_errors(plan, delayed), extra)
  }
}

// No hit in the silence moves the estimate, so real drift is never explained away as delay.
pub proof fn drift_is_never_delay(plan: Plan, with_band: [Hit], alone: [Hit], all: [Hit]) {
  require all == with_band + alone
  require every hit in alone { hit.slot >= plan.first_slot(:soak) }
  claim remove_delay(plan, all)?.delay == remove_delay(plan, with_band)?.delay
}

spec fn is_shifted(values: [Int], shifted: [Int], extra: Int) -> Bool {
  shifted.size == values.size and every i in 0..values.size { shifted[i] == values[i] + extra }
}

proof fn samples_shift(plan: Plan, hits: [Hit], delayed: [Hit], extra: Int) {
  require delayed.size == hits.size
  require every i in 0..hits.size {
    delayed[i].slot == hits[i].slot and delayed[i].error == hits[i].error + extra
  }

  claim is_shifted(sampled_errors(plan, hits), sampled_errors(plan, delayed), extra)

  if hits.size > 0 {
    samples_shift(plan, hits[..hits.size - 1], delayed[..hits.size - 1], extra)
  }
}

proof fn median_shifts(values: [Int], shifted: [Int], extra: Int) {
  require values.size > 0 and is_shifted(values, shifted, extra)
  claim median(shifted) == median(values) + extra

  // Shifting and then sorting gives the same list as sorting and then shifting.
  permutation_map(values.sorted(), values, value => value + extra)
  permutation_sorted(shifted.sorted(), values.sorted().map(value => value + extra), (a, b) => a < b)
}
