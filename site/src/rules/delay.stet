// Finds the constant delay that speakers, screens and keys add to every tap, and takes it out.
import ./median { is_shifted, median, median_shifts }
import ./plan { Plan }

// A typical delay, for a device that hasn't been measured yet.
pub const usual_delay = 50

const fewest_samples = 3

// A stroke that was tapped, and how many milliseconds late the tap was.
pub data Hit { slot: Int, error: Int }

// The delay, and the hits as they'd have been without it.
pub data Corrected { delay: Int, hits: List<Hit> }

// Only the anchor's strokes are sampled, so that a lilt doesn't pass for a delay.
fn is_sample(plan: Plan, slot: Int) -> Bool {
  slot < plan.first_slot(:soak) and plan.pattern.place(slot) == plan.pattern.anchor()
}

// Returns none if too little was tapped while the band played.
pub fn remove_delay(plan: Plan, hits: [Hit]) -> Corrected? {
  claim (result is none) == (hits.count(hit => is_sample(plan, hit.slot)) < fewest_samples)
  claim if result is some(corrected) {
    corrected.hits.size == hits.size and every i in 0..hits.size {
      corrected.hits[i].slot == hits[i].slot
        and corrected.hits[i].error == hits[i].error - corrected.delay
    }
  }

  errors = sampled_errors(plan, hits)
  if errors.size < fewest_samples { return none }
  delay = median(errors)
  Corrected { delay, hits: hits.map(hit => Hit { ..hit, error: hit.error - delay }) }
}

fn sampled_errors(plan: Plan, hits: [Hit]) -> List<Int> {
  hits.filter(hit => is_sample(plan, hit.slot)).map(hit => hit.error)
}

// Delay every hit by the same amount, and all of it goes to the estimate. The corrected hits, from
// which drift, lilt and wobble are worked out, don't change.
pub proof fn delay_is_never_drift(plan: Plan, hits: [Hit], delayed: [Hit], extra: Int) {
  require delayed.size == hits.size
  require every i in 0..hits.size {
    delayed[i].slot == hits[i].slot and delayed[i].error == hits[i].error + extra
  }

  claim (remove_delay(plan, hits) is none) == (remove_delay(plan, delayed) is none)
  claim if remove_delay(plan, hits) is some(plain) and remove_delay(plan, delayed) is some(late) {
    late.delay == plain.delay + extra and late.hits == plain.hits
  }

  samples_shift(plan, hits, delayed, extra)
  if sampled_errors(plan, hits).size > 0 {
    median_shifts(sampled_errors(plan, hits), sampled_errors(plan, delayed), extra)
  }
}

// No hit in the silence moves the estimate, so real drift is never explained away as delay.
pub proof fn drift_is_never_delay(plan: Plan, with_band: [Hit], alone: [Hit], all: [Hit]) {
  require all == with_band + alone
  require every hit in alone { hit.slot >= plan.first_slot(:soak) }
  claim remove_delay(plan, all)?.delay == remove_delay(plan, with_band)?.delay
}

proof fn samples_shift(plan: Plan, hits: [Hit], delayed: [Hit], extra: Int) {
  require delayed.size == hits.size
  require every i in 0..hits.size {
    delayed[i].slot == hits[i].slot and delayed[i].error == hits[i].error + extra
  }

  claim is_shifted(sampled_errors(plan, hits), sampled_errors(plan, delayed), extra)

  if hits.size > 0 {
    samples_shift(plan, hits[..hits.size - 1], delayed[..hits.size - 1], extra)
  }
}
