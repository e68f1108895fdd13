// Finds the constant delay that speakers, screens and keys add to every tap.
import ./guess
import ./leaning { Apart }
import ./median { is_shifted, median }
import ./plan { Plan }
import ./tally { Hit }
import ./timing

// A typical delay, for a device that hasn't been measured yet.
pub const usual_delay = 50

const fewest_samples = 3

// The taps are in order, and `known_delay` is what this device has shown before. Returns none if
// too little was tapped while the band played.
pub fn measure(plan: Plan, taps: [Int], known_delay: Int) -> Int? {
  rough = guess.rough_delay(plan, taps, known_delay)
  hits = tally.sort_out(plan, tally.counted(plan, taps, rough, :soak), :followed).hits
  rough + try estimate(plan, without_leaning_anchors(plan, hits))
}

// The anchor's strokes that leaned apart from the others in the wash. Neither the delay nor the
// pulse follows them.
//
// Slips are followed here even in a round that's too uneven for them. The silence has a say in
// that, and it mustn't change which strokes the delay was measured on.
pub fn leaning_anchors(plan: Plan, hits: [Hit]) -> Apart {
  with_band = timing.separate(
    plan,
    hits.filter(hit => hit.slot < plan.first_slot(:soak)),
    :followed,
  ) else return Apart {}
  (part, apart) = (plan.pattern, with_band.apart)
  Apart {
    lone: apart.lone.filter(slot => part.place(slot) == part.anchor()),
    paired: apart.paired.filter(slot => part.place(slot) == part.anchor()),
  }
}

fn without_leaning_anchors(plan: Plan, hits: [Hit]) -> List<Hit> {
  left_out = leaning_anchors(plan, hits)
  hits.filter(hit => not left_out.has(hit.slot))
}

// Whether later rounds may be read by the delay that this one measured. The pulse is the one part
// that nobody turns upside down, but they have to have played it: most of the wash's beats, with
// two thirds of their taps.
pub fn is_trusted(plan: Plan, taps: [Int], late: Int) -> Bool {
  if plan.pattern != :pulse { return false }
  times = tally.counted(plan, taps, late, :soak)
  beats = guess.beats_of_wash(plan)
  played = beats.count(due => times.any(time => 2 * (time - due).abs() <= plan.time_of(1)))
  2 * played > beats.size and 3 * played >= 2 * times.size
}

// Only the anchor's strokes are sampled, so that a lilt doesn't pass for a delay.
fn is_sample(plan: Plan, slot: Int) -> Bool {
  slot < plan.first_slot(:soak) and plan.pattern.place(slot) == plan.pattern.anchor()
}

// The delay that's left in the hits.
fn estimate(plan: Plan, hits: [Hit]) -> Int? {
  claim (result is none) == (hits.count(hit => is_sample(plan, hit.slot)) < fewest_samples)
  claim if result is some(late) {
    any hit in hits { hit.slot < plan.first_slot(:soak) and hit.error == late }
  }

  errors = hits.filter(hit => is_sample(plan, hit.slot)).map(hit => hit.error)
  if errors.size < fewest_samples { return none }
  median(errors)
}

// If an extra delay all goes to the first guess, it all goes to the measurement.
pub proof fn measure_shifts(plan: Plan, taps: [Int], delayed: [Int], extra: Int, known_delay: Int) {
  require is_shifted(taps, delayed, extra)
  require measure(plan, taps, known_delay) returns _, measure(plan, delayed, known_delay) returns _
  require guess.rough_delay(plan, delayed, known_delay)
    == guess.rough_delay(plan, taps, known_delay) + extra
  claim match (measure(plan, taps, known_delay), measure(plan, delayed, known_delay)) {
    (some(short), some(long)) => long == short + extra
    (short, long) => short == long
  }

  tally.counted_alike(
    plan,
    taps,
    guess.rough_delay(plan, taps, known_delay),
    delayed,
    guess.rough_delay(plan, delayed, known_delay),
    :soak,
  )
}

// No hit in the silence moves the estimate, so real drift is never explained away as delay.
pub proof fn drift_is_never_delay(plan: Plan, with_band: [Hit], alone: [Hit], all: [Hit]) {
  require all == with_band + alone
  require every hit in alone { hit.slot >= plan.first_slot(:soak) }
  claim estimate(plan, all) == estimate(plan, with_band)
}

// Nor does it change which of the wash's hits the estimate is made from.
pub proof fn drift_never_picks_the_samples(plan: Plan, with_band: [Hit], alone: [Hit], all: [Hit]) {
  require all == with_band + alone
  require every hit in alone { hit.slot >= plan.first_slot(:soak) }
  claim if without_leaning_anchors(plan, all) returns whole
      and without_leaning_anchors(plan, with_band) returns start {
    estimate(plan, whole) == estimate(plan, start)
  }

  if without_leaning_anchors(plan, all) returns whole
      and without_leaning_anchors(plan, with_band) returns start {
    prove identical(leaning_anchors(plan, all), leaning_anchors(plan, with_band))
    left_out = leaning_anchors(plan, all)
    rest = alone.filter(hit => not left_out.has(hit.slot))
    prove whole == start + rest
    drift_is_never_delay(plan, start, rest, whole)
  }
}
