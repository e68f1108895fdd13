// Goes from the taps of a round to all that the page says about it.
import ./delay { Hit }
import ./guess
import ./matching
import ./pattern { slots_per_beat }
import ./plan { Plan, ms_per_minute }
import ./timing { Split, Timing }

// `missed` has the slots of the silence's untapped strokes, and `strays` has the times of its
// unmatched taps.
pub data Report { plan: Plan, delay: Int, timing: Timing, missed: List<Int>, strays: List<Int> }

pub type Outcome = measured(Report) | quiet_wash | quiet_soak

// `taps` are times in any order. `known_delay` is what this device has shown before.
pub fn analyze(plan: Plan, taps: [Int], known_delay: Int = delay.usual_delay) -> Outcome {
  sorted = taps.sorted()
  rough = guess.rough_delay(plan, sorted, known_delay)
  (hits, strays) = sort_out(plan, sorted, rough)
  corrected = delay.remove_delay(plan, hits) else return :quiet_wash
  alone = corrected.hits.filter(hit => plan.first_slot(:soak) <= hit.slot < plan.first_slot(:spin))
  parts = timing.separate(plan, alone) else return :quiet_soak

  :measured(Report {
    plan,
    delay: corrected.delay,
    timing: parts,
    missed: missed_strokes(plan, parts),
    strays: strays.map(tap => tap - corrected.delay).filter(tap => plan.phase_at(tap) == :soak),
  })
}

// Returns the hits, and the times of the taps that matched nothing.
fn sort_out(plan: Plan, taps: [Int], rough: Int) -> (List<Hit>, List<Int>) {
  // Once the band is back the player falls in with it, so those taps say nothing of their pulse.
  from = plan.start_of(:wash) - plan.gap() / 2
  counted = taps.filter(tap => from <= tap - rough < plan.start_of(:spin))

  // Someone who rushes runs out of the silence's strokes, so the part goes on well beyond them.
  slots = plan.pattern.slots(plan.first_slot(:wash), 2 * plan.first_slot(:spin))
  strokes = slots.map(slot => plan.time_of(slot))
  pairs = matching.match_taps(counted.map(tap => tap - rough), strokes, plan.gap()).pairs

  var hits = List<Hit>(), strays = List<Int>()
  for tap, time in counted {
    match pairs.first_where(pair => pair.tap == tap) {
      some(pair) => hits.push(Hit { slot: slots[pair.stroke], error: time - strokes[pair.stroke] })
      none => strays.push(time)
    }
  }

  (hits, strays)
}

// Someone who drags is cut off by the band, and hasn't missed the strokes that they didn't reach.
fn missed_strokes(plan: Plan, parts: Timing) -> List<Int> {
  deadline = F64(plan.start_of(:spin) - plan.gap() / 2)
  plan.strokes(:soak, :spin).filter(slot => {
    was_reached = slot < last_split(parts).slot
      or F64(plan.time_of(slot)) + drift_beyond(parts, slot) < deadline
    was_reached and parts.splits.all(split => split.slot != slot)
  })
}

fn last_split(parts: Timing) -> Split { parts.splits.last() else panic("a timing has hits") }

// Where the player's pulse was heading after their last tap.
fn drift_beyond(parts: Timing, slot: Int) -> F64 {
  last = last_split(parts)
  last.drift + parts.slope * F64(slot - last.slot)
}

// How many milliseconds late the player's pulse was for the band's return.
pub fn Report.landing(self) -> F64 { drift_beyond(@timing, @plan.first_slot(:spin)) }

// The furthest that their pulse got from the band's, either way.
pub fn Report.furthest(self) -> F64 {
  max(@landing().abs(), @timing.splits.map(split => split.drift.abs()).max() else 0.0)
}

// How many milliseconds the player's beat lasted in the silence.
pub fn Report.beat(self) -> F64 {
  F64(ms_per_minute) / F64(@plan.tempo) + @timing.slope * F64(slots_per_beat)
}

pub fn Report.tempo(self) -> F64 { F64(ms_per_minute) / @beat() }

pub fn Report.strokes_due(self) -> Int { @timing.splits.size + @missed.size }
