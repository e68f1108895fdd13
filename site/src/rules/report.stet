// Goes from the taps of a round to all that the page says about it.
import ./delay
import ./pattern { slots_per_beat }
import ./plan { Plan, ms_per_minute }
import ./swing
import ./tally { Hit, Tally }
import ./timing { Split, Timing }

// `hits` has every matched tap, with the band or alone. `missed` has the slots of the silence's
// untapped strokes, and `strays` has the times of its unmatched taps. None of them has the delay.
pub data Report {
  plan: Plan,
  delay: Int,
  hits: List<Hit>,
  timing: Timing,
  missed: List<Int>,
  strays: List<Int>,
}

pub type Outcome = measured(Report) | quiet_wash | quiet_soak

// `taps` are times in any order. `known_delay` is what this device has shown before.
pub fn analyze(plan: Plan, taps: [Int], known_delay: Int = delay.usual_delay) -> Outcome {
  sorted = taps.sorted()
  late = delay.measure(plan, sorted, known_delay) else return :quiet_wash

  // Once the band is back the player falls in with it, so those taps say nothing of their pulse.
  Tally { hits, strays } = tally.sort_out(plan, tally.counted(plan, sorted, late, :spin))
  alone = hits.filter(hit => plan.first_slot(:soak) <= hit.slot < plan.first_slot(:spin))
  parts =
    timing.separate(plan, alone, shared_lean: swing.beat_lean(plan, hits)) else return :quiet_soak

  :measured(Report {
    plan,
    delay: late,
    hits,
    timing: parts,
    missed: missed_strokes(plan, parts),
    strays: strays.filter(time => plan.is_silent_at(time)),
  })
}

fn missed_strokes(plan: Plan, parts: Timing) -> List<Int> {
  plan.strokes(:soak, :spin)
    .filter(slot => is_due(plan, parts, slot) and parts.splits.all(split => split.slot != slot))
}

// Someone who drags is cut off by the band, and hasn't missed the strokes that they didn't reach.
// The margin is for wobble, and is too short to excuse a stroke of someone who's in time.
fn is_due(plan: Plan, parts: Timing, slot: Int) -> Bool {
  deadline = plan.start_of(:spin) - min(plan.gap() / 2, plan.time_of(1))
  slot < last_split(parts).slot
    or F64(plan.time_of(slot)) + drift_beyond(parts, slot) < F64(deadline)
}

fn last_split(parts: Timing) -> Split { parts.splits.last() else panic("a timing has hits") }

// Where the player's pulse was heading after their last tap.
fn drift_beyond(parts: Timing, slot: Int) -> F64 {
  last = last_split(parts)
  last.drift + parts.slope * F64(slot - last.slot)
}

// How many milliseconds late the player's pulse was for the band's return.
pub fn Report.landing(self) -> F64 { drift_beyond(@timing, @plan.first_slot(:spin)) }

// The furthest that their pulse got from the band's, either way.
pub fn Report.furthest(self) -> F64 {
  max(@landing().abs(), @timing.splits.map(split => split.drift.abs()).max() else 0.0)
}

// How many milliseconds the player's beat lasted in the silence.
pub fn Report.beat(self) -> F64 {
  F64(ms_per_minute) / F64(@plan.tempo) + @timing.slope * F64(slots_per_beat)
}

pub fn Report.tempo(self) -> F64 { F64(ms_per_minute) / @beat() }

pub fn Report.strokes_due(self) -> Int { @timing.splits.size + @missed.size }
