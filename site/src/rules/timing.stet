// Splits the errors of a silence into three parts that add up to them again.
//
// Drift is the slow curve that the player's pulse follows. Lilt is a lean that comes back at the
// same place in each cycle, every two beats, or at one stroke of each bar. Wobble is what's left.
//
// A swing that changes would pass for drift, and two files keep it out of the fit. swing.stet takes
// a change that comes as the band stops, and calls it lilt. sway.stet takes one that comes during
// the silence, and calls its average lilt and the rest wobble.
import ./chance
import ./fitting { Fitted }
import ./leaning { Apart }
import ./lilt { Lilt }
import ./pattern { slots_per_beat }
import ./plan { Plan }
import ./slips { Slips }
import ./sway
import ./tally { Hit }
import ./turns

// A change of tempo has to lose or gain this many milliseconds in all, to be large enough to hear.
const faintest_drift = 30.0

// One tap's error in milliseconds, taken apart. Late is positive.
pub data Split { slot: Int, drift: F64, lilt: F64, wobble: F64 }

pub type Habit = drift | lilt | wobble

pub fn Split.share(self, habit: Habit) -> F64 {
  match habit {
    :drift => @drift
    :lilt => @lilt
    :wobble => @wobble
  }
}

pub fn Split.error(self) -> F64 { @drift + @lilt + @wobble }

pub type Trend = rushing | holding | dragging

// `slope` is the milliseconds lost in each slot, and `heading` is the same without any slips.
// `wobble` is a standard deviation, and `jitter` is the same without a changing swing's part in it.
// The strokes in `apart` weren't fitted with the others at their place.
pub data Timing {
  splits: List<Split>,
  slope: F64,
  heading: F64,
  trend: Trend,
  lilts: List<Lilt>,
  apart: Apart,
  wobble: F64,
  jitter: F64,
}

pub fn Timing.strongest_lilt(self) -> Lilt? { @lilts.max_by(lilt => lilt.lean.abs()) }

// The lean that the eighths' "&"s share.
pub fn Timing.swing(self) -> F64 { @lean_of_place(2) }

// The lean that the strokes at one place in the beat share.
pub fn Timing.lean_of_place(self, place: Int) -> F64 {
  shared = @lilts.filter(lilt => lilt.strokes.size > 1 and not @apart.has(lilt.strokes[0]))
  shared.first_where(lilt => lilt.strokes[0] % slots_per_beat == place)?.lean else 0.0
}

// A lilt, in milliseconds, that every stroke has from one slot on.
pub data SharedLean { size: Int = 0, from_slot: Int = 0 }

fn SharedLean.at(self, slot: Int) -> Int {
  if slot >= @from_slot { @size } else { 0 }
}

// The hits are in order. Returns none if there are too few to tell the parts apart.
// `known_apart` has any strokes that are to be fitted apart, whatever they do here. The drift only
// has jumps in it if slips are followed.
pub fn separate(
  plan: Plan,
  hits: [Hit],
  slips: Slips,
  shared_lean: SharedLean = SharedLean {},
  known_apart: Apart = Apart {},
) -> Timing? {
  claim if result is some(found) { are_splits_of(found.splits, hits) }

  unleaned = less(hits, slot => shared_lean.at(slot))
  (fitted, sways) = try fit_without_sways(plan, unleaned, known_apart, slips)

  // What was kept out of the fit goes back in, the shared lean as lilt and the sways as wobble.
  swayed = hits.map(hit => F64(sways.get(hit.slot) else 0))
  splits = List.filled_by(hits.size, i => Split {
    slot: hits[i].slot,
    drift: fitted.drifts[i],
    lilt: fitted.leans[i] + F64(shared_lean.at(hits[i].slot)),
    wobble: fitted.leftovers[i] + swayed[i],
  })

  // The taps that sway were put on the pulse, so they say nothing of how sure its tempo is.
  guides = hits.filter(hit => not sways.has(hit.slot))
  jitter = fitted.wobble * (F64(hits.size) / F64(guides.size)).sqrt()
  noise = if sways.is_empty() { fitted.unevenness } else { jitter }

  Timing {
    splits,
    slope: fitted.slope,
    heading: fitted.heading,
    trend: trend_of(guides, fitted.slope, noise),
    lilts: fitted.lilts,
    apart: fitted.apart,
    wobble: wobble_with(fitted, swayed),
    jitter,
  }
}

pub spec fn are_splits_of(splits: [Split], hits: [Hit]) -> Bool {
  splits.size == hits.size and every i in 0..hits.size { splits[i].slot == hits[i].slot }
}

// Gives the fit, and how many milliseconds of sway it leaves out at each slot that has any.
fn fit_without_sways(
  plan: Plan,
  hits: [Hit],
  known_apart: Apart,
  slips: Slips,
) -> (Fitted, Map<Int, Int>)? {
  // A trial fit leaves out the pulse's turns, to show which strokes lean by themselves.
  turned = turns.find(plan, hits, slips)
  trial = try fitting.fit(plan, turns.undo(turned, hits), [], Apart {}, slips)
  off_pulse = List.filled_by(hits.size, i => (hits[i].slot, trial.leans[i] + trial.leftovers[i]))
  apart = leaning.set_apart(plan, off_pulse, known_apart)
  sways = sway.find(plan, hits, turned, apart)

  // If it has shown nothing, another fit would come out the same.
  if turned.is_empty() and apart == Apart {} and sways.is_empty() { return (trial, sways) }

  // Sways can pass for turns, so those have to be found again without them.
  steadied = less(hits, slot => sways.get(slot) else 0)
  true_turns = if sways.is_empty() { turned } else { turns.find(plan, steadied, slips) }

  (try fitting.fit(plan, steadied, true_turns, apart, slips), sways)
}

// The hits, each with so much taken off its error.
fn less(hits: [Hit], error_at: fn(Int) -> Int) -> List<Hit> {
  hits.map(hit => Hit { ..hit, error: hit.error - error_at(hit.slot) })
}

// The wobble once each hit's leftover has its `extra` added.
fn wobble_with(fitted: Fitted, extra: [F64]) -> F64 {
  var squares = 0.0
  for i, size in extra { squares += size * (size + 2.0 * fitted.leftovers[i]) }

  (fitted.wobble.powi(2) + squares / F64(extra.size)).sqrt()
}

fn trend_of(hits: [Hit], slope: F64, wobble: F64) -> Trend {
  lost = slope * F64(hits[hits.size - 1].slot - hits[0].slot)

  // This is the standard error of a line's rise over evenly spread points.
  doubt = wobble * (12.0 / F64(hits.size)).sqrt()
  if lost.abs() < max(faintest_drift, chance.standard_errors * doubt) { return :holding }
  if lost < 0.0 { :rushing } else { :dragging }
}
