// Splits the errors of a silence into three parts that add up to them again.
//
// Drift is the slow curve that the player's pulse follows. Lilt is a lean that comes back at the
// same place in each cycle. Wobble is what's left.
import ./curve
import ./plan { Plan }
import ./tally { Hit }

// One hit for each place goes to its lilt, and this many more are needed for tempo and wobble.
const spare_hits = 3

// Wobble alone makes a little lilt and tempo by chance. So one is only reported if it's this many
// standard errors from nothing, and large enough to hear.
const standard_errors = 3.0
const faintest_lilt = 8.0
const faintest_drift = 30.0

// One tap's error in milliseconds, taken apart. Late is positive.
pub data Split { slot: Int, drift: F64, lilt: F64, wobble: F64 }

pub type Habit = drift | lilt | wobble

pub fn Split.share(self, habit: Habit) -> F64 {
  match habit {
    :drift => @drift
    :lilt => @lilt
    :wobble => @wobble
  }
}

pub fn Split.error(self) -> F64 { @drift + @lilt + @wobble }

// How many milliseconds late a place in the cycle falls, compared with the anchor.
pub data Lilt { key place: Int, lean: F64 }

pub type Trend = rushing | holding | dragging

// `slope` is the milliseconds lost in each slot, and `wobble` is a standard deviation.
pub data Timing { splits: List<Split>, slope: F64, trend: Trend, lilts: List<Lilt>, wobble: F64 }

pub fn Timing.strongest_lilt(self) -> Lilt? { @lilts.max_by(lilt => lilt.lean.abs()) }

// Parallel lines through the errors, one for each place. Fitting them together is what keeps a
// lilt from tilting the tempo, and a tempo from looking like a lilt.
type Lines { slope: F64, heights: Map<Int, F64> }

// A lilt, in milliseconds, that every stroke has from one slot on.
pub data SharedLean { size: Int = 0, from_slot: Int = 0 }

// The hits are in order. Returns none if there are too few to tell the parts apart.
pub fn separate(plan: Plan, hits: [Hit], shared_lean: SharedLean = SharedLean {}) -> Timing? {
  claim if result is some(found) { are_splits_of(found.splits, hits) }

  leans = hits.map(hit => if hit.slot >= shared_lean.from_slot { shared_lean.size } else { 0 })
  upright = List.filled_by(hits.size, i => Hit { ..hits[i], error: hits[i].error - leans[i] })
  var parts = try fit(plan, upright)
  for i, lean in leans { parts.splits[i].lilt += F64(lean) }

  parts
}

pub spec fn are_splits_of(splits: [Split], hits: [Hit]) -> Bool {
  splits.size == hits.size and every i in 0..hits.size { splits[i].slot == hits[i].slot }
}

fn fit(plan: Plan, hits: [Hit]) -> Timing? {
  claim if result is some(found) { are_splits_of(found.splits, hits) }

  places = hits.group_by(hit => plan.pattern.place(hit.slot))
  if hits.size < places.size + spare_hits or not places.has(plan.pattern.anchor()) { return none }

  lines = fit_lines(places)
  leftovers = hits.map(hit => level(hit, lines.slope) - lines.height(plan.pattern.place(hit.slot)))
  noise = unevenness(leftovers, places.size)
  lilts = consistent_lilts(places, lines, plan.pattern.anchor(), noise)
  leans = hits.map(hit => lean_at(lilts, plan.pattern.place(hit.slot)))
  levels = List.filled_by(hits.size, i => (hits[i].slot, level(hits[i], lines.slope) - leans[i]))
  bends = curve.through(levels)

  Timing {
    splits: List.filled_by(hits.size, i => Split {
      slot: hits[i].slot,
      drift: lines.slope * F64(hits[i].slot) + bends.heights[i],
      lilt: leans[i],
      wobble: bends.leftovers[i],
    }),
    slope: lines.slope,
    trend: trend_of(hits, lines.slope, noise),
    lilts,
    wobble: bends.scatter(also_fitted: lilts.size),
  }
}

// A hit's error without the part that a steady tempo explains.
fn level(hit: Hit, slope: F64) -> F64 { F64(hit.error) - slope * F64(hit.slot) }

fn mean(hits: [Hit], value: fn(Hit) -> F64) -> F64 { hits.sum(value) / F64(hits.size) }

fn fit_lines(places: Map<Int, List<Hit>>) -> Lines {
  var rise = 0.0, run = 0.0
  for _, hits in places {
    middle = mean(hits, hit => F64(hit.slot))
    rise += hits.sum(hit => (F64(hit.slot) - middle) * F64(hit.error))
    run += hits.sum(hit => (F64(hit.slot) - middle).powi(2))
  }

  slope = rise / run
  var heights = Map<Int, F64>()
  for place, hits in places { heights[place] = mean(hits, hit => level(hit, slope)) }

  Lines { slope, heights }
}

fn Lines.height(self, place: Int) -> F64 {
  @heights.get(place) else panic("every place that was tapped has a line")
}

// A first estimate of the wobble, before the drift is known. It goes by the steps between
// neighbors, so that a tempo that bends slowly adds next to nothing.
fn unevenness(leftovers: [F64], places: Int) -> F64 {
  var squares = 0.0
  for i in 1..leftovers.size { squares += (leftovers[i] - leftovers[i - 1]).powi(2) }

  // A step has the variance of two taps, and fitting each place has used up about one step.
  (squares / F64(2 * (leftovers.size - 1 - places))).sqrt()
}

fn consistent_lilts(
  places: Map<Int, List<Hit>>,
  lines: Lines,
  anchor: Int,
  wobble: F64,
) -> List<Lilt> {
  anchor_hits = places.get(anchor) else panic("the anchor was tapped")
  var lilts = List<Lilt>()
  for place, hits in places {
    lean = lines.height(place) - lines.height(anchor)
    chance = wobble * (1.0 / F64(hits.size) + 1.0 / F64(anchor_hits.size)).sqrt()
    has_repeated = hits.size > 1 and anchor_hits.size > 1
    if has_repeated and stands_out(lean, chance) { lilts.push(Lilt { place, lean }) }
  }

  lilts.sorted_by(lilt => lilt.place)
}

// Whether a lean is real, if wobble alone would give it a standard error of `chance`.
pub fn stands_out(lean: F64, chance: F64) -> Bool {
  lean.abs() >= max(faintest_lilt, standard_errors * chance)
}

fn trend_of(hits: [Hit], slope: F64, wobble: F64) -> Trend {
  lost = slope * F64(hits[hits.size - 1].slot - hits[0].slot)

  // This is the standard error of a line's rise over evenly spread points.
  chance = wobble * (12.0 / F64(hits.size)).sqrt()
  if lost.abs() < max(faintest_drift, standard_errors * chance) { return :holding }
  if lost < 0.0 { :rushing } else { :dragging }
}

fn lean_at(lilts: [Lilt], place: Int) -> F64 {
  lilts.first_where(lilt => lilt.place == place)?.lean else 0.0
}
