// Splits the errors of a silence into three parts that add up to them again.
//
// Drift is the slow curve that the player's pulse follows. Lilt is a lean that comes back at the
// same place in each cycle, every two beats, or at one stroke of each bar. Wobble is what's left.
import ./curve { Curve }
import ./leaning { Apart }
import ./pattern { slots_per_bar, slots_per_beat }
import ./plan { Plan }
import ./slips
import ./sway
import ./tally { Hit }
import ./turns

// One hit for each group of strokes goes to its lilt, and this many more are needed for tempo and
// wobble.
const spare_hits = 3

// Wobble alone makes a little lilt and tempo by chance. So one is only reported if it's this many
// standard errors from nothing, and large enough to hear.
const standard_errors = 3.0
const faintest_lilt = 8.0
const faintest_drift = 30.0

// One tap's error in milliseconds, taken apart. Late is positive.
pub data Split { slot: Int, drift: F64, lilt: F64, wobble: F64 }

pub type Habit = drift | lilt | wobble

pub fn Split.share(self, habit: Habit) -> F64 {
  match habit {
    :drift => @drift
    :lilt => @lilt
    :wobble => @wobble
  }
}

pub fn Split.error(self) -> F64 { @drift + @lilt + @wobble }

// Some strokes of the bar, by their slots, that share a lilt.
pub type Group = List<Int>

// How many milliseconds late some strokes fall, compared with the anchor's.
pub data Lilt { strokes: Group, lean: F64 }

pub type Trend = rushing | holding | dragging

// `slope` is the milliseconds lost in each slot, and `heading` is the same without any slips.
// `wobble` is a standard deviation, and `jitter` is the same without a changing swing's part in it.
// The strokes in `apart` weren't fitted with the others at their place.
pub data Timing {
  splits: List<Split>,
  slope: F64,
  heading: F64,
  trend: Trend,
  lilts: List<Lilt>,
  apart: Apart,
  wobble: F64,
  jitter: F64,
}

pub fn Timing.strongest_lilt(self) -> Lilt? { @lilts.max_by(lilt => lilt.lean.abs()) }

// The lean that the eighths' "&"s share.
pub fn Timing.swing(self) -> F64 { @lean_of_place(2) }

// The lean that the strokes at one place in the beat share.
pub fn Timing.lean_of_place(self, place: Int) -> F64 {
  shared = @lilts.filter(lilt => lilt.strokes.size > 1 and not @apart.has(lilt.strokes[0]))
  shared.first_where(lilt => lilt.strokes[0] % slots_per_beat == place)?.lean else 0.0
}

// Parallel lines through the errors, one for each group. Fitting them together is what keeps a
// lilt from tilting the tempo, and a tempo from looking like a lilt.
type Lines { slope: F64, heights: Map<Group, F64> }

// A lilt, in milliseconds, that every stroke has from one slot on.
pub data SharedLean { size: Int = 0, from_slot: Int = 0 }

// The hits are in order. Returns none if there are too few to tell the parts apart.
// `known_apart` has any strokes that are to be fitted apart, whatever they do here. The drift only
// has jumps in it if the player `may_slip`.
pub fn separate(
  plan: Plan,
  hits: [Hit],
  shared_lean: SharedLean = SharedLean {},
  known_apart: Apart = Apart {},
  may_slip: Bool = true,
) -> Timing? {
  claim if result is some(found) { are_splits_of(found.splits, hits) }

  leans = hits.map(hit => if hit.slot >= shared_lean.from_slot { shared_lean.size } else { 0 })
  upright = less(hits, leans)

  // The first fit leaves out the pulse's turns, to show which strokes lean by themselves.
  turned = turns.find(plan, upright, may_slip: may_slip)
  var parts = try fit(plan, turns.undo(turned, upright), [], Apart {}, may_slip)
  apart = leaning.set_apart(plan, parts.splits, known_apart)
  swaying = sway.find(plan, upright, turned, apart)
  if not swaying.is_empty() {
    sways = hits.map(hit => swaying.get(hit.slot) else 0)
    steadied = less(upright, sways)
    parts = try fit(plan, steadied, turns.find(plan, steadied, may_slip: may_slip), apart, may_slip)
    parts.add_wobble(sways)

    // The taps that sway were put on the pulse, so they say nothing of how sure its tempo is.
    guides = hits.filter(hit => not swaying.has(hit.slot))
    parts.jitter *= (F64(hits.size) / F64(guides.size)).sqrt()
    parts.trend = trend_of(guides, parts.slope, parts.jitter)
  } else if apart != Apart {} or not turned.is_empty() {
    parts = try fit(plan, upright, turned, apart, may_slip)
  }

  for i, lean in leans { parts.splits[i].lilt += F64(lean) }

  parts
}

fn Timing.add_wobble(edit self, extra: [Int]) {
  var squares = 0.0
  for i, size in extra {
    squares += F64(size) * (F64(size) + 2.0 * @splits[i].wobble)
    @splits[i].wobble += F64(size)
  }

  @wobble = (@wobble.powi(2) + squares / F64(@splits.size)).sqrt()
}

// The hits, each with so much taken off its error.
fn less(hits: [Hit], errors: [Int]) -> List<Hit> {
  List.filled_by(hits.size, i => Hit { ..hits[i], error: hits[i].error - errors[i] })
}

pub spec fn are_splits_of(splits: [Split], hits: [Hit]) -> Bool {
  splits.size == hits.size and every i in 0..hits.size { splits[i].slot == hits[i].slot }
}

fn fit(plan: Plan, hits: [Hit], turned: [turns.Turn], apart: Apart, may_slip: Bool) -> Timing? {
  claim if result is some(found) { are_splits_of(found.splits, hits) }

  groups = grouped(plan, hits, apart)
  if hits.size < groups.size + spare_hits
      or not groups.has(leaning.anchor_of(plan.pattern, apart)) {
    return none
  }

  lines = fit_lines(groups)
  noise = unevenness(off_lines(plan, hits, apart, lines), groups.size)
  lilts = consistent_lilts(plan, hits, turned, apart)
  leans = hits.map(hit => lean_at(lilts, hit.slot))

  // What looks like a slip may be part of a swerve, which the curve follows better by itself.
  var pulse = pulse_of(hits, leans, lines.slope, [])
  jumps = if may_slip { slips.find(plan, turned, hits, leans) } else { [] }
  if not jumps.is_empty() {
    heading = fit_lines(grouped(plan, turns.undo(jumps, hits), apart)).slope
    slipping = pulse_of(hits, leans, heading, jumps)
    if slipping.wobble(lilts) < pulse.wobble(lilts) { pulse = slipping }
  }

  Timing {
    splits: List.filled_by(hits.size, i => Split {
      slot: hits[i].slot,
      drift: pulse.drift(i, hits[i].slot),
      lilt: leans[i],
      wobble: pulse.bends.leftovers[i],
    }),
    slope: lines.slope,
    heading: pulse.heading,
    trend: trend_of(hits, lines.slope, noise),
    lilts,
    apart,
    wobble: pulse.wobble(lilts),
    jitter: pulse.wobble(lilts),
  }
}

// The pulse is a steady tempo with a smooth curve on top. No such curve can follow a slip, so any
// slips are `jumps` on top of that.
type Pulse { heading: F64, bends: Curve, jumps: List<turns.Turn> }

fn pulse_of(hits: [Hit], leans: [F64], heading: F64, jumps: [turns.Turn]) -> Pulse {
  levels = List.filled_by(hits.size, i => {
    slot = hits[i].slot
    (slot, level(hits[i], heading) - leans[i] - jumps.sum(jump => jump.at(slot)))
  })

  Pulse { heading, bends: curve.through(levels), jumps: jumps.list() }
}

fn Pulse.drift(self, hit: Int, slot: Int) -> F64 {
  @heading * F64(slot) + @bends.heights[hit] + @jumps.sum(jump => jump.at(slot))
}

fn Pulse.wobble(self, lilts: [Lilt]) -> F64 {
  @bends.scatter(also_fitted: lilts.size + @jumps.size)
}

fn grouped(plan: Plan, hits: [Hit], apart: Apart) -> Map<Group, List<Hit>> {
  hits.group_by(hit => leaning.group_of(plan.pattern, apart, hit.slot))
}

fn off_lines(plan: Plan, hits: [Hit], apart: Apart, lines: Lines) -> List<F64> {
  hits.map(
    hit => level(hit, lines.slope) - lines.height(leaning.group_of(plan.pattern, apart, hit.slot))
  )
}

// A hit's error without the part that a steady tempo explains.
fn level(hit: Hit, slope: F64) -> F64 { F64(hit.error) - slope * F64(hit.slot) }

fn mean(hits: [Hit], value: fn(Hit) -> F64) -> F64 { hits.sum(value) / F64(hits.size) }

fn fit_lines(groups: Map<Group, List<Hit>>) -> Lines {
  var rise = 0.0, run = 0.0
  for _, hits in groups {
    middle = mean(hits, hit => F64(hit.slot))
    rise += hits.sum(hit => (F64(hit.slot) - middle) * F64(hit.error))
    run += hits.sum(hit => (F64(hit.slot) - middle).powi(2))
  }

  slope = rise / run
  var heights = Map<Group, F64>()
  for group, hits in groups { heights[group] = mean(hits, hit => level(hit, slope)) }

  Lines { slope, heights }
}

// The errors of one group's hits, without the part that their own average tempo explains.
pub fn untilted(hits: [Hit]) -> List<F64> {
  slope = fit_lines(hits.group_by(_ => Group())).slope
  hits.map(hit => level(hit, slope))
}

fn Lines.height(self, group: Group) -> F64 {
  @heights.get(group) else panic("every group that was tapped has a line")
}

// A first estimate of the wobble, before the drift is known. It goes by the steps between
// neighbors, so that a tempo that bends slowly adds next to nothing.
pub fn unevenness(leftovers: [F64], groups: Int) -> F64 {
  var squares = 0.0
  for i in 1..leftovers.size { squares += (leftovers[i] - leftovers[i - 1]).powi(2) }

  // A step has the variance of two taps, and fitting each group has used up about one step.
  (squares / F64(2 * (leftovers.size - 1 - groups))).sqrt()
}

// The lines only run straight once the pulse's turns have been undone.
fn consistent_lilts(plan: Plan, hits: [Hit], turned: [turns.Turn], apart: Apart) -> List<Lilt> {
  straight = turns.undo(turned, hits)
  groups = grouped(plan, straight, apart)
  (lines, anchor) = (fit_lines(groups), leaning.anchor_of(plan.pattern, apart))
  wobble =
    unevenness(off_lines(plan, straight, apart, lines), groups.size + max(0, turned.size - 1))
  anchor_hits = groups.get(anchor) else panic("the anchor was tapped")
  var lilts = List<Lilt>()
  for group, tapped in groups {
    lean = lines.height(group) - lines.height(anchor)
    chance = wobble * (1.0 / F64(tapped.size) + 1.0 / F64(anchor_hits.size)).sqrt()
    has_repeated = tapped.size > 1 and anchor_hits.size > 1
    if has_repeated and stands_out(lean, chance) { lilts.push(Lilt { strokes: group, lean }) }
  }

  lilts.sorted_by(lilt => (plan.pattern.place(lilt.strokes[0]), lilt.strokes[0]))
}

// Whether a lean is real, if wobble alone would give it a standard error of `chance`.
pub fn stands_out(lean: F64, chance: F64) -> Bool {
  lean.abs() >= max(faintest_lilt, standard_errors * chance)
}

fn trend_of(hits: [Hit], slope: F64, wobble: F64) -> Trend {
  lost = slope * F64(hits[hits.size - 1].slot - hits[0].slot)

  // This is the standard error of a line's rise over evenly spread points.
  chance = wobble * (12.0 / F64(hits.size)).sqrt()
  if lost.abs() < max(faintest_drift, standard_errors * chance) { return :holding }
  if lost < 0.0 { :rushing } else { :dragging }
}

fn lean_at(lilts: [Lilt], slot: Int) -> F64 {
  lilts.first_where(lilt => lilt.strokes.has(slot % slots_per_bar))?.lean else 0.0
}
