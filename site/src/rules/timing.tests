import random
import ./lilt { lean_at }
import ./pattern { Pattern, presets }
import ./plan { Plan }
import ./player { OwnPlan, Preset, leans, own, report_by, since, soak_bar, soak_start }
import ./tally { Hit }

// The timing of an eight-bar silence, in which each stroke is `error(slot)` late.
fn timing_of(pattern: Pattern, error: fn(Int) -> Int) -> Timing {
  plan = Plan { pattern, tempo: 100, soak_bars: 8 }
  hits = plan.strokes(:soak, :spin).map(slot => Hit { slot, error: error(slot) })
  separate(plan, hits, :followed) else panic("every stroke was tapped")
}

test "rushing is neither wobble nor lilt" {
  timing = timing_of(presets[each(0..5)], slot => -3 * since(soak_start, slot))
  expect timing.trend == :rushing and timing.slope.is_near(-3.0, 0.001)
  expect timing.wobble < 0.001 and timing.lilts.is_empty()
}

test "a lilt is neither drift nor wobble" {
  timing = timing_of(:tresillo, slot => [0, 0, 0, -25, 0, 0, 40, 0][slot % 8])
  expect leans(timing) == [([3, 11], -25.0), ([6, 14], 40.0)]
  expect timing.trend == :holding and timing.wobble < 0.001
  expect timing.splits.all(part => part.drift.abs() < 0.001)
}

test "a tempo that sags more and more is drift, and not wobble" {
  timing = timing_of(:eighths, slot => since(soak_start, slot).pow(2) / 40)
  expect timing.trend == :dragging and timing.wobble < 3.0 and timing.lilts.is_empty()
  expect timing.splits.all(part => part.wobble.abs() < 5.0)
}

test "wobble is measured at its true size, and seldom passes for a lilt or a trend" {
  pattern = presets[each(0..5)]
  var rng = random.new(1), timings = List<Timing>()
  for _ in 0..100 {
    timings.push(timing_of(pattern, _ => (20.0 * rng.normal()).round().to_int_clamped()))
  }

  expect (timings.sum(timing => timing.wobble) / 100.0).is_near(20.0, 1.0)
  expect timings.count(timing => timing.trend != :holding or not timing.lilts.is_empty()) <= 5
}

test "all three at once are told apart" {
  var rng = random.new(2)
  timing = timing_of(
    :eighths,
    slot => 2 * since(soak_start, slot) + slot % 4 * 30 + (12.0 * rng.normal()).to_int_clamped(),
  )
  expect timing.slope.is_near(2.0, 0.15) and timing.wobble.is_near(12.0, 3.0)
  expect timing.lilts.size == 1 and timing.lilts[0].lean.is_near(60.0, 8.0)
}

test "whichever strokes are tapped, the parts add up to the errors" (errors: List<i8?>) {
  plan = Plan { pattern: :telecoteco, tempo: 100, soak_bars: 16 }
  var hits = List<Hit>()
  for i, slot in plan.strokes(:soak, :spin) {
    if i < errors.size and errors[i] is some(error) { hits.push(Hit { slot, error }) }
  }

  timing = separate(plan, hits, :followed) else return
  expect timing.wobble.is_finite()
  for i, hit in hits {
    expect timing.splits[i].error().is_near(F64(hit.error), 0.001)
  }
}

// Milliseconds a slot, slots to the turn, and slots into the silence.
type Steepness = Int where -15 <= it <= 15
type Reach = Int where 16 <= it <= 48
type Turn = Int where 48 <= it <= 80

test "a swerve away from the band and back is drift, however short or steep" (
  pattern: Preset,
  steepness: Steepness,
  reach: Reach,
  turn: Turn,
) {
  timing =
    timing_of(pattern, slot => steepness * max(0, reach - (since(soak_start, slot) - turn).abs()))

  // The curve may round off the turn by what the player gains in a beat and a half.
  for part in timing.splits {
    expect part.drift.is_near(part.error(), 6.0 * F64(steepness.abs()) + 0.001)
  }

  expect timing.wobble <= F64(steepness.abs()) + 0.001
}

// Each error is a step from the one before, so they make swerves of every length.
test "whatever isn't drift or lilt counts in full toward the wobble" (
  pattern: Preset,
  steps: List<i8>,
) {
  timing = timing_of(
    pattern,
    slot => steps.first_items(since(soak_start, slot) / 4).sum(step => Int(step)),
  )
  squares = timing.splits.sum(part => part.wobble.powi(2))
  expect (squares / F64(timing.splits.size)).sqrt() <= timing.wobble + 0.001
}

test "one fumble is wobble, and doesn't carry the pulse with it" {
  plan = Plan { pattern: presets[each(0..5)], tempo: 100, soak_bars: 8 }
  for fumbled in plan.strokes(:soak, :spin) {
    timing = timing_of(plan.pattern, slot => if slot == fumbled { 100 } else { 0 })
    expect timing.splits.all(part => part.drift.abs() < 60.0)
  }
}

test "slowing down in the last bar neither makes a lilt nor adds to one" {
  lean = each(0, 30)
  round = report_by(
    Plan { pattern: :telecoteco, tempo: 100, soak_bars: 4 },
    slot => 15 * since(soak_bar(4), slot) + (if slot % 4 == 1 { lean } else { 0 }),
  )
  expect round.timing.trend == :dragging
  expect leans(round.timing) == (if lean == 0 { [] } else { [([9, 13], 30.0)] })
}

test "nor does slowing down halfway through the longest soak" {
  plan = Plan { pattern: each(:telecoteco, :tresillo), tempo: 100, soak_bars: 16 }
  round = report_by(plan, slot => 15 * since(soak_bar(9), slot))
  expect round.timing.trend == :dragging and round.timing.lilts == []
}

// What the pulse does from some slot on: it takes up a new tempo, keeps on changing it, or jumps.
type Change = sudden | gradual | slip
type Percent = Int where -20 <= it <= 20

// A fainter lean on one stroke can be missed at any tempo, so there would be nothing to compare
// with.
type Lean = Int where 20 <= it.abs() <= 60

// Whether the stroke at `leaning`, and those a multiple of `period` from it, have the same lilt
// with the change as without it.
fn keeps_lilt(
  plan: Plan,
  change: Change,
  percent: Int,
  from: Int,
  leaning: Int,
  period: Int,
  lean: Int,
) -> Bool {
  steady = plan.strokes(:soak, :spin)
    .map(slot => Hit { slot, error: if slot % period == leaning % period { lean } else { 0 } })
  changed = steady.map(hit => {
    (gone, left) = (since(from, hit.slot), plan.first_slot(:spin) - from)
    slots = match change {
      :sudden => F64(gone)
      :gradual => F64(gone * gone) / F64(2 * left)
      :slip => if gone > 0 { 15.0 } else { 0.0 }
    }

    Hit { ..hit, error: hit.error + (slots * F64(plan.time_of(percent)) / 100.0).to_int_clamped() }
  })

  (some(before), some(after)) =
    (separate(plan, steady, :followed), separate(plan, changed, :followed)) else return false
  List
    .filled_by(16, slot => lean_at(after.lilts, slot) - lean_at(before.lilts, slot))
    .all(difference => difference.abs() <= 5.0)
}

test "in any rhythm, whatever the pulse does and wherever, the lilt is as it would have been" (
  drawn: OwnPlan,
  change: Change,
  percent: Percent,
  moment: u8,
  pick: u8,
  lean: Lean?,
) {
  set_time_limit(120s)
  plan = Plan { ..drawn.plan(), soak_bars: max(3, drawn.soak_bars) }
  strokes = plan.pattern.slots(0, 16)
  for period in [4, 8, 16].filter(period => period == 4 or plan.soak_bars >= 4) {
    from = soak_start + moment % (16 * plan.soak_bars)
    expect keeps_lilt(
      plan,
      change,
      percent,
      from,
      strokes[pick % strokes.size],
      period,
      lean else 0,
    )
  }
}

test "so it is in the five programs, even in the shortest soak" {
  set_time_limit(120s)
  plan = Plan { pattern: presets[each(0..5)], tempo: 100, soak_bars: 2 }
  (change, percent, lean) = (each(Change.sudden, :gradual, :slip), each(-10, 10), each(0, 30))
  leaning = plan.pattern.slots(0, 16)[1]
  for from in soak_start..soak_bar(3) {
    expect keeps_lilt(plan, change, percent, from, leaning, plan.pattern.cycle(), lean)
  }
}

test "with wobble too, a change of tempo seldom passes for a lilt" {
  set_time_limit(120s)
  var rng = random.new(1), imagined = 0
  for _ in 0..100 {
    timing = timing_of(
      :telecoteco,
      slot => 20 * since(soak_bar(5), slot) + (5.0 * rng.normal()).to_int_clamped(),
    )
    if not timing.lilts.is_empty() { imagined += 1 }
  }

  expect imagined <= 5
}

test "one fumble isn't a lean of its stroke, though that's only tapped twice" {
  plan = Plan { pattern: own("....x....xxxxx.x"), tempo: 100, soak_bars: 2 }
  expect report_by(plan, slot => if slot == soak_start + 10 { -52 } else { 0 }).timing.lilts == []
}

test "a slip at a bar line isn't taken for one a bar away, with leans to make up for it" {
  plan = Plan { pattern: own("...x.x....x.x..."), tempo: 100, soak_bars: 3 }
  from = soak_bar(each(2, 3))
  expect report_by(plan, slot => if slot >= from { 23 } else { 0 }).timing.lilts == []
}
