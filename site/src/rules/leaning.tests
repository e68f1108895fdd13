import random
import ./pattern { Pattern, presets }
import ./plan { Plan, SoakBars }
import ./player { Player, PresetPlan, leans, report_by, since, soak_bar, soak_start }

type LongSoak = SoakBars where it >= 4
type Lean = Int where 10 <= it <= 100
type Slope = Int where -5 <= it <= 5

test "any stroke that leans once a bar is lilt, and adds nothing to any other figure" (
  plan: PresetPlan,
  soak_bars: LongSoak,
  pick: u8,
  size: Lean,
  is_early: Bool,
  slope: Slope,
) {
  set_time_limit(120s)
  played = Plan { ..plan, soak_bars }
  strokes = played.pattern.slots(0, 16)
  (leaning_slot, lean) = (strokes[pick % strokes.size], if is_early { -size } else { size })
  player = Player { delay: 50, slope, leaning_slot, lean }
  round = player.report(played)
  expect round.delay == 50 and round.timing.lilts.map(lilt => lilt.strokes) == [[leaning_slot]]

  // If the band cuts a slow player off right at the lean, that can cost a stroke, as in the next
  // test.
  slots = played.strokes(:wash, :spin)
  reached = player.taps(played).count(tap => tap - 50 < played.start_of(:spin))
  if reached < slots.size
      and slots[reached - 2..reached + 1].any(slot => slot % 16 == leaning_slot) {
    expect round.missed.size <= 1 and round.strays == []
    return
  }

  expect round.missed == [] and round.strays == [] and round.timing.wobble < 2.0
  for split in round.timing.splits {
    expect split.lilt.is_near(if split.slot % 16 == leaning_slot { F64(lean) } else { 0.0 }, 1.0)
    expect split.drift.is_near(F64(slope * since(soak_start, split.slot)), 2.0)
  }
}

// Only more taps could show that the last one, which is meant for slot 141, isn't a new tempo's.
test "a last tap just after a far lean may go to the next stroke" {
  plan = Plan { pattern: :telecoteco, tempo: 124, soak_bars: 4 }
  round = Player { delay: 50, slope: 4, leaning_slot: 11, lean: -74 }.report(plan)
  expect round.missed == [141] and round.timing.lilts.map(lilt => lilt.strokes) == [[11]]
}

fn four_bars(pattern: Pattern) -> Plan { Plan { pattern, tempo: 100, soak_bars: 4 } }

test "every stroke of every part can lean by 100 ms, whether or not it did with the band" {
  plan = four_bars(presets[each(0..5)])
  (lean, from) = (each(-100, 100), each(0, soak_start))
  for stroke in plan.pattern.slots(0, 16) {
    round = report_by(plan, slot => if slot >= from and slot % 16 == stroke { lean } else { 0 })
    expect leans(round.timing) == [([stroke], F64(lean))] and round.delay == 50
    expect round.furthest() < 2.0 and round.timing.wobble < 2.0 and round.missed == []
  }
}

test "a silence of three bars has no lone strokes, so a late beat 3 goes into its delay" {
  plan = Plan { pattern: :pulse, tempo: 100, soak_bars: 3 }
  round = Player { delay: 50, leaning_slot: 8, lean: 100 }.report(plan)
  expect round.timing.apart.lone == [] and round.delay == 150
}

test "a lone stroke is told apart from a swing, and from another lone stroke" {
  plan = four_bars(:eighths)
  round = Player { swing: 60, leaning_slot: 14, lean: 40 }.report(plan)
  expect leans(round.timing) == [([2, 6, 10], 60.0), ([14], 100.0)]
    and round.timing.swing().round() == 60.0

  two = report_by(plan, slot => match slot % 16 {
    0 => 60
    4 => 60
    else => 0
  })

  expect leans(two.timing) == [([0], 60.0), ([4], 60.0)] and two.furthest() < 2.0
}

test "a lean that comes every two beats makes no lone strokes" {
  plan = four_bars(each(:pulse, :eighths))
  expect report_by(plan, slot => if slot % 8 == 4 { 60 } else { 0 }).timing.apart.lone == []
}

// Beat 1 is as far from beats 2 and 4 as beat 3 is, so either could be the one that leans.
test "the pulse follows the strokes that the delay was measured on" {
  var rng = random.new(each(0..20))
  round = report_by(four_bars(:pulse), slot => [0, 50, 100, 50][slot / 4 % 4] + rng.below(7) - 3)
  expect round.furthest() < 10.0
}

test "a stroke that's fumbled in two bars of four doesn't lean" {
  plan = four_bars(presets[each(0..5)])
  for stroke in plan.pattern.slots(0, 16) {
    round =
      report_by(plan, slot => if [soak_bar(1), soak_bar(3)].has(slot - stroke) { 60 } else { 0 })
    expect round.timing.apart.lone == []
  }
}

test "a lone stroke stands out from real wobble, and wobble alone seldom makes one" {
  set_time_limit(120s)
  plan = four_bars(presets[each(0..5)])
  strokes = plan.pattern.slots(0, 16)
  var rng = random.new(1), found = 0, imagined = 0
  for i in 0..300 {
    stroke = strokes[i % strokes.size]
    leaning = report_by(
      plan,
      slot => (if slot % 16 == stroke { 100 } else { 0 }) + (20.0 * rng.normal()).to_int_clamped(),
    )
    if leaning.timing.lilts.map(lilt => lilt.strokes) == [[stroke]] { found += 1 }
    uneven = report_by(plan, _ => (20.0 * rng.normal()).to_int_clamped())
    if uneven.timing.lilts.any(lilt => lilt.strokes.size == 1) { imagined += 1 }
  }

  expect found >= 270 and imagined <= 6
}

test "in the eighths, any two strokes that lean every two beats are lilt, and nothing else" (
  plan: PresetPlan,
  soak_bars: LongSoak,
  pick: u8,
  size: Lean,
  is_early: Bool,
  with_band: Bool,
) {
  set_time_limit(120s)
  (first, lean) = (2 * Int(pick % 4), if is_early { -size } else { size })
  from = if with_band { 0 } else { soak_start }
  round = report_by(
    Plan { ..plan, pattern: :eighths, soak_bars },
    slot => if slot >= from and slot % 8 == first { lean } else { 0 },
  )
  expect leans(round.timing) == [([first, first + 8], F64(lean))] and round.timing.swing() == 0.0
  expect round.delay == 50 and round.furthest() < 2.0 and round.timing.wobble < 2.0
  expect round.missed == [] and round.strays == []
}

test "so are they in every other part that has two such strokes" {
  plan = four_bars(presets[each(0..5)])
  lean = each(-60, 60)
  for first in plan.pattern.slots(plan.pattern.anchor() + 1, 8) {
    if not plan.pattern.has_stroke(first + 8) { continue }
    round = report_by(plan, slot => if slot % 8 == first { lean } else { 0 })
    expect leans(round.timing) == [([first, first + 8], F64(lean))] and round.delay == 50
    expect round.furthest() < 2.0 and round.timing.wobble < 2.0
  }
}

test "a late 2 and 4 is told apart from a swing, whether it's lighter or heavier" {
  (lean, swing) = each((40, 100), (80, 100), (80, 40))
  round = report_by(four_bars(:eighths), slot => [0, swing, lean, swing][slot / 2 % 4])
  expect leans(round.timing) == [([4, 12], F64(lean)), ([2, 6, 10, 14], F64(swing))]
  expect round.delay == 50 and round.furthest() < 2.0 and round.timing.wobble < 2.0
}

test "one of two leaning twins can lean further by itself" {
  round = report_by(four_bars(:eighths), slot => match slot % 16 {
    4 => 60
    12 => 90
    else => 0
  })

  expect leans(round.timing) == [([4], 60.0), ([12], 90.0)] and round.timing.wobble < 2.0
}

test "two leaning “&”s don't hide a jump of the pulse" {
  round = report_by(
    four_bars(:eighths),
    slot => (if slot % 8 == 6 { 80 } else { 0 }) + (if slot >= soak_start { 40 } else { 0 }),
  )
  expect leans(round.timing) == [([6, 14], 80.0)] and round.furthest().round() == 40.0
}

test "in a silence of three bars, the eighths' late 2 and 4 is delay and wobble, and isn't set apart" {
  plan = Plan { pattern: :eighths, tempo: 100, soak_bars: 3 }
  round = report_by(plan, slot => if slot % 8 == 4 { 80 } else { 0 })
  expect round.timing.apart == Apart {} and round.delay == 130 and round.timing.wobble > 20.0
}

test "a late 2 and 4 stands out from real wobble, and wobble alone seldom makes such a pair" {
  set_time_limit(120s)
  var rng = random.new(1), found = 0, imagined = 0
  for _ in 0..300 {
    leaning = report_by(
      four_bars(:eighths),
      slot => (if slot % 8 == 4 { 80 } else { 0 }) + (20.0 * rng.normal()).to_int_clamped(),
    )
    if leaning.timing.lilts.map(lilt => lilt.strokes) == [[4, 12]] { found += 1 }
    uneven = report_by(four_bars(:eighths), _ => (20.0 * rng.normal()).to_int_clamped())
    if uneven.timing.lilts.any(lilt => lilt.strokes.size == 2) { imagined += 1 }
  }

  expect found >= 270 and imagined <= 6
}
