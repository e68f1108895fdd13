// Slipping from the band by a few sixteenths, and carrying on from there.
import random
import ./plan { Plan }
import ./player {
  OwnPlan, Playing, in_turn, matched, own, report_by, report_of, scattered, since, soak_bar,
  soak_start,
}
import ./steadiness { Marks }

const heavy_duty = Plan { pattern: :telecoteco, tempo: 100, soak_bars: 8 }
const mixed_colors = Plan { pattern: :tresillo, tempo: 100, soak_bars: 4 }

test "the last two bars of the telecoteco, played an eighth late or early, are drift" {
  hurried = soak_bar(7) + 2
  (round, landing) = each(
    (report_by(heavy_duty, slot => if slot >= soak_bar(7) { 300 } else { 0 }), 300.0),
    (
      report_by(heavy_duty, slot => if slot > hurried {
        -300
      } else if slot == hurried {
        -150
      } else {
        0
      }),
      -300.0,
    ),
  )
  expect round.landing()?.is_near(landing, 10.0) == true and not Marks(round).is_steady()
  expect round.missed == [] and round.strays == [] and round.timing.lilts == []
}

test "a whole soak of the tresillo, played three sixteenths late, is drift and isn't lilt" {
  round = report_by(mixed_colors, slot => if slot >= soak_start { 450 } else { 0 })
  expect round.landing()?.round() == 450.0 and not Marks(round).is_steady()
  expect round.missed == [] and round.strays == [] and round.timing.lilts == []
}

test "misses that leave the look of a slip are still misses" {
  left_out = [0, 7, 14, 23, 30].map(slots => soak_bar(7) + slots)
  round = Playing(heavy_duty, _ => 0).without(left_out).report()
  expect round.landing() == 0.0 and Marks(round).is_steady()
  expect round.missed == left_out and round.strays == []
}

test "a rest in a rush is still a rest" {
  taps = Playing(heavy_duty, slot => -3 * since(soak_start, slot)).times()
  round = report_of(heavy_duty, taps[..54].list() + taps[72..])
  expect round.landing()?.round() == -384.0 and round.missed.size == 18 and round.strays == []
}

// The player is `size` ms late from one slot up to another. To get earlier, they cut each gap by up
// to half.
fn slipping(plan: Plan, size: Int, from: Int, to: Int = 999) -> Playing {
  var late = 0, last = 0
  playing = Playing(plan, slot => {
    aim = if from <= slot < to { size } else { 0 }
    late = max(aim, late - plan.time_of(slot - last) / 2)
    last = slot
    late
  })

  playing.cut_off()
}

// Every tap has its own stroke, and the slip is drift, and isn't anything else.
fn expect_slip(playing: Playing, size: Int, landing: Int) {
  round = playing.report()
  expect round.delay == playing.delay and matched(round) == playing.taps
  expect round.missed == [] and round.strays == [] and round.timing.lilts == []
  expect round.landing()?.is_near(F64(landing), 30.0) == true
  expect round.furthest() > F64(size.abs() - 30)
  if size.abs() > playing.plan.time_of(1) { expect not Marks(round).is_steady() }
}

test "in the tresillo and the telecoteco, every slip that's kept for two bars is drift" {
  set_time_limit(120s)
  plan = Plan { pattern: each(:tresillo, :telecoteco), tempo: each(70, 100, 130), soak_bars: 3 }
  size = plan.time_of(each(-6, -5, -4, -3, -2, 2, 3, 4, 5, 6)) / 2
  for from in plan.pattern.slots(soak_start, soak_bar(2) + 1) {
    expect_slip(slipping(plan, size, from), size, size)
  }
}

test "so is one that's made good after two bars" {
  set_time_limit(120s)
  plan = Plan { pattern: each(:tresillo, :telecoteco), tempo: 100, soak_bars: 6 }
  size = 150 * each(-3, -2, -1, 1, 2, 3)
  for from in plan.pattern.slots(soak_bar(2), soak_bar(3)) {
    expect_slip(slipping(plan, size, from, to: from + 32), size, 0)
  }
}

type Sixteenths = Int where 1 <= it.abs() <= 3

test "so is a slip in any uneven rhythm that has two strokes within an eighth" (
  drawn: OwnPlan,
  sixteenths: Sixteenths,
  moment: u8,
) {
  set_time_limit(120s)
  plan = drawn.plan()
  if plan.pattern.is_even() or plan.pattern.shortest_gap() > 2 { return }
  (size, from) = (plan.time_of(sixteenths), soak_start + moment % (16 * plan.soak_bars - 31))
  playing = slipping(plan, size, from)

  // The band can cut a late player off with too few taps for any report.
  if playing.taps.count(tap => tap.slot >= soak_start) < 7 { return }
  round = playing.report()
  expect round.last_tap().error().is_near(F64(size), 1.0)

  // In two bars, the tap that slipped may be one of only two that lilt is measured against.
  if plan.soak_bars > 2 { expect round.landing()?.is_near(F64(size), 30.0) == true }
  if sixteenths.abs() > 1 { expect not Marks(round).is_steady() }
}

// Each error is within a third of a gap of the one before, so the proof in tidy.stet gives this.
test "in a sparser one, a slip may be the very taps of a tidy player who pushes one stroke" {
  plan = Plan { pattern: own("x..x..x...x..x.."), tempo: 100, soak_bars: 2 }
  round = slipping(plan, 450, soak_start).report()
  expect round.missed == [soak_start]
    and round.timing.splits.map(it => it.error().round()).min() == -150.0
}

test "with wobble too, a slip is seldom lost, and misses seldom pass for one" {
  set_time_limit(120s)
  plan = Plan { pattern: each(:tresillo, :telecoteco), tempo: 100, soak_bars: 4 }
  var rng = random.new(1), lost = 0, imagined = 0
  for i in 0..120 {
    size = [-450, -300, -150, 150, 300, 450][i % 6]
    var slipped = slipping(plan, size, soak_start + rng.below(33))
    for edit tap in slipped.taps { tap.time += (15.0 * rng.normal()).to_int_clamped() }

    if slipped.report().landing()?.is_near(F64(size), 50.0) != true { lost += 1 }

    patchy = Playing(plan, _ => (15.0 * rng.normal()).to_int_clamped())
      .times()
      .filter(tap => tap < 12_000 or rng.chance(0.75))
    if report_of(plan, patchy).furthest() > 75.0 { imagined += 1 }
  }

  expect lost <= 2 and imagined <= 1
}

// Either lean leaves the tresillo nearer to itself three sixteenths away than to the band.
test "a heavy lean isn't a slip, however long it's kept up" {
  (place, lean) = each((0, 100), (6, -100))
  round = report_by(
    Plan { ..mixed_colors, soak_bars: 16 },
    slot => if slot >= soak_start and slot % 8 == place { lean } else { 0 },
  )
  expect round.missed == [] and round.furthest() < 101.0 and round.timing.lilts != []
}

test "nor is a delay that's short of the range, though the whole round is then misread" {
  (plan, late) = (each(heavy_duty, mixed_colors), each(-450, -350, -250))
  expect Playing(plan, _ => 0, until: :done, delay: late).report().furthest() < 2.0
}

test "a few taps out of place are wobble, and aren't a slip" {
  plan = Plan { pattern: :pulse, tempo: 100, soak_bars: 4 }
  round = report_by(plan, slot => if slot - soak_bar(2) is 8 | 12 { 120 } else { 0 })
  expect round.timing.wobble > 20.0 and round.furthest() < 100.0
}

test "a slip with light wobble on top is still a slip" {
  errors = [20, -30, 0, 10, 30, -20, -10]
  round = report_by(
    heavy_duty,
    slot => in_turn(heavy_duty, errors, slot) + (if slot >= soak_bar(7) { 300 } else { 0 }),
  )
  expect round.landing()?.is_near(300.0, 30.0) == true and not Marks(round).is_steady()
  expect round.missed == [] and round.strays == []
}

test "with 20 ms of wobble, a slip in the soak's first six bars is found" {
  set_time_limit(120s)
  plan = Plan { ..heavy_duty, tempo: each(100, 130) }
  var rng = random.new(1), found = 0
  for i in 0..200 {
    (size, from) = (plan.time_of(1 + i % 3), soak_start + rng.below(6 * 16))
    round = report_by(plan, slot => scattered(edit rng, 20) + (if slot >= from { size } else { 0 }))
    if round.landing()?.is_near(F64(size), 60.0) == true { found += 1 }
  }

  expect found >= 195
}
