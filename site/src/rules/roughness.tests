// Heavy wobble, which mustn't pass for slips.
import random
import ./pattern { Pattern }
import ./plan { Phase, Tempo }
import ./player {
  OwnPlan, Playing, in_turn, own, report_by, scattered, since, soak_bar, soak_start,
}
import ./report { Report }
import ./steadiness { Marks }

const heavy_duty = Plan { pattern: :telecoteco, tempo: 100, soak_bars: 8 }

fn is_too_uneven(playing: Playing) -> Bool {
  times = playing.cut_off().times().map(time => time - playing.delay)
  hides_slips(playing.plan, tally.sort_out(playing.plan, times, :followed))
}

expect not is_too_uneven(Playing {
  plan: Plan { pattern: :pulse, tempo: 100, soak_bars: 2 },
  delay: 50,
  taps: [],
})

test "the line is at about a quarter of a sixteenth" {
  set_time_limit(120s)
  (tempo, light, heavy): (Tempo, Int, Int) = each((70, 36, 75), (100, 25, 52), (130, 19, 40))
  plan = Plan { pattern: :telecoteco, tempo, soak_bars: 8 }
  var rng = random.new(1)
  for _ in 0..20 {
    expect not is_too_uneven(Playing(plan, _ => scattered(edit rng, light)))
    expect is_too_uneven(Playing(plan, _ => scattered(edit rng, heavy)))
  }
}

test "a slip, a lean and a change of tempo don't add up to wobble, in any rhythm" (
  drawn: OwnPlan,
  moments: (u8, u8),
  leaning_slot: u8,
) {
  plan = drawn.plan()
  (slip, change) =
    (soak_start + moments.0 % (16 * plan.soak_bars), soak_start + moments.1 % (16 * plan.soak_bars))
  hits = plan.strokes(:wash, :spin).map(slot => Hit {
    slot,
    error: (if slot >= slip { plan.time_of(3) } else { 0 })
      + (if slot % 16 == leaning_slot % 16 { plan.time_of(1) / 2 } else { 0 })
      + plan.time_of(since(change, slot)) / 5,
  })

  expect not hides_slips(plan, Tally { hits, strays: [] })
}

test "a rough wash hides no slip in a long soak that's tight" {
  plan = Plan { pattern: :telecoteco, tempo: 100, soak_bars: 8 }
  var rng = random.new(1)
  round = report_by(plan, slot => if slot < soak_start {
    scattered(edit rng, 45)
  } else if slot < soak_bar(7) {
    0
  } else {
    300
  })

  expect round.landing()?.is_near(300.0, 30.0) == true
}

test "a round that's too uneven is read with no slip, even if it had one" {
  set_time_limit(120s)
  plan = Plan { pattern: each(:pulse, :tresillo, :telecoteco), tempo: 100, soak_bars: 8 }
  var rng = random.new(1), uneven = 0
  for _ in 0..20 {
    playing = Playing(
      plan,
      slot => scattered(edit rng, 60) + (if slot >= soak_bar(5) { 280 } else { 0 }),
    ).cut_off()
    round = playing.report()
    times = tally.counted(plan, playing.times(), round.delay, :spin)

    // So few taps as the pulse has can come out fairly even by chance.
    if not hides_slips(plan, tally.sort_out(plan, times, :followed)) { continue }
    uneven += 1
    expect round.hits == tally.sort_out(plan, times, :ignored).hits

    // A jump in the drift would be left out of its heading.
    expect round.timing.heading == round.timing.slope
  }

  expect uneven >= if plan.pattern == :pulse { 19 } else { 20 }
}

fn uneven_report(plan: Plan, errors: [Int], from: Phase = :wash) -> Report {
  report_by(plan, slot => in_turn(plan, errors, slot, from: from))
}

test "heavy wobble that never leaves the band is wobble, and nothing else" {
  fast = Plan { ..heavy_duty, tempo: 130 }
  (round, wobble) = match each(1..=5) {
    1 => (uneven_report(heavy_duty, [-60, 70, 0, -50, -40, 40, 40]), 50.0)
    2 => (uneven_report(fast, [40, -50, 0, 20, 50, -40, -20]), 38.0)
    3 => (uneven_report(fast, [40, -50, 0, 20, 50, -40, -20], from: :soak), 38.0)
    4 => (uneven_report(Plan { ..fast, pattern: :tresillo }, [0, -50, 0, 70, -40, -60, 80]), 57.0)
    else => {
      mine = Plan { pattern: own("x.xx.xx.x.xx.xx."), tempo: 130, soak_bars: 4 }
      (uneven_report(mine, [30, -40, 40, -40, 30, 0, -20]), 33.0)
    }
  }

  marks = Marks(round)
  expect round.timing.trend == :holding and round.timing.lilts == [] and marks.drift < 40
  expect round.missed == [] and round.strays == [] and not round.has_stopped_early
  expect round.timing.wobble.is_near(wobble, 5.0) and not marks.was_even()
}

// How many of 200 rounds with no drift are over its limit. `wobble` gives its size at each slot.
fn lost_in_200(plan: Plan, wobble: fn(Int) -> Int) -> Int {
  var rng = random.new(1), lost = 0
  for _ in 0..200 {
    taps = Playing(plan, slot => scattered(edit rng, wobble(slot))).cut_off().times()
    if report.analyze(plan, taps) is :measured(round) and not Marks(round).stayed_close() {
      lost += 1
    }
  }

  lost
}

// `before` is how many of these very rounds were lost before slips were followed.
test "heavy wobble is drift no more often than it was without slips, give or take two in 100" {
  set_time_limit(120s)
  (part, tempo, soak_bars, wobble, before) = each(
    (Pattern.telecoteco, 130, 8, 40, 0),
    (Pattern.telecoteco, 100, 8, 50, 0),
    (Pattern.telecoteco, 130, 2, 50, 20),
    (Pattern.telecoteco, 70, 4, 70, 1),
    (Pattern.tresillo, 130, 8, 65, 83),
    (own("x.xx.xx.x.xx.xx."), 130, 4, 40, 3),
  )
  expect lost_in_200(Plan { pattern: part, tempo, soak_bars }, _ => wobble) <= before + 4
}

test "so is wobble that starts with the soak, or comes and goes in it" {
  set_time_limit(120s)
  (soak_bars, first_bar, elsewhere, before) = each((8, 1, 0, 53), (16, 9, 15, 7), (16, 5, 15, 9))
  (from, to) = (soak_bar(first_bar), soak_bar(first_bar + 8))
  plan = Plan { pattern: :telecoteco, tempo: 130, soak_bars }
  expect lost_in_200(plan, slot => if from <= slot < to { 40 } else { elsewhere }) <= before + 4
}
